// The color that stands for each temperature. They're from the 256 that nearly every terminal has.
import extra/tui { Style }
import ./degrees { Reading }
import ./resident { coldest_comfortable, warmest_comfortable }

// Blues are too cold, greens are comfortable, and oranges and reds are too hot.
pub fn temperature_style(reading: Reading) -> Style {
  background = background_for(reading)
  is_dark = reading < 160 or reading > 280
  Style { background: :numbered(background), color: :numbered(if is_dark { 231 } else { 16 }) }
}

fn background_for(reading: Reading) -> u8 {
  match resident.comfort(reading) {
    :too_cold => if reading < 140 { 19 } else if reading < 160 { 26 } else { 75 }
    :comfortable => if reading < 200 { 116 } else if reading <= 220 { 114 } else { 186 }
    :too_hot => if reading <= 250 { 215 } else if reading <= 280 { 202 } else { 160 }
  }
}

test "the color changes just where comfort does" {
  for edge in [coldest_comfortable - 1, warmest_comfortable] {
    expect temperature_style(edge) != temperature_style(edge + 1)
  }
}
