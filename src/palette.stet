// The color that stands for each temperature. They're from the 256 that nearly every terminal has.
import extra/tui { Style }
import ./degrees { Reading }
import ./resident

// Blues are too cold, greens and yellow are comfortable, and oranges and reds are too hot.
pub fn temperature_style(reading: Reading) -> Style {
  // These use the briefing's own numbers, and judge a color by what it's mixed from.
  claim if reading < 180 { result.background is :numbered(color) and looks_blue(color) }
  claim if reading > 240 { result.background is :numbered(color) and looks_red(color) }
  claim if 180 <= reading <= 220 { result.background is :numbered(color) and looks_green(color) }
  claim if 220 < reading <= 240 {
    result.background is :numbered(color) and (looks_green(color) or looks_yellow(color))
  }

  background = background_for(reading)
  color: u8 = if is_dark(reading) { 231 } else { 16 }
  Style { background: :numbered(background), color: :numbered(color) }
}

// The bar is purple, or pink in a dark room. In black or white it would look like a gap through to
// the terminal's own background.
pub fn flow_bar_style(reading: Reading) -> Style {
  Style { ..temperature_style(reading), color: :numbered(if is_dark(reading) { 213 } else { 91 }) }
}

fn is_dark(reading: Reading) -> Bool { reading < 160 or reading > 280 }

fn background_for(reading: Reading) -> u8 {
  match resident.comfort(reading) {
    :too_cold => if reading < 140 { 19 } else if reading < 160 { 26 } else { 75 }
    :comfortable => if reading < 200 { 71 } else if reading <= 220 { 114 } else { 186 }
    :too_hot => if reading <= 250 { 215 } else if reading <= 280 { 202 } else { 160 }
  }
}

// A terminal's colors from 16 to 231 are the mixes of six levels each of red, green and blue.
spec fn is_mix(color: Int) -> Bool { 16 <= color <= 231 }
spec fn red(color: Int) -> Int { (color - 16) / 36 }
spec fn green(color: Int) -> Int { (color - 16) / 6 % 6 }
spec fn blue(color: Int) -> Int { (color - 16) % 6 }

spec fn looks_blue(color: Int) -> Bool {
  is_mix(color) and blue(color) > max(red(color), green(color))
}

// From orange to red.
spec fn looks_red(color: Int) -> Bool { is_mix(color) and red(color) > green(color) >= blue(color) }

spec fn looks_green(color: Int) -> Bool {
  is_mix(color) and green(color) > max(red(color), blue(color))
}

spec fn looks_yellow(color: Int) -> Bool {
  is_mix(color) and red(color) == green(color) > blue(color)
}
