import ./helpers/colors { contrast, hue, in_16_colors, luminance }
import ./resident { coldest_comfortable, warmest_comfortable }

test "the color changes just where comfort does" {
  for edge in [coldest_comfortable - 1, warmest_comfortable] {
    expect temperature_style(edge) != temperature_style(edge + 1)
  }
}

test "as a room warms, its color goes one way round the wheel, from blue to red" {
  var colors = List.filled_by(1200, step => temperature_style(step - 250).background)
  colors.dedup()
  hues = colors.map(color => hue(color).round())
  expect hues.size == 9 and hues[0] == 240.0 and hues[8] == 0.0
  expect hues.reversed().is_sorted()

  // Two steps of one hue have to be told apart by how light they are.
  for step in 1..9 {
    if hues[step] == hues[step - 1] {
      expect luminance(colors[step]) >= 1.5 * luminance(colors[step - 1])
    }
  }
}

test "the writing stands out from every color" {
  for reading in -250..950 {
    style = temperature_style(reading)
    expect contrast(style.color, style.background) >= 4.5
  }
}

// The claims judge the color that's asked for. A terminal with fewer shows the nearest that it has,
// and some oranges are nearest to the yellow of a comfortable room.
test "with only 16 colors, cold rooms are still blue and hot ones red, and no others are" {
  for reading in -250..950 {
    sent = in_16_colors(temperature_style(reading).background)
    expect (sent.contains(";44m") or sent.contains(";104m")) == (reading < 180)
    expect (sent.contains(";41m") or sent.contains(";101m")) == (reading > 240)
  }
}

test "a cool but comfortable room differs from one at 21°, and is green even with only 16 colors" {
  usual = temperature_style(210).background
  for reading in 180..200 {
    cool = temperature_style(reading).background
    expect in_16_colors(cool).contains(";42m") or in_16_colors(cool).contains(";102m")
    expect cool != usual and in_16_colors(cool) != in_16_colors(usual)
  }
}

test "a flow bar shows in every room's color, and can't be taken for a dark or a light terminal" {
  for reading in -250..950 {
    bar = flow_bar_style(reading)
    expect bar.background == temperature_style(reading).background
    expect contrast(bar.color, bar.background) >= 2.5
    for terminal in [u8(16), 231] { expect contrast(bar.color, :numbered(terminal)) >= 2.0 }

    // No temperature is a purple or a pink, even with only 16 colors.
    expect 270.0 <= hue(bar.color) <= 330.0
    expect in_16_colors(bar.color).contains(";45m") or in_16_colors(bar.color).contains(";105m")
  }
}
