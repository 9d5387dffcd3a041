// Helpers that say how a color looks, for the tests of the palette and the floor plan.
import extra/tui { Style }

// The red, green and blue that a terminal shows for a numbered color, each from 0 to 1.
fn light_of(color: tui.Color) -> (F64, F64, F64) {
  :numbered(number) = color else panic("the palette's colors are numbered")
  levels = [0.0, 0.37, 0.53, 0.69, 0.84, 1.0]
  mix = Int(number) - 16
  (levels[mix / 36], levels[mix / 6 % 6], levels[mix % 6])
}

// Whether it has more green in it than red or blue.
pub fn is_green(color: tui.Color) -> Bool {
  (r, g, b) = light_of(color)
  g > max(r, b)
}

// The angle on the color wheel, from red at 0°, by green at 120°, to blue at 240°.
pub fn hue(color: tui.Color) -> F64 {
  (r, g, b) = light_of(color)
  angle = (3.0.sqrt() * (g - b)).atan2(2.0 * r - g - b).to_degrees()
  if angle < 0.0 { angle + 360.0 } else { angle }
}

pub fn luminance(color: tui.Color) -> F64 {
  (r, g, b) = light_of(color)
  0.21 * r.pow(2.2) + 0.72 * g.pow(2.2) + 0.07 * b.pow(2.2)
}

// From 1 for two colors that are equally light, to 21 for black and white.
pub fn contrast(one: tui.Color, other: tui.Color) -> F64 {
  (a, b) = (luminance(one) + 0.05, luminance(other) + 0.05)
  max(a / b, b / a)
}

// What a terminal with only 16 colors is sent for a cell of this color.
pub fn in_16_colors(color: tui.Color) -> Text {
  tui.format_runs([tui.Run { text: " ", style: Style { background: color } }], :ansi16)
}
