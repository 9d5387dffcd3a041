// Draws the outdoors, which the floor plan then covers most of.
import random
import extra/tui { Frame, Style }
import ./clock { Tick }
import ./degrees { degrees_text }
import ./weather { Weather }

const flake_marks = ["·", "·", "*", "."]

// The snow is thicker in a stronger wind, and blows the way that the wind does.
pub fn draw_snow(edit frame: Frame, now: Tick) {
  if frame.columns == 0 or frame.rows == 0 { return }
  outside = weather.at(now)
  flakes = (F64(frame.columns * frame.rows) * outside.wind_speed() / 70.0).to_int_clamped(0, 5000)
  westward = if outside.from_east > 3.0 { 2 } else { 0 }
  southward = if outside.from_north.abs() < 2.0 {
    0
  } else if outside.from_north > 0.0 {
    1
  } else {
    -1
  }

  // The same seed in every frame gives each flake a fixed starting point to drift from.
  var rng = random.new(1)
  for flake in 0..flakes {
    column = (rng.below(frame.columns) - now * westward).floor_mod(frame.columns)
    row = (rng.below(frame.rows) + now * southward).floor_mod(frame.rows)
    frame.put(column, row, flake_marks[flake % flake_marks.size], Style { dim: flake % 3 == 0 })
  }
}

// This goes in the corner above the boiler room.
pub fn draw_gauges(edit frame: Frame, outside: Weather) {
  lines = [
    " {degrees_text(degrees.reading(outside.celsius))} out",
    " wind {outside.wind_speed().to_fixed(0)}m/s",
    " {outside.wind_direction()}",
  ]
  for row, line in lines {
    frame.put(0, 1 + row, line.pad_end(12), Style { color: :cyan, bold: true })
  }
}

test "the snow thickens with the wind" {
  marks = [0, 480].map(now => {
    var frame = Frame.new((80, 17))
    draw_snow(edit frame, now)
    frame.text().count("*")
  })

  expect 0 < marks[0] * 4 < marks[1]
}
