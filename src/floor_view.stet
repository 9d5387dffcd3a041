// Draws the floor plan: the boiler room, the hall with its pipes, and the twelve rooms.
import extra/tui { Frame, Style }
import ./app { App }
import ./degrees { degrees_text }
import ./dorm { Dorm }
import ./heat
import ./palette { flow_bar_style, temperature_style }
import ./pipes
import ./plan { Place, Room, room_count }
import ./resident
import ./storm_view
import ./weather

pub const width = 80
pub const height = 17

// A room's inside, without its walls.
const room_width = 10
const room_height = 4

const west_wall = 12
const hall_width = 65
const hall_top = 7

const walls = [
  "",
  "            ┌──────────┬──────────┬──────────┬──────────┬──────────┬──────────┐",
  "            │          │          │          │          │          │          │",
  "            │          │          │          │          │          │          │",
  "┌───────────┤          │          │          │          │          │          │",
  "│           │          │          │          │          │          │          │",
  "│           ├──────────┴──────────┴──────────┴──────────┴──────────┴──────────┤",
  "│           │                                                                 │",
  "│           │                                                                 │",
  "│           │                                                                 │",
  "│           ├──────────┬──────────┬──────────┬──────────┬──────────┬──────────┤",
  "│           │          │          │          │          │          │          │",
  "└───────────┤          │          │          │          │          │          │",
  "            │          │          │          │          │          │          │",
  "            │          │          │          │          │          │          │",
  "            └──────────┴──────────┴──────────┴──────────┴──────────┴──────────┘",
]

const alarm = Style { color: :numbered(16), background: :numbered(226), bold: true }
const supply_color = tui.Color.numbered(160)
const return_color = tui.Color.numbered(25)

pub fn draw(edit frame: Frame, app: App) {
  storm_view.draw_snow(edit frame, app.dorm.now)
  storm_view.draw_gauges(edit frame, weather.at(app.dorm.now))
  draw_legend(edit frame)
  for row, line in walls {
    indent = line.size - line.trim_start().size
    frame.put(indent, row, line.trim_start(), Style {})
  }

  draw_boiler(edit frame, app.dorm)
  draw_hall(edit frame, app)
  for room in 0..room_count {
    draw_room(edit frame, app, room)
    draw_window_and_door(edit frame, app.dorm, room)
  }
}

// This goes in the corner below the boiler room. The comfortable range is written across just the
// colors that it covers.
fn draw_legend(edit frame: Frame) {
  frame.put(0, 13, "cold     hot", Style {})
  readings = [130, 150, 170, 180, 190, 200, 220, 230, 240, 245, 270, 290]
  for column, mark in "   18-24°   ".char_list() {
    frame.put(column, 14, "{mark}", temperature_style(readings[column]))
  }
}

fn draw_boiler(edit frame: Frame, dorm: Dorm) {
  water = dorm.temperatures.water
  total_flow = List.filled_by(room_count, room => dorm.controls.flow(room)).sum()
  frame.put(2, 4, " Boiler ", Style { bold: true })
  frame.put(2, 5, "fire {dorm.fire()}%", Style {})
  frame.put(2, 6, "▲".repeat((dorm.fire() * 9).ceil_div(100)), Style { color: :numbered(202) })
  frame.put(2, 7, "water {water.to_fixed(0)}°", Style {})
  if water >= heat.relief_celsius {
    frame.put(2, 8, "VENTING!", Style { color: :red, bold: true })
  }

  frame.put(2, 10, "pump {dorm.controls.pump}/{pipes.top_speed}", Style {})
  frame.put(2, 11, "{liters(total_flow)} L/h", Style {})
}

fn draw_hall(edit frame: Frame, app: App) {
  reading = app.dorm.reading(:hall)
  style = temperature_style(reading)
  left = west_wall + 1
  for row in 0..3 {
    frame.put(left, hall_top + row, " ".repeat(hall_width), style)
  }

  // The arrows creep along with the water.
  is_flowing = app.dorm.controls.valves.any(valve => valve > 0)
  for along in 0..hall_width - 2 {
    going = if is_flowing and (along - app.dorm.now).floor_mod(8) == 0 { "»" } else { "═" }
    coming = if is_flowing and (along + app.dorm.now) % 8 == 0 { "«" } else { "═" }
    frame.put(left + along, hall_top, going, Style { ..style, color: supply_color })
    frame.put(left + along, hall_top + 2, coming, Style { ..style, color: return_color })
  }

  for row, bend in ["╗", "║", "╝"] {
    frame.put(left + hall_width - 2, hall_top + row, bend, Style { ..style, color: return_color })
  }

  draw_title(edit frame, app, :hall, left + 22, hall_top + 1, "Hall {degrees_text(reading)}")
  draw_thermostat(edit frame, app.dorm, :hall, left + 34, hall_top + 1)
}

// The top left of a room's inside.
fn corner(room: Room) -> (Int, Int) {
  top = match plan.side(room) {
    :north => hall_top - 1 - room_height
    :south => hall_top + 4
  }

  (west_wall + 1 + room / 2 * (room_width + 1), top)
}

fn draw_room(edit frame: Frame, app: App, room: Room) {
  (left, top) = corner(room)
  reading = app.dorm.reading(:room(room))
  style = temperature_style(reading)
  flow = app.dorm.controls.flow(room)
  feeling = match resident.comfort(reading) {
    :too_cold => "cold"
    :comfortable => ""
    :too_hot => "hot"
  }

  lines = [
    degrees_text(reading).pad_end(6) + feeling,
    "valve {app.dorm.controls.valves[room]}",
    "{liters(flow)}".pad_start(room_width),
  ]
  for row, line in lines {
    frame.put(left, top + 1 + row, line.pad_end(room_width), style)
  }

  frame.put(left, top + 3, flow_bar(flow), flow_bar_style(reading))
  if app.has_just_complained(room) { frame.put(left + 6, top + 1, " !! ", alarm) }

  title = "{plan.number(room)} {resident.habits(room).name}"
  draw_title(edit frame, app, :room(room), left, top, title.pad_end(room_width))
  draw_thermostat(edit frame, app.dorm, :room(room), left + room_width - 3, top + 2)
}

fn draw_title(edit frame: Frame, app: App, place: Place, column: Int, row: Int, title: Str) {
  style = Style { ..temperature_style(app.dorm.reading(place)), bold: true }
  if app.selected() != place { return frame.put(column, row, title, style) }
  frame.put(column, row, title, Style { bold: true, reverse: true })
  frame.put(column - 1, row, "▶", Style { bold: true })
  frame.put(column + title.char_count(), row, "◀", Style { bold: true })
}

fn draw_thermostat(edit frame: Frame, dorm: Dorm, place: Place, column: Int, row: Int) {
  if dorm.controls.thermostat != place { return }
  frame.put(column, row, "[T]", Style {
    color: :numbered(231),
    background: :numbered(90),
    bold: true,
  })
}

fn draw_window_and_door(edit frame: Frame, dorm: Dorm, room: Room) {
  (left, top) = corner(room)
  (window_row, door_row, swing) = match plan.side(room) {
    :north => (top - 1, top + room_height, "\\")
    :south => (top + room_height, top - 1, "/")
  }

  if dorm.residents[room].has_window_open {
    frame.put(left + 2, window_row, "┤OPEN├", Style { color: :cyan, bold: true })
  } else {
    frame.put(left + 2, window_row, "╼════╾", Style {})
  }

  if dorm.residents[room].has_door_propped {
    frame.put(left + 3, door_row, "{swing}   ", Style { color: :yellow, bold: true })
  } else {
    frame.put(left + 3, door_row, "━━━━", Style { color: :yellow })
  }
}

fn liters(milliliters: Int) -> Int { (milliliters + 500) / 1000 }

// Six cells, which are full at 144 liters an hour. Past that, more water adds hardly any heat.
fn flow_bar(flow: Int) -> Text {
  eighths = min(flow.ceil_div(3000), 48)
  partial = ["", "▏", "▎", "▍", "▌", "▋", "▊", "▉"][eighths % 8]
  ("█".repeat(eighths / 8) + partial).pad_end(6)
}

expect flow_bar(0) == "      " and flow_bar(36_000) == "█▌    " and flow_bar(400_000) == "██████"
