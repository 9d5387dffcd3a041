// One day of the logbook, with a row for each room and a column for each two hours.
import extra/term_ui as ui
import extra/tui { Run, Style }
import ./app { App }
import ./clock { ticks_per_day }
import ./degrees
import ./dialog
import ./dorm { Controls }
import ./logbook { Column, Logbook, columns_per_day }
import ./palette
import ./plan { Room, room_count }

const bold = Style { bold: true }

// Twelve cells such as "-14.3!" and a room's number fill the page exactly.
const margin_width = 4
const cell_width = 6

pub fn show_empty(edit app: App) {
  dialog.show("Logbook", () => {
    ui.label("Nothing is logged yet.")
    dialog.keys_line("\nenter close   q quit")
    dialog.handle_close_and_quit(edit app)
  })
}

pub fn show(edit app: App, selected: Size) {
  dialog.show(title(selected), () => {
    draw_day(app.logbook, selected)
    keys(edit app)
  })
}

// Lists the logbook's keys, and handles them.
fn keys(edit app: App) {
  dialog.keys_line("\nenter close   ← → two hours   ↑ ↓ a day   b go back to here   q quit")
  if ui.is_pressed(:left) { app.move_in_logbook(-1) }
  if ui.is_pressed(:right) { app.move_in_logbook(1) }
  if ui.is_pressed(:up) { app.move_in_logbook(-columns_per_day) }
  if ui.is_pressed(:down) { app.move_in_logbook(columns_per_day) }
  if ui.is_pressed(:char('b')) { app.offer_going_back() }
  dialog.handle_close_and_quit(edit app)
}

fn title(selected: Size) -> Text {
  day = selected / columns_per_day
  (from, to) = (day * ticks_per_day, (day + 1) * ticks_per_day)
  "Logbook: day {day + 1} of {clock.storm_days}, {clock.day_and_time(from)} to {clock.day_and_time(to)}"
}

// Draws the day that the selected column is in.
fn draw_day(book: Logbook, selected: Size) {
  position = selected % columns_per_day
  grid(book.columns[selected - position..].first_items(columns_per_day), position)

  column = book.columns[selected]
  ui.label("{clock.day_and_time(column.start.now)}: {column.records.totals_text()}", style: bold)
  controls_lines(column.start.controls)
  ui.label("Cells: farthest from 21°   ! complaint   o window open   * controls changed")
}

fn grid(columns: [Column], selected: Size) {
  var headings = columns.map(column => heading(column))
  headings[selected].style = Style { bold: true, reverse: true }
  grid_row("", headings)

  for room in 0..room_count {
    var cells = columns.map(column => cell(column, room))
    cells[selected].style.bold = true
    grid_row("{plan.number(room)}", cells)
  }

  ui.label(" ".repeat(margin_width + selected * cell_width) + "▲".repeat(cell_width), style: bold)
}

fn grid_row(margin: Str, cells: [Run]) {
  ui.styled_text([Run { text: margin.pad_end(margin_width) }] + cells, wraps: false)
}

fn heading(column: Column) -> Run {
  Run { text: clock.time_of_day(column.start.now) + if column.has_change { "*" } else { " " } }
}

fn cell(column: Column, room: Room) -> Run {
  (reading, record) = (column.extremes[room], column.records.rooms[room])
  mark = if record.complaints > 0 { "!" } else if record.window_ticks > 0 { "o" } else { " " }
  Run {
    text: "{degrees.number_text(reading)}{mark}".pad_start(cell_width),
    style: palette.temperature_style(reading),
  }
}

pub fn controls_lines(controls: Controls) {
  rooms = List.filled_by(room_count, room => "{plan.number(room)}")
  valves = controls.valves.map(valve => "{valve}".pad_start(3))
  thermostat = match controls.thermostat {
    :hall => "the hall"
    :room(room) => "{plan.number(room)}"
  }

  ui.label("Room  {rooms.join(" ")}   Pump {controls.pump}")
  ui.label("Valve {valves.join(" ")}   Thermostat: {thermostat}")
}
