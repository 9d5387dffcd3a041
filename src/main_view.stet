// The main screen: the floor plan, the lines above and below it, and its keys.
import extra/term_ui as ui
import extra/tui { Style }
import ./app { App }
import ./clock { hours_text }
import ./floor_view
import ./ledger { Ledger, complaints_text }
import ./plan
import ./plan
import ./weather

const faint = Style { dim: true }

pub fn draw(app: App) {
  title_bar(app)
  ui.label(" {weather.forecast(app.dorm.now) else "The sky has cleared."}", style: Style {
    color: :cyan,
  })

  ui.canvas(height: :fixed(floor_view.height), (edit frame) => floor_view.draw(edit frame, app))
  status_lines(app)
  news_line(app)
  if app.page is not none { return }  // A page has its own keys.
  ui.label(
    " arrows select   + - or 0-9 valve   [ ] pump   t thermostat here   l logbook",
    style: faint,
  )
  ui.label(" space run/pause   f fast   r reports   n start again   ? help   q quit", style: faint)
}

fn title_bar(app: App) {
  now = app.dorm.now
  state = if app.dorm.is_over() {
    "The storm is over"
  } else if app.page is not none {
    "PAUSED"
  } else if app.is_paused {
    "PAUSED, {app.pace.name}: press space"
  } else {
    "running, {app.pace.name}"
  }

  ui.row(style: Style { reverse: true }, () => {
    ui.label(" Dormitory in a Blizzard", style: Style { bold: true }, width: :fixed(33))
    ui.label(clock.day_and_time(now), width: :fill)
    ui.label("{state} ")
  })
}

fn status_lines(app: App) {
  building = app.dorm
  (period, records) = if building.is_over() {
    ("in all", building.whole_storm)
  } else {
    ("today", building.today)
  }

  ui.label(" {selection_line(app, period, records)}", style: Style { bold: true })
  ui.label(" Building {period}: {records.totals_text()}")
}

fn selection_line(app: App, period: Str, records: Ledger) -> Text {
  :room(room) = app.selected() else return "The hall has no radiator, but the bare pipes warm it."
  dorm = app.dorm
  watts = dorm.temperatures.radiator_watts(room, dorm.controls.flow(room))
  record = records.rooms[room]
  "{plan.number(room)}: radiator {watts.to_fixed(0)} W, and {period} {hours_text(record.cold_ticks)} h cold, "
    + "{hours_text(record.hot_ticks)} h hot, {complaints_text(record.complaints)}."
}

fn news_line(app: App) {
  latest = app.headline() else return ui.label(" All quiet.")
  ui.label(" {latest.sentence()}", style: Style {
    color: if latest.deed is :complains { :yellow } else { :usual },
  })
}

pub fn handle_keys(edit app: App) {
  if ui.is_pressed(:left) { app.move_selection(-1, 0) }
  if ui.is_pressed(:right) { app.move_selection(1, 0) }
  if ui.is_pressed(:up) { app.move_selection(0, -1) }
  if ui.is_pressed(:down) { app.move_selection(0, 1) }
  for valve, digit in "0123456789".char_list() {
    if ui.is_pressed(:char(digit)) { app.set_valve(valve) }
  }

  // = is + without Shift.
  for key in "+=".chars {
    if ui.is_pressed(:char(key)) { app.turn_valve(1) }
  }

  if ui.is_pressed(:char('-')) { app.turn_valve(-1) }
  if ui.is_pressed(:char('[')) { app.change_pump(-1) }
  if ui.is_pressed(:char(']')) { app.change_pump(1) }
  if ui.is_pressed(:char('t')) { app.move_thermostat() }
  if ui.is_pressed(:char(' ')) { app.toggle_pause() }
  if ui.is_pressed(:char('f')) { app.change_pace() }
  if ui.is_pressed(:char('?')) { app.show_briefing() }
  if ui.is_pressed(:char('n')) { app.offer_restart() }
  if ui.is_pressed(:char('r')) { app.show_latest_report() }
  if ui.is_pressed(:char('l')) { app.show_logbook() }
  if ui.is_pressed(:char('q')) { app.offer_quitting() }
}
