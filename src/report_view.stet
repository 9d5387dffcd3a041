// The morning report. The summary of the whole storm shares its layout and its keys.
import extra/term_ui as ui
import extra/tui { Style }
import ./app { App }
import ./clock { hours_text, ticks_per_day }
import ./dialog
import ./dorm { Dorm }
import ./ledger { Figures, Ledger, Record, complaints_text, liters_text, prints_as_more }
import ./plan
import ./resident
import ./weather

const bold = Style { bold: true }

pub fn show(edit app: App, day: Size) {
  dialog.show(morning_title(day), () => {
    morning(app.dorm, day, app.tries.days[day].last_try)
    keys(edit app)
  })
}

fn morning_title(day: Size) -> Text {
  "{clock.weekday((day + 1) * ticks_per_day)} morning: day {day + 1} of {clock.storm_days}"
}

fn morning(building: Dorm, day: Size, last_try: Ledger?) {
  report = building.reports[day]
  pump_line = "The pump's generator took {liters_text(report.pump_oil)} of that oil."
  layout(report, last_try, pump_line, () => {
    if day > 0 {
      ui.label(comparison_line("The day before", building.reports[day - 1]))
    }

    if weather.forecast((day + 1) * ticks_per_day) is some(forecast) {
      ui.label("Forecast: {forecast}")
    }
  })
}

// Lists a report's keys, and handles them.
pub fn keys(edit app: App) {
  dialog.keys_line("enter go on   ← → other reports   l logbook   n start again   q quit")
  if ui.is_pressed(:left) { app.turn_page(-1) }
  if ui.is_pressed(:right) { app.turn_page(1) }
  if ui.is_pressed(:char('l')) { app.show_logbook() }
  if ui.is_pressed(:char('n')) { app.offer_restart() }
  dialog.handle_close_and_quit(edit app)
}

// A morning's report and the summary differ only in their remark on the totals, and their ending.
pub fn layout(records: Ledger, last_try: Ledger?, remark: Str, draw_ending: fn()) {
  room_table(records)
  ui.label("")
  ui.label(totals_line(records), style: bold)
  if last_try is some(earlier) { ui.label(comparison_line("Last try", earlier)) }
  ui.label(remark)
  relief = relief_line(records)
  if relief is some(line) { ui.label(line) }
  draw_ending()

  // With both a last try and the relief valve's line, the fullest pages have no row to spare.
  if last_try is none or relief is none { ui.label("") }
}

fn totals_line(records: Ledger) -> Text {
  Figures { fuel, hours, complaints } = records.figures()
  "Fuel burned {fuel}   Uncomfortable hours {hours}   Complaints {complaints}"
}

// Another day's or storm's figures, to set beside the totals.
pub fn comparison_line(heading: Str, records: Ledger) -> Text {
  Figures { fuel, hours, complaints } = records.figures()
  "{heading}: {fuel}, {hours} hours, {complaints_text(complaints)}."
}

fn relief_line(records: Ledger) -> Text? {
  if not prints_as_more(records.vented_oil, 0) { return none }
  liters = liters_text(records.vented_oil)
  "The relief valve threw away {liters} of oil. Try more flow or less fire."
}

fn room_table(records: Ledger) {
  ui.label(table_row("Room", ["Hours cold", "Hours hot", "Window open", "Complaints"]), style: bold)
  for room, record in records.rooms {
    color: tui.Color = match record.main_trouble() {
      some(:too_cold) => :cyan
      some(:too_hot) => :yellow
      none => :usual
    }

    title = "{plan.number(room)} {resident.habits(room).name}"
    ui.label(record_row(title, record), style: Style { color })
  }

  ui.label(record_row("Total", records.total()), style: bold)
}

fn record_row(title: Str, record: Record) -> Text {
  hours = [record.cold_ticks, record.hot_ticks, record.window_ticks].map(ticks => hours_text(ticks))
  table_row(title, hours + ["{record.complaints}"])
}

fn table_row(title: Str, cells: [Text]) -> Text {
  title.pad_end(12) + cells.map(cell => cell.pad_start(13)).join("")
}
