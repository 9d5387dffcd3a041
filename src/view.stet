// What the screen shows, and what each key does.
import extra/term_ui as ui
import extra/tui { Style }
import ./app { App, Page }
import ./clock
import ./dorm { Controls }
import ./floor_view
import ./logbook { columns_per_day }
import ./logbook_view
import ./main_view
import ./report_view

// This runs again after every key or timer, so it changes the state only inside a handler.
pub fn show(edit app: App) {
  ui.with_size((columns, rows) => {
    if columns < width or rows < height { return ask_for_room(columns, rows) }

    // The margins can't share an odd column, so the width is fixed to keep it out of the game.
    margins = ((columns - width) / 2, (rows - height) / 2)
    ui.column(padding: margins, () => ui.column(width: :fixed(width), () => main_view.draw(app)))
    main_view.handle_keys(edit app)
    if app.is_running() and ui.every("tick", app.pace.tick_length) { app.tick() }
    if app.page is some(page) { page_dialog(edit app, page) }
  })
}

const width = floor_view.width
const height = 24
const faint = Style { dim: true }

// The storm waits, since nobody could tend a building that they can't see.
fn ask_for_room(columns: Size, rows: Size) {
  ui.text("The plan needs {width} columns and {height} rows, and has {columns} and {rows}.")
  ui.text("Make the window larger, or press q to quit.")
  if ui.is_pressed(:char('q')) { ui.quit() }
}

fn page_dialog(edit app: App, page: Page) {
  title = match page {
    :briefing => "A note from the last caretaker"
    :report(day) => report_view.morning_title(day)
    :summary => "The whole storm"
    :restart => "Start the storm again?"
    :empty_logbook => "Logbook"
    :logbook(selected, _) => logbook_view.title(selected)
    :going_back(_, _) => "Go back and try again?"
    :quitting(_) => "Quit?"
  }

  ui.dialog("page", title, width: :fixed(width), () => {
    match page {
      :briefing => {
        ui.text(briefing)
        ui.text("\nenter go to the floor plan   q quit", style: faint)
      }
      :report(day) => {
        report_view.morning(app.dorm, day, app.tries.days[day].last_try)
        report_keys(edit app)
      }
      :summary => {
        report_view.summary(app.dorm, app.tries.whole_storm.last_try)
        report_keys(edit app)
      }
      :restart => restart_choices(edit app)
      :empty_logbook => {
        ui.label("Nothing is logged yet.")
        ui.text("\nenter close   q quit", style: faint)
      }
      :logbook(selected, _) => {
        logbook_view.page(app.logbook, selected)
        logbook_keys(edit app)
      }
      :going_back(selected, _) => going_back_choices(edit app, selected)
      :quitting(_) => quitting_choices()
    }

    if ui.is_pressed(:enter) or ui.is_pressed(:escape) { app.close_page() }
    if page is not :quitting(_) and ui.is_pressed(:char('q')) { app.offer_quitting() }
  })
}

const briefing = """
  Five days of storm are coming. Keep every room between 18° and 24°, on as
  little oil as you can. There's a report at seven each morning.
  The rooms near the boiler take most of the hot water. They overheat and
  open their windows, and then the far rooms get colder still.

  VALVES     Select a room with the arrows, and press + - or a digit. Turning
             one down gives the others some of its water, and the pump moves
             less in all. The bar in each room is its flow, in liters an hour.
  PUMP       [ and ] change its speed. A fast pump reaches the far rooms,
             but its generator drinks oil.
  THERMOSTAT t hangs it in the selected room, or the hall. The boiler aims
             for 21° there, and knows nothing about anywhere else.
  LOGBOOK    l shows how every room fared, two hours at a time. From
             there, b goes back to an earlier time, so you can try again.

  A gap in the hall's wall is a propped door,
  and !! is a complaint in the last hour.
  Space starts and stops the clock. You can change things while it's stopped.
  """

fn report_keys(edit app: App) {
  ui.text("enter go on   ← → other reports   l logbook   n start again   q quit", style: faint)
  if ui.is_pressed(:left) { app.turn_page(-1) }
  if ui.is_pressed(:right) { app.turn_page(1) }
  if ui.is_pressed(:char('l')) { app.show_logbook() }
  if ui.is_pressed(:char('n')) { app.offer_restart() }
}

fn logbook_keys(edit app: App) {
  ui.text("\nenter close   ← → two hours   ↑ ↓ a day   b go back to here   q quit", style: faint)
  if ui.is_pressed(:left) { app.move_in_logbook(-1) }
  if ui.is_pressed(:right) { app.move_in_logbook(1) }
  if ui.is_pressed(:up) { app.move_in_logbook(-columns_per_day) }
  if ui.is_pressed(:down) { app.move_in_logbook(columns_per_day) }
  if ui.is_pressed(:char('b')) { app.offer_going_back() }
}

fn going_back_choices(edit app: App, column: Size) {
  start = app.logbook.columns[column].start
  ui.text("You'll go back to {clock.day_and_time(start.now)}. Everything later is discarded.")
  ui.label("")
  ui.label("The controls then were:")
  logbook_view.controls_lines(start.controls)
  ui.label("")
  ui.label("k    keep my valves, pump and thermostat as they are now")
  ui.label("o    put them back as they were then")
  ui.label("esc  don't go back")
  if ui.is_pressed(:char('k')) { app.go_back(column, app.dorm.controls) }
  if ui.is_pressed(:char('o')) { app.go_back(column, start.controls) }
}

fn restart_choices(edit app: App) {
  ui.label("k    keep my valves, pump and thermostat as they are now")
  ui.label("o    put them back as they were originally")
  ui.label("esc  don't start again")
  if ui.is_pressed(:char('k')) { app.restart(app.dorm.controls) }
  if ui.is_pressed(:char('o')) { app.restart(Controls {}) }
}

fn quitting_choices() {
  ui.label("Nothing is saved. The storm, its logbook and your last tries will be lost.")
  ui.label("")
  ui.label("y    quit")
  ui.label("esc  don't quit")
  if ui.is_pressed(:char('y')) { ui.quit() }
}
