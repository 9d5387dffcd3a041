// The two offers to try again: from the start of the storm, or from a column of the logbook.
import extra/term_ui as ui
import ./app { App }
import ./clock
import ./dialog
import ./dorm { Controls }
import ./logbook_view

pub fn show_restart(edit app: App) {
  dialog.show("Start the storm again?", () => {
    chosen =
      choose_controls(app.dorm.controls, Controls {}, when: "originally", action: "start again")
    if chosen is some(controls) { app.restart(controls) }
    dialog.handle_close_and_quit(edit app)
  })
}

pub fn show_going_back(edit app: App, column: Size) {
  dialog.show("Go back and try again?", () => {
    start = app.logbook.columns[column].start
    ui.text("You'll go back to {clock.day_and_time(start.now)}. Everything later is discarded.")
    ui.label("")
    ui.label("The controls then were:")
    logbook_view.controls_lines(start.controls)
    ui.label("")
    chosen = choose_controls(app.dorm.controls, start.controls, when: "then", action: "go back")
    if chosen is some(controls) { app.go_back(column, controls) }
    dialog.handle_close_and_quit(edit app)
  })
}

// Lists the choices, and returns the controls to try again with if k or o has just been pressed.
fn choose_controls(present: Controls, earlier: Controls, when: Str, action: Str) -> Controls? {
  ui.label("k    keep my valves, pump and thermostat as they are now")
  ui.label("o    put them back as they were {when}")
  ui.label("esc  don't {action}")
  if ui.is_pressed(:char('k')) { return present }
  if ui.is_pressed(:char('o')) { return earlier }
  none
}
