// The question that q asks before the game ends.
import extra/term_ui as ui
import ./app { App }
import ./dialog

pub fn show(edit app: App) {
  dialog.show("Quit?", () => {
    ui.label("Nothing is saved. The storm, its logbook and your last tries will be lost.")
    ui.label("")
    ui.label("y    quit")
    ui.label("esc  don't quit")
    if ui.is_pressed(:char('y')) { ui.quit() }
    dialog.handle_close(edit app)
  })
}
