// What all the pages have in common: a frame in front of the floor plan, and the keys that leave
// it.
import extra/term_ui as ui
import extra/tui { Style }
import ./app { App }
import ./floor_view

// While this is drawn, only the keys that `contents` listens for do anything.
pub fn show(title: Str, contents: fn()) {
  ui.dialog("page", title, width: :fixed(floor_view.width), contents)
}

pub fn keys_line(keys: Str) { ui.text(keys, style: Style { dim: true }) }

pub fn handle_close(edit app: App) {
  if ui.is_pressed(:enter) or ui.is_pressed(:escape) { app.close_page() }
}

pub fn handle_close_and_quit(edit app: App) {
  handle_close(edit app)
  if ui.is_pressed(:char('q')) { app.offer_quitting() }
}
