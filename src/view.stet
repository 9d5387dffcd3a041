// The whole screen: the main view, and whichever page is in front of it.
import extra/term_ui as ui
import ./app { App, Page }
import ./briefing_view
import ./floor_view
import ./logbook_view
import ./main_view
import ./quit_view
import ./report_view
import ./retry_view
import ./summary_view

// This runs again after every key or timer, so it changes the state only inside a handler.
pub fn show(edit app: App) {
  ui.with_size((columns, rows) => {
    if columns < width or rows < height { return ask_for_room(columns, rows) }

    // The margins can't share an odd column, so the width is fixed to keep it out of the game.
    margins = ((columns - width) / 2, (rows - height) / 2)
    ui.column(padding: margins, () => ui.column(width: :fixed(width), () => main_view.draw(app)))
    main_view.handle_keys(edit app)
    if app.is_running() and ui.every("tick", app.pace.tick_length) { app.tick() }
    if app.page is some(page) { show_page(edit app, page) }
  })
}

const width = floor_view.width
const height = 24

// The storm waits, since nobody could tend a building that they can't see.
fn ask_for_room(columns: Size, rows: Size) {
  ui.text("The plan needs {width} columns and {height} rows, and has {columns} and {rows}.")
  ui.text("Make the window larger, or press q to quit.")
  if ui.is_pressed(:char('q')) { ui.quit() }
}

// To add a page, give it a case of Page, a line here, and a function that draws its dialog and
// handles its keys.
fn show_page(edit app: App, page: Page) {
  match page {
    :briefing => briefing_view.show(edit app)
    :report(day) => report_view.show(edit app, day)
    :summary => summary_view.show(edit app)
    :empty_logbook => logbook_view.show_empty(edit app)
    :logbook(selected, _) => logbook_view.show(edit app, selected)
    :restart => retry_view.show_restart(edit app)
    :going_back(selected, _) => retry_view.show_going_back(edit app, selected)
    :quitting(_) => quit_view.show(edit app)
  }
}
