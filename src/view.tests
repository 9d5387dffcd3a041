// What holds of the whole screen, whichever page is open. Each page's own tests are beside its
// view.
import ./helpers/game { Game, after, down, left, played_with, right }
import ./helpers/report_page { closing_lines }
import ./helpers/screen { bare_lines, has_line }

type SpareCells = Int where 0 <= it <= 60

fn Game.is_asking(edit self) -> Bool {
  @app.page is not none and @dialog().lines()[0].contains("? ─")
}

test "the example in README.md runs as shown" {
  var game = Game.at_briefing()
  game.press("\rf ")
  game.wait(15s)
  expect has_line(game.screen(), "Fuel burned 52.6 L   Uncomfortable hours 56.4   Complaints 5")

  game.press("nk")
  game.press("3{right}4{right}4{right}5{right}5{right}7")
  game.press("{down}t]{down}")
  game.press("6{left}5{left}4{left}4{left}3{left}3")
  game.run_to_morning()
  expect has_line(game.screen(), "Fuel burned 38.8 L   Uncomfortable hours 0.0   Complaints 0")
  expect has_line(game.screen(), "Last try: 52.6 L, 56.4 hours, 5 complaints.")

  game.run_to_summary()
  expect has_line(game.screen(), "Fuel burned 246.1 L   Uncomfortable hours 9.6   Complaints 0")
  expect has_line(game.screen(), "Left alone: 299.7 L, 422.5 hours, 74 complaints.")
  expect closing_lines(game.screen()) == [
    "Well balanced. For the last few hours, follow the wind as it turns.",
    "Worst was 103, too hot for 5.8 hours. Try turning its valve down.",
  ]
}

test "a window that's too small says what's needed, and what it has" {
  var game = Game.at_briefing()
  game.session.resize((79, 30))
  expect bare_lines(game.screen()).filter(line => not line.is_empty()) == [
    "The plan needs 80 columns and 24 rows, and has 79 and 30.",
    "Make the window larger, or press q to quit.",
  ]
}

test "the storm waits while the window is too small" {
  var game = after(" ")
  game.session.resize(each((79, 24), (80, 23)))
  game.wait(3s)
  expect game.screen().contains("The plan needs 80 columns") and game.app.dorm.now == 0
  game.session.resize((120, 40))
  _ = game.frame()
  game.wait(3s)
  expect game.screen().contains("Monday 08:00")
}

test "a screen of any size can be drawn, and q quits at once only if it's too small" (
  columns: u8,
  rows: u8,
  has_report: Bool,
) {
  var game = Game.new()
  if has_report { game.run_to_morning() }
  game.session.resize((Int(columns), Int(rows)))
  _ = game.frame()
  game.press("q")
  expect game.session.has_quit() == (columns < 80 or rows < 24)
  game.press("y")
  expect game.session.has_quit()
}

test "looking at a page and putting it away changes nothing in the game" {
  var game = after("3]t")
  game.run_to_morning()
  game.press("\r" + each("", " "))
  before = game.app
  game.press(each("?", "r", "n", "rn", "l"))
  expect game.app.page is not none

  // The plan's keys are all out of reach behind it.
  game.press("0+-[]t f{down}{right}")
  game.press(each("\r", "\x1b"))
  expect game.app == before
}

test "any keys, at any time in the storm, leave a screen that fits" (choices: List<u8>) {
  var game = Game.new()
  for choice in choices.first_items(40) {
    game.press_drawn_key(choice)
    if choice % 3 == 0 and game.app.page is none and game.app.is_paused { game.press(" ") }
    for _ in 0..choice { game.app.tick() }
    expect not game.screen().contains("…")
  }
}

test "until the storm is over, any key that changes the game changes the screen" (
  choices: List<u8>,
) {
  var game = Game.new()
  for choice in choices.first_items(40) {
    if game.app.dorm.is_over() { break }
    screen_before = game.screen()
    app_before = game.app
    game.press_drawn_key(choice)
    screen = game.screen()
    expect game.app == app_before or screen != screen_before

    if game.app.page is none {
      pace = if game.app.pace.tick_length == 60ms { "fast" } else { "normal" }
      state = if game.app.is_paused { "PAUSED, {pace}: press space" } else { "running, {pace}" }
      expect screen.lines()[0].trim().ends_with(" {state}")
    }

    for _ in 0..choice { game.app.tick() }
  }
}

test "nothing shows beside a report in a window that's 81 columns wide" {
  var game = Game.new()
  for _ in 0..2 { game.run_to_morning() }
  game.session.resize((81, 24))
  for line in game.screen().lines() { expect line.char_count() <= 80 }
}

test "a larger window has the same game in its middle, and nothing around it" (
  spare_columns: SpareCells,
  spare_rows: SpareCells,
) {
  var game = Game.new()
  game.run_to_morning()
  game.press(each("", "\r", "\r?", "n", "l", "lb", "q"))
  usual = game.screen().lines().map(line => copy line)
  margin = " ".repeat(spare_columns / 2)
  game.session.resize((80 + spare_columns, 24))
  for row, line in game.screen().lines() {
    expect line == if usual[row].is_empty() { "" } else { margin + usual[row] }
  }

  // A dialog's row depends on how its own height halves, so this asks less of a taller window.
  game.session.resize((80 + spare_columns, 24 + spare_rows))
  for row, line in game.screen().lines() {
    if line.is_empty() { continue }
    expect 0 <= row - spare_rows / 2 < 24
    expect line.starts_with(margin) and line.char_count() <= margin.size + 80
  }
}

test "no key ends the game or discards any of it, unless it answers a question" (
  choices: List<u8>,
) {
  set_time_limit(120s)
  var game = played_with(choices)
  if game.is_asking() { return }
  for event in game.session.active_events() {
    var slipped = copy game
    slipped.session.send_event(event)
    _ = slipped.frame()
    expect not slipped.session.has_quit()
    expect slipped.app.dorm.now == game.app.dorm.now and slipped.app.news == game.app.news
    expect slipped.app.logbook == game.app.logbook and slipped.app.tries == game.app.tries
  }
}
