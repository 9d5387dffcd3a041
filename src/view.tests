import ./helpers/game { Game, after, down, played_with, right }
import ./helpers/samples { balanced }
import ./helpers/screen { bare_lines, has_line }

test "a window that's too small says what's needed, and what it has" {
  var game = Game.at_briefing()
  game.session.resize((79, 30))
  expect bare_lines(game.screen()).filter(line => not line.is_empty()) == [
    "The plan needs 80 columns and 24 rows, and has 79 and 30.",
    "Make the window larger, or press q to quit.",
  ]
}

test "the storm waits while the window is too small" {
  var game = after(" ")
  game.session.resize(each((79, 24), (80, 23)))
  game.wait(3s)
  expect game.screen().contains("The plan needs 80 columns") and game.app.dorm.now == 0
  game.session.resize((120, 40))
  _ = game.frame()
  game.wait(3s)
  expect game.screen().contains("Monday 08:00")
}

test "a screen of any size can be drawn, and q quits at once only if it's too small" (
  columns: u8,
  rows: u8,
  has_report: Bool,
) {
  var game = Game.new()
  if has_report { game.run_to_morning() }
  game.session.resize((Int(columns), Int(rows)))
  _ = game.frame()
  game.press("q")
  expect game.session.has_quit() == (columns < 80 or rows < 24)
  game.press("y")
  expect game.session.has_quit()
}

test "the game opens with the briefing, which ? brings back, and time waits behind it" {
  expect App.new().page == :briefing
  var game = after(" ?")
  game.wait(3s)
  screen = game.screen()
  expect screen.contains("PAUSED") and not screen.contains("press space")
  expect briefing.lines().all(line => screen.contains(line)) and game.app.dorm.now == 0
}

test "looking at a page and putting it away changes nothing in the game" {
  var game = after("3]t")
  game.run_to_morning()
  game.press("\r" + each("", " "))
  before = game.app
  game.press(each("?", "r", "n", "rn", "l"))
  expect game.app.page is not none

  // The plan's keys are all out of reach behind it.
  game.press("0+-[]t f{down}{right}")
  game.press(each("\r", "\x1b"))
  expect game.app == before
}

test "any keys, at any time in the storm, leave a screen that fits" (choices: List<u8>) {
  var game = Game.new()
  for choice in choices.first_items(40) {
    game.press_drawn_key(choice)
    if choice % 3 == 0 and game.app.page is none and game.app.is_paused { game.press(" ") }
    for _ in 0..choice { game.app.tick() }
    expect not game.screen().contains("…")
  }
}

test "until the storm is over, any key that changes the game changes the screen" (
  choices: List<u8>,
) {
  var game = Game.new()
  for choice in choices.first_items(40) {
    if game.app.dorm.is_over() { break }
    screen_before = game.screen()
    app_before = game.app
    game.press_drawn_key(choice)
    screen = game.screen()
    expect game.app == app_before or screen != screen_before

    if game.app.page is none {
      pace = if game.app.pace.tick_length == 60ms { "fast" } else { "normal" }
      state = if game.app.is_paused { "PAUSED, {pace}: press space" } else { "running, {pace}" }
      expect screen.lines()[0].trim().ends_with(" {state}")
    }

    for _ in 0..choice { game.app.tick() }
  }
}

test "nothing shows beside a report in a window that's 81 columns wide" {
  var game = Game.new()
  for _ in 0..2 { game.run_to_morning() }
  game.session.resize((81, 24))
  for line in game.screen().lines() { expect line.char_count() <= 80 }
}

type SpareCells = Int where 0 <= it <= 60

test "a larger window has the same game in its middle, and nothing around it" (
  spare_columns: SpareCells,
  spare_rows: SpareCells,
) {
  var game = Game.new()
  game.run_to_morning()
  game.press(each("", "\r", "\r?", "n", "l", "lb", "q"))
  usual = game.screen().lines().map(line => copy line)
  margin = " ".repeat(spare_columns / 2)
  game.session.resize((80 + spare_columns, 24))
  for row, line in game.screen().lines() {
    expect line == if usual[row].is_empty() { "" } else { margin + usual[row] }
  }

  // A dialog's row depends on how its own height halves, so this asks less of a taller window.
  game.session.resize((80 + spare_columns, 24 + spare_rows))
  for row, line in game.screen().lines() {
    if line.is_empty() { continue }
    expect 0 <= row - spare_rows / 2 < 24
    expect line.starts_with(margin) and line.char_count() <= margin.size + 80
  }
}

fn Game.is_asking(edit self) -> Bool {
  @app.page is not none and @dialog().lines()[0].contains("? ─")
}

test "no key ends the game or discards any of it, unless it answers a question" (
  choices: List<u8>,
) {
  set_time_limit(120s)
  var game = played_with(choices)
  if game.is_asking() { return }
  for event in game.session.active_events() {
    var slipped = copy game
    slipped.session.send_event(event)
    _ = slipped.frame()
    expect not slipped.session.has_quit()
    expect slipped.app.dorm.now == game.app.dorm.now and slipped.app.news == game.app.news
    expect slipped.app.logbook == game.app.logbook and slipped.app.tries == game.app.tries
  }
}

// The briefing as it's read on the screen, with its lines run together.
fn Game.briefing_words(edit self) -> Text {
  @press("?")
  text = bare_lines(@dialog()).join(" ")
  text.words().map(word => copy word).join(" ")
}

test "the briefing says what the plan shows when a valve is turned down" {
  var game = Game.new()
  game.app.restart(Controls { valves: balanced.valves })
  expect game.screen().contains("419 L/h") and game.screen().contains(" 34│")
  game.press("-")
  expect game.screen().contains("413 L/h") and game.screen().contains(" 26│")

  words = game.briefing_words()
  expect not words.contains("goes to the others")
  expect words.contains(
    "Turning one down gives the others some of its water, and the pump moves less in all."
  )
}

test "the briefing explains a complaint's mark on a comfortable room, and still shows whole" {
  var game = Game.new()
  game.run_to(1153)
  plan = game.screen()
  expect plan.contains("Saturday 02:18") and plan.contains(" in 109, ")
  expect game.app.dorm.reading(:room(5)) == 220 and plan.contains("22.0°  !! ")

  expect game.briefing_words().contains("!! is a complaint in the last hour")
  screen = game.screen()
  expect briefing.lines().all(line => screen.contains(line)) and not screen.contains("…")
  expect screen.contains("╭ A note from the last caretaker ") and screen.contains("╯")
  expect has_line(screen, "enter go to the floor plan   q quit")
}

test "at any time in a storm, the marks on the plan are just what the briefing says they are" (
  controls: Controls,
  now: clock.Tick,
) {
  set_time_limit(120s)
  var game = Game.new()
  game.app.restart(controls)
  game.run_to(max(now - 10, 0))
  an_hour_ago = game.app.dorm.whole_storm
  game.run_to(now)
  while game.app.page is not none { game.press("\r") }

  // This goes by the records, and not by the news that the marks are drawn from.
  lines = game.screen().lines().map(line => line.char_list())
  for room, record in game.app.dorm.whole_storm.rooms {
    column = 20 + 11 * (room / 2)
    is_marked = lines[if room % 2 == 0 { 5 } else { 14 }][column..column + 2] == ['!', '!']
    expect is_marked == (record.complaints > an_hour_ago.rooms[room].complaints)
  }

  expect game.briefing_words().contains("!! is a complaint in the last hour")
}
