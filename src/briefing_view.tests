// The briefing, and whether what it says is true of the floor plan.
import ./clock
import ./dorm { Controls }
import ./helpers/game { Game, after }
import ./helpers/samples { balanced }
import ./helpers/screen { bare_lines, has_line }

// The briefing as it's read on the screen, with its lines run together.
fn Game.briefing_words(edit self) -> Text {
  @press("?")
  text = bare_lines(@dialog()).join(" ")
  text.words().map(word => copy word).join(" ")
}

test "the game opens with the briefing, which ? brings back, and time waits behind it" {
  expect App.new().page == :briefing
  var game = after(" ?")
  game.wait(3s)
  screen = game.screen()
  expect screen.contains("PAUSED") and not screen.contains("press space")
  expect briefing.lines().all(line => screen.contains(line)) and game.app.dorm.now == 0
}

test "the briefing says what the plan shows when a valve is turned down" {
  var game = Game.new()
  game.app.restart(Controls { valves: balanced.valves })
  expect game.screen().contains("419 L/h") and game.screen().contains(" 34│")
  game.press("-")
  expect game.screen().contains("413 L/h") and game.screen().contains(" 26│")

  words = game.briefing_words()
  expect not words.contains("goes to the others")
  expect words.contains(
    "Turning one down gives the others some of its water, and the pump moves less in all."
  )
}

test "the briefing explains a complaint's mark on a comfortable room, and still shows whole" {
  var game = Game.new()
  game.run_to(1153)
  plan = game.screen()
  expect plan.contains("Saturday 02:18") and plan.contains(" in 109, ")
  expect game.app.dorm.reading(:room(5)) == 220 and plan.contains("22.0°  !! ")

  expect game.briefing_words().contains("!! is a complaint in the last hour")
  screen = game.screen()
  expect briefing.lines().all(line => screen.contains(line)) and not screen.contains("…")
  expect screen.contains("╭ A note from the last caretaker ") and screen.contains("╯")
  expect has_line(screen, "enter go to the floor plan   q quit")
}

test "at any time in a storm, the marks on the plan are just what the briefing says they are" (
  controls: Controls,
  now: clock.Tick,
) {
  set_time_limit(120s)
  var game = Game.new()
  game.app.restart(controls)
  game.run_to(max(now - 10, 0))
  an_hour_ago = game.app.dorm.whole_storm
  game.run_to(now)
  while game.app.page is not none { game.press("\r") }

  // This goes by the records, and not by the news that the marks are drawn from.
  lines = game.screen().lines().map(line => line.char_list())
  for room, record in game.app.dorm.whole_storm.rooms {
    column = 20 + 11 * (room / 2)
    is_marked = lines[if room % 2 == 0 { 5 } else { 14 }][column..column + 2] == ['!', '!']
    expect is_marked == (record.complaints > an_hour_ago.rooms[room].complaints)
  }

  expect game.briefing_words().contains("!! is a complaint in the last hour")
}
