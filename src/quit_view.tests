// The question about quitting, from the floor plan and from each other page.
import ./dorm { Controls }
import ./helpers/game { Game, after, down, left, played_with, right, up }

fn Game.expect_quit_question(edit self) {
  expect not @session.has_quit()
  expect @dialog().starts_with(" Quit? ─")
  expect @dialog_lines() == [
    "Nothing is saved. The storm, its logbook and your last tries will be lost.",
    "",
    "y    quit",
    "esc  don't quit",
  ]
}

test "q asks first, even if it's pressed twice, and y quits" {
  var game = Game.at_briefing()
  opening = game.screen()
  game.press("qq")
  game.expect_quit_question()
  game.press("\x1b")
  expect game.screen() == opening
  game.press("qy")
  expect game.session.has_quit()
}

test "the clock stops behind the question about quitting, and runs on after it" {
  var game = after(" ")
  game.wait(3s)
  game.press("q")
  game.expect_quit_question()
  (screen, asked) = (game.screen(), game.app)
  game.wait(3s)
  game.press("5] l")
  expect game.screen() == screen and game.app == asked and screen.contains("Monday 08:00")

  game.press("\x1b")
  game.wait(3s)
  expect game.screen().contains("Monday 09:00") and game.app.dorm.controls == Controls {}

  running = game.app
  game.press("y")
  expect game.app == running and not game.session.has_quit()
}

test "declining to quit leads back to the same page, which still closes as it would have" {
  var game = Game.new()
  game.run_to_end()
  game.press("q")
  game.expect_quit_question()
  game.press("\r")
  expect game.screen().contains("Saturday morning: day 5 of 5")

  game.press(left.repeat(3) + "l{left}b")
  offer = game.screen()
  expect offer.contains("You'll go back to Wednesday 03:00.")
  game.press("q")
  game.press("\x1b")
  expect game.screen() == offer
  game.press("\x1b")
  expect game.screen().contains("│ Wednesday 03:00: ")
  game.press("\x1b")
  expect game.screen().contains("Wednesday morning: day 2 of 5")
}

test "if the window shrinks while it's asking about quitting, only q quits" {
  var game = after("q")
  game.session.resize((79, 24))
  game.press("y\r")
  expect game.screen().contains("press q to quit") and not game.session.has_quit()
  game.press("q")
  expect game.session.has_quit()
}

test "wherever the caretaker is asked about quitting, declining changes nothing" (
  choices: List<u8>,
  declines_with_enter: Bool,
) {
  set_time_limit(120s)
  var game = played_with(choices)
  if game.screen().contains("Quit?") { game.press("\x1b") }
  (screen, before) = (game.screen(), game.app)
  game.press("q")
  game.expect_quit_question()

  game.press("q0123456789+=-[]t f?nkorlb{up}{down}{left}{right}")
  game.wait(600ms)
  game.expect_quit_question()
  game.press(if declines_with_enter { "\r" } else { "\x1b" })
  expect game.app == before and game.screen() == screen
}
