// Starting again and going back, and the last tries that they leave in the reports.
import ./dorm { Dorm }
import ./helpers/game { Game, after, down, left, right, summary_after, up }
import ./helpers/logbook_page {
  after_turning_101_down, at_wednesday_evening, headings_of, starred_columns,
}
import ./helpers/report_page { closing_lines, expect_whole_report, figures_of }
import ./helpers/samples { balanced }
import ./helpers/screen { has_line }

// A game at its summary. It was left alone, and then balanced from Wednesday 21:00 on a second try.
fn balanced_from_wednesday() -> Game {
  var game = at_wednesday_evening()
  game.press("bo")
  game.run_to_summary()
  game.press("\r")
  for room, valve in balanced.valves { game.set_valve(room, valve) }
  game.press("{up}t]l" + up.repeat(2) + left.repeat(4) + "bk")
  game.run_to_summary()
  game
}

test "the offer to start again has three choices, and k keeps the controls but not the selection" {
  var game = after("{right}{down}{down}3]t")
  game.run_to_morning()
  game.press("n")
  expect game.dialog().starts_with(" Start the storm again? ─")
  expect game.dialog_lines() == [
    "k    keep my valves, pump and thermostat as they are now",
    "o    put them back as they were originally",
    "esc  don't start again",
  ]

  game.press("k")
  expect game.screen().contains("Monday 07:00") and game.screen().contains("▶101 Ada   ◀")
  expect game.app.dorm.controls
    == Controls { valves: [9, 9, 9, 3, 9, 9, 9, 9, 9, 9, 9, 9], pump: 3, thermostat: :room(3) }
}

test "starting again clears the records, and keeps the controls only if asked to" {
  var kept = after("3]t")
  kept.run_to_end()
  var original = copy kept
  controls = kept.app.dorm.controls
  kept.press("nk")
  original.press("no")
  expect kept.app.dorm == Dorm.new(controls) and original.app.dorm == Dorm.new()
  expect kept.screen().contains("PAUSED") and kept.screen().contains("All quiet")
}

test "Escape declines to start again" {
  var game = after(" ")
  game.wait(3s)
  game.press("n\x1b")
  expect game.app.page is none and game.app.dorm.now == 10
}

test "the storm can be started again from its summary" {
  var game = Game.new()
  game.run_to_summary()
  expect game.app.page == :summary
  game.press("no")
  expect game.app.dorm == Dorm.new() and game.app.page is none
}

test "the offer to go back names the time and warns, and can be declined" {
  summary = summary_after(Controls {}).screen()
  var game = at_wednesday_evening()
  (logbook, before) = (game.screen(), game.app)
  expect logbook.contains("b go back")
  game.press("b")
  expect has_line(
    game.screen(),
    "You'll go back to Wednesday 21:00. Everything later is discarded.",
  )

  decline = each("\x1b", "\r")
  game.press("{left}{up}" + decline)
  expect game.screen() == logbook and game.app == before
  game.press(decline)
  expect game.screen() == summary
}

test "the offer to go back gives the controls as they were then, and has three choices" {
  var game = Game.new()
  for room, valve in balanced.valves { game.set_valve(room, valve) }
  game.press("{up}t]")
  game.run_to_morning()
  game.press("\r[lb")
  expect game.dialog().starts_with(" Go back and try again? ─")
  expect game.dialog_lines() == [
    "You'll go back to Tuesday 05:00. Everything later is discarded.",
    "",
    "The controls then were:",
    "Room  101 102 103 104 105 106 107 108 109 110 111 112   Pump 3",
    "Valve   3   3   4   3   4   4   5   4   5   5   7   6   Thermostat: the hall",
    "",
    "k    keep my valves, pump and thermostat as they are now",
    "o    put them back as they were then",
    "esc  don't go back",
  ]
}

test "going back with o undoes a valve's turn, and the day ends as if it were left alone" {
  var game = after_turning_101_down()
  game.press("{left}bo")
  expect game.app.dorm.controls.valves[0] == 9 and game.screen().contains("Monday 09:00")
  game.run_to_morning()
  expect has_line(game.screen(), "Fuel burned 52.6 L   Uncomfortable hours 56.4   Complaints 5")
  expect not game.screen().contains("Last try")
}

test "going back with k plays on with the present controls" {
  var game = balanced_from_wednesday()
  expect has_line(game.screen(), "Fuel burned 272.8 L   Uncomfortable hours 226.7   Complaints 40")
  game.press(left.repeat(3))
  expect has_line(game.screen(), "Fuel burned 61.7 L   Uncomfortable hours 79.6   Complaints 23")
  game.press("l")
  expect starred_columns(edit game) == [(3, "21:00*")]
  game.press(up.repeat(2) + left.repeat(4))
  expect has_line(
    game.screen(),
    "Wednesday 21:00: 5.4 L of oil, 6.8 uncomfortable hours, 1 complaint.",
  )
}

test "going back after the storm brings back the building as it was, and it ends the same" {
  var game = at_wednesday_evening()
  game.press("bo")
  (screen, dorm) = (game.screen(), game.app.dorm)
  expect screen.contains("Wednesday 21:00    PAUSED") and dorm.reports.size == 2
  expect dorm.reading(:room(10)) == 135 and screen.contains("13.5°") and not screen.contains("OPEN")
  expect [101, 102, 103, 104, 105, 106, 107, 108, 109, 110, 111, 112].filter(
    number => dorm.residents[number - 101].has_door_propped
  ) == [103, 105, 106, 109, 111, 112]
  expect has_line(screen, "Building today: 37.0 L of oil, 70.5 uncomfortable hours, 20 complaints.")

  game.run_to_summary()
  expect has_line(game.screen(), "Fuel burned 299.7 L   Uncomfortable hours 422.5   Complaints 74")
  expect has_line(game.screen(), "Last try: 299.7 L, 422.5 hours, 74 complaints.")
}

test "going back pauses the clock, and keeps the pace and the selected place" {
  var game = after("f ")
  game.wait(3s)
  game.press("{right}{down}{down}l{left}b" + each("k", "o"))
  game.wait(3s)
  screen = game.screen()
  expect screen.contains("Monday 09:00") and screen.contains("PAUSED, fast: press space")
  expect screen.contains("▶104 Dara  ◀")
}

test "going back to the first column empties the logbook, and the new controls get no star" {
  var game = after_turning_101_down()
  game.press("{up}bkl")
  expect has_line(game.screen(), "Nothing is logged yet.")
  game.run_to(1)
  game.press("l")
  expect headings_of(game.frame()) == "07:00" and game.screen().contains("│ Valve   2   9 ")
}

test "going back with o to a column that began with a change brings its star back" {
  var game = Game.new()
  game.run_to(20)
  game.press("]")
  game.run_to(30)
  game.press("[")
  (choice, headings) = each(("o", "07:00 09:00*"), ("k", "07:00 09:00"))
  game.press("lb" + choice)
  game.run_to(30)
  game.press("l")
  expect headings_of(game.frame()) == headings
}

test "going back to 07:00 keeps the report on the day just ended, and doesn't open it" {
  var game = balanced_from_wednesday()
  game.press(left.repeat(3))
  report = game.dialog()
  game.press("l{right}bo")
  expect game.app.page is none and game.screen().contains("Thursday 07:00")
  game.press("r")
  expect game.dialog() == report
  game.press("l")
  expect game.screen().contains("│ Thursday 05:00: ")
}

test "only the days that were finished again have a last try, and the fullest pages fit" {
  var game = balanced_from_wednesday()
  screen = game.screen()
  expect has_line(screen, "Last try: 299.7 L, 422.5 hours, 74 complaints.")
  expect has_line(screen, "Left alone: 299.7 L, 422.5 hours, 74 complaints.")
  expect closing_lines(game.screen())
    == ["A hard week.", "Worst was 106, too hot for 42.2 hours. Try turning its valve down."]
  expect_whole_report(screen, "The whole storm")

  game.press(left.repeat(3))
  expect has_line(game.screen(), "Last try: 63.4 L, 113.9 hours, 30 complaints.")
  expect game.screen().contains("The day before: ") and game.screen().contains("Forecast: ")
  expect_whole_report(game.screen(), "Thursday morning: day 3 of 5")
  for day in [2, 1] {
    game.press(left)
    expect game.screen().contains("day {day} of 5") and not game.screen().contains("Last try")
  }
}

test "the last try is the most recent one, after going back and after starting again" {
  var game = balanced_from_wednesday()
  game.press(left.repeat(3) + "l{right}bo" + "rl{up}{up}{right}bk")
  expect game.screen().contains("Tuesday 07:00")
  game.run_to_summary()
  expect has_line(game.screen(), "Fuel burned 259.5 L   Uncomfortable hours 84.5   Complaints 5")
  expect has_line(game.screen(), "Last try: 272.8 L, 226.7 hours, 40 complaints.")
  game.press(left.repeat(3))
  expect has_line(game.screen(), "Fuel burned 60.0 L   Uncomfortable hours 2.1   Complaints 0")
  expect has_line(game.screen(), "Last try: 61.7 L, 79.6 hours, 23 complaints.")

  game.press("nkl")
  expect has_line(game.screen(), "Nothing is logged yet.")
  game.run_to_summary()
  expect has_line(game.screen(), "Fuel burned 246.1 L   Uncomfortable hours 9.6   Complaints 0")
  expect has_line(game.screen(), "Last try: 259.5 L, 84.5 hours, 5 complaints.")
  game.press("l")
  expect starred_columns(edit game).is_empty()
}

test "a day or a storm that's abandoned a step before its end replaces nothing" {
  var game = summary_after(Controls {})
  last_day = figures_of(game.app.dorm.reports[4])
  game.press("\r]]l{left}bk")
  game.run_to(1199)
  game.press("l{left}bo")
  game.run_to_summary()
  expect has_line(game.screen(), "Last try: 299.7 L, 422.5 hours, 74 complaints.")
  game.press(left)
  expect has_line(game.screen(), "Last try: {last_day}")
}
