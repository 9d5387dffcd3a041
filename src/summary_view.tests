// The summary's comparison with a storm left alone, its verdict and its advice. The table and lines
// that it shares with the morning reports are tested in report_view.tests.
import ./clock { hours_text }
import ./dorm { Controls }
import ./helpers/game { Game, after, nearly_balancing_keys, right, summary_after }
import ./helpers/report_page { closing_lines, relief_sentence, row_numbers }
import ./helpers/samples { balanced }
import ./helpers/screen { color_of, has_line }
import ./ledger { liters_text }
import ./pipes
import ./resident

const more_oil = "More comfortable, but it took more oil than leaving it alone."

// The fuel that the screen gives after these words, in tenths of a liter.
fn printed_fuel(screen: Str, words: Str) -> Int {
  (_, some(rest)) = screen.cut_text(words) else panic("it doesn't show {words}")
  rest.cut(' ').0.replace(".", "").to_int() else panic("no fuel follows {words}")
}

test "the summary compares the caretaker's storm with one that's left alone" {
  var game = after(nearly_balancing_keys)
  game.run_to_summary()
  screen = game.screen()
  expect has_line(screen, "Left alone: 299.7 L, 422.5 hours, 74 complaints.")
  expect not screen.contains("Fuel burned 299.7 L") and screen.contains("Well balanced")
}

test "a game that's left alone matches the summary's comparison, and then time stops" {
  var game = Game.new()
  game.run_to_summary()
  records = game.app.dorm.whole_storm
  hours = hours_text(records.total().uncomfortable_ticks())
  expect game.screen()
    .contains("Left alone: {liters_text(records.oil())}, {hours} hours, {records.complaints} ")
  game.press("\r ")
  game.wait(1s)
  expect game.screen().contains("The storm is over") and game.app.dorm.now == 1200
  expect game.screen().contains("Building in all: {liters_text(records.oil())} of oil")
}

test "a storm with no uncomfortable time has no worst room" {
  var game = Game.new()
  game.app.restart(balanced)

  // The caretaker goes round every four hours.
  while not game.app.dorm.is_over() {
    if game.app.is_paused { game.press(" ") }
    for _ in 0..40 { game.app.tick() }
    if game.app.page is not none { game.press("\r") }
    for room in 0..12 {
      (reading, valve) = (game.app.dorm.reading(:room(room)), game.app.dorm.controls.valves[room])
      if reading > 230 and valve > 1 { game.set_valve(room, valve - 1) }
      if reading < 205 and valve < 9 { game.set_valve(room, valve + 1) }
    }
  }

  expect closing_lines(game.screen())
    == ["Nobody noticed that there was a storm. Can you do it on less oil?"]
}

test "every valve at 1 with a fast pump is well balanced" {
  var game = summary_after(Controls { valves: [1; 12], pump: 4, thermostat: :hall })
  expect has_line(game.screen(), "Fuel burned 268.2 L   Uncomfortable hours 40.0   Complaints 7")
  expect closing_lines(game.screen())[0].starts_with("Well balanced.")
}

test "a storm that burned more oil than one left alone isn't called much better" {
  var game = summary_after(Controls { valves: [7; 12], pump: 5, thermostat: :hall })
  expect has_line(game.screen(), "Fuel burned 308.5 L   Uncomfortable hours 197.2   Complaints 31")
  expect closing_lines(game.screen())
    == [more_oil, "Worst was 102, too hot for 44.5 hours. Try turning its valve down."]
}

test "a hard week is still one if it burned more oil too" {
  var game = summary_after(Controls { pump: 5, thermostat: :hall })
  expect has_line(game.screen(), "Fuel burned 312.7 L   Uncomfortable hours 298.2   Complaints 61")
  expect closing_lines(game.screen())[0] == "A hard week."
}

test "the verdict goes by the fuel as it's printed" {
  var same = summary_after(Controls { valves: [2, 4, 4, 4, 3, 4, 5, 3, 6, 5, 7, 5], pump: 5 })
  expect has_line(same.screen(), "Fuel burned 299.7 L   Uncomfortable hours 112.2   Complaints 21")
  expect closing_lines(same.screen())[0].starts_with("Much better.")

  var more = summary_after(Controls { valves: [2, 4, 4, 4, 3, 4, 5, 3, 7, 5, 6, 5], pump: 5 })
  expect has_line(more.screen(), "Fuel burned 299.8 L   Uncomfortable hours 111.1   Complaints 19")
  expect closing_lines(more.screen())[0] == more_oil
}

test "after any storm, praise for its comfort gives way just when it shows more fuel than left alone" (
  drawn: Controls,
) {
  set_time_limit(120s)

  // Few drawn controls are comfortable enough to be praised, so these are tried beside them.
  controls = each(
    drawn,
    Controls { ..balanced, pump: drawn.pump },
    Controls { ..drawn, pump: 5, thermostat: :hall },
  )

  var game = summary_after(controls)
  screen = game.screen()
  is_praised = screen.contains("Well balanced") or screen.contains("Much better")
  took_more = printed_fuel(screen, "Fuel burned ") > printed_fuel(screen, "Left alone: ")
  expect not (is_praised and took_more)

  totals = row_numbers(screen, "Total")
  is_more_comfortable = 0 < totals[0] + totals[1] <= 4225 / 2
  expect is_praised == (is_more_comfortable and not took_more)
  expect has_line(screen, more_oil) == (is_more_comfortable and took_more)
}

test "a good verdict is followed by advice too" {
  var game = summary_after(balanced)
  expect game.screen().contains("Uncomfortable hours 9.6 ")
  expect closing_lines(game.screen()) == [
    "Well balanced. For the last few hours, follow the wind as it turns.",
    "Worst was 103, too hot for 5.8 hours. Try turning its valve down.",
  ]
}

test "a caretaker who overdid the near valves is told to open one" {
  var game = summary_after(Controls { valves: [1, 1, 1, 1, 1, 1, 9, 9, 9, 9, 9, 9] })
  expect has_line(game.screen(), "Fuel burned 212.7 L   Uncomfortable hours 741.9   Complaints 234")
  expect closing_lines(game.screen())
    == ["A hard week.", "Worst was 106, too cold for 117.6 hours. Try opening its valve."]
}

test "a cold room whose valve is wide open needs the others turned down" {
  var game = summary_after(Controls {})
  expect closing_lines(game.screen()) == [
    "A hard week.",
    "Worst was 111, too cold for 62.8 hours. Try turning down the warmer rooms.",
  ]
}

test "the advice follows a valve that's turned after the storm" {
  var game = summary_after(Controls { valves: [2, 2, 2, 2, 9, 9, 9, 9, 9, 9, 9, 9] })
  expect game.screen().contains("Uncomfortable hours 380.7 ")
  expect closing_lines(game.screen())
    == ["A hard week.", "Worst was 106, too hot for 93.3 hours. Try turning its valve down."]
  game.press("\r")
  game.set_valve(5, 0)
  game.press("r{right}")
  expect closing_lines(game.screen())
    == ["A hard week.", "Worst was 106, too hot for 93.3 hours. Its valve is now shut."]
}

test "of two rooms that tie, the lower number is the worst, and the longest advice fits" {
  var game = summary_after(Controls { valves: [0; 12] })
  for room in ["111", "112"] { expect row_numbers(game.screen(), room)[..2] == [1195, 0] }
  expect closing_lines(game.screen()) == [
    relief_sentence("210.8"),
    "A hard week.",
    "Worst was 111, too cold for 119.5 hours. Try opening its valve.",
  ]
  game.press("\r")
  game.set_valve(10, 9)
  game.press("r{right}")
  expect closing_lines(game.screen()) == [
    relief_sentence("210.8"),
    "A hard week.",
    "Worst was 111, too cold for 119.5 hours. Try turning down the warmer rooms.",
  ]
}

test "a room that was as long cold as hot has the cold color, as the advice says it was too cold" {
  var game = Game.new(), controls = balanced
  controls.valves[8] = 1
  game.app.restart(controls)
  game.run_to(480)
  game.press("\r")
  game.set_valve(8, 7)
  game.run_to_summary()
  screen = game.screen()
  expect has_line(screen, "Fuel burned 245.1 L   Uncomfortable hours 102.2   Complaints 34")
  expect has_line(screen, "Worst was 109, too cold for 41.9 hours. Try opening its valve.")
  expect row_numbers(screen, "109")[..2] == [419, 419]

  frame = game.frame()
  for number in 101..=112 {
    expect color_of(frame, "{number} {resident.habits(number - 101).name}") == match number {
      109 => :cyan
      102 | 106 | 110 => :yellow
      else => :usual
    }
  }
}

test "after any storm, the advice agrees with the table, and can be followed with the valves as they are" (
  controls: Controls,
  valves_now: pipes.Valves,
) {
  set_time_limit(120s)
  var game = summary_after(controls)
  game.press("\r")
  for room, valve in valves_now { game.set_valve(room, valve) }
  game.press("r{right}")
  screen = game.screen()
  expect not screen.contains("…")

  rows = List.filled_by(12, room => row_numbers(screen, "{101 + room}"))
  hours = rows.map(row => row[0] + row[1])
  var lines = closing_lines(game.screen())
  vented = game.app.dorm.whole_storm.vented_oil
  if vented >= 50 {
    expect lines.remove(0) == relief_sentence((F64(vented) / 1000.0).to_fixed(1))
  }

  expect lines.size == if hours.sum() == 0 { 1 } else { 2 }
  [verdict, advice] = lines else return
  expect not verdict.contains("valve")

  room = (advice.trim_prefix("Worst was ")[..3].to_int() else panic("it names no room")) - 101
  expect hours.all(other => other <= hours[room]) and not hours[..room].has(hours[room])

  (cold, hot) = (rows[room][0], rows[room][1])
  is_cold = advice.contains(", too cold for {hours_text(cold)} hours. ")
  is_hot = advice.contains(", too hot for {hours_text(hot)} hours. ")
  expect is_cold == (cold >= hot) and is_hot == (cold < hot)
  row_color = color_of(game.frame(), "{101 + room} {resident.habits(room).name}")
  expect row_color == if is_cold { :cyan } else { :yellow }

  valve = valves_now[room]
  expect advice.ends_with(". Try opening its valve.") == (is_cold and valve < 9)
  expect advice.ends_with(". Try turning down the warmer rooms.") == (is_cold and valve == 9)
  expect advice.ends_with(". Try turning its valve down.") == (is_hot and valve > 0)
  expect advice.ends_with(". Its valve is now shut.") == (is_hot and valve == 0)
}
