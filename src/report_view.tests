// The morning reports, and the table and lines that they share with the summary.
import ./advice
import ./dorm { Controls }
import ./helpers/game { Game, after, down, left, right, summary_after, up }
import ./helpers/report_page {
  closing_lines, expect_whole_report, figures_of, relief_sentence, row_numbers,
}
import ./helpers/samples { balanced, records_of }
import ./helpers/screen { bare_lines, color_of, has_line }
import ./plan { room_count }

const slow_pump = Controls { ..balanced, pump: 1 }

// So few that ties are common, both within a room and between rooms.
type FewTicks = Int where 0 <= it <= 3
data Hardship { cold: FewTicks, hot: FewTicks }

// The color of each room's row, in the table that the reports and the summary share.
fn row_colors(records: Ledger) -> List<tui.Color> {
  var session = ui.Session.new((80, 24))
  frame = session.render((edit provider) => with ui.View = edit provider { room_table(records) })
  frame.runs()[1..1 + room_count].map(runs => runs[0].style.color)
}

// Leafs back from the summary, and returns the liters in the relief valve's line on each of the
// five reports and then on the summary, with "-" for a page that has no such line.
fn Game.losses(edit self) -> Text {
  var losses = List<Text>()
  for above in ["Left alone: "] + List.filled(5, "The pump's generator took ") {
    screen = @screen()
    lines = bare_lines(screen)
    row = lines.find_where(line => line.starts_with(above)) else panic("no line says {above}")
    (liters, _) = lines[row + 1].trim_prefix("The relief valve threw away ").cut(' ')
    has_loss = lines[row + 1] == relief_sentence(liters)
    expect screen.count("relief") == if has_loss { 1 } else { 0 }
    losses.insert(0, if has_loss { liters } else { "-" })
    @press(left)
  }

  @press(right.repeat(5))
  losses.join(" ")
}

fn expect_rows_to_add_up(screen: Str, records: Ledger) {
  rows = List.filled_by(12, room => row_numbers(screen, "{101 + room}"))
  for room, record in records.rooms {
    expect rows[room]
      == [record.cold_ticks, record.hot_ticks, record.window_ticks, record.complaints]
  }

  totals = List.filled_by(4, column => rows.sum(row => row[column]))
  expect row_numbers(screen, "Total") == totals
  hours = hours_text(totals[0] + totals[1])
  expect screen.contains("Uncomfortable hours {hours}   Complaints {totals[3]} ")
  expect screen.contains("Fuel burned {liters_text(records.burner_oil + records.pump_oil)} ")
  expect not screen.contains("…")
}

fn expect_report_for(screen: Str, reports: [Ledger], day: Size) {
  morning = ["Tuesday", "Wednesday", "Thursday", "Friday", "Saturday"][day]
  expect screen.contains("{morning} morning: day {day + 1} of 5")
  expect_rows_to_add_up(screen, reports[day])

  pump_oil = ["0.2", "1.0", "3.1", "7.7", "14.9"][day]
  expect has_line(screen, "The pump's generator took {pump_oil} L of that oil.")

  if day == 0 {
    expect not screen.contains("The day before")
  } else {
    expect has_line(screen, "The day before: {figures_of(reports[day - 1])}")
  }

  match ["A blizzard", "The worst of it", "Still bitter", "The wind drops"].get(day) {
    some(forecast) => expect screen.contains("Forecast: {forecast}")
    none => expect not screen.contains("Forecast")
  }
}

test "the morning report stops the clock, and the game is paused after it" {
  var game = after("rf ")
  game.wait(16s)
  expect game.screen().contains("Tuesday morning: day 1 of 5") and game.app.dorm.now == 240
  expect game.screen().contains("Forecast: A blizzard from the north")
  game.press("0 \r")
  expect game.screen().contains("PAUSED") and game.app.dorm.controls.valves[0] == 9
  game.press("r")
  expect game.app.page == :report(0)
}

test "each report is for its own day and recalls the one before, even when it's read later" {
  // The pump goes up a speed each day, so no two days are alike.
  var game = after("[")
  for day in 0..5 {
    if day > 0 { game.press("\r]") }
    game.run_to_morning()
    expect_report_for(game.screen(), game.app.dorm.reports, day)
  }

  reports = game.app.dorm.reports
  expect Set.of(reports.map(day => figures_of(day))).size == 5
  for day in reverse 0..4 {
    game.press(left)
    expect_report_for(game.screen(), reports, day)
  }

  game.press("\rr")
  expect_report_for(game.screen(), reports, 4)
}

test "the arrows go through the reports that there are" {
  var game = Game.new()
  for _ in 0..2 { game.run_to_morning() }
  game.press(right)
  expect game.app.page == :report(1)
  game.press(left + left)
  expect game.app.page == :report(0)

  game = Game.new()
  game.run_to_end()
  game.press(right + right)
  expect game.app.page == :summary
  game.press(left)
  expect game.app.page == :report(4)
}

test "a report's columns and rows are headed by what they hold" {
  var game = Game.new()
  game.run_to_morning()
  screen = game.screen()
  expect has_line(screen, "Room           Hours cold    Hours hot  Window open   Complaints")
  expect screen.contains("│ 101 Ada ") and screen.contains("│ 112 Lena ")
}

test "the totals on each report are the sums of its rows" {
  var game = after(each("", "t", "0{right}0[", "{down}t]]]"))
  for day in 0..5 {
    game.run_to_morning()
    expect_rows_to_add_up(game.screen(), game.app.dorm.reports[day])
  }

  game.press("\r")
  expect game.screen().contains("The whole storm")
  expect_rows_to_add_up(game.screen(), game.app.dorm.whole_storm)
}

// No rule says which way a half goes, so this only shows when an edit moves one.
test "two days whose oil is halfway between tenths print as they always have" {
  (controls, day, oil, printed) = each(
    (Controls { valves: [1; 12], thermostat: :room(7) }, 4, 39_050, "39.0"),
    (Controls { valves: [2; 12], pump: 3, thermostat: :room(2) }, 1, 51_350, "51.4"),
  )

  var game = Game.new()
  game.app.restart(controls)
  for _ in 0..=day { game.run_to_morning() }
  expect game.app.dorm.reports[day].oil() == oil
  expect game.screen().contains("Fuel burned {printed} L ")
}

test "in a report, a cold room's row is cyan and a hot one's yellow" {
  var game = after("{right}0")
  game.run_to_morning()
  frame = game.frame()
  expect color_of(frame, "101 Ada     ") == :yellow and color_of(frame, "103 Chen    ") == :cyan
  expect color_of(frame, "112 Lena    ") == :usual
}

test "each row has the color of its room's trouble, and the worst has the one that the advice names" (
  hardships: [Hardship; room_count],
) {
  records = records_of(
    List.filled_by(room_count, room => (room, hardships[room].cold, hardships[room].hot))
  )
  colors = row_colors(records)
  if advice.after_storm(records, Controls {}.valves) is some(worst) {
    expect colors[worst.room] == if worst.sentence().contains("too cold") { :cyan } else { :yellow }
  }

  for room, hardship in hardships {
    expect (colors[room] == :usual) == (hardship.cold + hardship.hot == 0)
    expect (colors[room] == :cyan) == (hardship.cold > 0 and hardship.cold >= hardship.hot)
    expect (colors[room] == :yellow) == (hardship.hot > hardship.cold)
  }
}

test "a loss has a line from where it prints as 0.1 L" {
  (vented, is_shown) = each((0, false), (49, false), (50, true))
  var records = Ledger.new()
  records.note_oil(260, 4, vented)
  expect (relief_line(records) is not none) == is_shown
}

test "a storm that's left alone throws nothing away" {
  var game = summary_after(Controls {})
  expect game.losses() == "- - - - - -"
  expect has_line(game.screen(), "Fuel burned 299.7 L   Uncomfortable hours 422.5   Complaints 74")
}

test "a slow pump throws oil away on the coldest days" {
  var game = summary_after(slow_pump)
  expect game.losses() == "- 0.3 4.0 0.9 - 5.2"
  expect has_line(game.screen(), "Fuel burned 237.9 L   Uncomfortable hours 195.4   Complaints 55")
  game.press(left.repeat(3))
  expect has_line(game.screen(), "Fuel burned 62.6 L   Uncomfortable hours 23.9   Complaints 6")
}

test "a faster pump ends the losses, and the earlier reports keep theirs" {
  var game = Game.new()
  game.app.restart(slow_pump)
  for _ in 0..3 { game.run_to_morning() }
  expect has_line(game.screen(), relief_sentence("4.0"))
  game.press("\r]")
  expect game.screen().contains("Thursday 07:00")
  game.run_to_summary()
  expect game.losses() == "- 0.3 4.0 - - 4.3"
  expect has_line(game.screen(), "Fuel burned 237.3 L   Uncomfortable hours 49.0   Complaints 9")
}

test "with every valve shut, the storm's loss is added up before the days' are rounded" {
  var game = summary_after(Controls { valves: [0; 12] })
  expect game.losses() == "42.1 42.4 42.0 41.9 42.5 210.8"
  expect has_line(
    game.screen(),
    "Fuel burned 316.8 L   Uncomfortable hours 1428.5   Complaints 424",
  )
  for _ in 0..5 {
    game.press(left)
    expect game.screen().contains("Fuel burned 63.4 L ")
  }
}

test "a loss that's too small for a line still counts toward the storm's" {
  var game = summary_after(Controls { valves: [1; 12], thermostat: :room(4) })
  expect game.losses() == "- - 0.1 - - 0.2"
}

test "going back discards the losses of the discarded hours" {
  var game = summary_after(slow_pump)
  game.press("\r]l" + up.repeat(2) + right + "bk")
  expect game.screen().contains("Thursday 07:00")
  game.run_to_summary()
  expect game.losses() == "- 0.3 4.0 - - 4.3"
}

test "a second try that throws oil away still shows every line of every page" {
  var game = summary_after(each(slow_pump, Controls { valves: [0; 12] }))
  (losses, closing) = (game.losses(), closing_lines(game.screen()))
  game.press("nk")
  game.run_to_summary()
  expect game.losses() == losses and closing_lines(game.screen()) == closing
  expect_whole_report(game.screen(), "The whole storm")
  expect_rows_to_add_up(game.screen(), game.app.dorm.whole_storm)
  expect has_line(game.screen(), "Last try: {figures_of(game.app.dorm.whole_storm)}")

  for day in reverse 0..5 {
    game.press(left)
    (screen, report) = (game.screen(), game.app.dorm.reports[day])
    expect_whole_report(screen, morning_title(day))
    expect_rows_to_add_up(screen, report)
    expect has_line(screen, "Last try: {figures_of(report)}")
    expect screen.contains("The day before: ") == (day > 0)
    expect screen.contains("Forecast: ") == (day < 4)
  }
}

test "a page loses the blank row above its keys only if it has both a loss and a last try" {
  (controls, has_loss) = each((slow_pump, true), (balanced, false))
  has_last_try = each(false, true)
  var game = summary_after(controls)
  if has_last_try {
    game.press("nk")
    game.run_to_summary()
  }

  game.press(each("", left.repeat(3)))
  lines = bare_lines(game.screen())
  keys = lines.find_where(line => line.starts_with("enter go on")) else panic("no keys")
  expect lines[keys - 1].is_empty() == not (has_loss and has_last_try)
}
