// The logbook's page. Going back from it is tested in retry_view.tests.
import ./helpers/game { Game, after, down, left, right, summary_after, up }
import ./helpers/logbook_page {
  after_turning_101_down, at_wednesday_evening, grid_of, headings_of, starred_columns,
}
import ./helpers/samples { balanced }
import ./helpers/screen { has_line }

// The selected column's heading and cells. It's the only one that's highlighted and pointed at.
fn Game.selected_column(edit self) -> List<Run> {
  (grid, screen) = (grid_of(@frame()), @screen())
  position = grid[0].find_where(heading => heading.style.reverse) else panic("no selection")
  expect grid[0].count(heading => heading.style.reverse) == 1
  expect screen.contains("\n│ {" ".repeat(4 + 6 * position)}▲▲▲▲▲▲ ")
  grid.map(row => row[position])
}

fn Game.selected_text(edit self) -> Text { @selected_column().map(cell => cell.text).join(" ") }

test "the logbook says so when it's empty" {
  var game = after("l")
  screen = game.screen()
  expect has_line(screen, "Nothing is logged yet.")
  game.press("b{left}{right}{up}{down}")
  expect game.screen() == screen
  game.press(each("\r", "\x1b"))
  expect game.app == Game.new().app
}

test "the logbook has one column after two hours, and another a step later" {
  var game = Game.new()
  game.run_to(20)
  game.press("l")
  expect headings_of(game.frame()) == "07:00"
  expect game.selected_text()
    == "07:00 25.0o 25.9o 24.5o 25.2o 24.5o 26.0o 24.9 24.2 22.9 22.3 19.9 19.6"
  expect has_line(
    game.screen(),
    "Monday 07:00: 4.7 L of oil, 4.3 uncomfortable hours, 0 complaints.",
  )
  for room in 0..12 {
    expect game.screen().lines()[3 + room].starts_with("│ {101 + room} ")
  }

  game.run_to(21)
  game.press("l")
  expect headings_of(game.frame()) == "07:00 09:00"
    and game.selected_text().starts_with("09:00 20.9o ")
  expect has_line(
    game.screen(),
    "Monday 09:00: 0.2 L of oil, 0.2 uncomfortable hours, 0 complaints.",
  )
}

test "the logbook ends with what its marks mean, a blank row and its keys" {
  var game = Game.new()
  game.run_to_morning()
  game.press("l")
  expect game.dialog_lines().last_items(3) == [
    "Cells: farthest from 21°   ! complaint   o window open   * controls changed",
    "",
    "enter close   ← → two hours   ↑ ↓ a day   b go back to here   q quit",
  ]
}

test "from a report, the logbook opens at that day's last column" {
  var game = Game.new()
  game.run_to(500)
  (keys, time) = each(("r", "Wednesday 05:00"), ("r{left}", "Tuesday 05:00"))
  game.press(keys + "l")
  expect game.screen().contains("│ {time}: ")
}

test "from the summary, the logbook opens at the storm's last column, and goes no further" {
  var game = summary_after(Controls {})
  game.press("l")
  screen = game.screen()
  expect has_line(screen, "Saturday 05:00: 3.9 L of oil, 3.1 uncomfortable hours, 1 complaint.")
  expect screen.contains(" Logbook: day 5 of 5, Friday 07:00 to Saturday 07:00 ")
  game.press(each(right, down))
  expect game.screen() == screen
}

test "the logbook's arrows cross days, and stop at the first and newest columns" {
  var game = Game.new()
  game.run_to(290)
  (keys, time) = each(
    ("", "Tuesday 11:00"),
    (left.repeat(3), "Tuesday 05:00"),
    (left.repeat(3) + right, "Tuesday 07:00"),
    (up, "Monday 11:00"),
    (up + left + down, "Tuesday 09:00"),
    (up + up, "Monday 07:00"),
    (up + up + left + right, "Monday 09:00"),
    (left.repeat(5) + down, "Tuesday 11:00"),
  )

  game.press("l" + keys)
  expect game.screen().contains("│ {time}: ") and time.ends_with(game.selected_column()[0].text)
}

test "the logbook closes to where it was opened, and nothing has changed" {
  var game = after("3]")
  game.run_to_end()
  game.press(each("", left, "\r", "\r\r"))
  (screen, before) = (game.screen(), game.app)
  expect screen.contains("l logbook")
  game.press("l{up}{left}{down}0+-[]t fnrko?l" + each("\r", "\x1b"))
  expect game.app == before and game.screen() == screen
}

test "the clock stops behind the logbook, and q and y quit from it" {
  var game = after(" ")
  game.wait(3s)
  game.press("l")
  game.wait(3s)
  expect game.app.dorm.now == 10
  game.press("\r")
  game.wait(3s)
  expect game.app.dorm.now == 20
  game.press("lqy")
  expect game.session.has_quit()
}

test "a column in which a valve was turned has a star, and gives the valve as it began" {
  var game = after_turning_101_down()
  expect headings_of(game.frame()) == "07:00 09:00* 11:00"
  expect game.selected_text().starts_with("11:00 22.3 ")
  expect game.screen().contains("│ Valve   2   9 ")
  game.press(left)
  expect game.selected_text().starts_with("09:00* 20.0o ")
  expect game.screen().contains("│ Valve   9   9 ") and game.screen().contains("Thermostat: 112")
}

test "in a balanced storm, the logbook has no stars, and the colder reading wins a tie" {
  var game = summary_after(balanced)
  game.press("l")
  expect starred_columns(edit game).is_empty()

  // 105 ranged from 20.9° to 21.1°.
  game.press(up.repeat(5) + down + right.repeat(8))
  screen = game.screen()
  expect screen.contains("│ Tuesday 23:00: ") and game.selected_column()[5].text == "20.9"
  expect has_line(screen, "Room  101 102 103 104 105 106 107 108 109 110 111 112   Pump 3")
  expect has_line(
    screen,
    "Valve   3   3   4   3   4   4   5   4   5   5   7   6   Thermostat: the hall",
  )
}

test "the logbook's cells are on the plan's colors" {
  var game = at_wednesday_evening()
  expect has_line(
    game.screen(),
    "Wednesday 21:00: 5.3 L of oil, 10.3 uncomfortable hours, 2 complaints.",
  )
  (number, text, color) =
    each((106, "24.8!", u8(215)), (109, "18.0", u8(71)), (111, "13.5!", u8(19)))
  cell = game.selected_column()[number - 100]
  expect cell.text == text and cell.style.background == :numbered(color)
}

test "a day of the widest cells shows whole" {
  var game = summary_after(Controls { valves: [0; 12] })
  game.press("l{up}" + left.repeat(11))
  (screen, column) = (game.screen(), game.selected_column())
  expect has_line(screen, "Thursday 07:00: 5.3 L of oil, 24.0 uncomfortable hours, 10 complaints.")
  expect column[4].text == "-13.2" and column[11].text == "-14.3!"
  expect headings_of(game.frame())
    == "07:00 09:00 11:00 13:00 15:00 17:00 19:00 21:00 23:00 01:00 03:00 05:00"
  expect grid_of(game.frame()).all(row => row.size == 12) and not screen.contains("…")
}

test "after any storm, each cell on the screen is its own room's and column's" (
  controls: Controls,
) {
  set_time_limit(120s)
  var game = summary_after(controls)
  game.press("l")
  for day in reverse 0..5 {
    grid = grid_of(game.frame())
    for position in 0..12 {
      column = game.app.logbook.columns[12 * day + position]
      for room, record in column.records.rooms {
        (cell, reading) = (grid[1 + room][position], column.extremes[room])
        expect cell.text.trim_chars(ascii_set("!o")).replace(".", "").to_int() == reading
        expect cell.text.ends_with("!") == (record.complaints > 0)
        expect cell.text.ends_with("o") == (record.complaints == 0 and record.window_ticks > 0)
        expect cell.style.background == palette.temperature_style(reading).background
      }
    }

    game.press(up)
  }
}
