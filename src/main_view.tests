// The floor plan's keys, and the lines above and below it.
import ./dorm { Controls }
import ./helpers/game { Game, after, down, left, nearly_balancing_keys, right, up }
import ./helpers/report_page { figures_of }
import ./helpers/screen { bare_lines, color_of, has_line }
import ./palette

test "the arrows select each room and the hall, and stop at the walls" {
  expect after("{left}{up}").app.selected() == :room(0)
  expect after("{right}{down}").app.selected() == :hall
  expect after("{right}{down}{right}{down}").app.selected() == :room(3)
  expect after(right.repeat(9) + down.repeat(9)).app.selected() == :room(11)
  expect after(right).screen().contains("▶103 Chen  ◀")
}

test "keys turn the selected room's valve, between its stops" {
  expect after("{right}---+").app.dorm.controls.valves[..4] == [9, 9, 7, 9]
  expect after("+").app.dorm.controls.valves[0] == 9
  expect after("0-=").app.dorm.controls.valves[0] == 1
  expect after("{down}3-").app.dorm.controls == App.new().dorm.controls
}

test "a round of the building sets each room's own valve" {
  expect after(nearly_balancing_keys).app.dorm.controls
    == Controls { valves: [3, 3, 4, 3, 4, 4, 4, 4, 5, 5, 6, 6], pump: 3, thermostat: :hall }
}

test "the flows on the plan follow a valve at once" {
  expect after("").screen().contains("██████ 154│███▉    92│")
  shut = after("0").screen()
  expect shut.contains("│         0│████") and not shut.contains(" 92│")
}

test "the pump has five speeds" {
  expect after("]").screen().contains("pump 3/5")
  expect after("]]]]]").app.dorm.controls.pump == 5 and after("[[[").app.dorm.controls.pump == 1
}

test "moving the thermostat to a warm room turns the boiler off" {
  expect after("").screen().contains("fire 100%")
  moved = after("t").screen()
  expect moved.contains("fire 0%") and moved.count("[T]") == 1
  expect after("{down}t").screen().contains("Hall 21.0°◀ [T]")
}

test "time passes only while it's running, and five times as quickly when it's fast" {
  var game = Game.new()
  game.wait(3s)
  expect game.screen().contains("Monday 07:00") and game.screen().contains("PAUSED")
  game.press(" ")
  game.wait(3s)
  expect game.screen().contains("Monday 08:00")
  game.press("f")
  game.wait(3s)
  game.press(" ")
  game.wait(3s)
  expect game.screen().contains("Monday 13:00")
}

test "f changes the title bar while the clock is paused" {
  expect after("").screen().contains("PAUSED, normal: press space")
  screen = after("f").screen()
  expect screen.contains("PAUSED, fast: press space") and screen.contains("Monday 07:00")
}

test "the longest day's name fits beside the longest state" {
  var game = Game.new()
  for _ in 0..2 { game.run_to_morning() }
  game.press("\r")
  expect has_line(
    game.screen(),
    "Dormitory in a Blizzard         Wednesday 07:00    PAUSED, normal: press space",
  )
}

test "the weather and the day's forecast are shown" {
  screen = after("").screen()
  expect screen.contains("-7.0° out")
    and screen.contains("wind 2m/s")
    and screen.contains("Light snow")
}

test "each room is colored by its own temperature" {
  var game = after("{down}f ")
  game.wait(12s)
  runs = game.frame().runs().flat_map(row => row)
  for room in 0..12 {
    title = runs.first_where(run => run.text.starts_with("{101 + room} ")) else panic("no title")
    expected = palette.temperature_style(game.app.dorm.reading(:room(room)))
    expect title.style.background == expected.background
  }
}

test "open windows and propped doors are drawn" {
  var game = after("f ")
  game.wait(12s)
  screen = game.screen()
  residents = game.app.dorm.residents
  expect screen.count("OPEN") == residents.count(resident => resident.has_window_open) > 0
  expect screen.count("\\   ") + screen.count("/   ")
    == residents.count(resident => resident.has_door_propped)
    > 0
}

test "the lines under the plan give today's figures, for the selected room and the building" {
  // Room 112 gets only a trickle, so it's cold by the second morning.
  var game = after("{right.repeat(5)}{down}{down}1")
  game.run_to_morning()
  game.press("\r ")
  for _ in 0..100 { game.app.tick() }
  (screen, dorm) = (game.screen(), game.app.dorm)
  watts = dorm.temperatures.radiator_watts(11, dorm.controls.flow(11)).to_fixed(0)
  expect has_line(
    screen,
    "112: radiator {watts} W, and today 10.0 h cold, 0.0 h hot, 3 complaints.",
  )

  figures = figures_of(dorm.today).replace(" L,", " L of oil,")
  expect has_line(screen, "Building today: {figures.replace("hours", "uncomfortable hours")}")
  expect screen.contains("Tuesday 17:00") and screen.contains("A blizzard from the north")
  expect screen.contains("-14.0° out") and screen.contains("wind 17m/s")
}

test "the selected room's hot hours aren't its window's" {
  var game = after(" ")
  for _ in 0..239 { game.app.tick() }
  record = game.app.dorm.today.rooms[0]
  expect 0 < record.hot_ticks < record.window_ticks
  expect game.screen().contains("today 0.0 h cold, {hours_text(record.hot_ticks)} h hot, ")
}

test "after the storm, the sky has cleared, and the line under the plan is for the whole of it" {
  var game = Game.new()
  game.run_to_summary()
  game.press("\r")
  lines = bare_lines(game.screen())
  expect lines[1] == "The sky has cleared."
  expect lines[19] == "101: radiator 1773 W, and in all 0.0 h cold, 25.4 h hot, 0 complaints."
  game.press(down)
  expect bare_lines(game.screen())[19] == "The hall has no radiator, but the bare pipes warm it."
}

test "a complaint is marked on the plan, told in the news and counted" {
  var game = after("0f ")
  expect game.screen().contains("All quiet")
  while game.app.dorm.today.rooms[0].complaints == 0 { game.wait(60ms) }
  screen = game.screen()
  expect screen.contains(" !! ") and game.app.has_just_complained(0)
  expect screen.contains("101: radiator 0 W, and today 3.0 h cold, 0.0 h hot, 1 complaint.")
  expect screen.contains("Ada in 101") and screen.contains("complains: ")
  expect color_of(game.frame(), "complains: ") == :yellow
  game.wait(600ms)
  expect not game.app.has_just_complained(0)
}

test "the news has every complaint that the records do" {
  var game = after("0f ")
  game.wait(12s)
  expect game.app.news.count(item => item.deed is :complains) == game.app.dorm.today.complaints > 0
}

test "a propped door doesn't push a fresh complaint out of the news" {
  var game = Game.new()
  game.run_to(160)
  latest = game.app.news.last() else panic("there's no news")
  expect latest.sentence().starts_with("22:48 Dara in 104") and latest.deed is :props_door
  screen = game.screen()
  expect screen.contains("Monday 23:00")
  expect has_line(screen, `22:18 Femi in 106, at 25.0°, complains: "I can't think in this heat."`)
}

test "news goes stale after six hours" {
  // With the thermostat in the hall and the valves turned down, the last day is uneventful.
  var game = after(nearly_balancing_keys)
  game.run_to_summary()
  game.press("\r")
  latest = game.app.news.last() else panic("someone propped a door")
  expect 1200 - latest.at > 60 and game.screen().contains("All quiet")
}
