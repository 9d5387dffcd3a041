// A Session runs the view with no terminal.
import extra/tui { Frame }
import ./palette

const up = "\x1b[A"
const down = "\x1b[B"
const right = "\x1b[C"
const left = "\x1b[D"

type Game { app: App, session: ui.Session }

// Starts a game, with the floor plan showing.
fn Game.new() -> Game { Game { app: App.new(), session: ui.Session.new((80, 24)) } }

fn Game.frame(edit self) -> Frame {
  @session.render((edit provider) => with ui.View = edit provider { show(edit @app) })
}

fn Game.screen(edit self) -> Text { @frame().text() }

fn Game.press(edit self, keys: Str) {
  @session.send_keys(keys)
  _ = @frame()
}

fn Game.wait(edit self, time: Duration) {
  for _ in 0..time.ms() / 60 {
    @session.advance(60ms)
    _ = @frame()
  }
}

fn after(keys: Str) -> Game {
  var game = Game.new()
  game.press(keys)
  game
}

test "the arrows select each room and the hall, and stop at the walls" {
  expect after("{left}{up}").app.selected() == :room(0)
  expect after("{right}{down}").app.selected() == :hall
  expect after("{right}{down}{right}{down}").app.selected() == :room(3)
  expect after(right.repeat(9) + down.repeat(9)).app.selected() == :room(11)
  expect after(right).screen().contains("▶103 Chen  ◀")
}

test "keys turn the selected room's valve, between its stops" {
  expect after("{right}---+").app.dorm.controls.valves[..4] == [9, 9, 7, 9]
  expect after("+").app.dorm.controls.valves[0] == 9
  expect after("0-=").app.dorm.controls.valves[0] == 1
  expect after("{down}3-").app.dorm.controls == App.new().dorm.controls
}

test "the flows on the plan follow a valve at once" {
  expect after("").screen().contains("██████ 154│███▉    92│")
  shut = after("0").screen()
  expect shut.contains("│         0│████") and not shut.contains(" 92│")
}

test "the pump has five speeds" {
  expect after("]").screen().contains("pump 3/5")
  expect after("]]]]]").app.dorm.controls.pump == 5 and after("[[[").app.dorm.controls.pump == 1
}

test "moving the thermostat to a warm room turns the boiler off" {
  expect after("").screen().contains("fire 100%")
  moved = after("t").screen()
  expect moved.contains("fire 0%") and moved.count("[T]") == 1
  expect after("{down}t").screen().contains("Hall 21.0°◀ [T]")
}

test "time passes only while it's running, and five times as quickly when it's fast" {
  var game = Game.new()
  game.wait(3s)
  expect game.screen().contains("Monday 07:00") and game.screen().contains("PAUSED")
  game.press(" ")
  game.wait(3s)
  expect game.screen().contains("Monday 08:00")
  game.press("f")
  game.wait(3s)
  game.press(" ")
  game.wait(3s)
  expect game.screen().contains("Monday 13:00")
}

test "each room is colored by its own temperature" {
  var game = after("{down}f ")
  game.wait(12s)
  runs = game.frame().runs().flat_map(row => row)
  for room in 0..12 {
    title = runs.first_where(run => run.text.starts_with("{101 + room} ")) else panic("no title")
    expected = palette.temperature_style(game.app.dorm.reading(:room(room)))
    expect title.style.background == expected.background
  }
}

test "open windows and propped doors are drawn" {
  var game = after("f ")
  game.wait(12s)
  screen = game.screen()
  residents = game.app.dorm.residents
  expect screen.count("OPEN") == residents.count(resident => resident.has_window_open) > 0
  expect screen.count("\\   ") + screen.count("/   ")
    == residents.count(resident => resident.has_door_propped)
    > 0
}

test "a complaint is marked on the plan, told in the news and counted" {
  var game = after("0f ")
  expect game.screen().contains("All quiet")
  while game.app.dorm.today.rooms[0].complaints == 0 { game.wait(60ms) }
  screen = game.screen()
  expect screen.contains(" !! ") and game.app.has_just_complained(0)
  expect screen.contains("101: radiator 0 W. Today 3.0 h cold, 0.0 h hot, 1 complaint.")
  expect screen.contains("Ada in 101") and screen.contains("complains: ")
  game.wait(600ms)
  expect not game.app.has_just_complained(0)
}

test "the news has every complaint that the records do" {
  var game = after("0f ")
  game.wait(12s)
  expect game.app.news.count(item => item.deed is :complains) == game.app.dorm.today.complaints > 0
}
