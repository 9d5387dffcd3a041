// Helpers that play the game by its keys, as a caretaker does. A Session runs it with no terminal.
import extra/term_ui as ui
import extra/tui { Frame }
import ../app { App }
import ../clock
import ../dorm { Controls }
import ../pipes
import ../plan
import ../view { show }
import ./screen { bare_lines }

pub const up = "\x1b[A"
pub const down = "\x1b[B"
pub const right = "\x1b[C"
pub const left = "\x1b[D"

// Sets the valves of 101 to 112 to 3 3 4 3 4 4 4 4 5 5 6 6, the pump to 3 and the thermostat in the
// hall. It goes east along the odd rooms, and comes back along the even ones.
pub const nearly_balancing_keys = "3{right}4{right}4{right}4{right}5{right}6"
  + "{down}t]{down}"
  + "6{left}5{left}4{left}4{left}3{left}3"

pub data Game { app: App, session: ui.Session }

// A game as the program starts it, with the briefing open.
pub fn Game.at_briefing() -> Game { Game { app: App.new(), session: ui.Session.new((80, 24)) } }

// Starts a game, with the floor plan showing.
pub fn Game.new() -> Game {
  var game = Game.at_briefing()
  game.press("\r")
  game
}

pub fn after(keys: Str) -> Game {
  var game = Game.new()
  game.press(keys)
  game
}

pub fn Game.frame(edit self) -> Frame {
  @session.render((edit provider) => with ui.View = edit provider { show(edit @app) })
}

pub fn Game.screen(edit self) -> Text { @frame().text() }

// The page that's open, without what shows behind it.
pub fn Game.dialog(edit self) -> Text {
  screen = @screen()
  (_, some(from_top)) = screen.cut_text("╭") else panic("no page is open")
  from_top.cut_text("╯").0
}

// The lines between that page's top and bottom.
pub fn Game.dialog_lines(edit self) -> List<Text> {
  lines = bare_lines(@dialog())
  lines[1..lines.size - 1]
}

pub fn Game.press(edit self, keys: Str) {
  @session.send_keys(keys)
  _ = @frame()
}

// Presses the chosen one of the keys that the screen listens for, but never agrees to quit.
pub fn Game.press_drawn_key(edit self, choice: u8) {
  keys = @session.active_events().filter(event => event != :key(:char('y'), :plain))
  @session.send_event(keys[choice % keys.size])
  _ = @frame()
}

// Selects a room on the floor plan, and types its valve's notch.
pub fn Game.set_valve(edit self, room: plan.Room, valve: pipes.Valve) {
  @press(up.repeat(2) + left.repeat(5) + right.repeat(room / 2) + down.repeat(room % 2 * 2))
  @press("{valve}")
}

pub fn Game.wait(edit self, time: Duration) {
  for _ in 0..time.ms() / 60 {
    @session.advance(60ms)
    _ = @frame()
  }
}

// Runs the clock to this tick, putting aside the reports on the way, and then pauses it.
pub fn Game.run_to(edit self, now: clock.Tick) {
  while @app.dorm.now < now {
    if @app.page is not none { @press("\r") }
    if @app.is_paused { @press(" ") }
    @app.tick()
  }

  @press(if @app.is_paused { "" } else { " " })
}

// Runs the clock until a report stops it. It skips the drawing, which is most of the work.
pub fn Game.run_to_morning(edit self) {
  if @app.page is not none { @press("\r") }
  @press(" ")
  while @app.is_running() { @app.tick() }
}

// Plays the rest of the storm, and leaves its last morning's report open.
pub fn Game.run_to_end(edit self) {
  while not @app.dorm.is_over() { @run_to_morning() }
}

pub fn Game.run_to_summary(edit self) {
  @run_to_end()
  @press("\r")
}

// A game at its summary, after a storm in which nobody touched these controls.
pub fn summary_after(controls: Controls) -> Game {
  var game = Game.new()
  game.app.restart(controls)
  game.run_to_summary()
  game
}

// A game that has begun its second day, and has then been played with these keys and waits.
pub fn played_with(choices: [u8]) -> Game {
  var game = Game.new()
  game.run_to_morning()
  game.press("\r ")
  for choice in choices.first_items(20) {
    game.press_drawn_key(choice)
    for _ in 0..choice { game.app.tick() }
  }

  _ = game.frame()
  game
}
