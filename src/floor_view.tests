// These tests read the plan as a player does. They find a room by the number that's printed in it,
// and look at what's drawn in and around it.
import ./dorm { Controls }
import ./helpers/colors { is_green }
import ./helpers/samples { running }

data Cell { glyph: Char, style: Style }
type Plan { rows: List<List<Cell>> }

fn Plan.of(app: App) -> Plan {
  var frame = Frame.new((width, height))
  draw(edit frame, app)
  rows = frame.runs().map(runs => {
    runs.flat_map(run => run.text.char_list().map(glyph => Cell { glyph, style: run.style }))
  })

  Plan { rows }
}

fn Plan.text_at(self, column: Int, row: Int, size: Int) -> Text {
  @rows[row][column..column + size].map(cell => "{cell.glyph}").join("")
}

// The column and row where this text starts.
fn Plan.find(self, text: Str) -> (Int, Int) {
  for row, cells in @rows {
    (before, after) = @text_at(0, row, cells.size).cut_text(text)
    if after is not none { return (before.char_count(), row) }
  }

  panic("the plan doesn't show {text}")
}

fn Plan.style_of(self, text: Str) -> Style {
  (column, row) = @find(text)
  @rows[row][column].style
}

fn Plan.find_room(self, room: Room) -> (Int, Int) {
  @find("{101 + room} {resident.habits(room).name}")
}

// With the selection in the hall, all twelve rooms are drawn alike.
fn running_in_hall(controls: Controls) -> App {
  var app = running(controls)
  app.move_selection(0, 1)
  app
}

// Lets time pass, putting each morning's report aside.
fn wait(edit app: App, ticks: Int) {
  for _ in 0..ticks {
    app.tick()
    if app.page is not none {
      app.close_page()
      app.toggle_pause()
    }
  }
}

fn expect_own_window_and_door(shown: Plan, app: App, room: Room) {
  (left, top) = shown.find_room(room)
  (_, hall_row) = shown.find("Hall ")
  (outer_wall, hall_wall) = if top < hall_row { (top - 1, top + 4) } else { (top + 4, top - 1) }
  occupant = app.dorm.residents[room]
  expect shown.text_at(left, outer_wall, 10)
    == if occupant.has_window_open { "──┤OPEN├──" } else { "──╼════╾──" }
  expect shown.text_at(left, hall_wall, 10).replace("\\", "/")
    == if occupant.has_door_propped { "───/   ───" } else { "───━━━━───" }
}

fn expect_own_inside(shown: Plan, app: App, room: Room) {
  (left, top) = shown.find_room(room)
  controls = app.dorm.controls
  tenths = degrees.reading(app.dorm.temperatures.rooms[room])
  has_complained = app.news.any(item => {
    item.room == room and item.deed is :complains and item.at >= app.dorm.now - 10
  })

  word = if has_complained {
    " !! "
  } else if tenths < 180 {
    "cold"
  } else if tenths > 240 {
    "hot "
  } else {
    "    "
  }

  expect shown.text_at(left, top + 1, 10) == degrees_text(tenths).pad_end(6) + word
  expect shown.rows[top + 1][left].style == temperature_style(tenths)
  expect shown.rows[top + 3][left + 9].style == temperature_style(tenths)

  thermostat = if controls.thermostat == :room(room) { "[T]" } else { "   " }
  expect shown.text_at(left, top + 2, 10) == "valve {controls.valves[room]}{thermostat}"

  flow = pipes.flow(controls.valves, controls.pump, room)
  expect shown.text_at(left, top + 3, 6) == flow_bar(flow)
  expect shown.rows[top + 3][left..left + 6].all(cell => cell.style == flow_bar_style(tenths))
  expect shown.text_at(left + 6, top + 3, 4).trim() == "{(F64(flow) / 1000.0).round()}"
}

fn expect_hall_and_boiler(shown: Plan, app: App) {
  (controls, temperatures) = (app.dorm.controls, app.dorm.temperatures)
  tenths = degrees.reading(temperatures.hall)
  (left, row) = shown.find("Hall {degrees_text(tenths)}")
  expect shown.rows[row][left - 5].style == temperature_style(tenths)
  expect (shown.text_at(left + 12, row, 3) == "[T]") == (controls.thermostat is :hall)

  flows = List.filled_by(room_count, room => pipes.flow(controls.valves, controls.pump, room))
  gauges = List.filled_by(7, line => shown.text_at(2, 5 + line, 10))
  expect gauges[0].trim() == "fire {app.dorm.fire()}%"
  expect gauges[2].trim() == "water {temperatures.water.to_fixed(0)}°"
  expect gauges[3].trim() == if temperatures.water >= 95.0 { "VENTING!" } else { "" }
  expect gauges[5].trim() == "pump {controls.pump}/5"
  expect gauges[6].trim() == "{(F64(flows.sum()) / 1000.0).round()} L/h"
}

fn expect_plan_to_show(app: App) {
  shown = Plan.of(app)
  expect_hall_and_boiler(shown, app)
  for room in 0..room_count {
    expect_own_window_and_door(shown, app, room)
    expect_own_inside(shown, app, room)
  }
}

test "the rooms go from the boiler eastward, with odd numbers north of the hall" {
  shown = Plan.of(App.new())
  for room in 0..room_count {
    expect shown.find_room(room) == (13 + 11 * (room / 2), if room % 2 == 0 { 2 } else { 11 })
  }
}

test "with one radiator on, just that room's window is drawn open" {
  heated = each(0..room_count)
  var controls = Controls { valves: [0; room_count], thermostat: :hall }
  controls.valves[heated] = 9
  var app = running_in_hall(controls)
  while not app.dorm.residents[heated].has_window_open and not app.dorm.is_over() {
    wait(edit app, 1)
  }

  expect app.dorm.residents.count(occupant => occupant.has_window_open) == 1
  expect_plan_to_show(app)
}

test "a boiler that fires with every valve shut is shown to be venting" {
  var app = running_in_hall(Controls { valves: [0; room_count] })
  wait(edit app, 100)
  expect app.dorm.temperatures.water == 95.0
  expect_plan_to_show(app)
}

// How long to wait for: up to a day and a half.
type Wait = Int where 0 <= it <= 360

test "each room shows its own temperature, valve, flow, window, door and complaint" (
  controls: Controls,
  ticks: Wait,
) {
  var app = running_in_hall(controls)
  for _ in 0..3 {
    wait(edit app, ticks / 3)
    expect_plan_to_show(app)
  }
}

test "the plan follows a storm that's left alone, in which near rooms are hot and far ones cold" {
  var app = running_in_hall(Controls {})
  for _ in 0..32 {
    wait(edit app, 37)
    expect_plan_to_show(app)
  }
}

test "the legend has the cold colors under the word cold, and the hot ones under hot" {
  shown = Plan.of(App.new())
  (cold, row) = shown.find("cold     hot")
  expect shown.rows[row + 1][cold].style == temperature_style(0)
  expect shown.rows[row + 1][cold + 11].style == temperature_style(400)
}

test "as the game starts, 112 at 19.7° and 111 at 20.0° are two different greens" {
  shown = Plan.of(App.new())
  (cooler, warmer) = (shown.style_of("19.7°").background, shown.style_of("20.0°").background)
  expect is_green(cooler) and is_green(warmer) and cooler != warmer
}

test "the legend has the comfortable range written on just the comfortable colors" {
  shown = Plan.of(App.new())
  (first, row) = shown.find("18-24°")
  last = first + 5
  expect [first - 1, first, last, last + 1].map(column => shown.rows[row][column].style)
    == [179, 180, 240, 241].map(reading => temperature_style(reading))
}

// The style of the first cell of a room's flow bar.
fn Plan.bar_style(self, room: Room) -> Style {
  (left, top) = @find_room(room)
  @rows[top + 3][left].style
}

test "as the game starts, no room's flow bar is black" {
  shown = Plan.of(App.new())
  for room in 0..room_count {
    expect shown.bar_style(room).color is not :numbered(16) | :black
  }
}

test "the flames follow the fire, and the pipes show arrows unless every valve is shut" {
  var controls = Controls { valves: [0; room_count] }
  still = Plan.of(running_in_hall(controls))
  expect still.text_at(2, 6, 9) == "▲".repeat(9) and still.text_at(13, 7, 63) == "═".repeat(63)

  controls.valves[5] = 1
  controls.thermostat = :room(0)
  flowing = Plan.of(running_in_hall(controls))
  expect flowing.text_at(2, 6, 9).is_blank() and flowing.text_at(13, 7, 63).contains("»")
}

test "the gauges follow the storm" {
  var app = running_in_hall(Controls {})
  wait(edit app, 720)
  shown = Plan.of(app)
  expect List.filled_by(3, line => shown.text_at(0, 1 + line, 12))
    == [" -23.0° out ", " wind 23m/s ", " east       "]
}
