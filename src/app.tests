import ./degrees
import ./helpers/samples { running }
import ./ledger
import ./plan { room_count }

// Walks to a place from the first room.
fn App.select(edit self, place: Place) {
  :room(room) = place else return @move_selection(0, 1)
  for _ in 0..room / 2 { @move_selection(1, 0) }
  for _ in 0..room % 2 * 2 { @move_selection(0, 1) }
}

test "a valve or the thermostat changes just where the selection is" (
  controls: Controls,
  valve: Valve,
) {
  for room in 0..room_count {
    var app = running(controls), expected = controls
    app.select(:room(room))
    app.set_valve(valve)
    expected.valves[room] = valve
    expect app.dorm == Dorm.new(expected)

    app.turn_valve(-1)
    app.move_thermostat()
    expected.valves[room] = max(valve - 1, 0)
    expected.thermostat = :room(room)
    expect app.dorm == Dorm.new(expected)
  }
}

test "the pace goes back and forth, and is kept when the storm starts again" {
  var app = App.new()
  app.change_pace()
  app.restart(Controls {})
  expect app.pace == :fast
  app.change_pace()
  expect app.pace == :normal
}

test "the news tells each deed once, with its own room, time and temperature" (controls: Controls) {
  var app = running(controls), expected = List<news.Item>()
  for at in 0..240 {
    before = app.dorm
    app.tick()
    for room in 0..room_count {
      (was, now) = (before.residents[room], app.dorm.residents[room])
      reading = degrees.reading(before.temperatures.rooms[room])
      item = news.Item { at, room, reading, deed: :complains }
      if now.has_door_propped > was.has_door_propped {
        expected.push(news.Item { ..item, deed: :props_door })
      }

      if now.has_window_open > was.has_window_open {
        expected.push(news.Item { ..item, deed: :opens_window })
      }

      if now.is_complaining { expected.push(item) }
    }
  }

  expect app.news == expected
}

test "a headline lasts for six hours, and a complaint's mark for one" {
  var app = running(Controls {})
  for _ in 0..100 { app.tick() }
  age = each(1, 10, 11, 60, 61)
  complaint = news.Item { at: 100 - age, room: 4, reading: 170, deed: :complains }
  app.news = [complaint]
  expect app.headline() == if age <= 60 { some(complaint) } else { none }
  expect app.has_just_complained(4) == (age <= 10)
}

test "each tick goes in the logbook, which is empty when the storm starts again" {
  var app = running(Controls {})
  for _ in 0..20 { app.tick() }
  expect app.logbook.columns.map(column => column.records) == [app.dorm.today]
  app.restart(Controls {})
  expect app.logbook.columns.is_empty()
}

type Step = set(Controls) | wait(u8) | go_back(u8)

// Plays one tick, whatever had stopped the clock.
fn App.step(edit self) {
  (@page, @is_paused) = (none, false)
  @tick()
}

// A game that went straight through, with these controls for each tick.
fn played_straight(history: [Controls]) -> App {
  var app = App.new()
  for controls in history {
    app.dorm.controls = controls
    app.step()
  }

  app
}

test "after going back, it's as if the discarded hours had never been played" (steps: List<Step>) {
  set_time_limit(120s)
  var app = App.new(), history = List<Controls>()
  for step in [Step.wait(250)] + steps.first_items(20) + [Step.go_back(1), :wait(250)] {
    match step {
      :set(controls) => app.dorm.controls = controls
      :wait(ticks) => for _ in 0..min(Int(ticks), 1200 - history.size) {
        history.push(app.dorm.controls)
        app.step()
      }
      :go_back(columns) => if not history.is_empty() {
        column = (-1 - Int(columns)).floor_mod(history.size.ceil_div(20))
        app.go_back(column, app.dorm.controls)
        history.truncate(20 * column)
      }
    }

    var expected = played_straight(history)
    expected.dorm.controls = app.dorm.controls
    expect app.dorm == expected.dorm
    expect app.logbook == expected.logbook and app.news == expected.news
  }
}

test "going back to any column drops the news of its first tick, and keeps that of the tick before" {
  finished = played_straight(List.filled(1200, Controls {}))
  expect finished.news.any(item => item.at % 20 == 0)
    and finished.news.any(item => item.at % 20 == 19)
  var straight = App.new()
  for column in 0..60 {
    var app = copy finished
    app.go_back(column, Controls {})
    expect app.news == straight.news and app.dorm == straight.dorm
    for _ in 0..20 { straight.step() }
  }
}

type Attempt = set(Controls) | finish_day | wait(u8) | go_back(u8) | restart

test "a report's last try is the finish before its own, in a plain list of them all" (
  attempts: List<Attempt>,
) {
  set_time_limit(120s)
  var app = App.new(), finishes = List<(Int, ledger.Ledger)>(), storms = List<ledger.Ledger>()
  whole_storm = List.filled(5, Attempt.finish_day)
  for attempt in whole_storm + attempts.first_items(20) + [Attempt.go_back(40)] + whole_storm {
    var ticks = 0
    match attempt {
      :set(controls) => app.dorm.controls = controls
      :finish_day => ticks = 240 - app.dorm.now % 240
      :wait(count) => ticks = count
      :go_back(column) => if app.dorm.now > 0 {
        app.go_back(Int(column) % app.logbook.columns.size, app.dorm.controls)
      }
      :restart => app.restart(app.dorm.controls)
    }

    for _ in 0..min(ticks, 1200 - app.dorm.now) {
      app.step()
      day = app.dorm.now / 240 - 1
      if app.dorm.now % 240 == 0 { finishes.push((day, app.dorm.reports[day])) }
      if app.dorm.now == 1200 { storms.push(app.dorm.whole_storm) }
    }

    for day in 0..app.dorm.reports.size {
      of_day = finishes.filter(finish => finish.0 == day).map(finish => finish.1)
      expect app.tries.days[day].last_try == of_day.get(of_day.size - 2)
    }

    if app.dorm.is_over() {
      expect app.tries.whole_storm.last_try == storms.get(storms.size - 2)
    }
  }
}
