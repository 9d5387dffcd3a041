// A building, and the logbook that's kept of it.
type Logged { dorm: Dorm = Dorm.new(), logbook: Logbook = Logbook.new() }

fn Logged.run_to(edit self, now: clock.Tick) {
  while @dorm.now < now {
    before = @dorm
    @dorm.tick()
    @logbook.note_tick(before, @dorm)
  }
}

fn Logged.changes(self) -> List<Bool> { @logbook.columns.map(column => column.has_change) }

test "a column exists once its first tick is played" {
  (now, columns) = each((0, 0), (1, 1), (20, 1), (21, 2), (240, 12), (241, 13), (1200, 60))
  var storm = Logged {}
  storm.run_to(now)
  expect storm.logbook.columns.size == columns
}

test "a change of any control belongs to the column of the first tick that runs with it" {
  (now, changes) = each(
    (0, [false, false, false]),
    (1, [true, false, false]),
    (19, [true, false, false]),
    (20, [false, true, false]),
    (59, [false, false, true]),
  )

  var storm = Logged {}
  storm.run_to(now)
  storm.dorm.controls =
    each(Controls { valves: [8; 12] }, Controls { pump: 3 }, Controls { thermostat: :hall })
  storm.run_to(60)
  expect storm.changes() == changes
}

test "a change that's undone counts only if a tick ran with it" {
  ticks = each(0, 1)
  var storm = Logged {}
  storm.run_to(5)
  storm.dorm.controls.pump = 5
  storm.run_to(5 + ticks)
  storm.dorm.controls = Controls {}
  storm.run_to(40)
  expect storm.changes() == [ticks == 1, false]
}

// The caretaker sets these controls, and then lets some ticks pass.
data Shift { controls: Controls, ticks: u8 }

// Returns the building before each tick of these shifts, and then after the last.
fn Logged.work(edit self, shifts: [Shift]) -> List<Dorm> {
  var moments = List<Dorm>()
  for shift in shifts {
    @dorm.controls = shift.controls
    for _ in 0..min(Int(shift.ticks), clock.storm_ticks - @dorm.now) {
      moments.push(@dorm)
      @run_to(@dorm.now + 1)
    }
  }

  moments + [@dorm]
}

test "each column agrees with a plain list of its ticks" (shifts: [Shift; 8]) {
  set_time_limit(120s)
  var storm = Logged {}
  moments = storm.work(shifts)
  expect storm.logbook.columns.size == storm.dorm.now.ceil_div(20)
  for position, column in storm.logbook.columns {
    first = 20 * position
    ticks = List.filled_by(min(20, storm.dorm.now - first), later => first + later)
    expect column.start.value == moments[first]
    expect column.has_change
      == ticks.any(at => at > 0 and moments[at].controls != moments[at - 1].controls)
    expect column.records.oil()
      == moments[first + ticks.size].whole_storm.oil() - moments[first].whole_storm.oil()

    for room, record in column.records.rooms {
      readings = ticks.map(at => moments[at].reading(:room(room)))
      residents = ticks.map(at => moments[at + 1].residents[room])
      expect readings.max_by(reading => ((reading - 210).abs(), -reading)) == column.extremes[room]
      expect record == ledger.Record {
        cold_ticks: readings.count(reading => reading < 180),
        hot_ticks: readings.count(reading => reading > 240),
        window_ticks: residents.count(person => person.has_window_open),
        complaints: residents.count(person => person.is_complaining),
      }

      expect (180 <= column.extremes[room] <= 240) == (record.uncomfortable_ticks() == 0)
    }
  }
}

test "a day's columns add up to its report, or to the day so far" (shifts: [Shift; 8]) {
  set_time_limit(120s)
  var storm = Logged {}
  _ = storm.work(shifts)
  storm.run_to(max(storm.dorm.now, 250))
  days = storm.dorm.reports + [storm.dorm.today]
  for day, columns in storm.logbook.columns.chunks(12).list() {
    expect columns.sum(column => column.records.oil()) == days[day].oil()
    expect columns.sum(column => column.records.vented_oil) == days[day].vented_oil
    expect columns.sum(column => column.records.complaints) == days[day].complaints
    expect columns.sum(column => column.records.total().uncomfortable_ticks())
      == days[day].total().uncomfortable_ticks()
  }
}
