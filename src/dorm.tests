import ./helpers/samples { balanced }
import ./pipes { Valve }

// Wednesday morning, when the north gale is at its height.
const height_of_storm = 480

fn dorm_at(now: Tick, controls: Controls) -> Dorm {
  var dorm = Dorm.new(controls)
  while dorm.now < now { dorm.tick() }
  dorm
}

test "left alone, the near rooms overheat and open their windows, while the far rooms freeze" {
  records = left_alone(Controls {}).rooms
  for near in records[..4] {
    expect near.hot_ticks > 100 and near.window_ticks > 100 and near.cold_ticks == 0
  }

  for far in records[10..] {
    expect far.cold_ticks > 500 and far.hot_ticks == 0 and far.complaints > 10
  }
}

fn nailed_shut_at(now: Tick, controls: Controls) -> Dorm {
  var dorm = Dorm.new(controls)
  while dorm.now < now {
    var conditions = dorm.conditions()
    for edit room in conditions.rooms { room.is_window_open = false }
    next = dorm.temperatures.after_tick(conditions).temperatures
    dorm.tick()
    dorm.temperatures = next
  }

  dorm
}

test "open windows make the far rooms colder still" {
  nailed_shut = nailed_shut_at(height_of_storm, Controls {})
  as_it_is = dorm_at(height_of_storm, Controls {})
  for room in 8..room_count {
    expect as_it_is.reading(:room(room)) < nailed_shut.reading(:room(room)) - 10
  }
}

test "open windows can warm the far rooms, by cooling a thermostat that has fire to spare" {
  controls = Controls { thermostat: :hall }
  (nailed_shut, as_it_is) = (nailed_shut_at(300, controls), dorm_at(300, controls))
  for room in 8..room_count {
    expect as_it_is.reading(:room(room)) > nailed_shut.reading(:room(room)) + 10
  }
}

test "a room that turns cold within a tick has its window shut in the next" {
  var dorm = dorm_at(473, Controls {})
  dorm.controls.valves[2] = 0
  for _ in 0..2 { dorm.tick() }
  expect dorm.reading(:room(2)) < 180 and dorm.residents[2].has_window_open
  dorm.tick()
  expect not dorm.residents[2].has_window_open
}

test "balanced valves end nearly all of the discomfort, on less fuel" {
  before = left_alone(Controls {})
  after = left_alone(balanced)
  expect after.total().uncomfortable_ticks() * 20 < before.total().uncomfortable_ticks()
  expect after.complaints == 0 and after.oil() * 100 < before.oil() * 85
}

test "a caretaker who also follows the wind, on a round every four hours, keeps everyone comfortable" {
  var dorm = Dorm.new(balanced)
  while not dorm.is_over() {
    dorm.tick()
    if dorm.now % 40 != 0 { continue }
    for room in 0..room_count {
      reading = dorm.reading(:room(room))
      edit valve = dorm.controls.valves[room]
      if reading > 230 and valve > 1 { valve -= 1 }
      if reading < 205 and valve < pipes.fully_open { valve += 1 }
    }
  }

  expect dorm.whole_storm.total().uncomfortable_ticks() == 0
}

test "neither the pump nor the thermostat can do the valves' job" {
  set_time_limit(120s)
  thermostat: Place = if Room.of(each(0..=room_count)) is some(room) { :room(room) } else { :hall }
  records = left_alone(Controls { pump: each(1..=pipes.top_speed), thermostat })
  expect records.total().uncomfortable_ticks() > 1500
}

test "a thermostat in a hot room stops the boiler, however cold the others are" {
  var dorm = Dorm.new(Controls { thermostat: :room(3) })
  dorm.temperatures = Temperatures { rooms: [5.0; room_count], hall: 5.0, water: 10.0 }
  dorm.temperatures.rooms[3] = 22.0
  dorm.tick()
  expect dorm.today.burner_oil == 0 and dorm.temperatures.water <= 10.0
}

test "a thermostat in a cold hall runs the boiler flat out, however hot everything else is" {
  var dorm = Dorm.new(Controls { thermostat: :hall })
  dorm.temperatures = Temperatures { rooms: [35.0; room_count], hall: 20.0, water: 95.0 }
  dorm.tick()
  expect dorm.today.burner_oil == 260
}

test "a day's pumping costs more at each speed, even with every valve shut" {
  (pump, oil) = each((1, 240), (2, 960), (3, 3120), (4, 7680), (5, 14_880))
  valve = each(0, pipes.fully_open)
  morning = dorm_at(240, Controls { pump, valves: [valve; room_count] })
  expect morning.reports[0].pump_oil == oil and morning.whole_storm.pump_oil == oil
}

test "a change of speed is charged from the next tick" {
  var dorm = dorm_at(10, Controls { pump: 1 })
  dorm.controls.pump = 5
  dorm.tick()
  expect dorm.today.pump_oil == 10 * 1 + 62
}

test "each day's loss to the relief valve is kept to the milliliter, and counts toward the storm's" {
  dorm = dorm_at(storm_ticks, Controls { valves: [1; room_count], thermostat: :room(4) })
  expect dorm.reports.map(day => day.vented_oil) == [0, 39, 141, 0, 0]
  expect dorm.whole_storm.vented_oil == 180
}

// A tick's loss in milliliters, from the water's side: what the fire gave it, less what it gave the
// hall and the rooms, and what it kept.
fn loss_between(before: Dorm, after: Dorm) -> F64 {
  was = before.temperatures
  var watts = boiler.watts_into_water(before.fire(), was.water) - 30.0 * (was.water - was.hall)
  for room in 0..room_count {
    watts -= was.radiator_watts(room, before.controls.flow(room))
  }

  kilowatt_hours = watts / 10_000.0 - (after.temperatures.water - was.water) / 3.0
  kilowatt_hours / 10.0 * 1000.0
}

test "whatever the caretaker does, the losses are the heat that the water couldn't pass on" (
  shifts: [Controls; 4],
  shut_shift: u8,
) {
  set_time_limit(120s)
  var dorm = Dorm.new(), losses = [0; 5]
  while not dorm.is_over() {
    // One shift has the valves shut or nearly so, since few settings vent by chance.
    shift = dorm.now * shifts.size / storm_ticks
    dorm.controls = shifts[shift]
    if shift == shut_shift % 4 {
      for edit valve in dorm.controls.valves { valve %= 2 }
    }

    before = dorm
    dorm.tick()
    loss = loss_between(before, dorm).round().to_int() else panic("it's finite")
    expect loss == 0 or dorm.temperatures.water == 95.0
    losses[before.now / 240] += loss
  }

  for day, report in dorm.reports {
    expect report.vented_oil == losses[day] and report.vented_oil <= report.burner_oil
  }

  expect dorm.whole_storm.vented_oil == losses.sum()
}

test "there's a report each morning, and a fresh page after it" {
  expect dorm_at(239, Controls {}).reports.is_empty()
  morning = dorm_at(240, Controls {})
  expect morning.reports == [morning.whole_storm] and morning.today == Ledger.new()
  expect dorm_at(storm_ticks, Controls {}).reports.size == 5
}

test "whatever the caretaker does, the records agree with what happened" (shifts: [Controls; 4]) {
  set_time_limit(120s)
  var dorm = Dorm.new(), complaints = [0; room_count], uncomfortable = [0; room_count]
  while not dorm.is_over() {
    dorm.controls = shifts[dorm.now * shifts.size / storm_ticks]
    readings = List.filled_by(room_count, room => dorm.reading(:room(room)))
    dorm.tick()

    // This is the range in which the boiler is proved to give no more heat than its oil holds.
    expect 0.0 <= dorm.temperatures.water <= 95.0
    for room, reading in readings {
      expect -230 <= reading <= 950
      if not (180 <= reading <= 240) { uncomfortable[room] += 1 }
      if dorm.residents[room].is_complaining { complaints[room] += 1 }
    }
  }

  expect dorm.whole_storm.complaints == complaints.sum()
  expect dorm.whole_storm.oil() == dorm.reports.sum(day => day.oil())
  for room, record in dorm.whole_storm.rooms {
    expect record.complaints == complaints[room]
      and record.uncomfortable_ticks() == uncomfortable[room]
    expect dorm.reports.sum(day => day.rooms[room].complaints) == complaints[room]
    expect dorm.reports.sum(day => day.rooms[room].uncomfortable_ticks()) == uncomfortable[room]
  }
}
