const all_open: Valves = [fully_open; room_count]

fn flows(valves: Valves, pump: PumpSpeed) -> List<Int> {
  List.filled_by(room_count, room => flow(valves, pump, room))
}

fn with_valve(valves: Valves, room: Room, valve: Valve) -> Valves {
  var changed = valves
  changed[room] = valve
  changed
}

test "with every valve open, each room gets less than the one before it" {
  shares = flows(all_open, each(1..=top_speed))
  for room in 1..room_count { expect shares[room] < shares[room - 1] }
  expect shares[0] > 4 * shares[11]
}

test "shutting a valve gives every other room more, though the pump moves less in all" {
  shut = each(0..room_count)
  before = flows(all_open, 3)
  after = flows(with_valve(all_open, shut, 0), 3)
  for room in 0..room_count {
    expect if room == shut { after[room] == 0 } else { after[room] > before[room] }
  }

  expect after.sum() < before.sum()
}

test "closing a valve by a notch takes water only from its own room" (
  valves: Valves,
  pump: PumpSpeed,
  closed: Room,
) {
  if valves[closed] == 0 { return }
  before = flows(valves, pump)
  after = flows(with_valve(valves, closed, valves[closed] - 1), pump)
  for room in 0..room_count {
    expect if room == closed { after[room] < before[room] } else { after[room] >= before[room] }
  }
}

// This checks the answer against the physics, and not against the way that it was worked out.
test "on each way round the loop, the drops in pressure add up to the pump's" (
  valves: Valves,
  pump: PumpSpeed,
) {
  shares = flows(valves, pump)
  pump_pressure = F64(pump * drive_per_speed).powi(2)
  var lost_in_pipes = 0.0
  for room in 0..room_count {
    lost_in_pipes += (F64(shares[room..].sum() * flow_scale) / F64(pipe)).powi(2)
    if valves[room] == 0 { continue }
    lost_in_valve = (F64(shares[room] * flow_scale) / F64(valve_openings[valves[room]])).powi(2)
    expect ((lost_in_pipes + lost_in_valve) / pump_pressure - 1.0).abs() < 0.002
  }
}

test "turning a valve down gives the others more in all, unless they're all shut" (
  valves: Valves,
  pump: PumpSpeed,
  closed: Room,
  to: Valve,
) {
  if to >= valves[closed] { return }
  before = flows(valves, pump)
  after = flows(with_valve(valves, closed, to), pump)
  others_before = before.sum() - before[closed]
  others_after = after.sum() - after[closed]
  are_all_shut = with_valve(valves, closed, 0).all(valve => valve == 0)
  expect if are_all_shut { others_after == 0 } else { others_after > others_before }
}

test "the least notch is felt by the one other open radiator, wherever that is" {
  for closed in 0..room_count {
    for other in 0..room_count {
      if other == closed { continue }
      valves = with_valve([0; room_count], other, 1)
      expect flow(with_valve(valves, closed, 1), 1, other)
        > flow(with_valve(valves, closed, 2), 1, other)
    }
  }
}

test "a nearly shut radiator by the boiler can gain too little to count, while the far one gains" {
  before: Valves = [1, 9, 9, 1, 9, 9, 9, 9, 9, 9, 9, 9]
  after = with_valve(before, 10, 8)
  expect flow(after, 1, 0) == flow(before, 1, 0) and flow(after, 1, 11) > flow(before, 1, 11)
}

test "even a wide open radiator can gain nothing, when the valve that's turned is far beyond it" {
  // With no rounding, it would gain 20 milliliters an hour.
  before: Valves = [5, 9, 9, 9, 9, 9, 9, 8, 2, 9, 9, 9]
  after = with_valve(before, 8, 1)
  expect flow(after, 5, 1) == flow(before, 5, 1) and flow(after, 5, 9) > flow(before, 5, 9)
}

test "a faster pump gives every open radiator more" (valves: Valves, room: Room) {
  if valves[room] == 0 { return }
  for pump in 2..=top_speed {
    expect flow(valves, pump, room) > flow(valves, pump - 1, room) > 0
  }
}

// The briefing promises this.
test "turning a valve down gives the others only some of its water, so the pump moves less in all" (
  valves: Valves,
  pump: PumpSpeed,
) {
  for room in 0..room_count {
    for notch in 1..=fully_open {
      before = flows(with_valve(valves, room, notch), pump)
      after = flows(with_valve(valves, room, notch - 1), pump)

      // From 107 on, a notch can make less difference to the total than the rounding at each pipe.
      rounding = if room < 6 { 0 } else { 50 * pump }
      expect after.sum() < before.sum() + rounding
    }
  }
}

test "the total can rise by a rounding error, when a far valve is turned down" {
  // With no rounding, it would fall by 65 milliliters an hour.
  before: Valves = [9, 9, 9, 9, 9, 9, 0, 0, 9, 9, 9, 3]
  expect flows(with_valve(before, 11, 2), 3).sum() - flows(before, 3).sum() == 2

  // Here that's enough to take the plan's total from 639 to 640.
  on_the_edge: Valves = [9, 4, 9, 9, 9, 9, 9, 9, 9, 3, 9, 9]
  expect flows(on_the_edge, 2).sum() == 639_498
  expect flows(with_valve(on_the_edge, 9, 2), 2).sum() == 639_508
}
