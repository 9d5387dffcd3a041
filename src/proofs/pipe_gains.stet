// Why the radiators beyond a valve really gain when it's turned down, in spite of rounding.
//
// One notch cuts the load by at least 200, and a gain of 19 in the drive is a milliliter an hour
// even through the narrowest valve. To get from one to the other, look at the loads on the way to
// the valve. A heavy load is sensitive, so the cut makes a large gain there. If they're all light,
// the drive is still strong, and a small part of it is enough. Either gain lasts to the loop's end.
//
// The numbers here belong to the constants in pipes.stet. The prover checks each of them, and names
// the lemma to revisit if a constant changes.
part of pipes

// At each room, the load with every valve open, and the drive that then reaches its length of pipe
// from the slowest pump.
const most_load = [
  26_320, 26_304, 26_270, 26_197, 26_039, 25_703, 25_005, 23_624, 21_116, 17_151, 11_897, 6000,
]

const least_drive = [
  200_000, 154_462, 119_321, 92_223, 71_357, 55_346, 43_149, 33_998, 27_351, 22_828, 20_120, 18_858,
]

// The gain at each room that leaves 19 at the last one, whatever the loads in between.
const lasting_gain = [182, 140, 108, 83, 64, 49, 38, 30, 25, 22, 20, 19]

// The most that a load can be at each room, if some load before it is light.
const still_light = [6000, 6120, 6250, 6390, 6540, 6700, 6870, 7050, 7240, 7450, 7680, 7930]

spec fn drive_into(valves: Valves, pump: PumpSpeed, room: Room) -> Int {
  if room == 0 { pump * drive_per_speed } else { exact_drive(valves, pump, room - 1) }
}

spec fn gain_at(before: Valves, after: Valves, pump: PumpSpeed, room: Room) -> Int {
  exact_drive(after, pump, room) - exact_drive(before, pump, room)
}

spec fn cut_at(before: Valves, after: Valves, room: Room) -> Int {
  exact_load(before, room) - exact_load(after, room)
}

proof fn load_is_limited(valves: Valves, room: Room) {
  decreases room_count - room

  claim exact_load(valves, room) <= most_load[room]

  if room + 1 < room_count {
    load_is_limited(valves, room + 1)
    lighter_load_leaves_more(exact_load(valves, room + 1), most_load[room + 1])
    prove 6000 + exact_through(most_load[room + 1]) <= most_load[room]
  }
}

// A pipe whose load is at most `load` passes on at least that load's share.
proof fn pipe_keeps_drive(valves: Valves, pump: PumpSpeed, room: Room, drive: Int, load: Int) {
  require 0 <= drive <= drive_into(valves, pump, room), exact_load(valves, room) <= load

  claim exact_drive(valves, pump, room) >= drive * exact_share(load) / pipe

  lighter_load_leaves_more(exact_load(valves, room), load)
}

proof fn drive_is_never_weak(valves: Valves, pump: PumpSpeed, room: Room) {
  claim drive_into(valves, pump, room) >= least_drive[room]

  if room > 0 {
    spec last = room - 1
    drive_is_never_weak(valves, pump, last)
    load_is_limited(valves, last)
    pipe_keeps_drive(valves, pump, last, least_drive[last], most_load[last])
    prove least_drive[last] * exact_share(most_load[last]) / pipe >= least_drive[room]
  }
}

// An open radiator is felt all the way back to the pump.
proof fn open_valve_is_a_load(valves: Valves, open: Room, room: Room) {
  require valves[open] > 0, room <= open
  decreases room_count - room

  claim exact_load(valves, room) >= 639 + room

  if room < open {
    open_valve_is_a_load(valves, open, room + 1)
    lighter_load_leaves_more(640 + room, exact_load(valves, room + 1))
    prove exact_through(640 + room) >= 639 + room by { cases room }
  }
}

// A pipe passes on its share of a gain.
proof fn pipe_keeps_gain(
  before: Valves,
  after: Valves,
  pump: PumpSpeed,
  room: Room,
  gain: Int,
  load: Int,
) {
  require is_tighter(after, before), room > 0
  require 0 <= gain <= gain_at(before, after, pump, room - 1), exact_load(before, room) <= load

  claim gain_at(before, after, pump, room) >= gain * exact_share(load) / pipe

  spec (share, new_share) =
    (exact_share(exact_load(before, room)), exact_share(exact_load(after, room)))
  spec (drive, new_drive) = (drive_into(before, pump, room), drive_into(after, pump, room))
  tighter_valves_lighten_load(before, after, room)
  lighter_load_leaves_more(exact_load(after, room), exact_load(before, room))
  lighter_load_leaves_more(exact_load(before, room), load)
  mul_monotonic(drive + gain, new_drive, share)
  mul_monotonic(share, new_share, new_drive)
}

// A pipe whose share grows by `step` makes a gain of its own.
proof fn pipe_makes_gain(
  before: Valves,
  after: Valves,
  pump: PumpSpeed,
  room: Room,
  least: Int,
  step: Int,
) {
  require is_tighter(after, before), 0 <= least <= drive_into(before, pump, room), 0 <= step
  require exact_share(exact_load(after, room)) >= exact_share(exact_load(before, room)) + step

  claim gain_at(before, after, pump, room) >= least * step / pipe

  spec (share, new_share) =
    (exact_share(exact_load(before, room)), exact_share(exact_load(after, room)))
  spec (drive, new_drive) = (drive_into(before, pump, room), drive_into(after, pump, room))
  if room > 0 { tighter_valves_raise_drive(before, after, pump, room - 1) }
  mul_monotonic(least, drive, step)
  mul_monotonic(share + step, new_share, drive)
  mul_monotonic(drive, new_drive, new_share)
}

proof fn heavy_load_gains(before: Valves, after: Valves, pump: PumpSpeed, room: Room, cut: Int) {
  require is_tighter(after, before), exact_load(before, room) >= light_limit
  require 60 <= cut <= 200, cut <= cut_at(before, after, room)

  claim gain_at(before, after, pump, room) >= least_drive[room] * (cut / 6) / pipe

  load_is_limited(before, room)
  heavy_cut_raises_share(exact_load(before, room), cut)
  lighter_load_leaves_more(exact_load(after, room), exact_load(before, room) - cut)
  drive_is_never_weak(before, pump, room)
  pipe_makes_gain(before, after, pump, room, least_drive[room], cut / 6)
}

// On the way to the valve, either a heavy load has made a gain, or the drive is still strong.
proof fn gain_or_strong_drive(before: Valves, after: Valves, pump: PumpSpeed, room: Room) {
  require is_tighter(after, before), room <= 10, cut_at(before, after, room) >= 60 + 14 * room

  claim gain_at(before, after, pump, room) >= 30 - room
    or drive_into(before, pump, room) >= 200_000 - 3500 * room
      and exact_load(before, room) <= light_limit

  spec cut = 60 + 14 * room
  spec load = exact_load(before, room)
  if load > light_limit {
    heavy_load_gains(before, after, pump, room, cut)
  } else if room > 0 {
    light_cut_carries_upstream(load, cut)
    lighter_load_leaves_more(exact_load(after, room), load - cut)
    gain_or_strong_drive(before, after, pump, room - 1)
    if gain_at(before, after, pump, room - 1) >= 31 - room {
      pipe_keeps_gain(before, after, pump, room, 31 - room, light_limit)
      prove gain_at(before, after, pump, room) >= 30 - room
    } else {
      pipe_keeps_drive(before, pump, room - 1, 203_500 - 3500 * room, light_limit)
      prove exact_share(light_limit) == 31_451
      prove (203_500 - 3500 * room) * exact_share(light_limit) / pipe >= 200_000 - 3500 * room
    }
  }
}

// The gain is large enough for any loads beyond this room, or else they're too light to wear it
// away.
spec fn has_lasting_gain(before: Valves, after: Valves, pump: PumpSpeed, room: Room) -> Bool {
  gain = gain_at(before, after, pump, room)
  gain >= lasting_gain[room] or gain >= 30 - room and exact_load(before, room) <= still_light[room]
}

// A whole notch's cut makes such a gain, in a load that's two open radiators or more.
proof fn full_cut_gains(before: Valves, after: Valves, pump: PumpSpeed, room: Room) {
  require is_tighter(after, before), room <= 10
  require cut_at(before, after, room) >= 200, exact_load(before, room) >= 1250

  claim has_lasting_gain(before, after, pump, room)

  spec load = exact_load(before, room)
  if load > light_limit {
    heavy_load_gains(before, after, pump, room, 200)
  } else {
    gain_or_strong_drive(before, after, pump, room)
    if gain_at(before, after, pump, room) < 30 - room {
      light_cut_raises_share(load)
      lighter_load_leaves_more(exact_load(after, room), load - 200)
      pipe_makes_gain(before, after, pump, room, 200_000 - 3500 * room, 6)
    }
  }
}

proof fn gain_at_the_valve(
  before: Valves,
  after: Valves,
  pump: PumpSpeed,
  closed: Room,
  open: Room,
) {
  require is_tighter(after, before), after[closed] < before[closed], closed < open, before[open] > 0

  claim has_lasting_gain(before, after, pump, closed)

  tighter_valves_lighten_load(before, after, closed + 1)
  lighter_load_leaves_more(exact_load(after, closed + 1), exact_load(before, closed + 1))
  open_valve_is_a_load(before, open, closed + 1)
  full_cut_gains(before, after, pump, closed)
}

proof fn gain_lasts(before: Valves, after: Valves, pump: PumpSpeed, from: Room, room: Room) {
  require is_tighter(after, before), has_lasting_gain(before, after, pump, from), from <= room

  claim has_lasting_gain(before, after, pump, room)

  if from < room {
    spec last = room - 1
    gain_lasts(before, after, pump, from, last)
    if gain_at(before, after, pump, last) >= lasting_gain[last] {
      load_is_limited(before, room)
      pipe_keeps_gain(before, after, pump, room, lasting_gain[last], most_load[room])
      prove lasting_gain[last] * exact_share(most_load[room]) / pipe >= lasting_gain[room] by {
        cases room
      }
    } else {
      prove exact_through(still_light[room]) > still_light[last]
      if exact_load(before, room) > still_light[room] {
        lighter_load_leaves_more(still_light[room], exact_load(before, room))
      }

      pipe_keeps_gain(before, after, pump, room, 30 - last, 8000)
    }
  }
}

// The most that a length of pipe takes off the load of one radiator, at each notch of its valve.
const lone_loss = [0, 1, 1, 1, 2, 4, 8, 18, 42, 103]

// The least and the most that such a load can be, after this many lengths of pipe.
spec fn least_lone(valve: Valve, lengths: Int) -> Int {
  valve_openings[valve] - lengths * lone_loss[valve]
}

spec fn most_lone(valve: Valve, lengths: Int) -> Int { max(valve_openings[valve] - lengths, 0) }

proof fn lone_load_barely_fades(valves: Valves, lone: Room, room: Room) {
  require room <= lone, every other in room..room_count { other == lone or valves[other] == 0 }
  decreases room_count - room

  spec (valve, lengths) = (valves[lone], lone - room)
  claim least_lone(valve, lengths) <= exact_load(valves, room) <= most_lone(valve, lengths)

  if room < lone {
    lone_load_barely_fades(valves, lone, room + 1)
    lone_load_after_pipe(valve, lengths - 1, exact_load(valves, room + 1))
  } else if room + 1 < room_count {
    shut_valves_are_no_load(valves, room + 1)
  }
}

proof fn shut_valves_are_no_load(valves: Valves, room: Room) {
  require every other in room..room_count { valves[other] == 0 }
  decreases room_count - room

  claim exact_load(valves, room) == 0

  if room + 1 < room_count { shut_valves_are_no_load(valves, room + 1) }
}

proof fn lone_load_after_pipe(valve: Valve, lengths: Room, load: Int) {
  require least_lone(valve, lengths) <= load <= most_lone(valve, lengths)

  claim least_lone(valve, lengths + 1) <= exact_through(load) <= most_lone(valve, lengths + 1)

  lighter_load_leaves_more(least_lone(valve, lengths), load)
  lighter_load_leaves_more(load, most_lone(valve, lengths))
  prove exact_through(least_lone(valve, lengths)) >= least_lone(valve, lengths + 1)

  prove exact_through(most_lone(valve, lengths)) <= most_lone(valve, lengths + 1)
}

// If nothing is open beyond the valve, its whole cut reaches the last open radiator before it.
proof fn gain_before_the_valve(
  before: Valves,
  after: Valves,
  pump: PumpSpeed,
  closed: Room,
  open: Room,
) {
  require is_tighter(after, before), after[closed] < before[closed], open < closed, before[open] > 0
  require every other in open + 1..room_count { other == closed or before[other] == 0 }

  claim has_lasting_gain(before, after, pump, open)

  spec lengths = closed - open
  lone_load_barely_fades(before, closed, open + 1)
  lone_load_barely_fades(after, closed, open + 1)
  lone_load_after_pipe(before[closed], lengths - 1, exact_load(before, open + 1))
  lone_load_after_pipe(after[closed], lengths - 1, exact_load(after, open + 1))
  prove least_lone(before[closed], lengths) >= most_lone(after[closed], lengths) + 200

  full_cut_gains(before, after, pump, open)
}
