// Why closing a valve feeds the other radiators: it lightens the load on every pipe that leads to
// it, so each of them loses less pressure, and the drive is at least as great everywhere.
part of pipes

spec fn exact_pressure_left(load: Int) -> Int {
  claim 0 <= result <= pipe * pipe

  pipe * pipe * pipe * pipe / (pipe * pipe + load * load)
}

spec fn exact_through(load: Int) -> Int {
  claim 0 <= result <= pipe

  (pipe * pipe - exact_pressure_left(load)).isqrt()
}

spec fn exact_share(load: Int) -> Int {
  claim 0 <= result <= pipe

  exact_pressure_left(load).isqrt()
}

spec fn exact_load(valves: Valves, room: Room) -> Int {
  decreases room_count - room
  claim 0 <= result <= pipe + 6000

  beyond = if room + 1 < room_count { exact_through(exact_load(valves, room + 1)) } else { 0 }
  valve_openings[valves[room]] + beyond
}

spec fn exact_drive(valves: Valves, pump: PumpSpeed, room: Room) -> Int {
  claim 0 <= result <= top_speed * drive_per_speed

  upstream = if room == 0 { pump * drive_per_speed } else { exact_drive(valves, pump, room - 1) }
  upstream * exact_share(exact_load(valves, room)) / pipe
}

spec fn exact_flow(valves: Valves, pump: PumpSpeed, room: Room) -> Int {
  valve_openings[valves[room]] * exact_drive(valves, pump, room) / flow_scale
}

spec fn is_tighter(after: Valves, before: Valves) -> Bool {
  every room in 0..room_count { after[room] <= before[room] }
}

proof fn lighter_load_leaves_more(light: Int, heavy: Int) {
  require 0 <= light <= heavy

  claim exact_share(light) >= exact_share(heavy)
  claim exact_through(light) <= exact_through(heavy)

  prove light * light <= heavy * heavy
}

proof fn tighter_valves_lighten_load(before: Valves, after: Valves, room: Room) {
  require is_tighter(after, before)
  decreases room_count - room

  claim exact_load(after, room) <= exact_load(before, room)

  if room + 1 < room_count {
    tighter_valves_lighten_load(before, after, room + 1)
    lighter_load_leaves_more(exact_load(after, room + 1), exact_load(before, room + 1))
  }
}

proof fn tighter_valves_raise_drive(before: Valves, after: Valves, pump: PumpSpeed, room: Room) {
  require is_tighter(after, before)

  claim exact_drive(after, pump, room) >= exact_drive(before, pump, room)

  tighter_valves_lighten_load(before, after, room)
  lighter_load_leaves_more(exact_load(after, room), exact_load(before, room))
  if room > 0 { tighter_valves_raise_drive(before, after, pump, room - 1) }
}
