// How the pump's water is shared among the radiators.
//
// A supply pipe runs down the hall and a return pipe comes back, and each radiator bridges the two:
//
//     pump ──pipe──┬──pipe──┬── … ──┐
//                 101      102     112
//          ────────┴────────┴── … ──┘
//
// The flow through a part is its *opening* times the *drive* across it, which is the square root of
// the drop in pressure. Each length of pipe uses up some pressure, and the more water it carries
// the more it uses. That starves the far rooms, and is why closing a near valve feeds them.
part proofs/pipes, proofs/pipe_gaps, proofs/pipe_gains

import ./plan { Room, room_count }

pub const fully_open = 9
pub const top_speed = 5

// A valve's notch. At 0 it's shut.
pub type Valve = Int where 0 <= it <= fully_open
pub type Valves = [Valve; room_count]
pub type PumpSpeed = Int where 1 <= it <= top_speed

// The opening of one length of pipe, out and back.
const pipe = 32_000

// Each notch passes about a third more than the one below, so all of them are useful.
const valve_openings = [0, 650, 850, 1100, 1450, 1900, 2500, 3300, 4400, 6000]

// The drive that each step of the pump's speed adds.
const drive_per_speed = 200_000

// An opening times a drive, divided by this, is a flow.
const flow_scale = 12_000

// The opening of one radiator together with all that lies beyond it.
type Load = Int where 0 <= it <= pipe + 6000
type Drive = Int where 0 <= it <= top_speed * drive_per_speed

// How much of the pressure is left after a length of pipe that feeds `load`, out of `pipe * pipe`.
fn pressure_left(load: Load) -> Int { pipe * pipe * pipe * pipe / (pipe * pipe + load * load) }

// The opening of a length of pipe and `load`, one after the other.
fn through_pipe(load: Load) -> Int { (pipe * pipe - pressure_left(load)).isqrt() }

fn drive_after_pipe(drive: Drive, load: Load) -> Drive {
  drive * pressure_left(load).isqrt() / pipe
}

fn load_at(valves: Valves, room: Room) -> Load {
  claim result == exact_load(valves, room)

  beyond = if room + 1 < room_count { through_pipe(load_at(valves, room + 1)) } else { 0 }
  valve_openings[valves[room]] + beyond
}

fn drive_at(valves: Valves, pump: PumpSpeed, room: Room) -> Drive {
  claim result == exact_drive(valves, pump, room)

  upstream = if room == 0 { pump * drive_per_speed } else { drive_at(valves, pump, room - 1) }
  drive_after_pipe(upstream, load_at(valves, room))
}

// Milliliters an hour through this room's radiator.
pub fn flow(valves: Valves, pump: PumpSpeed, room: Room) -> Int {
  claim result == exact_flow(valves, pump, room)
  claim result >= 0
  claim if valves[room] == 0 { result == 0 }

  valve_openings[valves[room]] * drive_at(valves, pump, room) / flow_scale
}

// Turning one valve down never takes water from any other radiator.
pub proof fn closing_a_valve_feeds_the_others(
  before: Valves,
  after: Valves,
  closed: Room,
  pump: PumpSpeed,
  other: Room,
) {
  require after[closed] <= before[closed]
  require every room in 0..room_count { room == closed or after[room] == before[room] }
  require other != closed

  claim flow(after, pump, other) >= flow(before, pump, other)

  tighter_valves_raise_drive(before, after, pump, other)
}

// And the water really goes somewhere. Even one notch gives more to every open radiator beyond the
// valve, or if there's none, to the last open one before it. One that's nearer the boiler may gain
// nothing, however wide open it is, since the loads and the drives are rounded at each pipe.
pub proof fn closing_a_valve_feeds_the_far_rooms(
  before: Valves,
  after: Valves,
  closed: Room,
  pump: PumpSpeed,
  other: Room,
) {
  require after[closed] < before[closed]
  require every room in 0..room_count { room == closed or after[room] == before[room] }
  require other != closed, before[other] > 0
  require other > closed
    or every room in other + 1..room_count { room == closed or before[room] == 0 }

  claim flow(after, pump, other) > flow(before, pump, other)

  if other > closed {
    gain_at_the_valve(before, after, pump, closed, other)
    gain_lasts(before, after, pump, closed, other)
  } else {
    gain_before_the_valve(before, after, pump, closed, other)
  }

  // That's a milliliter an hour even through the narrowest valve.
  prove gain_at(before, after, pump, other) >= 19
}
