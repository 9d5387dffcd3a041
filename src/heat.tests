import ./clock { Tick }

type Celsius = Int where -25 <= it <= 95
type Flow = Int where 0 <= it <= 500_000

data RoomCase { celsius: Celsius, flow: Flow, is_window_open: Bool, is_door_propped: Bool }
data Case { rooms: [RoomCase; room_count], hall: Celsius, water: Celsius, now: Tick, fire: Fire }

fn Case.temperatures(self) -> Temperatures {
  var rooms = [0.0; room_count]
  for room, here in @rooms { rooms[room] = F64(here.celsius) }
  Temperatures { rooms, hall: F64(@hall), water: F64(@water) }
}

fn Case.conditions(self) -> Conditions {
  var rooms = [RoomConditions {}; room_count]
  for room, here in @rooms {
    rooms[room] = RoomConditions {
      flow: here.flow,
      is_window_open: here.is_window_open,
      is_door_propped: here.is_door_propped,
    }
  }

  Conditions { weather: weather.at(@now), fire: @fire, rooms }
}

fn Case.outcome(self) -> Outcome { @temperatures().after_tick(@conditions()) }

fn Case.after_tick(self) -> Temperatures { @outcome().temperatures }

fn Temperatures.joules(self) -> F64 {
  @rooms.sum() * room_capacity + @hall * hall_capacity + @water * water_capacity
}

fn mild_case(now: Tick) -> Case {
  room = RoomCase { celsius: 21, flow: 80_000, is_window_open: false, is_door_propped: false }
  Case { rooms: [room; room_count], hall: 15, water: 70, now, fire: 50 }
}

test "the building gains what's put in, less what goes outdoors" (case: Case) {
  before = case.temperatures()
  after = case.after_tick()
  outside = weather.at(case.now)
  var watts = boiler.watts_into_water(case.fire, before.water) + 12.0 * resident_watts
  watts -= hall_outdoor_conductance(outside) * (before.hall - outside.celsius)
  for room, here in case.rooms {
    leak = outdoor_conductance(room, outside, here.is_window_open)
    watts -= leak * (before.rooms[room] - outside.celsius)
  }

  vented = watts * 360.0 - (after.joules() - before.joules())
  expect vented > -0.01
  expect vented < 0.01 or after.water == relief_celsius
  expect (case.outcome().vented_joules - vented).abs() < 0.01
}

test "the relief valve never throws away more oil than the burner burns" (case: Case) {
  // Most cases are too cool to vent, so each is also tried with the water near the valve's limit.
  hot = Case { ..case, water: each(case.water, 92, 95) }
  expect 0 <= boiler.oil_holding(hot.outcome().vented_joules) <= boiler.burner_oil(hot.fire)
}

// How many more watts each part gets in this case than in the other, whose temperatures are the
// same.
fn Case.watts_more_than(self, other: Case) -> Temperatures {
  (these, those) = (@after_tick(), other.after_tick())
  var rooms = [0.0; room_count]
  for room in 0..room_count {
    rooms[room] = (these.rooms[room] - those.rooms[room]) * room_capacity / 360.0
  }

  Temperatures {
    rooms,
    hall: (these.hall - those.hall) * hall_capacity / 360.0,
    water: (these.water - those.water) * water_capacity / 360.0,
  }
}

fn is_close(watts: F64, expected: F64) -> Bool { (watts - expected).abs() < 1e-6 }

fn Temperatures.is_zero_in_rooms_but(self, room: Room) -> Bool {
  @rooms[..room].all(watts => watts == 0.0) and @rooms[room + 1..].all(watts => watts == 0.0)
}

test "the fire heats the water, and reaches the rooms only through it" (case: Case) {
  extra = case.watts_more_than(Case { ..case, fire: 0 })
  expect extra.rooms.all(watts => watts == 0.0) and extra.hall == 0.0
  expect is_close(extra.water, boiler.watts_into_water(case.fire, F64(case.water)))
    or case.after_tick().water == 95.0
}

test "a room's flow carries heat from the water to that room, and to no other" (
  case: Case,
  room: Room,
) {
  var shut = case
  shut.rooms[room].flow = 0
  extra = case.watts_more_than(shut)
  watts = case.temperatures().radiator_watts(room, case.rooms[room].flow)
  expect is_close(extra.rooms[room], watts)
  expect extra.is_zero_in_rooms_but(room) and extra.hall == 0.0
  expect is_close(extra.water, -watts)
    or max(case.after_tick().water, shut.after_tick().water) == 95.0
}

test "a radiator gives no more than its water would in cooling to the room's temperature" (
  case: Case,
  room: Room,
) {
  here = case.rooms[room]
  watts = case.temperatures().radiator_watts(room, here.flow)
  at_most = F64(here.flow) * 4.186 / 3600.0 * F64(case.water - here.celsius)
  expect if at_most == 0.0 { watts == 0.0 } else { 0.0 < watts / at_most <= 1.0 }
}

test "a window lets the storm into its own room alone" (case: Case, room: Room) {
  var open = case, shut = case
  open.rooms[room].is_window_open = true
  shut.rooms[room].is_window_open = false
  extra = open.watts_more_than(shut)
  expect extra.is_zero_in_rooms_but(room) and extra.hall == 0.0 and extra.water == 0.0
  gap = weather.at(case.now).celsius - F64(case.rooms[room].celsius)
  expect if gap.abs() < 0.001 {
    extra.rooms[room].abs() < 1.0
  } else {
    extra.rooms[room] * gap > 0.0
  }
}

test "a door passes heat between its own room and the hall, from warm to cold" (
  case: Case,
  room: Room,
) {
  var propped = case, closed = case
  propped.rooms[room].is_door_propped = true
  closed.rooms[room].is_door_propped = false
  extra = propped.watts_more_than(closed)
  expect extra.is_zero_in_rooms_but(room) and extra.water == 0.0
  expect is_close(extra.rooms[room], -extra.hall)
  expect extra.hall.round().to_int()?.sign() == (case.rooms[room].celsius - case.hall).sign()
}

test "a warmer room warms just the rooms that share a wall with it" {
  warmer = each(0..room_count)
  var case = mild_case(0)
  usual = case.after_tick()
  case.rooms[warmer].celsius = 30
  for room, celsius in case.after_tick().rooms {
    expect if (room - warmer).abs() is 0 | 2 {
      celsius > usual.rooms[room]
    } else {
      celsius == usual.rooms[room]
    }
  }
}

test "nothing gets colder than the coldest thing around" (case: Case) {
  coldest_indoors = case.rooms.map(room => room.celsius).min() else panic("there are rooms")
  coldest = min(F64(min(coldest_indoors, min(case.hall, case.water))), weather.at(case.now).celsius)
  after = case.after_tick()
  expect after.rooms.all(celsius => celsius >= coldest)
  expect after.hall >= coldest and after.water >= coldest
}

test "the relief valve holds the water below boiling" {
  var case = Case { ..mild_case(0), water: 95, fire: 100 }
  for edit room in case.rooms { room.flow = 0 }
  expect case.after_tick().water == 95.0
}

test "the relief valve throws away just the heat that would take the water past 95°" {
  // Of the oil's 26 kW, the chimney takes about a fifth, and the pipes lose 30 W for each degree.
  (water, joules) = each(
    (95, (26_000.0 * 0.79 - 30.0 * 80.0) * 360.0),
    (90, (26_000.0 * 0.80 - 30.0 * 75.0) * 360.0 - 5.0 * 1_200_000.0),
    (89, 0.0),
  )

  var case = Case { ..mild_case(0), water, fire: 100 }
  for edit room in case.rooms { room.flow = 0 }
  expect (case.outcome().vented_joules - joules).abs() < 0.01
}

test "more flow gives more heat, but less and less" {
  temperatures = mild_case(0).temperatures()
  watts = [0, 50_000, 100_000, 150_000].map(flow => temperatures.radiator_watts(0, flow))
  expect watts[0] == 0.0
  expect watts[1] - watts[0] > watts[2] - watts[1] > watts[3] - watts[2] > 0.0
}

test "the rooms that face the wind cool faster" {
  north_gale = mild_case(480).after_tick().rooms
  east_gale = mild_case(720).after_tick().rooms
  south_gale = mild_case(960).after_tick().rooms
  expect north_gale[4] < north_gale[5] and south_gale[5] < south_gale[4]
  expect east_gale[4] == east_gale[5] and east_gale[10] < east_gale[8]
}

test "an open window cools its room, and a propped door shares its heat with the hall" {
  var case = mild_case(0)
  closed = case.after_tick()
  case.rooms[2].is_window_open = true
  case.rooms[5].is_door_propped = true
  opened = case.after_tick()
  expect opened.rooms[2] < closed.rooms[2]
  expect opened.rooms[5] < closed.rooms[5] and opened.hall > closed.hall
}
