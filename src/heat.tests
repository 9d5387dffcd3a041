import ./clock { Tick }

type Celsius = Int where -25 <= it <= 95
type Flow = Int where 0 <= it <= 500_000

data RoomCase { celsius: Celsius, flow: Flow, is_window_open: Bool, is_door_propped: Bool }
data Case { rooms: [RoomCase; room_count], hall: Celsius, water: Celsius, now: Tick, fire: Fire }

fn Case.temperatures(self) -> Temperatures {
  var rooms = [0.0; room_count]
  for room, here in @rooms { rooms[room] = F64(here.celsius) }
  Temperatures { rooms, hall: F64(@hall), water: F64(@water) }
}

fn Case.conditions(self) -> Conditions {
  var rooms = [RoomConditions {}; room_count]
  for room, here in @rooms {
    rooms[room] = RoomConditions {
      flow: here.flow,
      is_window_open: here.is_window_open,
      is_door_propped: here.is_door_propped,
    }
  }

  Conditions { weather: weather.at(@now), fire: @fire, rooms }
}

fn Case.after_tick(self) -> Temperatures { @temperatures().after_tick(@conditions()) }

fn Temperatures.joules(self) -> F64 {
  @rooms.sum() * room_capacity + @hall * hall_capacity + @water * water_capacity
}

fn mild_case(now: Tick) -> Case {
  room = RoomCase { celsius: 21, flow: 80_000, is_window_open: false, is_door_propped: false }
  Case { rooms: [room; room_count], hall: 15, water: 70, now, fire: 50 }
}

test "the building gains what's put in, less what goes outdoors" (case: Case) {
  before = case.temperatures()
  after = case.after_tick()
  outside = weather.at(case.now)
  var watts = boiler.watts_into_water(case.fire, before.water) + 12.0 * resident_watts
  watts -= hall_outdoor_conductance(outside) * (before.hall - outside.celsius)
  for room, here in case.rooms {
    leak = outdoor_conductance(room, outside, here.is_window_open)
    watts -= leak * (before.rooms[room] - outside.celsius)
  }

  vented = watts * 360.0 - (after.joules() - before.joules())
  expect vented > -0.01
  expect vented < 0.01 or after.water == relief_celsius
}

test "nothing gets colder than the coldest thing around" (case: Case) {
  coldest_indoors = case.rooms.map(room => room.celsius).min() else panic("there are rooms")
  coldest = min(F64(min(coldest_indoors, min(case.hall, case.water))), weather.at(case.now).celsius)
  after = case.after_tick()
  expect after.rooms.all(celsius => celsius >= coldest)
  expect after.hall >= coldest and after.water >= coldest
}

test "the relief valve holds the water below boiling" {
  var case = Case { ..mild_case(0), water: 95, fire: 100 }
  for edit room in case.rooms { room.flow = 0 }
  expect case.after_tick().water == 95.0
}

test "more flow gives more heat, but less and less" {
  temperatures = mild_case(0).temperatures()
  watts = [0, 50_000, 100_000, 150_000].map(flow => temperatures.radiator_watts(0, flow))
  expect watts[0] == 0.0
  expect watts[1] - watts[0] > watts[2] - watts[1] > watts[3] - watts[2] > 0.0
}

test "the rooms that face the wind cool faster" {
  north_gale = mild_case(480).after_tick().rooms
  east_gale = mild_case(720).after_tick().rooms
  south_gale = mild_case(960).after_tick().rooms
  expect north_gale[4] < north_gale[5] and south_gale[5] < south_gale[4]
  expect east_gale[4] == east_gale[5] and east_gale[10] < east_gale[8]
}

test "an open window cools its room, and a propped door shares its heat with the hall" {
  var case = mild_case(0)
  closed = case.after_tick()
  case.rooms[2].is_window_open = true
  case.rooms[5].is_door_propped = true
  opened = case.after_tick()
  expect opened.rooms[2] < closed.rooms[2]
  expect opened.rooms[5] < closed.rooms[5] and opened.hall > closed.hall
}
