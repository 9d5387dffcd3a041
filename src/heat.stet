// How heat moves among the water, the rooms, the hall and the storm.
//
// Temperatures are in degrees Celsius, conductances in watts per degree, and capacities in joules
// per degree. Each capacity is several times what its conductances can move in a tick, which keeps
// the simple stepping in `after_tick` from overshooting.
import ./boiler { Fire }
import ./clock { seconds_per_tick }
import ./plan { Room, room_count }
import ./weather { Weather }

const room_capacity = 700_000.0
const hall_capacity = 2_000_000.0
const water_capacity = 1_200_000.0

const radiator_conductance = 52.0
const bare_pipe_conductance = 30.0
const party_wall_conductance = 10.0

// A resident and their lamp.
const resident_watts = 100.0

// The relief valve throws away any heat that would take the water past this.
pub const relief_celsius = 95.0

pub data Temperatures { rooms: [F64; room_count], hall: F64, water: F64 }

// What affects one room for the length of a tick. `flow` is in milliliters an hour.
pub data RoomConditions {
  flow: Int = 0,
  is_window_open: Bool = false,
  is_door_propped: Bool = false,
}

pub data Conditions { weather: Weather, fire: Fire, rooms: [RoomConditions; room_count] }

// Where a tick leaves the temperatures, and the heat that the relief valve threw away during it.
pub data Outcome { temperatures: Temperatures, vented_joules: F64 }

// The heat that a room's radiator is giving. A trickle of water cools before it has crossed the
// radiator, while past a point more flow adds almost nothing.
pub fn Temperatures.radiator_watts(self, room: Room, flow: Int) -> F64 {
  claim if flow == 0 { result == 0.0 }

  if flow == 0 { return 0.0 }
  carried = F64(flow) * 4.186 / 3600.0
  carried * (1.0 - (-radiator_conductance / carried).exp()) * (@water - @rooms[room])
}

// An outside wall leaks more when the wind blows at it.
fn outdoor_conductance(room: Room, weather: Weather, is_window_open: Bool) -> F64 {
  onto_window = match plan.side(room) {
    :north => max(weather.from_north, 0.0)
    :south => max(-weather.from_north, 0.0)
  }

  end_wall = if plan.east_neighbor(room) is none { 4.0 + 0.3 * weather.from_east } else { 0.0 }
  window = if is_window_open { 55.0 + onto_window } else { 0.0 }
  32.0 + 0.45 * onto_window + end_wall + window
}

fn hall_outdoor_conductance(weather: Weather) -> F64 { 35.0 + weather.wind_speed() }

fn door_conductance(is_propped: Bool) -> F64 {
  if is_propped { 40.0 } else { 12.0 }
}

pub fn Temperatures.after_tick(self, conditions: Conditions) -> Outcome {
  weather = conditions.weather
  from_pipes = bare_pipe_conductance * (@water - @hall)

  // The net watts into each part. Heat that moves indoors is taken from one and given to another.
  var water = boiler.watts_into_water(conditions.fire, @water) - from_pipes
  var hall = from_pipes - hall_outdoor_conductance(weather) * (@hall - weather.celsius)
  var rooms = [resident_watts; room_count]
  for room, here in conditions.rooms {
    celsius = @rooms[room]
    from_radiator = @radiator_watts(room, here.flow)
    to_hall = door_conductance(here.is_door_propped) * (celsius - @hall)
    to_storm = outdoor_conductance(room, weather, here.is_window_open) * (celsius - weather.celsius)
    water -= from_radiator
    hall += to_hall
    rooms[room] += from_radiator - to_hall - to_storm

    if plan.east_neighbor(room) is some(neighbor) {
      to_neighbor = party_wall_conductance * (celsius - @rooms[neighbor])
      rooms[room] -= to_neighbor
      rooms[neighbor] += to_neighbor
    }
  }

  var next_rooms = @rooms
  for room, watts in rooms {
    next_rooms[room] = warmed(@rooms[room], watts, room_capacity)
  }

  unvented = warmed(@water, water, water_capacity)
  next_water = min(unvented, relief_celsius)
  Outcome {
    temperatures: Temperatures {
      rooms: next_rooms,
      hall: warmed(@hall, hall, hall_capacity),
      water: next_water,
    },
    vented_joules: (unvented - next_water) * water_capacity,
  }
}

fn warmed(celsius: F64, watts: F64, capacity: F64) -> F64 {
  celsius + watts * F64(seconds_per_tick) / capacity
}
