const sam = Habits { name: "Sam", opens_window_at: 250, patience: 3 }

// Returns the resident after each of these readings in turn.
fn living_through(readings: [Reading]) -> List<Resident> {
  var resident = Resident {}, history = List<Resident>()
  for reading in readings {
    resident = resident.reacting_to(reading, sam)
    history.push(resident)
  }

  history
}

expect comfort(179) == :too_cold and comfort(180) == :comfortable
expect comfort(240) == :comfortable and comfort(241) == :too_hot

test "a window opens in a hot room, and stays open until it's cool" {
  windows = living_through([249, 250, 201, 200, 249]).map(resident => resident.has_window_open)
  expect windows == [false, true, true, false, false]
}

test "a door is propped in a stuffy room, until it's pleasant" {
  doors = living_through([234, 235, 221, 220]).map(resident => resident.has_door_propped)
  expect doors == [false, true, true, false]
}

test "a door is propped in a bitter room, until it's pleasant" {
  doors = living_through([160, 159, 189, 190]).map(resident => resident.has_door_propped)
  expect doors == [false, true, true, false]
}

test "a resident complains each time that their patience runs out" {
  history = living_through(List.filled(7, each(179, 241)))
  expect history.map(resident => resident.is_complaining)
    == [false, false, true, false, false, true, false]
}

test "a comfortable spell puts a complaint off" {
  history = living_through([170, 170, 210, 170, 170])
  expect history.map(resident => resident.is_complaining) == [false, false, false, false, true]
}
