// The whole building as the storm passes, one tick at a time.
//
// In the claims, 240 is the ticks in a day, except beside a reading, where 180 and 240 are 18° and
// 24°. They're bare so that a slip in the constants of clock.stet or resident.stet can't hide
// there.
import ./boiler { Fire }
import ./clock { Tick, storm_ticks, ticks_per_day }
import ./degrees { Reading }
import ./heat { Conditions, RoomConditions, Temperatures }
import ./ledger { Ledger }
import ./pipes { PumpSpeed, Valves }
import ./plan { Place, Room, room_count }
import ./resident { Resident }
import ./weather

// All that the caretaker can change. The defaults are how the last one left things.
pub data Controls {
  valves: Valves = [pipes.fully_open; room_count],
  pump: PumpSpeed = 2,
  thermostat: Place = :room(11),
}

pub fn Controls.flow(self, room: Room) -> Int { pipes.flow(@valves, @pump, room) }

pub type Dorm {
  pub controls: Controls,
  pub readonly now: Tick = 0,
  pub readonly temperatures: Temperatures,
  pub readonly residents: [Resident; room_count] = [Resident {}; room_count],
  pub readonly today: Ledger = Ledger.new(),
  // One for each day that has ended.
  pub readonly reports: List<Ledger> = [],
  pub readonly whole_storm: Ledger = Ledger.new(),
}
  // No complaint is lost or counted twice between the days and the whole storm.
  claim every room in 0..room_count {
    @whole_storm.rooms[room].complaints
      == @reports.sum(day => day.rooms[room].complaints) + @today.rooms[room].complaints
  }
  // Nor is any tick of discomfort, or of an open window.
  claim every room in 0..room_count {
    in_all = @whole_storm.rooms[room]
    so_far = @today.rooms[room]
    in_all.cold_ticks == @reports.sum(day => day.rooms[room].cold_ticks) + so_far.cold_ticks
      and in_all.hot_ticks == @reports.sum(day => day.rooms[room].hot_ticks) + so_far.hot_ticks
      and in_all.window_ticks
        == @reports.sum(day => day.rooms[room].window_ticks) + so_far.window_ticks
  }
  // Nor is any oil.
  claim @whole_storm.burner_oil == @reports.sum(day => day.burner_oil) + @today.burner_oil
  claim @whole_storm.pump_oil == @reports.sum(day => day.pump_oil) + @today.pump_oil
  claim @whole_storm.vented_oil == @reports.sum(day => day.vented_oil) + @today.vented_oil
  // There's a report for each 24 hours that have passed.
  claim @reports.size == @now / 240

// The heat has been on for a while, so the near rooms start out warmer.
pub fn Dorm.new(controls: Controls = Controls {}) -> Dorm {
  var rooms = [23.5; room_count]
  for room in 0..room_count { rooms[room] -= 0.35 * F64(room) }
  Dorm { controls, temperatures: Temperatures { rooms, hall: 21.0, water: 60.0 } }
}

pub spec fn Dorm.is_same_but_for_controls(self, other: Dorm) -> Bool {
  identical(self, Dorm { ..other, controls: @controls })
}

pub fn Dorm.is_over(self) -> Bool { @now == storm_ticks }

pub fn Dorm.reading(self, place: Place) -> Reading {
  degrees.reading(match place {
    :hall => @temperatures.hall
    :room(room) => @temperatures.rooms[room]
  })
}

spec fn Dorm.at_thermostat(self) -> F64 {
  if @controls.thermostat is :room(room) { @temperatures.rooms[room] } else { @temperatures.hall }
}

pub fn Dorm.fire(self) -> Fire { boiler.fire_for(@reading(@controls.thermostat)) }

// What should move the heat in the tick that begins from here, once the residents have reacted.
spec fn Dorm.is_heated_by(self, conditions: Conditions, residents: [Resident; room_count]) -> Bool {
  conditions.fire == boiler.fire_for(degrees.reading(@at_thermostat()))
    and identical(conditions.weather, weather.at(@now))
    and every room in 0..room_count {
      here = conditions.rooms[room]
      here.flow == pipes.flow(@controls.valves, @controls.pump, room)
        and here.is_window_open == residents[room].has_window_open
        and here.is_door_propped == residents[room].has_door_propped
    }
}

fn Dorm.conditions(self) -> Conditions {
  claim @is_heated_by(result, @residents)

  var rooms = [RoomConditions {}; room_count]
  for room, occupant in @residents {
    rooms[room] = RoomConditions {
      flow: @controls.flow(room),
      is_window_open: occupant.has_window_open,
      is_door_propped: occupant.has_door_propped,
    }
  }

  Conditions { weather: weather.at(@now), fire: @fire(), rooms }
}

pub spec fn one_if(happened: Bool) -> Int {
  if happened { 1 } else { 0 }
}

pub fn Dorm.tick(edit self) {
  require not @is_over()

  // Each resident reacts to the temperature of their own room, and to nothing else.
  claim every room in 0..room_count {
    @residents[room] == (old @residents)[room].reacting_to(
      degrees.reading((old @temperatures).rooms[room]),
      resident.habits(room),
    )
  }

  // The burner's oil follows from the temperature at the thermostat, and from nothing else.
  claim @whole_storm.burner_oil - old @whole_storm.burner_oil
    == boiler.burner_oil(boiler.fire_for(degrees.reading((old self).at_thermostat())))

  // The heat comes from that same fire, and is carried by the flows that the valves and pump give.
  // What the relief valve throws away of it is written down once, as oil.
  claim any conditions: Conditions {
    outcome = (old @temperatures).after_tick(conditions)
    (old self).is_heated_by(conditions, @residents)
      and identical(@temperatures, outcome.temperatures)
      and @whole_storm.vented_oil - (old @whole_storm).vented_oil
        == boiler.oil_holding(outcome.vented_joules)
  }

  // The pump's oil is for the speed that it's running at.
  claim @whole_storm.pump_oil - old @whole_storm.pump_oil == boiler.pump_oil(old @controls.pump)

  // A complaint is written down once, against the room that made it.
  claim every room in 0..room_count {
    @whole_storm.rooms[room].complaints - (old @whole_storm).rooms[room].complaints
      == one_if(@residents[room].is_complaining)
  }

  // So is a tick below 18°, above 24° or with the window open.
  claim every room in 0..room_count {
    reading = degrees.reading((old @temperatures).rooms[room])
    (before, after) = ((old @whole_storm).rooms[room], @whole_storm.rooms[room])
    after.cold_ticks - before.cold_ticks == one_if(reading < 180)
      and after.hot_ticks - before.hot_ticks == one_if(reading > 240)
      and after.window_ticks - before.window_ticks == one_if(@residents[room].has_window_open)
  }

  // A report is never rewritten, and each morning starts a blank page. With the claims on Dorm,
  // that puts everything above in the day on which it happened.
  claim @now == old @now + 1
  claim @reports[..(old @reports).size] == old @reports
  claim if @now % 240 == 0 { @today == Ledger.new() }

  // Only the caretaker touches the controls.
  claim @controls == old @controls

  for room in 0..room_count { @let_resident_react(room) }
  conditions = @conditions()
  outcome = @temperatures.after_tick(conditions)
  @burn_oil(conditions.fire, vented: boiler.oil_holding(outcome.vented_joules))
  @temperatures = outcome.temperatures
  @now += 1
  if @now % ticks_per_day == 0 { @reports.push(replace(edit @today, Ledger.new())) }
}

fn Dorm.burn_oil(edit self, fire: Fire, vented: Int) {
  burner = boiler.burner_oil(fire)
  pump = boiler.pump_oil(@controls.pump)
  @today.note_oil(burner, pump, vented)
  @whole_storm.note_oil(burner, pump, vented)
}

fn Dorm.let_resident_react(edit self, room: Room) {
  reading = @reading(:room(room))
  reacted = @residents[room].reacting_to(reading, resident.habits(room))
  @residents[room] = reacted
  @today.note_room(room, resident.comfort(reading), reacted)
  @whole_storm.note_room(room, resident.comfort(reading), reacted)
}

// Returns the records of a whole storm in which nobody touches these controls.
pub fn left_alone(controls: Controls) -> Ledger {
  var dorm = Dorm.new(controls)
  while not dorm.is_over() { dorm.tick() }
  dorm.whole_storm
}
