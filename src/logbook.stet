// The storm so far, in columns of two hours.
import ./clock
import ./degrees { Reading }
import ./dorm { Controls, Dorm }
import ./ledger { Ledger }
import ./plan { room_count }
import ./resident

const ticks_per_column = 2 * clock.ticks_per_hour
pub const columns_per_day = clock.ticks_per_day / ticks_per_column

// The middle of the comfortable range, so any uncomfortable reading is farther from it than any
// comfortable one.
const ideal = 210

pub type Column {
  // The building as the first tick began, with the controls that it ran with.
  pub readonly start: Frozen<Dorm>,
  pub readonly records: Ledger = Ledger.new(),
  // Each room's reading that was farthest from the ideal.
  pub readonly extremes: [Reading; room_count] = [ideal; room_count],
  // Whether any tick ran with other controls than the tick before it.
  pub readonly has_change: Bool = false,
  latest_controls: Controls,
}

pub type Logbook { pub readonly columns: List<Column> = [] }

pub fn Logbook.new() -> Logbook { Logbook {} }

// Writes down the tick that took the building from `before` to `after`.
pub fn Logbook.note_tick(edit self, before: Dorm, after: Dorm) {
  if before.now % ticks_per_column == 0 {
    // The storm's first tick has none before it to differ from.
    latest_controls = @columns.last()?.latest_controls else before.controls
    @columns.push(Column { start: Frozen.of(before), latest_controls })
  }

  @columns[@columns.size - 1].note_tick(before, after)
}

// Discards this column and all later ones, and returns the building as that column began.
pub fn Logbook.go_back(edit self, column: Size) -> Dorm {
  start = @columns[column].start
  @columns.truncate(column)
  start.value
}

fn Column.note_tick(edit self, before: Dorm, after: Dorm) {
  if before.controls != @latest_controls { @has_change = true }
  @latest_controls = before.controls
  @records.note_oil(
    after.whole_storm.burner_oil - before.whole_storm.burner_oil,
    after.whole_storm.pump_oil - before.whole_storm.pump_oil,
  )

  for room in 0..room_count {
    reading = before.reading(:room(room))
    @records.note_room(room, resident.comfort(reading), after.residents[room])
    @extremes[room] = farther_from_ideal(@extremes[room], reading)
  }
}

// The colder wins a tie.
fn farther_from_ideal(one: Reading, other: Reading) -> Reading {
  (colder, warmer) = (min(one, other), max(one, other))
  if warmer - ideal > ideal - colder { warmer } else { colder }
}

test farther_from_ideal {
  210, 210  => 210
  209, 211  => 209
  211, 209  => 209
  209, 212  => 212
  241, 180  => 241
  240, 179  => 179
  230, 250  => 250
  150, -132 => -132
}
