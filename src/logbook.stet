// The storm so far, in columns of two hours.
//
// In the claims and their proofs, 20 is the ticks in a column, 12 is the columns in a day, and 240
// is the ticks in a day. Beside a reading, 180, 210 and 240 are 18°, 21° and 24°. They're bare so
// that a slip in a constant, here or in clock.stet or resident.stet, can't hide there.
part proofs/logbook

import ./clock
import ./degrees { Reading }
import ./dorm { Controls, Dorm }
import ./ledger { Ledger }
import ./plan { room_count }
import ./resident

const ticks_per_column = 2 * clock.ticks_per_hour
pub const columns_per_day = clock.ticks_per_day / ticks_per_column

// The middle of the comfortable range, so any uncomfortable reading is farther from it than any
// comfortable one.
const ideal = 210

pub type Column {
  // The building as the first tick began, with the controls that it ran with.
  pub readonly start: Frozen<Dorm>,
  pub readonly records: Ledger = Ledger.new(),
  // Each room's reading that was farthest from the ideal.
  pub readonly extremes: [Reading; room_count] = [ideal; room_count],
  // Whether any tick ran with other controls than the tick before it.
  pub readonly has_change: Bool = false,
  latest_controls: Controls,
}
  // A room's cell is outside the comfortable range just when it had uncomfortable time.
  claim every room in 0..room_count {
    record = @records.rooms[room]
    record.cold_ticks >= 0
      and record.hot_ticks >= 0
      and (180 <= @extremes[room] <= 240) == (record.cold_ticks + record.hot_ticks == 0)
  }

pub type Logbook { pub readonly columns: List<Column> = [] }
  // Each column starts where the ones before it leave off.
  claim every position, column in @columns {
    column.start.now == 20 * position and are_log_of(@columns[..position], column.start.value)
  }

spec fn add_up_to(columns: [Column], day: Ledger) -> Bool {
  day.burner_oil == columns.sum(column => column.records.burner_oil)
    and day.pump_oil == columns.sum(column => column.records.pump_oil)
    and every room in 0..room_count {
      record = day.rooms[room]
      record.cold_ticks == columns.sum(column => column.records.rooms[room].cold_ticks)
        and record.hot_ticks == columns.sum(column => column.records.rooms[room].hot_ticks)
        and record.complaints == columns.sum(column => column.records.rooms[room].complaints)
    }
}

// There's a column for each two hours that have begun. Each day's twelve add up to its report, and
// the rest to the day so far.
pub spec fn are_log_of(columns: [Column], building: Dorm) -> Bool {
  columns.size == (building.now + 19) / 20
    and add_up_to(columns[12 * building.reports.size..], building.today)
    and every day, report in building.reports {
      add_up_to(columns[12 * day..12 * day + 12], report)
    }
}

pub fn Logbook.new() -> Logbook { Logbook {} }

// Writes down the tick that took the building from `before` to `after`.
pub fn Logbook.note_tick(edit self, before: Dorm, after: Dorm) {
  proved require are_log_of(@columns, before), is_tick(before, after)

  claim are_log_of(@columns, after)

  // The tick goes in the newest column, and the others are left as they were.
  spec newest = before.now / 20
  claim identical(@columns[..newest], (old @columns)[..newest])
  claim identical(
    @columns[newest].start.value,
    if before.now % 20 == 0 { before } else { (old @columns)[newest].start.value },
  )

  if before.now % ticks_per_column == 0 {
    // The storm's first tick has none before it to differ from.
    latest_controls = @columns.last()?.latest_controls else before.controls
    @columns.push(Column { start: Frozen.of(before), latest_controls })
  }

  @columns[@columns.size - 1].note_tick(before, after)
  proof tick_keeps_the_log(old @columns, @columns, before, after)
}

// Discards this column and all later ones, and returns the building as that column began.
pub fn Logbook.go_back(edit self, column: Size) -> Dorm {
  claim identical(result, (old @columns)[column].start.value)
  claim identical(@columns[..], (old @columns)[..column])
  claim are_log_of(@columns, result)

  start = @columns[column].start
  @columns.truncate(column)
  start.value
}

fn Column.note_tick(edit self, before: Dorm, after: Dorm) {
  claim has_tick_added(old @records, @records, before, after)
  claim identical(@start, old @start)

  if before.controls != @latest_controls { @has_change = true }
  @latest_controls = before.controls
  @records.note_oil(
    after.whole_storm.burner_oil - before.whole_storm.burner_oil,
    after.whole_storm.pump_oil - before.whole_storm.pump_oil,
    after.whole_storm.vented_oil - before.whole_storm.vented_oil,
  )

  for room in 0..room_count {
    reading = before.reading(:room(room))
    @records.note_room(room, resident.comfort(reading), after.residents[room])
    @extremes[room] = farther_from_ideal(@extremes[room], reading)
  }
}

// The colder wins a tie.
fn farther_from_ideal(one: Reading, other: Reading) -> Reading {
  claim result == one or result == other
  claim every reading in [one, other] {
    (reading - 210).abs() < (result - 210).abs()
      or (reading - 210).abs() == (result - 210).abs() and result <= reading
  }

  (colder, warmer) = (min(one, other), max(one, other))
  if warmer - ideal > ideal - colder { warmer } else { colder }
}

test farther_from_ideal {
  210, 210  => 210
  209, 211  => 209
  211, 209  => 209
  209, 212  => 212
  241, 180  => 241
  240, 179  => 179
  230, 250  => 250
  150, -132 => -132
}
