// How each day and the whole storm ended on earlier tries. This outlives the storm that it's about.
import ./clock { storm_days }
import ./dorm { Dorm }
import ./ledger { Ledger }

// The two most recent finishes of one day, or of the storm. A day can't be finished again until its
// report has been discarded, so a report that can be read is always on the latest.
pub data Finishes { latest: Ledger? = none, last_try: Ledger? = none }

fn Finishes.note(edit self, records: Ledger) { @last_try = replace(edit @latest, records) }

pub type Tries {
  pub readonly days: [Finishes; storm_days] = [Finishes {}; storm_days],
  pub readonly whole_storm: Finishes = Finishes {},
}

pub fn Tries.new() -> Tries { Tries {} }

// Writes down the day that has just ended, and the storm if that has ended too.
pub fn Tries.note_morning(edit self, building: Dorm) {
  day = building.reports.size - 1
  @days[day].note(building.reports[day])
  if building.is_over() { @whole_storm.note(building.whole_storm) }
}
