// Sample controls, games and records that the tests of several modules start from.
import ../app { App }
import ../dorm { Controls }
import ../ledger { Ledger }
import ../plan { Room }
import ../resident { Resident }

// These leave only 9.6 uncomfortable hours in the whole storm.
pub const balanced = Controls {
  valves: [3, 3, 4, 3, 4, 4, 5, 4, 5, 5, 7, 6],
  pump: 3,
  thermostat: :hall,
}

// Returns a game whose clock is running.
pub fn running(controls: Controls) -> App {
  var app = App.new()
  app.restart(controls)
  app.toggle_pause()
  app
}

// Records in which each of these rooms was cold for so many ticks, and hot for so many.
pub fn records_of(troubles: [(Room, Int, Int)]) -> Ledger {
  var records = Ledger.new()
  for (room, cold, hot) in troubles {
    for _ in 0..cold { records.note_room(room, :too_cold, Resident {}) }
    for _ in 0..hot { records.note_room(room, :too_hot, Resident {}) }
  }

  records
}
