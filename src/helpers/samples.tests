// Sample controls, games and records that the tests of several modules start from.
import ../dorm { Controls }

// These leave only 9.6 uncomfortable hours in the whole storm.
pub const balanced = Controls {
  valves: [3, 3, 4, 3, 4, 4, 5, 4, 5, 5, 7, 6],
  pump: 3,
  thermostat: :hall,
}
