// The closing words on a storm: a verdict on how it went, and what to try next.
import ./clock { hours_text }
import ./dorm { Controls }
import ./ledger { Ledger, Trouble, prints_as_more }
import ./pipes { Valve, Valves }
import ./plan { Room, room_count }

// What the storm costs if the caretaker does nothing.
pub const untouched = dorm.left_alone(Controls {})

pub fn verdict(uncomfortable_ticks: Int, oil: Int) -> Str {
  usual = untouched.total().uncomfortable_ticks()
  if uncomfortable_ticks == 0 {
    return "Nobody noticed that there was a storm. Can you do it on less oil?"
  }

  if uncomfortable_ticks * 2 > usual { return "A hard week." }
  if prints_as_more(oil, untouched.oil()) {
    return "More comfortable, but it took more oil than leaving it alone."
  }

  if uncomfortable_ticks * 10 <= usual {
    return "Well balanced. For the last few hours, follow the wind as it turns."
  }

  "Much better. Is the thermostat somewhere that speaks for everyone?"
}

pub table Remedy   | words: Str {
  open_valve       | "Try opening its valve."
  turn_down_others | "Try turning down the warmer rooms."
  turn_down_valve  | "Try turning its valve down."
  already_shut     | "Its valve is now shut."
}

// The ticks are those of this one trouble.
pub data Advice { room: Room, trouble: Trouble, ticks: Int, remedy: Remedy }

pub fn Advice.sentence(self) -> Text {
  "Worst was {plan.number(@room)}, {@trouble.words} for {hours_text(@ticks)} hours. {@remedy.words}"
}

spec fn discomfort(records: Ledger, room: Room) -> Int {
  records.rooms[room].cold_ticks + records.rooms[room].hot_ticks
}

// This is a rule of thumb about the one room that fared worst. The valves are as they stand now,
// which may not be as they were in the storm.
pub fn after_storm(records: Ledger, valves: Valves) -> Advice? {
  // There's advice just when some room was uncomfortable.
  claim (result is none) == every room in 0..room_count { discomfort(records, room) <= 0 }

  // No room fared worse than the one that it names, and none with a lower number fared as badly.
  claim if result is some(advice) {
    every room in 0..room_count {
      discomfort(records, room) <= discomfort(records, advice.room)
        and if room < advice.room { discomfort(records, room) < discomfort(records, advice.room) }
    }
  }

  // It gives that room's greater trouble, with the hours that the records have for it.
  claim if result is some(advice) {
    record = records.rooms[advice.room]
    match advice.trouble {
      :too_cold => advice.ticks == record.cold_ticks >= record.hot_ticks
      :too_hot => advice.ticks == record.hot_ticks > record.cold_ticks
    }
  }

  // It never asks for a valve to go past its stop, or the wrong way, and it looks beyond that valve
  // only when there's no turn left in it.
  claim if result is some(advice) {
    valve = valves[advice.room]
    match advice.remedy {
      :open_valve => advice.trouble is :too_cold and valve < 9
      :turn_down_others => advice.trouble is :too_cold and valve == 9
      :turn_down_valve => advice.trouble is :too_hot and valve > 0
      :already_shut => advice.trouble is :too_hot and valve == 0
    }
  }

  room = try records.rooms.find_max_by(record => record.uncomfortable_ticks())
  worst = records.rooms[room]
  trouble = try worst.main_trouble()
  ticks = max(worst.cold_ticks, worst.hot_ticks)
  Advice { room, trouble, ticks, remedy: remedy_for(trouble, valves[room]) }
}

fn remedy_for(trouble: Trouble, valve: Valve) -> Remedy {
  match trouble {
    :too_cold => if valve < pipes.fully_open { :open_valve } else { :turn_down_others }
    :too_hot => if valve > 0 { :turn_down_valve } else { :already_shut }
  }
}
