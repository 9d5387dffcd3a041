// The caretaker's records for a stretch of time: each room's troubles, and the oil that was burned.
import ./clock { hours_text }
import ./plan { Room, room_count }
import ./resident { Comfort, Resident }

pub data Record {
  cold_ticks: Int = 0,
  hot_ticks: Int = 0,
  window_ticks: Int = 0,
  complaints: Int = 0,
}

pub fn Record.uncomfortable_ticks(self) -> Int { @cold_ticks + @hot_ticks }

pub table Trouble | words: Str {
  too_cold        | "too cold"
  too_hot         | "too hot"
}

// What the room suffered from most, if anything. Both its row's color and the advice go by this.
pub fn Record.main_trouble(self) -> Trouble? {
  if @uncomfortable_ticks() <= 0 { return none }
  if @cold_ticks >= @hot_ticks { :too_cold } else { :too_hot }
}

// Oil is in milliliters.
pub type Ledger {
  pub readonly rooms: [Record; room_count] = [Record {}; room_count],
  pub readonly complaints: Int = 0,
  pub readonly burner_oil: Int = 0,
  pub readonly pump_oil: Int = 0,
  // The part of the burner's oil whose heat the relief valve threw away.
  pub readonly vented_oil: Int = 0,
}
  // The complaint total is exactly the sum of the room-by-room records.
  claim @complaints == @rooms.sum(record => record.complaints)
  // No more is thrown away than the burner burned.
  claim 0 <= @vented_oil <= @burner_oil

pub fn Ledger.new() -> Ledger { Ledger {} }

// Writes down one tick in one room.
pub fn Ledger.note_room(edit self, room: Room, comfort: Comfort, resident: Resident) {
  match comfort {
    :too_cold => @rooms[room].cold_ticks += 1
    :too_hot => @rooms[room].hot_ticks += 1
    :comfortable => {}
  }

  if resident.has_window_open { @rooms[room].window_ticks += 1 }
  if resident.is_complaining {
    @rooms[room].complaints += 1
    @complaints += 1
  }
}

pub fn Ledger.note_oil(edit self, burner: Int, pump: Int, vented: Int) {
  require 0 <= vented <= burner

  @burner_oil += burner
  @pump_oil += pump
  @vented_oil += vented
}

pub fn Ledger.oil(self) -> Int { @burner_oil + @pump_oil }

pub fn liters_text(oil: Int) -> Text { "{(F64(oil) / 1000.0).to_fixed(1)} L" }

// Compares oil as the caretaker sees it, so a difference that's lost in the rounding doesn't count.
pub fn prints_as_more(oil: Int, other: Int) -> Bool {
  oil > other and liters_text(oil) != liters_text(other)
}

// All of the rooms together.
pub fn Ledger.total(self) -> Record {
  claim result.complaints == @rooms.sum(record => record.complaints)

  Record {
    cold_ticks: @rooms.sum(record => record.cold_ticks),
    hot_ticks: @rooms.sum(record => record.hot_ticks),
    window_ticks: @rooms.sum(record => record.window_ticks),
    complaints: @complaints,
  }
}

pub fn complaints_text(count: Int) -> Text { count.with_noun("complaint", "complaints") }

// The three totals that every page gives, with the fuel and the hours as they're printed.
pub data Figures { fuel: Text, hours: Text, complaints: Int }

pub fn Ledger.figures(self) -> Figures {
  Figures {
    fuel: liters_text(@oil()),
    hours: hours_text(@total().uncomfortable_ticks()),
    complaints: @complaints,
  }
}

pub fn Ledger.totals_text(self) -> Text {
  Figures { fuel, hours, complaints } = @figures()
  "{fuel} of oil, {hours} uncomfortable hours, {complaints_text(complaints)}."
}

test "each tick goes in its own room's record, and in the total" {
  var ledger = Ledger.new()
  ledger.note_room(0, :too_hot, Resident { has_window_open: true, is_complaining: true })
  ledger.note_room(0, :comfortable, Resident { has_window_open: true })
  ledger.note_room(11, :too_cold, Resident {})
  ledger.note_room(11, :too_cold, Resident { is_complaining: true })
  expect ledger.rooms[0] == Record { hot_ticks: 1, window_ticks: 2, complaints: 1 }
  expect ledger.rooms[11] == Record { cold_ticks: 2, complaints: 1 }
  expect ledger.total() == Record { cold_ticks: 2, hot_ticks: 1, window_ticks: 2, complaints: 2 }
  expect ledger.total().uncomfortable_ticks() == 3
}

test "the burner's oil and the pump's add up, and what was vented isn't added again" {
  var ledger = Ledger.new()
  ledger.note_oil(300, 13, vented: 20)
  ledger.note_oil(150, 4, vented: 5)
  expect ledger.burner_oil == 450 and ledger.pump_oil == 17 and ledger.oil() == 467
  expect ledger.vented_oil == 25
}

expect liters_text(0) == "0.0 L" and liters_text(960) == "1.0 L"
expect liters_text(299_740) == "299.7 L"
