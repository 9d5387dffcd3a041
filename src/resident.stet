// How a resident reacts to the temperature of their room, which is all that they're told.
import ./degrees { Reading }
import ./plan { Room }

pub const coldest_comfortable = 180
pub const warmest_comfortable = 240

// A window stays open until the room is down to this, which is why it wastes so much.
const shuts_window_at = 200

// A resident props the door when the room gets stuffy, or when it's so cold that the hall can't be
// worse, and closes it once the room is pleasant again.
const stuffy_from = 235
const bitter_below = 160
const pleasant_from = 190
const pleasant_to = 220

pub type Comfort = too_cold | comfortable | too_hot

pub fn comfort(reading: Reading) -> Comfort {
  if reading < coldest_comfortable {
    :too_cold
  } else if reading > warmest_comfortable {
    :too_hot
  } else {
    :comfortable
  }
}

// How many ticks of discomfort it takes to make someone complain.
type Patience = Int where 1 <= it <= 60

pub data Habits { name: Str, opens_window_at: Reading, patience: Patience }
  where opens_window_at > warmest_comfortable

pub table habits(room: Room) -> Habits {
  0  => Habits { name: "Ada", opens_window_at: 250, patience: 30 }
  1  => Habits { name: "Bruno", opens_window_at: 255, patience: 40 }
  2  => Habits { name: "Chen", opens_window_at: 245, patience: 25 }
  3  => Habits { name: "Dara", opens_window_at: 250, patience: 35 }
  4  => Habits { name: "Emil", opens_window_at: 245, patience: 50 }
  5  => Habits { name: "Femi", opens_window_at: 260, patience: 20 }
  6  => Habits { name: "Greta", opens_window_at: 250, patience: 45 }
  7  => Habits { name: "Hugo", opens_window_at: 245, patience: 30 }
  8  => Habits { name: "Ines", opens_window_at: 255, patience: 25 }
  9  => Habits { name: "Jonas", opens_window_at: 250, patience: 60 }
  10 => Habits { name: "Kiran", opens_window_at: 260, patience: 40 }
  11 => Habits { name: "Lena", opens_window_at: 245, patience: 35 }
}

// Everyone opens the window by 26°, and complains after two to six hours of discomfort.
pub proof fn habits_are_ordinary(room: Room) {
  claim 245 <= habits(room).opens_window_at <= 260
  claim 20 <= habits(room).patience <= 60
}

pub data Resident {
  has_window_open: Bool = false,
  has_door_propped: Bool = false,
  // Whether they complained in the latest tick.
  is_complaining: Bool = false,
  // Ticks of discomfort since they last complained. Each comfortable tick forgives one.
  annoyance: Size = 0,
}

// Returns the resident after one tick in a room at this temperature.
pub fn Resident.reacting_to(self, reading: Reading, habits: Habits) -> Resident {
  // These use the briefing's own numbers, so a slip in a constant above can't hide here.
  claim if 180 <= reading <= 240 { not result.is_complaining }
  claim if reading < 180 { not result.has_window_open }
  claim if result.has_window_open and not @has_window_open { reading > 240 }

  // An overheated student does open the window, and not before their own limit.
  claim if reading >= habits.opens_window_at { result.has_window_open }
  claim if result.has_window_open and not @has_window_open { reading >= habits.opens_window_at }

  // Nobody suffers in silence for ever.
  claim if reading < 180 or reading > 240 {
    result.is_complaining or @annoyance < result.annoyance < habits.patience
  }

  // Nor does anyone complain early or twice over: each complaint takes a whole patience's worth of
  // uncomfortable ticks, which it uses up.
  claim result.annoyance <= @annoyance + 1
  claim if 180 <= reading <= 240 { result.annoyance <= @annoyance }
  claim if result.is_complaining { @annoyance + 1 >= habits.patience and result.annoyance == 0 }

  is_comfortable = comfort(reading) is :comfortable
  annoyance = if is_comfortable { max(@annoyance - 1, 0) } else { @annoyance + 1 }
  is_complaining = not is_comfortable and annoyance >= habits.patience
  Resident {
    has_window_open: @wants_window_open(reading, habits),
    has_door_propped: @wants_door_propped(reading),
    is_complaining,
    annoyance: if is_complaining { 0 } else { annoyance },
  }
}

fn Resident.wants_window_open(self, reading: Reading, habits: Habits) -> Bool {
  if @has_window_open { reading > shuts_window_at } else { reading >= habits.opens_window_at }
}

fn Resident.wants_door_propped(self, reading: Reading) -> Bool {
  if @has_door_propped {
    not (pleasant_from <= reading <= pleasant_to)
  } else {
    reading >= stuffy_from or reading < bitter_below
  }
}
