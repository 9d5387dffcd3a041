// The floor plan. Twelve rooms face each other across a hall, with the boiler at its west end.
//
//             101  103  105  107  109  111
//     boiler  ============ hall ==========
//             102  104  106  108  110  112

pub const room_count = 12

// A room's position along the heating loop. Room 0, which is numbered 101, is nearest the boiler.
pub type Room = Int where 0 <= it < room_count

pub type Side = north | south

// Somewhere that the thermostat can hang.
pub type Place = hall | room(Room)

pub fn number(room: Room) -> Int { 101 + room }

pub fn side(room: Room) -> Side {
  if room % 2 == 0 { :north } else { :south }
}

// The two rooms at the far end have no neighbor to the east, and so a second outside wall.
pub fn east_neighbor(room: Room) -> Room? { Room.of(room + 2) }

expect number(0) == 101 and side(0) == :north and east_neighbor(0) == 2
expect number(11) == 112 and side(11) == :south and east_neighbor(11) is none
