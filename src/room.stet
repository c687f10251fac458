// Each room is its own conversation, and the hub keeps a bridge's work in each one apart.

pub type Room = Text where 1 <= it.size <= 256

pub type Rooms = List<Room> where 1 <= it.size <= 1_000 and Set.of(it).size == it.size

// The only room of a bridge that lists none, and of all that was saved before there were rooms.
pub const main_room: Room = "main"

// One bridge in one room.
pub data Seat { bridge: Text, room: Room }

pub Seat is Ordered

pub fn Seat.in_main(bridge: Str) -> Seat { Seat { bridge, room: main_room } }
