// Which bridges have said hello, and which rooms each is in.
part of state

// One connection of a bridge.
pub data Session { bridge: Text, number: Int }

pub fn State.bridge(self, name: Str) -> Bridge {
  @bridges.get(name) else panic("a bridge that has said hello is never removed")
}

pub fn State.profile(self, seat: Seat) -> Profile { @bridge(seat.bridge).profile }

pub fn State.presence(self, seat: Seat) -> Presence {
  @seats.get(seat) else panic("a seat is never removed")
}

// Whether the bridge's latest hello had the room.
pub fn State.is_present(self, seat: Seat) -> Bool {
  @seats.get(seat) is some(presence) and presence.session == @bridge(seat.bridge).session
}

// Returns the bridges that are in a room, whether or not they're connected.
pub fn State.members(self, room: Room) -> List<Text> {
  claim every bridge: Text {
    result.has(bridge) == (@bridges.row(bridge) is not none and @is_present(Seat { bridge, room }))
  }

  @bridges.all().keys().filter(bridge => @is_present(Seat { bridge, room }))
}

// Returns the bridges that were in the room when a line was first heard, which may be now.
pub fn State.witnesses(self, room: Room, line: Line) -> List<Text> {
  line.witnesses else @members(room)
}

// Returns the room as the seat's bridge is told it.
pub fn State.shown_room(self, seat: Seat) -> Room? {
  if @bridge(seat.bridge).names_rooms { seat.room } else { none }
}

pub fn State.greet(
  edit self,
  name: Str,
  profile: Profile,
  now: Moment,
  rooms: Rooms? = none,
) -> Session {
  claim if (old self).keeps_audiences() { @keeps_audiences() }

  // The bridge is then in just the rooms that it listed.
  claim if (old self).keeps_audiences() {
    every room: Room {
      @is_present(Seat { bridge: name, room })
        == if rooms is some(listed) { listed.has(room) } else { room == main_room }
    }
  }

  if not @bridges.has(name) {
    @bridges.insert(name, Bridge { profile, names_rooms: rooms is not none, last_active: now })
  } else {
    _ = @bridges.update(name, bridge => {
      bridge.profile = profile
      bridge.names_rooms = rooms is not none
      bridge.session += 1
      bridge.last_active = now
    })
  }

  bridge = @bridge(name)
  for room in (rooms else [main_room]) {
    seat = Seat { bridge: name, room }
    clock = @seats.get(seat)?.clock else 0s
    @seats.put(seat, Presence { session: bridge.session, clock, lag: bridge.clock - clock })
  }

  Session { bridge: name, number: bridge.session }
}

pub fn State.is_current(self, session: Session) -> Bool {
  @bridge(session.bridge).session == session.number
}
