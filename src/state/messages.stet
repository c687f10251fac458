// Looks up and counts the messages, and puts them in the seats' backlogs.
part of state

pub fn State.message(self, number: MessageNumber) -> Message {
  @messages.get(number) else panic("no row refers to a message that's gone")
}

// Any change to a room's messages has to be followed by this.
pub fn State.recount(edit self, room: Room) {
  [oldest] =
    @messages.all_with_key(it => it.room, room).limit(1).keys() else return @usage.remove(room)
  @usage.put(room, Usage {
    messages: @messages.count_by(it => it.room, room),
    text_size: @messages.sum_by(it => it.room, room),
    oldest,
  })
}

// Returns the keys in `posted` of one piece and those that follow it in its message.
pub fn State.posted_from(self, seat: Seat, first: Place) -> List<(Seat, MessageNumber, Int)> {
  claim every key in result { key.2 >= first.piece }

  @posted.all().under((seat, first.message)).keys().filter(key => key.2 >= first.piece)
}

// Whether a bridge has yet to go through a message, from its start.
pub spec fn State.is_due(self, seat: Seat, number: MessageNumber) -> Bool {
  @backlog.row((seat, number)) == Progress {}
}

// Has each bridge in the message's audience bring its copy up to date.
pub fn State.schedule_everywhere(edit self, number: MessageNumber) {
  claim if (old self).keeps_audiences() { @keeps_audiences() }
  claim every key: (Seat, Int) {
    @backlog.row(key) == (old self).backlog.row(key) or @is_due(key.0, key.1)
  }

  claim @messages.row(number) is some(message) and every seat: Seat {
    if message.is_for(seat) { @is_due(seat, number) }
  }

  message = @message(number)
  for bridge in message.audience {
    @backlog.put((Seat { bridge, room: message.room }, number), Progress {})
  }
}
