// Keeps the hub's memory within bounds, by forgetting the oldest messages of its fullest rooms.
import ./agenda
import ./message { MessageNumber }
import ./room { Seat }
import ./state { State }

pub data Limits { messages: Size = 50_000, text_size: Size = 32_000_000 }

// Whether each message that's remembered still waits for each bridge that it was waiting for.
pub spec fn keeps_backlog(before: State, after: State) -> Bool {
  every key: (Seat, MessageNumber) {
    if after.messages.row(key.1) is not none {
      before.messages.row(key.1) is not none and after.backlog.row(key) == before.backlog.row(key)
    }
  }
}

pub fn trim(edit state: State, limits: Limits = Limits {}) {
  // Nothing is forgotten within the limits, and what's remembered still waits for its bridges.
  spec is_within =
    old state.messages.size() <= limits.messages and old state.text_size <= limits.text_size
  claim if is_within { identical(state, old state) }
  claim keeps_backlog(old state, state)

  claim if (old state).keeps_audiences() { state.keeps_audiences() }
  claim state.has_audiences_of(old state)

  while state.messages.size() > limits.messages {
    [fullest] =
      state.usage.all_by(it => it.messages).limit(1).values() else panic("each message is counted")
    forget(edit state, fullest.oldest)
  }

  while state.text_size > limits.text_size {
    [fullest] =
      state.usage.all_by(it => it.text_size).limit(1).values() else panic("only messages have text")
    forget(edit state, fullest.oldest)
  }
}

// Its echoes are still expected, and its pending orders can still be answered. That adds rows for a
// message that's gone, so this removes those of the room's earlier messages too.
fn forget(edit state: State, number: MessageNumber) {
  claim keeps_backlog(old state, state)
  claim if (old state).keeps_audiences() { state.keeps_audiences() }
  claim state.has_audiences_of(old state)

  message = state.message(number)
  state.messages.remove(number)
  state.text_size -= message.text.size
  state.recount(message.room)
  for at, bridge in message.audience {
    invariant every key: (Seat, MessageNumber) {
      state.backlog.row(key)
        == if key.1 == number
            and key.0.room == message.room
            and message.audience[..at].has(key.0.bridge) {
              none
            } else {
              (old state).backlog.row(key)
            }
    }

    state.backlog.remove((Seat { bridge, room: message.room }, number))
  }

  for bridge in state.bridges.all().keys() {
    seat = Seat { bridge, room: message.room }
    posted = state.posted.all().under(seat).through((seat, number)).keys()
    for key in posted { state.posted.remove(key) }
    links = state.links.all_by(it => it.place).under(seat).through((seat, number)).keys()
    for key in links { state.links.remove(key) }
  }

  agenda.review_room(edit state, message.room)
}
