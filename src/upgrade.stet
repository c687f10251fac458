// Opens data that was saved before there were rooms, with everything in `main`.
import ./message { MessageNumber }
import ./room { Seat, main_room }
import ./state { Awaited, Presence, State }

// The store calls these three on its old keys, which had a bridge's name in place of a seat.
pub fn id_in_main(key: (Text, Text)) -> (Seat, Text)? { (Seat.in_main(key.0), key.1) }

pub fn number_in_main(key: (Text, Int)) -> (Seat, Int)? { (Seat.in_main(key.0), key.1) }

pub fn piece_in_main(key: (MessageNumber, Text, Int)) -> (Seat, MessageNumber, Int)? {
  (Seat.in_main(key.1), key.0, key.2)
}

// A hello always gives its bridge a seat, and none is ever removed.
pub fn is_needed(state: State) -> Bool { state.bridges.size() > 0 and state.seats.size() == 0 }

// Gives `main` the messages, and each bridge a seat there with its clock and its unanswered order.
pub fn move_into_main(edit state: State) {
  claim if (old state).keeps_audiences() { state.keeps_audiences() }

  state.recount(main_room)
  names = state.bridges.all().keys()
  for name in names {
    bridge = state.bridge(name)
    seat = Seat.in_main(name)
    state.seats.put(seat, Presence { session: bridge.session, clock: bridge.clock })
    if bridge.old_order is some(order) { state.orders.put(seat, order) }
    _ = state.bridges.update(name, row => { row.old_order = none })
  }

  for key in state.awaited.all().keys() {
    _ = state.awaited.update(key, awaited => set_witnesses(edit awaited, names))
  }

  for key in state.ended.all().keys() {
    _ = state.ended.update(key, awaited => set_witnesses(edit awaited, names))
  }
}

// A line that was taken for an echo may yet be relayed, but not to a bridge that joins later.
fn set_witnesses(edit awaited: Awaited, names: [Text]) {
  for edit line in awaited.lines { line.witnesses = copy names }
}
