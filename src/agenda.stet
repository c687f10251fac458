// Keeps a list of when each seat next needs a turn, so that a bridge never looks at its idle rooms.
import ./awaiting
import ./plan
import ./room { Room, Seat }
import ./state { Appointment, State }

const at_once = Appointment { due: 0s }

// Returns the bridge's seat that needs a turn soonest, and how long that is after the bridge's
// last.
pub fn first(state: State, bridge: Str) -> (Seat, Duration)? {
  [(seat, appointment)] =
    state.agenda.all_by(it => it.due).under(bridge).limit(1).to_list() else return none
  (seat, appointment.due - state.bridge(bridge).clock)
}

// A hello has to be followed by this.
pub fn review_bridge(edit state: State, bridge: Str, rooms: [Room]) {
  for seat in state.agenda.all_by(it => it.due).under(bridge).keys() { state.agenda.remove(seat) }
  for room in rooms { review(edit state, Seat { bridge, room }) }
}

// Any change to a room has to be followed by this.
pub fn review_room(edit state: State, room: Room) {
  for bridge in state.bridges.all().keys() {
    seat = Seat { bridge, room }

    // A seat that's due is reviewed on its own turn, which for a bridge that's away may be far off.
    if state.is_present(seat) and state.agenda.get(seat) != at_once { review(edit state, seat) }
  }
}

pub fn review(edit state: State, seat: Seat) {
  appointment = needed(state, seat)
  if state.agenda.get(seat) == appointment { return }
  if appointment is some(next) { state.agenda.put(seat, next) } else { state.agenda.remove(seat) }
}

fn needed(state: State, seat: Seat) -> Appointment? {
  // A seat that could take an order only goes without a turn if nothing is waiting for it.
  claim if result is none and state.is_present(seat) and state.orders.row(seat) is none {
    every number: Int { state.backlog.row((seat, number)) is none }
  }

  if not state.is_present(seat) { return none }
  left = match plan.next_step(state, seat) {
    // A seat's clock only moves on its turns, so it takes one when an echo falls due.
    :rest => try awaiting.time_left(state, seat)
    :wait(time) => time
    :finish(_) | :issue(_, _) => return at_once
  }

  presence = state.presence(seat)
  Appointment { due: presence.clock + presence.lag + left }
}
