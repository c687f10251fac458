// One change to the hub's state, made for one bridge. It's either a hello or a turn.
import ./agenda
import ./answers
import ./awaiting
import ./echo { Sighting }
import ./history { Limits }
import ./inbound
import ./listed
import ./message { Line }
import ./outbound
import ./profile { Profile }
import ./protocol { Heard, Notice, Problem, Request }
import ./room { Room, Rooms, Seat, main_room }
import ./state { Session, State }

pub fn greet(
  edit state: State,
  bridge: Str,
  profile: Profile,
  now: Moment,
  rooms: Rooms? = none,
) -> Session {
  claim if (old state).keeps_audiences() { state.keeps_audiences() }

  session = state.greet(bridge, profile, now, rooms)
  agenda.review_bridge(edit state, bridge, rooms else [main_room])
  session
}

// Carries out the bridge's request, if it has one, and then gives it its next order in that room.
pub fn take_turn(
  edit state: State,
  bridge: Str,
  request: Request?,
  now: Moment,
  limits: Limits = Limits {},
) -> Notice? {
  claim if (old state).keeps_audiences() { state.keeps_audiences() }

  // Who a message is for never changes, even if it's edited.
  claim state.has_audiences_of(old state)

  spec at = seat_for(old state, bridge, request)

  // Another seat's echoes stay awaited, and a message waits for it for as long as it's remembered.
  claim every key: (Seat, Int) {
    if key.0 != at {
      identical(state.awaited.row(key), (old state).awaited.row(key))
        and if state.messages.row(key.1) is not none {
          state.backlog.row(key) == (old state).backlog.row(key) or state.is_due(key.0, key.1)
        }
    }
  }

  // Its order and its clock are left alone too, and a request that has no seat reaches nobody.
  claim every other: Seat {
    if other != at {
      state.orders.row(other) == (old state).orders.row(other)
        and state.seats.row(other) == (old state).seats.row(other)
    }
  }

  claim if at is none {
    identical(state.messages, old state.messages) and identical(state.backlog, old state.backlog)
  }

  // What the bridge is told about an awaited post, if that's in time, is never that it was relayed.
  claim if request is some(:message(said)) and at is some(seat) {
    line = said.line.value
    every key: awaiting.Key {
      every start: Size {
        if key.0 == seat
            and awaiting.expects_text(old state, key, start, Sighting.of(line.speaker, line.text))
            and not awaiting.is_overdue(old state, key, clock_at(old state, seat, now)) {
          result is some(:heard(heard)) and heard.verdict != :relayed
        }
      }
    }
  }

  // The same goes for a listed id, which stays awaited even if its message is forgotten.
  claim if request is some(:message(said))
      and at is some(seat)
      and listed.is_in_time(old state, (seat, said.line.value.id), clock_at(old state, seat, now)) {
    result is some(:heard(heard)) and heard.verdict != :relayed
  }

  claim every key: (Seat, Text) {
    if (old state).listings.row(key) is not none
        and (key.0 != at or listed.is_in_time(old state, key, clock_at(old state, key.0, now))) {
      state.listings.row(key) is not none
    }
  }

  chosen = seat_for(state, bridge, request)
  state.tick(bridge, now)
  seat = chosen else return refusal(try request)

  state.tick_seat(seat)
  awaiting.expire(edit state, seat)
  listed.expire(edit state, seat)
  reply = if request is some(asked) { apply(edit state, seat, asked) } else { none }
  history.trim(edit state, limits)
  outbound.advance(edit state, seat)
  agenda.review(edit state, seat)
  agenda.review_room(edit state, seat.room)
  reply
}

spec fn clock_at(state: State, seat: Seat, now: Moment) -> Duration {
  if not state.is_present(seat) { return state.clock(seat) }
  state.bridge(seat.bridge).clock_at(now) - state.presence(seat).lag
}

// Returns the seat that a request is about. A turn without one is for the seat that's next due.
fn seat_for(state: State, bridge: Str, request: Request?) -> Seat? {
  claim if result is some(seat) { seat.bridge == bridge }
  claim if request is some(:message(said)) { is_named(state, bridge, said.room, result) }
  claim if request is some(:revise(revised)) { is_named(state, bridge, revised.room, result) }
  claim if request is some(:done(done)) { is_ordered(state, bridge, done.order, result) }
  claim if request is some(:failed(failed)) { is_ordered(state, bridge, failed.order, result) }

  match (request else return agenda.first(state, bridge)?.0) {
    :hello(_) => none
    :message(said) => named_seat(state, bridge, said.room)
    :revise(revised) => named_seat(state, bridge, revised.room)
    :done(done) => state.orders.find(it => it.number, (bridge, done.order))?.0
    :failed(failed) => state.orders.find(it => it.number, (bridge, failed.order))?.0
  }
}

// Whether a line gets the seat that it names, if and only if the bridge is in that room.
spec fn is_named(state: State, bridge: Str, room: Room?, found: Seat?) -> Bool {
  seat = Seat { bridge, room: room else main_room }
  may_speak = state.is_present(seat) and (room is not none or not state.bridge(bridge).names_rooms)
  if may_speak { found == seat } else { found is none }
}

// Whether an answer gets the seat that has its order, even if the bridge has left that room.
spec fn is_ordered(state: State, bridge: Str, number: Int, found: Seat?) -> Bool {
  every seat: Seat {
    (found == seat) == (seat.bridge == bridge and state.orders.row(seat)?.number == number)
  }
}

fn named_seat(state: State, bridge: Str, room: Room?) -> Seat? {
  if room is none and state.bridge(bridge).names_rooms { return none }
  seat = Seat { bridge, room: room else main_room }
  if state.is_present(seat) { seat } else { none }
}

// Returns the reply to a request that has no seat. To answer an order twice does nothing.
fn refusal(request: Request) -> Notice? {
  match request {
    :hello(_) => :error(Problem { code: :bad_request, detail: "hello was already said" })
    :message(_) | :revise(_) =>
      :error(Problem { code: :bad_request, detail: "room has to be one that the hello had" })
    :done(_) | :failed(_) => none
  }
}

fn apply(edit state: State, seat: Seat, request: Request) -> Notice? {
  claim if (old state).keeps_audiences() { state.keeps_audiences() }
  claim state.has_audiences_of(old state)
  claim state.spares_others(old state, seat)
  claim listed.keeps_listings(old state, state)
  claim if request is :message(said) {
    line = said.line.value
    every key: awaiting.Key {
      every start: Size {
        if key.0 == seat
            and awaiting.expects_text(old state, key, start, Sighting.of(line.speaker, line.text)) {
          result is some(:heard(heard)) and heard.verdict != :relayed
        }
      }
    }
  }

  // A line that's relayed at once is for just the other bridges that are in its room now.
  claim if request is :message(said)
      and result is some(:heard(heard))
      and heard.verdict == :relayed
      and state.deferred.row((seat, said.line.value.id)) is none {
    state.messages.row(state.last_message) is some(message) and every other: Seat {
      message.is_for(other)
        == (other.room == seat.room
          and other != seat
          and (old state).members(seat.room).has(other.bridge))
    }
  }

  room = state.shown_room(seat)
  match request {
    :hello(_) => refusal(request)
    :message(said) => {
      state.last_arrival += 1
      line = Line {
        ..said.line.value,
        witnesses: state.members(seat.room),
        arrival: state.last_arrival,
      }

      :heard(Heard { id: line.id, verdict: inbound.hear(edit state, seat, line), room })
    }
    :revise(revised) => {
      change = revised.change.value
      :heard(Heard { id: change.id, verdict: inbound.hear_edit(edit state, seat, change), room })
    }
    :done(done) => {
      answers.confirm(edit state, seat, done.order, done.given())
      none
    }
    :failed(failed) => {
      answers.give_up(edit state, seat, failed.order)
      none
    }
  }
}
