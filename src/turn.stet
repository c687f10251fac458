// One change to the hub's state, made for one bridge. It's either a hello or a turn.
import ./agenda
import ./awaiting
import ./echo { Sighting }
import ./history { Limits }
import ./inbound
import ./listed
import ./outbound
import ./profile { Profile }
import ./protocol { Heard, Notice, Problem, Request }
import ./room { Seat }
import ./state { Session, State }

pub fn greet(edit state: State, bridge: Str, profile: Profile, now: Moment) -> Session {
  claim if (old state).never_returns() { state.never_returns() }

  session = state.greet(bridge, profile, now)
  agenda.review(edit state, Seat.in_main(bridge))
  session
}

// Carries out the bridge's request, if it has one, and then gives it its next order.
pub fn take_turn(
  edit state: State,
  bridge: Str,
  request: Request?,
  now: Moment,
  limits: Limits = Limits {},
) -> Notice? {
  claim if (old state).never_returns() { state.never_returns() }

  spec at = Seat.in_main(bridge)

  // Another seat's echoes stay awaited, and a message waits for it for as long as it's
  // remembered.
  claim every key: (Seat, Int) {
    if key.0 != at {
      identical(state.awaited.row(key), (old state).awaited.row(key))
        and if state.messages.row(key.1) is not none {
          state.backlog.row(key) == (old state).backlog.row(key) or state.is_due(key.0, key.1)
        }
    }
  }

  // What the bridge is told about an awaited post, if that's in time, is never that it was relayed.
  spec clock = old state.bridge(bridge).clock_at(now) - old state.presence(at).lag
  claim if request is some(:message(line)) {
    every key: awaiting.Key {
      every start: Size {
        if key.0 == at
            and awaiting.expects_text(old state, key, start, Sighting.of(line.speaker, line.text))
            and not awaiting.is_overdue(old state, key, clock) {
          result is some(:heard(heard)) and heard.verdict != :relayed
        }
      }
    }
  }

  // The same goes for a listed id, which stays awaited even if its message is forgotten.
  claim if request is some(:message(line)) and listed.is_in_time(old state, (at, line.id), clock) {
    result is some(:heard(heard)) and heard.verdict != :relayed
  }

  claim every key: (Seat, Text) {
    if (old state).listings.row(key) is not none
        and (key.0 != at or listed.is_in_time(old state, key, clock)) {
      state.listings.row(key) is not none
    }
  }

  seat = Seat.in_main(bridge)
  state.tick(bridge, now)
  state.tick_seat(seat)
  awaiting.expire(edit state, seat)
  listed.expire(edit state, seat)
  reply = if request is some(asked) { apply(edit state, seat, asked) } else { none }
  history.trim(edit state, limits)
  outbound.advance(edit state, seat)
  agenda.review(edit state, seat)
  agenda.review_room(edit state, seat.room)
  reply
}

fn apply(edit state: State, seat: Seat, request: Request) -> Notice? {
  claim if (old state).never_returns() { state.never_returns() }
  claim state.spares_others(old state, seat)
  claim listed.keeps_listings(old state, state)
  claim if request is :message(line) {
    every key: awaiting.Key {
      every start: Size {
        if key.0 == seat
            and awaiting.expects_text(old state, key, start, Sighting.of(line.speaker, line.text)) {
          result is some(:heard(heard)) and heard.verdict != :relayed
        }
      }
    }
  }

  match request {
    :hello(_) => :error(Problem { code: :bad_request, detail: "hello was already said" })
    :message(line) => :heard(Heard { id: line.id, verdict: inbound.hear(edit state, seat, line) })
    :revise(change) =>
      :heard(Heard { id: change.id, verdict: inbound.hear_edit(edit state, seat, change) })
    :done(done) => {
      outbound.confirm(edit state, seat, done.order, done.id, done.ids)
      none
    }
    :failed(failed) => {
      outbound.give_up(edit state, seat, failed.order)
      none
    }
  }
}
