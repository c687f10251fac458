// Starts and ends the wait for each echo that a bridge is expected to report in a room.
//
// The hub often has to guess about a line, and these are the words for where one stands.
// - Taken: it passed for an awaited post's echo, and is in that post's `lines`. It's counted too,
//   which uses up its part of the post, unless it's held.
// - Held: it's taken but not counted. The post's order is unanswered, and an earlier line has used
//   up the same part. It's heard again after the answer (`holding.hold`).
// - Disputed: it's counted for a post that it's all of, but it's also an older post's start. It
//   goes to that one if the rest follows (`corrections.return_to_older`).
// - In doubt: the answer to the bridge's order will decide which message it stands for. That's so
//   of a taken line that may yet be relayed, and of a deferred one (`holding.is_in_doubt`).
// - Deferred: it's a person's reply to a line that's in doubt, so it isn't taken. It's kept in
//   `State.deferred`, and becomes a message after the answer (`inbound.hear`).
import server/store
import ./echo { Expectation, Sighting }
import ./marks
import ./message { Id, Line }
import ./room { Seat }
import ./state { Awaited, Order, Place, State }

// How long after a post its echo may come. Time that the bridge spends away doesn't count.
pub const echo_window = 5m

pub type Key = (Seat, Int)

// ## Starting

// This begins with the order, since an echo may arrive before the bridge has answered that.
pub fn begin(edit state: State, seat: Seat, order: Order, expectation: Expectation) {
  state.awaited.put((seat, order.number), Awaited { place: order.place, expectation })
}

// Starts the wait for the rest of the echo of a post that has been made.
pub fn start_window(edit state: State, seat: Seat, order: Order) {
  key: Key = (seat, order.number)
  var awaited = state.awaited.get(key) else return
  awaited.expires = state.clock(seat) + echo_window
  save(edit state, key, awaited)
}

// ## While it lasts

// Counts a line for an awaited post, and links its id to that.
pub fn absorb(edit state: State, key: Key, line: Line, sighting: Sighting) {
  claim state.spares_others(old state, key.0)
  claim state.links.row((key.0, line.id)) is some(link)
    and (link.place == (old state).awaited.row(key)?.place or link.role is :original)

  var awaited = state.awaited.get(key) else panic("the key was just found")
  state.link_copy(key.0, line.id, awaited.place)
  awaited.expectation.absorb(sighting, awaited.expectation.spans_of(sighting))
  awaited.lines.push(line)
  awaited.given_id = none
  if awaited.expectation.has_begun() { stop_awaiting_blanks(edit state, key) }
  save(edit state, key, awaited)
}

// An echo that has all returned is kept until its order is answered, and while its line is
// disputed, in case it wasn't the echo.
pub fn save(edit state: State, key: Key, awaited: Awaited) {
  is_over = awaited.expectation.is_complete()
    and awaited.expires is not none
    and awaited.given_id is none
    and awaited.disputed_line() is none
  if is_over { end(edit state, key, awaited) } else { state.awaited.put(key, awaited) }
}

// Returns how long it is from the seat's last turn until one of its echoes is overdue.
pub fn time_left(state: State, seat: Seat) -> Duration? {
  [key] = state.awaited.all().under(seat).limit(1).keys() else return none
  expires = try try state.awaited.read(key, awaited => awaited.expires)
  expires - state.clock(seat)
}

// Whether a post or an edit may yet return from the bridge, in any room.
pub fn expects_any_from(state: State, bridge: Str) -> Bool {
  state.seats.all().keys().any(seat => {
    seat.bridge == bridge
      and (state.orders.has(seat)
        or state.awaited.count_under(seat) > 0
        or state.listings.count_under(seat) > 0)
  })
}

// The echoes that can only be known by their text, from the oldest.
pub fn awaited_by_text(
  state: State,
  seat: Seat,
) -> store.Iter<Key, Awaited, store.InMemory, store.ByIndex<Key>> {
  state.awaited.all_with_key(it => it.given_id, (seat, ""))
}

// Returns the echoes that have one of these ids, including any that have just ended.
pub fn having_any(state: State, seat: Seat, ids: Set<Id>) -> List<(Key, Awaited)> {
  claim every (key, _) in result { key.0 == seat and has_row(state, key) }

  var found = List<(Key, Awaited)>()
  for row in state.awaited.all().under(seat) {
    if has_any(row.value(), ids) { found.push((row.key(), row.value())) }
  }

  for row in state.ended.all().under(seat) {
    if has_any(row.value(), ids) { found.push((row.key(), row.value())) }
  }

  found
}

fn has_any(awaited: Awaited, ids: Set<Id>) -> Bool {
  (awaited.given_id is some(id) and ids.has(id)) or awaited.lines.any(line => ids.has(line.id))
}

// ## Ending

// Gives up on the echoes that are overdue. Those are always the earliest orders'.
pub fn expire(edit state: State, seat: Seat) {
  claim every key: Key {
    if key.0 != seat or not is_overdue(old state, key, old state.clock(seat)) {
      identical(state.awaited.row(key), old state.awaited.row(key))
    }
  }

  clock = state.clock(seat)
  while state.awaited.all().under(seat).limit(1).to_list() is [(key, awaited)] {
    if not (awaited.expires is some(expires) and expires <= clock) { return }
    end(edit state, key, awaited)
  }
}

// Most pieces end with a space, which a service seldom returns by itself. To await them all for the
// whole window would slow down every line, so that ends when the next post's words arrive.
fn stop_awaiting_blanks(edit state: State, next: Key) {
  [key] = state.awaited.all().under(next.0).before(next).reversed().limit(1).keys() else return
  is_over = state.awaited.read(key, awaited => {
    awaited.expectation.has_all_words()
      and not awaited.expectation.post.blank_end.has_line_break
      and awaited.disputed_line() is none
  })

  if is_over == true and state.awaited.get(key) is some(awaited) { end(edit state, key, awaited) }
}

// Stops expecting an order's echo, and returns the lines that were taken for it.
pub fn cancel(edit state: State, seat: Seat, order: Order) -> List<Line> {
  claim state.spares_others(old state, seat)
  claim are_unlinked(state, seat, result)

  awaited = state.awaited.get((seat, order.number)) else return []
  state.awaited.remove((seat, order.number))
  for line in awaited.lines { state.links.remove((seat, line.id)) }
  awaited.lines
}

// Stops expecting the echo of the post that an edit was ordered on. Returns the lines that have
// been taken for it since, which the order doesn't name.
pub fn cancel_edited(edit state: State, seat: Seat, place: Place, named: Set<Id>) -> List<Line> {
  claim state.spares_others(old state, seat)
  claim every key: Key {
    if has_row(state, key) { has_row(old state, key) }
  }

  claim are_unlinked(state, seat, result)
  claim every key: (Seat, Text) {
    if (old state).links.row(key) is none { state.links.row(key) is none }
  }

  var taken = List<Line>()
  for (key, awaited) in having_any(state, seat, named) {
    if awaited.place != place { continue }
    state.awaited.remove(key)
    state.ended.remove(key)
    taken.append(awaited.lines)
  }

  left_out = Set.of(state.ids_at(seat, place)).difference(named)
  taken.retain(line => left_out.has(line.id))
  for line in taken { state.links.remove((seat, line.id)) }
  taken
}

fn end(edit state: State, key: Key, awaited: Awaited) {
  state.awaited.remove(key)
  if state.orders.has(key.0) { state.ended.put(key, awaited) }
}

// Drops the echoes that were only kept for the answer to the bridge's last order.
pub fn clear_ended(edit state: State, seat: Seat) {
  for key in state.ended.all().under(seat).keys() { state.ended.remove(key) }
}

// ## Terms for claims

// Whether all of an order's post is yet to return, and would return as this line if it's unchanged.
pub spec fn is_owed(state: State, key: Key, line: Sighting) -> Bool {
  state.awaited.row(key) is some(awaited)
    and awaited.given_id is none
    and awaited.held.is_empty()
    and awaited.expectation.is_fresh_for(line)
}

pub spec fn is_overdue(state: State, key: Key, clock: Duration) -> Bool {
  state.awaited.row(key) is some(awaited) and awaited.expires is some(expires) and expires <= clock
}

// Whether none of the lines has a link, which would stop it from being relayed.
pub spec fn are_unlinked(state: State, seat: Seat, lines: [Line]) -> Bool {
  every line in lines { state.links.row((seat, line.id)) is none }
}

pub spec fn has_row(state: State, key: Key) -> Bool {
  state.awaited.row(key) is not none or state.ended.row(key) is not none
}

// Whether `done` gave this id for a post whose echo is yet to begin.
pub spec fn expects_id(state: State, seat: Seat, id: Str) -> Bool {
  any key: Key {
    key.0 == seat and state.awaited.row(key) is some(awaited) and awaited.given_id == id
  }
}

// Whether the line is all of the post that an order made, or is the part of it at `start`.
pub spec fn expects_text(state: State, key: Key, start: Size, line: Sighting) -> Bool {
  state.awaited.row(key) is some(awaited)
    and awaited.given_id is none
    and (awaited.expectation.is_fresh_for(line) or awaited.expectation.goes_on_with(start, line))
}

// Whether each post that this bridge has yet to echo is under another name, is awaited by its id,
// or has no words left to return. What's owed at other seats doesn't matter.
pub spec fn rules_out(state: State, seat: Seat, line: Sighting) -> Bool {
  every key: Key {
    if key.0 == seat and state.awaited.row(key) is some(awaited) {
      awaited.given_id is not none or awaited.expectation.rules_out(line)
    }
  }
}

// Whether `id` has come to stand for an order's post, which was made under the speaker's name. An
// original stays one.
pub spec fn is_linked_to(before: State, after: State, key: Key, id: Str, speaker: Str) -> Bool {
  before.awaited.row(key) is some(awaited)
    and marks.is_form_of(speaker, awaited.expectation.post.poster)
    and after.links.row((key.0, id)) is some(link)
    and (link.place == awaited.place or link.role is :original)
}
