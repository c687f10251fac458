// A bridge may list all of a post's ids in `done`. The hub then has nothing to guess about it.
import ./awaiting
import ./corrections
import ./holding
import ./message { Id, Ids, Line }
import ./room { Seat }
import ./state { Listing, Order, State }

pub spec fn are_awaited(state: State, seat: Seat, ids: [Id], until: Duration) -> Bool {
  every id in ids { state.listings.row((seat, id))?.expires == until }
}

// Whether an id has been listed, and its line is still in time.
pub spec fn is_in_time(state: State, key: (Seat, Text), clock: Duration) -> Bool {
  state.listings.row(key) is some(listing) and clock < listing.expires
}

pub spec fn keeps_listings(before: State, after: State) -> Bool {
  every key: (Seat, Text) {
    if before.listings.row(key) is not none { after.listings.row(key) is not none }
  }
}

// Records that just these posts show the order's text. Returns the lines that were wrongly taken
// for its echo, which have to be heard again.
pub fn record(edit state: State, seat: Seat, order: Order, ids: Ids) -> List<Line> {
  claim state.spares_others(old state, seat)
  claim keeps_listings(old state, state)

  // Each id stands for the order's piece, and is awaited in place of its text.
  claim every id in ids { state.is_copy_or_original(seat, id, order.place) }
  claim are_awaited(state, seat, ids, old state.clock(seat) + 5m)

  // That's unless its echo had ended, which `awaiting.save` doesn't allow before the answer.
  claim if (old state).ended.row((seat, order.number)) is none {
    state.awaited.row((seat, order.number)) is none
  }

  claim awaiting.are_unlinked(state, seat, result)
  claim every line: Line {
    if holding.holds(old state, (seat, order.number), line) and not ids.has(line.id) {
      result.has(line)
    }
  }

  listed = Set.of(ids)
  var taken = awaiting.cancel(edit state, seat, order)
  if order.action is :replace(_, named) {
    taken.append(awaiting.cancel_edited(edit state, seat, order.place, Set.of(named)))

    // Whatever it named and didn't keep is gone, though it may be yet to be reported.
    state.mark_deleted(seat, named)
    await_all(edit state, seat, named)
  }

  corrections.uncount(edit state, seat, listed)
  await_all(edit state, seat, ids)
  state.link_all(seat, ids, order.place)
  taken.filter(line => not listed.has(line.id))
}

fn await_all(edit state: State, seat: Seat, ids: [Id]) {
  claim are_awaited(state, seat, ids, old state.clock(seat) + 5m)
  claim keeps_listings(old state, state)

  expires = state.clock(seat) + awaiting.echo_window
  for id in ids { state.listings.put((seat, id), Listing { expires }) }
}

// Stops waiting for the listed lines that are overdue. Their links still stop them.
pub fn expire(edit state: State, seat: Seat) {
  claim every key: (Seat, Text) {
    if key.0 != seat or is_in_time(old state, key, old state.clock(seat)) {
      state.listings.row(key) == (old state).listings.row(key)
    }
  }

  clock = state.clock(seat)
  var overdue = List<(Seat, Text)>()
  for row in state.listings.all_by(it => it.expires).under(seat) {
    invariant every key in overdue { key.0 == seat and not is_in_time(state, key, clock) }

    if row.value().expires > clock { break }
    overdue.push(row.key())
  }

  for key in overdue { state.listings.remove(key) }
}
