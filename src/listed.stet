// A bridge may list all of a post's ids in `done`. The hub then has nothing to guess about it.
import ./awaiting
import ./message { Id, Ids, Line }
import ./state { Listing, Order, State }

pub spec fn are_awaited(state: State, bridge: Str, ids: [Id], until: Duration) -> Bool {
  every id in ids { state.listings.row((bridge, id))?.expires == until }
}

// Whether an id has been listed, and its line is still in time.
pub spec fn is_in_time(state: State, key: (Text, Text), clock: Duration) -> Bool {
  state.listings.row(key) is some(listing) and clock < listing.expires
}

pub spec fn keeps_listings(before: State, after: State) -> Bool {
  every key: (Text, Text) {
    if before.listings.row(key) is not none { after.listings.row(key) is not none }
  }
}

// Records that just these posts show the order's text. Returns the lines that were wrongly taken
// for its echo, which have to be heard again.
pub fn record(edit state: State, bridge: Str, order: Order, ids: Ids) -> List<Line> {
  claim state.spares_others(old state, bridge)
  claim keeps_listings(old state, state)

  // Each id stands for the order's piece, and is awaited in place of its text.
  claim every id in ids { state.is_copy_or_original(bridge, id, order.place) }
  claim are_awaited(state, bridge, ids, old state.bridge(bridge).clock + 5m)

  // That's unless its echo had ended, which `awaiting.save` doesn't allow before the answer.
  claim if (old state).ended.row((bridge, order.number)) is none {
    state.awaited.row((bridge, order.number)) is none
  }

  claim awaiting.are_unlinked(state, bridge, result)
  claim every line: Line {
    if awaiting.holds(old state, (bridge, order.number), line) and not ids.has(line.id) {
      result.has(line)
    }
  }

  listed = Set.of(ids)
  var taken = awaiting.cancel(edit state, bridge, order)
  if order.action is :replace(_, named) {
    taken.append(awaiting.cancel_edited(edit state, bridge, order.place, Set.of(named)))

    // Whatever it named and didn't keep is gone, though it may be yet to be reported.
    state.mark_deleted(bridge, named)
    await_all(edit state, bridge, named)
  }

  awaiting.uncount(edit state, bridge, listed)
  await_all(edit state, bridge, ids)
  state.link_all(bridge, ids, order.place)
  taken.filter(line => not listed.has(line.id))
}

fn await_all(edit state: State, bridge: Str, ids: [Id]) {
  claim are_awaited(state, bridge, ids, old state.bridge(bridge).clock + 5m)
  claim keeps_listings(old state, state)

  expires = state.bridge(bridge).clock + awaiting.echo_window
  for id in ids { state.listings.put((bridge, id), Listing { expires }) }
}

// Stops waiting for the listed lines that are overdue. Their links still stop them.
pub fn expire(edit state: State, bridge: Str) {
  claim every key: (Text, Text) {
    if key.0 != bridge or is_in_time(old state, key, old state.bridge(bridge).clock) {
      state.listings.row(key) == (old state).listings.row(key)
    }
  }

  clock = state.bridge(bridge).clock
  overdue = state.listings.all_by(it => it.expires).under(bridge).through((bridge, clock)).keys()
  for key in overdue { state.listings.remove(key) }
}
