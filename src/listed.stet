// A bridge may list all of a post's ids in `done`. The hub then has nothing to guess about it.
import ./awaiting
import ./message { Id, Ids, Line }
import ./state { Listing, Order, State }

// Records that just these posts show the order's text. Returns the lines that were wrongly taken
// for its echo, which have to be heard again.
pub fn record(edit state: State, bridge: Str, order: Order, ids: Ids) -> List<Line> {
  claim state.spares_others(old state, bridge)
  claim awaiting.are_unlinked(state, bridge, result)
  claim every line: Line {
    if awaiting.holds(old state, (bridge, order.number), line) and not ids.has(line.id) {
      result.has(line)
    }
  }

  listed = Set.of(ids)
  var taken = awaiting.cancel(edit state, bridge, order)
  if order.action is :replace(_, named) {
    taken.append(awaiting.cancel_edited(edit state, bridge, order.place, Set.of(named)))

    // Whatever it named and didn't keep is gone, though it may be yet to be reported.
    state.mark_deleted(bridge, named)
    await_all(edit state, bridge, named)
  }

  awaiting.uncount(edit state, bridge, listed)
  await_all(edit state, bridge, ids)
  state.link_all(bridge, ids, order.place)
  taken.filter(line => not listed.has(line.id))
}

fn await_all(edit state: State, bridge: Str, ids: [Id]) {
  expires = state.bridge(bridge).clock + awaiting.echo_window
  for id in ids { state.listings.put((bridge, id), Listing { expires }) }
}

// Stops waiting for the listed lines that are overdue. Their links still stop them.
pub fn expire(edit state: State, bridge: Str) {
  clock = state.bridge(bridge).clock
  overdue = state.listings.all_by(it => it.expires).under(bridge).through((bridge, clock)).keys()
  for key in overdue { state.listings.remove(key) }
}
