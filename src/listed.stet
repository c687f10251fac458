// A bridge may list all of a post's ids in `done`. The hub then has nothing to guess about it.
import ./awaiting
import ./message { Ids, Line }
import ./state { Listing, Order, State }

// Records that just these posts show the order's text. Returns the lines that were wrongly taken
// for its echo, which have to be heard again.
pub fn record(edit state: State, bridge: Str, order: Order, ids: Ids) -> List<Line> {
  listed = Set.of(ids)
  taken = awaiting.cancel(edit state, bridge, order)

  // Whatever an edit named and didn't keep is gone.
  if order.action is :replace(_, named) { state.mark_deleted(bridge, named) }
  expires = state.bridge(bridge).clock + awaiting.echo_window
  for id in ids {
    state.listings.put((bridge, id), Listing { expires })

    // A new link goes last, so they end up in the order of the list.
    if state.links.get((bridge, id))?.role != :original { state.links.remove((bridge, id)) }
    state.link_copy(bridge, id, order.place)
  }

  taken.filter(line => not listed.has(line.id))
}

// Stops waiting for the listed lines that are overdue. Their links still stop them.
pub fn expire(edit state: State, bridge: Str) {
  clock = state.bridge(bridge).clock
  overdue = state.listings.all_by(it => it.expires).under(bridge).through((bridge, clock)).keys()
  for key in overdue { state.listings.remove(key) }
}
