// A bridge may list all of a post's ids in `done`. The hub then has nothing to guess about it.
import ./awaiting
import ./message { Ids, Line }
import ./state { Order, State }

// Records that just these posts show the order's text. Returns the lines that were wrongly taken
// for its echo, which have to be heard again.
pub fn record(edit state: State, bridge: Str, order: Order, ids: Ids) -> List<Line> {
  listed = Set.of(ids)
  taken = awaiting.cancel(edit state, bridge, order)

  // Whatever an edit named and didn't keep is gone.
  if order.action is :replace(_, named) { state.mark_deleted(bridge, named) }
  for id in ids {
    // A new link goes last, so they end up in the order of the list.
    if state.links.get((bridge, id))?.role != :original { state.links.remove((bridge, id)) }
    state.link_copy(bridge, id, order.place)
  }

  taken.filter(line => not listed.has(line.id))
}
