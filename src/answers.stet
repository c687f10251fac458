// Takes a bridge's answer to its order, `done` or `failed`, and hears the lines that waited for it.
import ./awaiting
import ./echo { Sighting }
import ./holding
import ./inbound
import ./length { measure }
import ./listed
import ./message { Id, Ids, Line }
import ./profile { Piece }
import ./room { Seat }
import ./state { Order, Posted, State }

// Records that the bridge has carried out an order, with its post's first id or all of them if the
// bridge knows those. To say so twice does nothing.
pub fn confirm(edit state: State, seat: Seat, order_number: Int, id: Id?, ids: Ids? = none) {
  claim if (old state).keeps_audiences() { state.keeps_audiences() }
  claim state.has_audiences_of(old state)
  claim state.spares_others(old state, seat)
  claim listed.keeps_listings(old state, state)

  // If `done` gives no id, a post whose echo hasn't begun is still awaited, whatever its text is.
  spec has_no_id = id is none and ids is none
  claim every line: Sighting {
    if has_no_id and awaiting.is_owed(old state, (seat, order_number), line) {
      awaiting.is_owed(state, (seat, order_number), line)
    }
  }

  // It's awaited for five minutes from now.
  spec is_post = (old state).orders.row(seat) is some(order)
    and order.number == order_number
    and order.action is :post(_, _, _)
  claim if is_post and has_no_id and state.awaited.row((seat, order_number)) is some(awaited) {
    awaited.expires == old state.clock(seat) + 5m
  }

  // The ids of a post or an edit are awaited for as long, and are the list for its piece.
  claim if ids is some(all)
      and (old state).orders.row(seat) is some(order)
      and order.number == order_number
      and order.action is not :delete(_) {
    listed.are_awaited(state, seat, all, old state.clock(seat) + 5m)
      and state.posted.row((seat, order.place.message, order.place.piece))?.listed == all
  }

  // Each line that waited for this is heard again, unless it's listed.
  claim every line: Line {
    if is_post
        and holding.is_held(old state, seat, line)
        and not (ids is some(all) and all.has(line.id)) {
      inbound.hear(seat: seat, line: line) called
    }
  }

  order = take_pending(edit state, seat, order_number) else return
  key = (copy seat, order.place.message, Int(order.place.piece))
  if ids is some(all) and order.action.piece() is some(piece) {
    state.posted.put(key, as_posted(state, seat, order, piece, all))
    taken = listed.record(edit state, seat, order, all)
    hear_again(edit state, seat, taken)
    return
  }

  match order.action {
    :post(piece, _, _) => {
      state.posted.put(key, as_posted(state, seat, order, piece, none))
      released = holding.release(edit state, seat, order, id)
      if id is some(given) { state.link_copy(seat, given, order.place) }
      hear_again(edit state, seat, released, id)
      awaiting.start_window(edit state, seat, order)
    }
    :replace(piece, _) => {
      earlier = state.posted.get(key)?.listed
      state.posted.put(key, as_posted(state, seat, order, piece, earlier))
      inbound.relay_deferred(edit state, seat)
    }
    :delete(gone) => {
      for surplus in state.posted_from(seat, order.place) { state.posted.remove(surplus) }
      state.mark_deleted(seat, gone)
    }
  }
}

fn as_posted(state: State, seat: Seat, order: Order, piece: Piece, take ids: Ids?) -> Posted {
  Posted {
    body: piece.body,
    order: order.number,
    at: state.clock(seat),
    listed: ids,
    quote_length: measure(piece.quote, state.profile(seat).unit),
  }
}

// Records that the service won't take an order. It's skipped, unless it's over a limit that the
// bridge has lowered since, and then the rest of the message is split again.
pub fn give_up(edit state: State, seat: Seat, order_number: Int) {
  claim if (old state).keeps_audiences() { state.keeps_audiences() }
  claim state.has_audiences_of(old state)
  claim state.spares_others(old state, seat)

  // Each line that waited for this is heard again.
  spec is_pending = (old state).orders.row(seat)?.number == order_number
  claim every line: Line {
    if is_pending and holding.is_held(old state, seat, line) {
      inbound.hear(seat: seat, line: line) called
    }
  }

  order = take_pending(edit state, seat, order_number) else return
  profile = state.profile(seat)
  if order.action.piece() is some(piece) and measure(piece.text(), profile.unit) > profile.limit {
    // If the message has been edited meanwhile, it's starting over anyway, on another text.
    _ = state.backlog.update((seat, order.place.message), progress => {
      if progress.pieces > 0 { progress = order.before }
    })
  }

  taken = awaiting.cancel(edit state, seat, order)
  hear_again(edit state, seat, taken)
}

// The replies that waited are relayed among these lines, so that each follows what it answers.
fn hear_again(edit state: State, seat: Seat, lines: [Line], given: Id? = none) {
  proved require every line in lines {
    line.id == given or state.links.row((seat, line.id)) is none
  }

  claim every line in lines { inbound.hear(seat: seat, line: line) called }
  claim if (old state).keeps_audiences() { state.keeps_audiences() }
  claim state.has_audiences_of(old state)
  claim state.spares_others(old state, seat)
  claim if lines.is_empty() { identical(state.awaited, old state.awaited) }

  for line in lines {
    inbound.relay_deferred(edit state, seat, line)
    _ = inbound.hear(edit state, seat, line)
  }

  inbound.relay_deferred(edit state, seat)
}

fn take_pending(edit state: State, seat: Seat, order_number: Int) -> Order? {
  claim if (old state).keeps_audiences() { state.keeps_audiences() }
  claim state.has_audiences_of(old state)
  claim state.spares_others(old state, seat)

  order = try state.orders.get(seat)
  if order.number != order_number { return none }
  state.orders.remove(seat)
  order
}
