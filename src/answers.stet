// Takes a bridge's answer to its order, `done` or `failed`, and hears the lines that waited for it.
import ./awaiting
import ./echo { Sighting }
import ./holding
import ./inbound
import ./length { measure }
import ./listed
import ./message { Id, Ids, Line }
import ./profile { Piece }
import ./room { Seat }
import ./state { Order, Posted, State }

// What `done` says about the posts that show the order's text.
pub type GivenIds = no_id | first(Id) | all(Ids)

fn GivenIds.first_only(self) -> Id? {
  if self is :first(id) { id } else { none }
}

// Records that the bridge has carried out an order. To say so twice does nothing.
pub fn confirm(edit state: State, seat: Seat, order_number: Int, given: GivenIds = :no_id) {
  claim if (old state).keeps_audiences() { state.keeps_audiences() }
  claim state.has_audiences_of(old state)
  claim state.spares_others(old state, seat)
  claim listed.keeps_listings(old state, state)

  // If `done` gives no id, a post whose echo hasn't begun is still awaited, whatever its text is.
  spec has_no_id = given is :no_id
  claim every line: Sighting {
    if has_no_id and awaiting.is_owed(old state, (seat, order_number), line) {
      awaiting.is_owed(state, (seat, order_number), line)
    }
  }

  // It's awaited for five minutes from now.
  spec is_post = (old state).orders.row(seat) is some(order)
    and order.number == order_number
    and order.action is :post(_, _, _)
  claim if is_post and has_no_id and state.awaited.row((seat, order_number)) is some(awaited) {
    awaited.expires == old state.clock(seat) + 5m
  }

  // The ids of a post or an edit are awaited for as long, and are the list for its piece.
  claim if given is :all(all)
      and (old state).orders.row(seat) is some(order)
      and order.number == order_number
      and order.action is not :delete(_) {
    listed.are_awaited(state, seat, all, old state.clock(seat) + 5m)
      and state.posted.row((seat, order.place.message, order.place.piece))?.listed == all
  }

  // Each line that waited for this is heard again, unless it's listed.
  claim every line: Line {
    if is_post
        and holding.is_held(old state, seat, line)
        and not (given is :all(all) and all.has(line.id)) {
      inbound.hear(seat: seat, line: line) called
    }
  }

  order = take_pending(edit state, seat, order_number) else return
  record_outcome(edit state, seat, order, given)
  lines = release_lines(edit state, seat, order, given)
  hear_again(edit state, seat, lines, given.first_only())
  awaiting.start_window(edit state, seat, order)
}

// Records what the service shows, now that the order has been carried out.
fn record_outcome(edit state: State, seat: Seat, order: Order, given: GivenIds) {
  match order.action {
    :post(piece, _, _) | :replace(piece, _) => record_piece(edit state, seat, order, piece, given)
    :delete(gone) => {
      for surplus in state.posted_from(seat, order.place) { state.posted.remove(surplus) }
      state.mark_deleted(seat, gone)
    }
  }
}

fn record_piece(edit state: State, seat: Seat, order: Order, piece: Piece, given: GivenIds) {
  key = (copy seat, order.place.message, Int(order.place.piece))

  // An edit keeps the piece's list, unless it brings its own.
  kept = if order.action is :replace(_, _) { state.posted.get(key)?.listed } else { none }
  state.posted.put(key, Posted {
    body: piece.body,
    order: order.number,
    at: state.clock(seat),
    listed: if given is :all(ids) { ids } else { kept },
    quote_length: measure(piece.quote, state.profile(seat).unit),
  })
}

// Links the given ids to the order's piece, and returns the lines that have to be heard again.
fn release_lines(edit state: State, seat: Seat, order: Order, given: GivenIds) -> List<Line> {
  if order.action is :delete(_) { return [] }
  if given is :all(ids) { return listed.record(edit state, seat, order, ids) }

  // After an edit, a first id is ignored (README.md, Limits).
  if order.action is :replace(_, _) { return [] }

  lines = holding.release(edit state, seat, order, given.first_only())
  if given is :first(id) { state.link_copy(seat, id, order.place) }
  lines
}

// Records that the service won't take an order. It's skipped, unless it's over a limit that the
// bridge has lowered since, and then the rest of the message is split again.
pub fn give_up(edit state: State, seat: Seat, order_number: Int) {
  claim if (old state).keeps_audiences() { state.keeps_audiences() }
  claim state.has_audiences_of(old state)
  claim state.spares_others(old state, seat)

  // Each line that waited for this is heard again.
  spec is_pending = (old state).orders.row(seat)?.number == order_number
  claim every line: Line {
    if is_pending and holding.is_held(old state, seat, line) {
      inbound.hear(seat: seat, line: line) called
    }
  }

  order = take_pending(edit state, seat, order_number) else return
  profile = state.profile(seat)
  if order.action.piece() is some(piece) and measure(piece.text(), profile.unit) > profile.limit {
    // If the message has been edited meanwhile, it's starting over anyway, on another text.
    _ = state.backlog.update((seat, order.place.message), progress => {
      if progress.pieces > 0 { progress = order.before }
    })
  }

  taken = awaiting.cancel(edit state, seat, order)
  hear_again(edit state, seat, taken)
}

// Every answer ends with this. The deferred replies are relayed among these lines, so that each
// follows what it answers. Only the id that `done` gave may still have a link.
fn hear_again(edit state: State, seat: Seat, lines: [Line], given_id: Id? = none) {
  proved require every line in lines {
    line.id == given_id or state.links.row((seat, line.id)) is none
  }

  claim every line in lines { inbound.hear(seat: seat, line: line) called }
  claim if (old state).keeps_audiences() { state.keeps_audiences() }
  claim state.has_audiences_of(old state)
  claim state.spares_others(old state, seat)
  claim if lines.is_empty() { identical(state.awaited, old state.awaited) }

  for line in lines {
    inbound.relay_deferred_before(edit state, seat, line)
    _ = inbound.hear(edit state, seat, line)
  }

  inbound.relay_all_deferred(edit state, seat)
}

fn take_pending(edit state: State, seat: Seat, order_number: Int) -> Order? {
  claim if (old state).keeps_audiences() { state.keeps_audiences() }
  claim state.has_audiences_of(old state)
  claim state.spares_others(old state, seat)

  order = try state.orders.get(seat)
  if order.number != order_number { return none }
  state.orders.remove(seat)
  order
}
