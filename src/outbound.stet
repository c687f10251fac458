// Works through each seat's backlog, one order at a time.
import ./awaiting
import ./echo { Expectation, Sighting }
import ./plan
import ./room { Seat }
import ./state { Order, Progress, State }

pub spec fn awaits_pending_post(state: State, seat: Seat) -> Bool {
  if state.orders.row(seat) is some(order) and order.action is :post(piece, poster, _) {
    awaiting.is_owed(state, (seat, order.number), Sighting.of(poster, piece.text()))
  }
}

// Gives the bridge its next order, if it's ready for one.
pub fn advance(edit state: State, seat: Seat) {
  claim if (old state).keeps_audiences() { state.keeps_audiences() }
  claim state.has_audiences_of(old state)
  claim state.spares_others(old state, seat)

  // The echo of a post is awaited from when it's ordered.
  claim if (old state).orders.row(seat) is none { awaits_pending_post(state, seat) }

  loop {
    match plan.next_step(state, seat) {
      :rest | :wait(_) => return
      :finish(number) => state.backlog.remove((seat, number))
      :issue(order, progress) => issue(edit state, seat, order, progress)
    }
  }
}

fn issue(edit state: State, seat: Seat, order: Order, progress: Progress) {
  proved require state.backlog.row((seat, order.place.message)) is not none
  proved require if order.action is :post(_, poster, _) {
    poster == state.profile(seat).poster_for(state.message(order.place.message).author)
  }

  claim if (old state).keeps_audiences() { state.keeps_audiences() }
  claim state.has_audiences_of(old state)
  claim state.spares_others(old state, seat)
  claim state.backlog.row((seat, order.place.message)) == progress
  claim awaits_pending_post(state, seat)

  awaiting.clear_ended(edit state, seat)
  state.backlog.put((seat, order.place.message), progress)
  state.orders.put(seat, order)
  _ = state.bridges.update(seat.bridge, bridge => { bridge.last_order = order.number })

  // An edit can only return as an edit of a known id.
  if order.action is :post(piece, _, _) {
    author = state.message(order.place.message).author
    awaiting.begin(edit state, seat, order, Expectation(state.profile(seat), author, piece))
  }
}
