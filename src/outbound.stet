// Works through each bridge's backlog, one order at a time.
//
// An order is only worded when its turn comes, so it follows the bridge's latest declarations.
import ./awaiting
import ./echo { Expectation }
import ./inbound
import ./length { measure }
import ./message { Id, MessageNumber }
import ./state { Order, Place, Posted, Progress, State }

// How long an order waits for an id that only an echo can bring, from when that post was made.
const id_patience = 5s

pub type Step =
  | rest                   // The bridge is busy, or has nothing to do.
  | wait(Duration)         // The next order needs an id that may be on its way.
  | finish(MessageNumber)  // The bridge's copy of this message is complete.
  | issue(order: Order, after: Progress)

pub fn next_step(state: State, name: Str) -> Step {
  bridge = state.bridge(name)
  if bridge.pending is not none { return :rest }
  [((_, number), progress)] = state.backlog.all().under(name).limit(1).to_list() else return :rest

  message = state.message(number)
  if progress.offset == message.text.size { return :finish(number) }

  var reply_to: Id? = none
  if progress.pieces == 0 and message.parent is some(parent) {
    reply_to = state.first_id(name, parent)
    if wait_for_id(state, name, Place { message: parent, piece: 0 }) is some(time) {
      return :wait(time)
    }
  }

  var offset = progress.offset
  piece = bridge.profile.next_piece(message.author, message.text, edit offset)
  order = Order {
    number: bridge.last_order + 1,
    place: Place { message: number, piece: progress.pieces },
    before: progress,
    action: :post(piece, bridge.profile.poster_for(message.author), reply_to),
  }

  :issue(order, Progress { pieces: progress.pieces + 1, offset })
}

// Returns how much longer to wait, if a piece was posted so lately that its id may still arrive.
fn wait_for_id(state: State, name: Str, place: Place) -> Duration? {
  if not state.ids_at(name, place).is_empty() { return none }
  posted_at = try state.posted.read((place.message, name, place.piece), posted => posted.at)
  left = posted_at + id_patience - state.bridge(name).clock
  if left > 0s { left } else { none }
}

// Gives the bridge its next order, if it's ready for one.
pub fn advance(edit state: State, name: Str) {
  loop {
    match next_step(state, name) {
      :rest | :wait(_) => return
      :finish(number) => state.backlog.remove((name, number))
      :issue(order, progress) => issue(edit state, name, order, progress)
    }
  }
}

fn issue(edit state: State, name: Str, order: Order, progress: Progress) {
  state.backlog.put((name, order.place.message), progress)
  _ = state.bridges.update(name, bridge => {
    bridge.last_order = order.number
    bridge.pending = order
  })

  :post(piece, _, _) = order.action
  author = state.message(order.place.message).author
  awaiting.begin(edit state, name, order, Expectation(state.bridge(name).profile, author, piece))
}

// Records that the bridge has carried out an order, and the id of its post if the bridge knows it.
// To say so twice does nothing.
pub fn confirm(edit state: State, name: Str, order_number: Int, id: Id?) {
  order = take_pending(edit state, name, order_number) else return
  :post(piece, _, _) = order.action
  posted = Posted { body: piece.body, at: state.bridge(name).clock }
  state.posted.put((order.place.message, name, order.place.piece), posted)

  mistaken = awaiting.confirm(edit state, name, order, id)
  if id is some(given) { state.link_copy(name, given, order.place) }
  for line in mistaken { _ = inbound.hear(edit state, name, line) }
}

// Records that the service won't take an order. It's skipped, unless it's over a limit that the
// bridge has lowered since, and then the message is split again.
pub fn give_up(edit state: State, name: Str, order_number: Int) {
  order = take_pending(edit state, name, order_number) else return
  profile = state.bridge(name).profile
  :post(piece, _, _) = order.action
  if measure(piece.text(), profile.unit) > profile.limit {
    state.backlog.put((name, order.place.message), order.before)
  }

  for line in awaiting.cancel(edit state, name, order) { _ = inbound.hear(edit state, name, line) }
}

fn take_pending(edit state: State, name: Str, order_number: Int) -> Order? {
  order = try state.bridge(name).pending
  if order.number != order_number { return none }
  _ = state.bridges.update(name, bridge => { bridge.pending = none })
  order
}
