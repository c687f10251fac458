// Works through each bridge's backlog, one order at a time.
//
// An order is only worded when its turn comes, so it follows the bridge's latest declarations.
import ./message { MessageNumber }
import ./state { Order, Progress, State }

pub type Step =
  | rest                   // The bridge is busy, or has nothing to do.
  | finish(MessageNumber)  // The bridge's copy of this message is complete.
  | issue(order: Order, after: Progress)

pub fn next_step(state: State, name: Str) -> Step {
  bridge = state.bridge(name)
  if bridge.pending is not none { return :rest }
  [((_, number), progress)] = state.backlog.all().under(name).limit(1).to_list() else return :rest

  message = state.message(number)
  if progress.offset == message.text.size { return :finish(number) }

  var offset = progress.offset
  piece = bridge.profile.next_piece(message.author, message.text, edit offset)
  order = Order {
    number: bridge.last_order + 1,
    message: number,
    action: :post(piece, bridge.profile.poster_for(message.author)),
  }

  :issue(order, Progress { offset })
}

// Gives the bridge its next order, if it's ready for one.
pub fn advance(edit state: State, name: Str) {
  loop {
    match next_step(state, name) {
      :rest => return
      :finish(number) => state.backlog.remove((name, number))
      :issue(order, progress) => {
        state.backlog.put((name, order.message), progress)
        _ = state.bridges.update(name, bridge => {
          bridge.last_order = order.number
          bridge.pending = order
        })
      }
    }
  }
}

// Records that the bridge has carried out an order. To say so twice does nothing.
pub fn confirm(edit state: State, name: Str, order_number: Int) {
  if state.bridge(name).pending?.number != order_number { return }
  _ = state.bridges.update(name, bridge => { bridge.pending = none })
}
