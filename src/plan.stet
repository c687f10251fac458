// Decides a bridge's next order in a room, by comparing a message with the pieces of it that the
// bridge has.
//
// An order is only worded when its turn comes, so it follows the bridge's latest declarations and
// the message's latest text.
import ./length { length }
import ./message { Id, Message, MessageNumber }
import ./profile { Piece }
import ./quote { quote_of }
import ./room { Seat }
import ./state { Action, Bridge, Order, Place, Posted, Progress, State }

// How long an order waits for an id that only an echo can bring, from when that post was made.
const id_patience = 5s

pub type Step =
  | rest                   // The bridge is busy, is out of the room, or has nothing to do.
  | wait(Duration)         // The next order needs an id that may be on its way.
  | finish(MessageNumber)  // The bridge's copy of this message is up to date.
  | issue(order: Order, after: Progress)

// One bridge's copy of one message.
data Job { seat: Seat, bridge: Bridge, number: MessageNumber, message: Message }

// Whether each id in an order is the right one on that bridge.
pub spec fn lands_right(state: State, seat: Seat, order: Order) -> Bool {
  match order.action {
    // A reply names the parent, and so does any first post whose parent has an id. What's posted
    // for an edit names the message itself.
    :post(_, _, reply_to) => {
      parent = state.messages.row(order.place.message)?.parent
      target = if order.before.is_revision { some(order.place.message) } else { parent }
      match reply_to {
        some(id) => target is not none and state.place_of(seat, id)?.message == target
        none => (order.place.piece > 0 and not order.before.is_revision)
          or not has_id(state, seat, target)
      }
    }

    // An edit names all the lines of its piece, and no others.
    :replace(_, ids) => every id: Id { ids.has(id) == shows(state, seat, id, order.place) }

    :delete(ids) => every id in ids {
      state.place_of(seat, id) is some(place)
        and place.message == order.place.message
        and place.piece >= order.place.piece
        and shows(state, seat, id, place)
    }
  }
}

// Whether an id is one of a piece's lines. If the bridge has listed those, no other is.
spec fn shows(state: State, seat: Seat, id: Id, place: Place) -> Bool {
  state.place_of(seat, id) == place
    and if state.posted.row((seat, place.message, place.piece))?.listed is some(ids) { ids.has(id) }
}

spec fn has_id(state: State, seat: Seat, number: MessageNumber?) -> Bool {
  number is some(known)
    and state.messages.row(known) is not none
    and any id: Id { state.place_of(seat, id)?.message == known }
}

// The bodies that a bridge has posted for a message's pieces, from `first` up to `end`.
spec fn posted_text(state: State, seat: Seat, number: MessageNumber, first: Int, end: Int) -> [u8] {
  if end <= first or first < 0 or end > Int.max_value() { return [] }
  body = state.posted.row((seat, number, end - 1))?.body else ""
  posted_text(state, seat, number, first, end - 1) + body.bytes
}

// Whether all of a message's text from where its backlog stands up to `reached` is already posted.
spec fn skips_nothing(state: State, seat: Seat, number: MessageNumber, reached: Progress) -> Bool {
  state.backlog.row((seat, number)) is some(start)
    and state.messages.row(number) is some(message)
    and start.pieces <= reached.pieces
    and message.text.bytes.first_items(start.offset)
        + posted_text(state, seat, number, start.pieces, reached.pieces)
      == message.text.bytes.first_items(reached.offset)
}

spec fn is_all_posted(state: State, seat: Seat, number: MessageNumber, reached: Progress) -> Bool {
  skips_nothing(state, seat, number, reached)
    and state.messages.row(number) is some(message)
    and reached.offset >= message.text.size
}

// Whether an order has the next part of the message's text that the bridge lacks, up to the end of
// a character, and fits its limit. Only pieces beyond the end of the text are deleted.
pub spec fn goes_on(state: State, seat: Seat, order: Order, after: Progress) -> Bool {
  order.place.piece == order.before.pieces and match order.action {
    :post(piece, _, _) | :replace(piece, _) => skips_nothing(
      state, seat, order.place.message, order.before,
    )
      and state.messages.row(order.place.message) is some(message)
      and order.before.offset < after.offset <= message.text.size
      and message.text.bytes[..order.before.offset] + piece.body.bytes
        == message.text.bytes[..after.offset]
      and message.text.is_boundary(after.offset)
      and after.pieces == order.before.pieces + 1
      and state.bridges.row(seat.bridge) is some(bridge)
      and length(piece.label.bytes + piece.quote.bytes + piece.body.bytes, bridge.profile.unit)
        <= bridge.profile.limit
    :delete(_) => is_all_posted(state, seat, order.place.message, order.before)
  }
}

// Whether any quote in an order is one that its bridge asked for, is in the first piece, leaves
// half of the limit for the text, and is of the parent as that reads now.
pub spec fn quotes_right(state: State, seat: Seat, order: Order) -> Bool {
  if order.action.piece() is some(piece) and piece.quote != "" {
    state.bridges.row(seat.bridge)?.profile is some(profile)
      and profile.quotes_replies
      and order.place.piece == 0
      and 2 * length(piece.label.bytes + piece.quote.bytes, profile.unit) <= profile.limit
      and parent_of(state, order.place.message) is some(parent)
      and quote_of(parent.author.name, parent.text) == piece.quote
  }
}

spec fn parent_of(state: State, number: MessageNumber) -> Message? {
  state.messages.row(try state.messages.row(number)?.parent)
}

pub fn next_step(state: State, seat: Seat) -> Step {
  claim if result is :issue(order, _) { state.backlog.row((seat, order.place.message)) is not none }
  claim if result is :issue(order, _) { lands_right(state, seat, order) }

  claim if result is :issue(order, _) and order.action is :post(_, poster, _) {
    poster == state.profile(seat).poster_for(state.message(order.place.message).author)
  }

  claim if result is :issue(order, _) { quotes_right(state, seat, order) }

  // A quote never takes a message's words to another room, or to a bridge that wasn't there for it.
  claim if result is :issue(order, _)
      and order.action.piece() is some(piece)
      and piece.quote != "" {
    parent_of(state, order.place.message) is some(parent)
      and parent.room == seat.room
      and (parent.audience.has(seat.bridge) or parent.author.bridge == seat.bridge)
  }

  claim if result is :issue(_, _) { state.orders.row(seat) is none and state.is_present(seat) }

  // No text is passed over, and a message only leaves the backlog when none is left to order.
  claim if result is :issue(order, after) { goes_on(state, seat, order, after) }
  claim if result is :finish(number) {
    any reached: Progress { is_all_posted(state, seat, number, reached) }
  }

  // A bridge only rests while it has an order to answer, is out of the room, or has nothing due.
  claim if result is :rest and state.orders.row(seat) is none and state.is_present(seat) {
    every number: MessageNumber { state.backlog.row((seat, number)) is none }
  }

  if state.orders.has(seat) or not state.is_present(seat) { return :rest }
  [((_, number), start)] = state.backlog.all().under(seat).limit(1).to_list() else return :rest

  bridge = state.bridge(seat.bridge)
  job = Job { seat, bridge, number, message: state.message(number) }
  var progress = copy start
  if start.pieces == 0 {
    progress.is_revision = state.posted.count_under((seat, number)) > 0
    if start.offset == 0 and job.unchanged_first_piece(state) is some(posted) {
      progress.pieces = 1
      progress.offset = posted.body.size
    }
  }

  while progress.offset < job.message.text.size {
    invariant skips_nothing(state, seat, number, progress)

    before = progress
    quote = if before.pieces == 0 { job.quote(state) else "" } else { "" }
    piece =
      bridge.profile.next_piece(job.message.author, job.message.text, edit progress.offset, quote)
    progress.pieces += 1

    posted = job.posted(state, Place { message: number, piece: before.pieces })
    if posted?.body != piece.body { return job.write(state, piece, before, progress) }
  }

  prove is_all_posted(state, seat, number, progress)
  job.delete_surplus(state, progress)
}

// Returns a reply's first piece, if an edit has left that as it's posted. The parent may read
// differently by now, and a quote of another length would move the end of every piece.
fn Job.unchanged_first_piece(self, state: State) -> Posted? {
  if not @bridge.profile.quotes_replies or @message.parent is none { return none }
  posted = try @posted(state, Place { message: @number, piece: 0 })
  is_same =
    @bridge.profile.is_first_piece(@message.author, @message.text, posted.body, posted.quote_length)
  if is_same { posted } else { none }
}

// Returns the quote of the message's parent as that reads now, if the bridge wants one and may have
// it.
fn Job.quote(self, state: State) -> Text? {
  if not @bridge.profile.quotes_replies { return none }
  parent = try state.messages.get(try @message.parent)
  if parent.was_witnessed_by(@seat) { quote_of(parent.author.name, parent.text) } else { none }
}

// Edits a piece in place if that's possible, and otherwise posts it.
fn Job.write(self, state: State, piece: Piece, before: Progress, after: Progress) -> Step {
  proved require state.messages.row(@number)?.parent == @message.parent
  claim if result is :issue(order, _) {
    order.place.message == @number and lands_right(state, @seat, order)
  }

  claim match result {
    :issue(order, next) => order.action.piece() == piece
      and order.before == before
      and next == after
      and order.place.piece == before.pieces
    :wait(_) => true
    :rest | :finish(_) => false
  }

  claim if result is :issue(order, _) and order.action is :post(_, poster, _) {
    poster == @bridge.profile.poster_for(@message.author)
  }

  place = Place { message: @number, piece: before.pieces }
  if @bridge.profile.can_edit {
    if @wait_for_every_id(state, place) is some(time) { return :wait(time) }
    ids = @ids_to_change(state, place)
    if not ids.is_empty() { return @issue(place, :replace(piece, ids), before, after) }
  }

  var reply_to: Id? = none

  // A late echo can leave an id for a message that's forgotten, even though that post was deleted.
  if @reply_target(before) is some(target) and state.messages.has(target) {
    if @wait_for_id(state, Place { message: target, piece: 0 }) is some(time) { return :wait(time) }
    reply_to = state.id_to_reply_to(@seat, target)
  }

  poster = @bridge.profile.poster_for(@message.author)
  @issue(place, :post(piece, poster, reply_to), before, after)
}

// What's posted for an edit appears far below its message, so it points back to that.
fn Job.reply_target(self, progress: Progress) -> MessageNumber? {
  if progress.is_revision { return @number }
  if progress.pieces == 0 { @message.parent } else { none }
}

// Deletes the pieces that an edit has left over, beyond the end of the text. They go in one order,
// because another edit between two would find a gap, and post into it out of turn.
fn Job.delete_surplus(self, state: State, progress: Progress) -> Step {
  claim if result is :issue(order, _) {
    order.place.message == @number and lands_right(state, @seat, order)
  }

  claim match result {
    :issue(order, _) => order.action is :delete(_)
      and order.before == progress
      and order.place.piece == progress.pieces
    :finish(number) => number == @number
    :wait(_) => true
    :rest => false
  }

  if not @bridge.profile.can_edit { return :finish(@number) }

  first = Place { message: @number, piece: progress.pieces }
  var ids = List<Id>(), after = progress
  for (_, _, piece) in state.posted_from(@seat, first) {
    place = Place { message: @number, piece }
    if @wait_for_every_id(state, place) is some(time) { return :wait(time) }
    ids.append(@ids_to_change(state, place))
    after.pieces = place.piece + 1
  }

  if ids.is_empty() { :finish(@number) } else { @issue(first, :delete(ids), progress, after) }
}

// A piece that was posted again may have older copies, which a list of its ids leaves out.
fn Job.ids_to_change(self, state: State, place: Place) -> List<Id> {
  claim every id: Id { result.has(id) == shows(state, @seat, id, place) }

  known = state.ids_at(@seat, place)
  listed = Set.of(@posted(state, place)?.listed else return known)
  known.filter(id => listed.has(id))
}

// Returns how much longer to wait, if a piece has no sure id but one may still arrive.
fn Job.wait_for_id(self, state: State, place: Place) -> Duration? {
  posted = try @posted(state, place)
  is_disputed =
    state.awaited.read((@seat, posted.order), awaited => awaited.disputed_line() is not none)
  if is_disputed == true or state.ids_at(@seat, place).is_empty() {
    @patience_left(state, posted)
  } else {
    none
  }
}

// The same, but waits for all of its echo. The service may have split the piece, and `done` only
// gives the first line's id.
fn Job.wait_for_every_id(self, state: State, place: Place) -> Duration? {
  posted = try @posted(state, place)
  if state.awaited.has((@seat, posted.order)) {
    @patience_left(state, posted)
  } else {
    @wait_for_id(state, place)
  }
}

fn Job.posted(self, state: State, place: Place) -> Posted? {
  state.posted.get((@seat, place.message, place.piece))
}

fn Job.patience_left(self, state: State, posted: Posted) -> Duration? {
  left = posted.at + id_patience - state.clock(@seat)
  if left > 0s and posted.listed is none { left } else { none }
}

fn Job.issue(self, place: Place, action: Action, before: Progress, after: Progress) -> Step {
  :issue(Order { number: @bridge.last_order + 1, place, action, before }, after)
}
