// Decides a bridge's next order, by comparing a message with the pieces of it that the bridge has.
//
// An order is only worded when its turn comes, so it follows the bridge's latest declarations and
// the message's latest text.
import ./message { Id, Message, MessageNumber }
import ./profile { Piece }
import ./state { Action, Bridge, Order, Place, Posted, Progress, State }

// How long an order waits for an id that only an echo can bring, from when that post was made.
const id_patience = 5s

pub type Step =
  | rest                   // The bridge is busy, or has nothing to do.
  | wait(Duration)         // The next order needs an id that may be on its way.
  | finish(MessageNumber)  // The bridge's copy of this message is up to date.
  | issue(order: Order, after: Progress)

// One bridge's copy of one message.
data Job { name: Text, bridge: Bridge, number: MessageNumber, message: Message }

pub fn next_step(state: State, name: Str) -> Step {
  bridge = state.bridge(name)
  if bridge.pending is not none { return :rest }
  [((_, number), start)] = state.backlog.all().under(name).limit(1).to_list() else return :rest

  job = Job { name, bridge, number, message: state.message(number) }
  var progress = copy start
  if start.pieces == 0 {
    progress.is_revision = state.posted.count_under((number, name)) > 0
  }

  while progress.offset < job.message.text.size {
    before = progress
    piece = bridge.profile.next_piece(job.message.author, job.message.text, edit progress.offset)
    progress.pieces += 1

    posted = job.posted(state, Place { message: number, piece: before.pieces })
    if posted?.body != piece.body { return job.write(state, piece, before, progress) }
  }

  job.delete_surplus(state, progress)
}

// Edits a piece in place if that's possible, and otherwise posts it.
fn Job.write(self, state: State, piece: Piece, before: Progress, after: Progress) -> Step {
  place = Place { message: @number, piece: before.pieces }
  if @bridge.profile.can_edit {
    if @wait_for_every_id(state, place) is some(time) { return :wait(time) }
    ids = state.ids_at(@name, place)
    if not ids.is_empty() { return @issue(place, :replace(piece, ids), before, after) }
  }

  var reply_to: Id? = none

  // A late echo can leave an id for a message that's forgotten, even though that post was deleted.
  if @reply_target(before) is some(target) and state.messages.has(target) {
    if @wait_for_id(state, Place { message: target, piece: 0 }) is some(time) { return :wait(time) }
    reply_to = state.first_id(@name, target)
  }

  poster = @bridge.profile.poster_for(@message.author)
  @issue(place, :post(piece, poster, reply_to), before, after)
}

// What's posted for an edit appears far below its message, so it points back to that.
fn Job.reply_target(self, progress: Progress) -> MessageNumber? {
  if progress.is_revision { return @number }
  if progress.pieces == 0 { @message.parent } else { none }
}

// Deletes the pieces that an edit has left over, beyond the end of the text. They go in one order,
// because another edit between two would find a gap, and post into it out of turn.
fn Job.delete_surplus(self, state: State, progress: Progress) -> Step {
  if not @bridge.profile.can_edit { return :finish(@number) }

  first = Place { message: @number, piece: progress.pieces }
  var ids = List<Id>(), after = progress
  for (_, _, piece) in state.posted_from(@name, first) {
    place = Place { message: @number, piece }
    if @wait_for_every_id(state, place) is some(time) { return :wait(time) }
    ids.append(state.ids_at(@name, place))
    after.pieces = place.piece + 1
  }

  if ids.is_empty() { :finish(@number) } else { @issue(first, :delete(ids), progress, after) }
}

// Returns how much longer to wait, if a piece has no id but one may still arrive.
fn Job.wait_for_id(self, state: State, place: Place) -> Duration? {
  if state.ids_at(@name, place).is_empty() {
    @patience_left(try @posted(state, place))
  } else {
    none
  }
}

// The same, but waits for all of its echo. The service may have split the piece, and `done` only
// gives the first line's id.
fn Job.wait_for_every_id(self, state: State, place: Place) -> Duration? {
  posted = try @posted(state, place)
  if state.awaited.has((@name, posted.order)) {
    @patience_left(posted)
  } else {
    @wait_for_id(state, place)
  }
}

fn Job.posted(self, state: State, place: Place) -> Posted? {
  state.posted.get((place.message, @name, place.piece))
}

fn Job.patience_left(self, posted: Posted) -> Duration? {
  left = posted.at + id_patience - @bridge.clock
  if left > 0s { left } else { none }
}

fn Job.issue(self, place: Place, action: Action, before: Progress, after: Progress) -> Step {
  :issue(Order { number: @bridge.last_order + 1, place, action, before }, after)
}
