// Keeps lines for the answer to a bridge's order, which may show that one that passed for the echo
// was a person's. awaiting.stet says what each kind of line is.
import ./awaiting { Key }
import ./echo { Sighting }
import ./marks
import ./message { Edit, Id, Line }
import ./room { Seat }
import ./state { Awaited, Order, State }

// Until an order is answered, what was taken for its echo may have been a person's line, and then
// this one may be the echo. Returns whether that's so, and if it is, holds the line for the answer.
pub fn hold(edit state: State, seat: Seat, line: Line) -> Bool {
  claim state.spares_others(old state, seat)
  claim if result {
    is_posting_as(old state, seat, Sighting.of(line.speaker, line.text).speaker)
  }

  claim if result { is_held(state, seat, line) } else { identical(state, old state) }

  order = state.orders.get(seat) else return false
  key: Key = (seat, order.number)
  var awaited = state.awaited.get(key) else return false
  sighting = Sighting.of(line.speaker, line.text)
  if not marks.is_form_of(sighting.speaker, awaited.expectation.post.poster) { return false }

  // Any of the earlier lines may have been the echo's, so none of them uses anything up.
  var open = awaited.expectation.restarted()
  for taken in awaited.lines {
    open.add_starts_after(open.spans_of(Sighting.of(taken.speaker, taken.text)))
  }

  if open.spans_of(sighting).is_empty() { return false }
  state.link_copy(seat, line.id, awaited.place)
  awaited.lines.push(line)
  awaited.held.push(line.id)
  state.awaited.put(key, awaited)
  true
}

// Whether the answer to the bridge's order will decide which message an id stands for.
pub fn is_in_doubt(state: State, seat: Seat, id: Id) -> Bool {
  if state.links.get((seat, id))?.role == :original { return false }
  state.deferred.has((seat, id)) or may_be_relayed_after_all(state, seat, id)
}

// Whether a line was taken for an echo, but the answer may show that it was a person's.
fn may_be_relayed_after_all(state: State, seat: Seat, id: Id) -> Bool {
  claim if result { state.orders.row(seat) is not none }

  order = state.orders.get(seat) else return false
  pending = state.awaited.get((seat, order.number))?.expectation
  awaiting.having_any(state, seat, Set.of([id])).any(((key, awaited)) => {
    line = awaited.lines.first_where(taken => taken.id == id) else return false
    if state.profile(seat).owns(line.speaker) { return false }
    if order.action is :replace(_, named) {
      return awaited.place == order.place and not named.has(id)
    }

    key.1 == order.number
      or (pending is some(post) and awaited.expectation.may_yet_take_all_of(post))
  })
}

// Once a post has been made, returns the lines that have to be heard again. Those are the held
// ones, or all of them if the post's id shows that its echo didn't begin with the first.
pub fn release(edit state: State, seat: Seat, order: Order, id: Id?) -> List<Line> {
  claim state.spares_others(old state, seat)
  claim awaiting.are_unlinked(state, seat, result)
  claim every line: Line {
    if holds(old state, (seat, order.number), line) { result.has(line) }
  }

  key: Key = (seat, order.number)
  var awaited = state.awaited.get(key) else return []
  if id is some(given) {
    is_later = awaited.lines.find_where(line => line.id == given) is some(at) and at > 0
    if is_later or state.links.get((seat, given))?.role != :hub_copy {
      lines = awaiting.cancel(edit state, seat, order)
      expectation = awaited.expectation.restarted()
      state.awaited.put(key, Awaited {
        ..awaited,
        expectation,
        lines: [],
        held: [],
        given_id: given,
      })

      return lines
    }

    awaited.disputed = none
    state.awaited.put(key, awaited)
  }

  if awaited.held.is_empty() { return [] }
  held = awaited.lines.filter(line => awaited.held.has(line.id))
  for line in held { state.links.remove((seat, line.id)) }
  awaited.lines.retain(line => not held.has(line))
  awaited.held.clear()
  state.awaited.put(key, awaited)
  held
}

// A line that was taken for the echo of an unanswered order may yet be relayed, so it's kept up to
// date.
pub fn revise_taken_line(edit state: State, seat: Seat, change: Edit) {
  claim state.spares_others(old state, seat)
  claim keeps_held(old state, state, seat, change)

  order = state.orders.get(seat) else return
  _ = state.awaited.update((seat, order.number), awaited => revise(edit awaited.lines, change))

  // An edit's lines are taken for the post that it was ordered on.
  if order.action is :replace(_, named) and not named.has(change.id) {
    for (key, _) in awaiting.having_any(state, seat, Set.of([change.id])) {
      _ = state.awaited.update(key, awaited => revise(edit awaited.lines, change))
      _ = state.ended.update(key, awaited => revise(edit awaited.lines, change))
    }
  }
}

fn revise(edit lines: List<Line>, change: Edit) {
  claim lines.size == (old lines).size
  claim every at, line in lines { line == as_edited((old lines)[at], change) }

  for edit line in lines {
    if line.id == change.id { line.text = change.text }
  }
}

// ## Terms for claims

// Whether the line waits for the answer to the bridge's order.
pub spec fn is_held(state: State, seat: Seat, line: Line) -> Bool {
  state.orders.row(seat) is some(order) and holds(state, (seat, order.number), line)
}

pub spec fn holds(state: State, key: Key, line: Line) -> Bool {
  state.awaited.row(key) is some(awaited) and awaited.lines.has(line) and awaited.held.has(line.id)
}

// Whether the bridge has yet to answer an order to post under the speaker's name.
pub spec fn is_posting_as(state: State, seat: Seat, speaker: Str) -> Bool {
  state.orders.row(seat) is some(order)
    and state.awaited.row((seat, order.number)) is some(awaited)
    and marks.is_form_of(speaker, awaited.expectation.post.poster)
}

// Whether each line that waited still does, and has the edit if it's the one that was edited.
pub spec fn keeps_held(before: State, after: State, seat: Seat, change: Edit) -> Bool {
  every line: Line {
    if is_held(before, seat, line) { is_held(after, seat, as_edited(line, change)) }
  }
}

spec fn as_edited(line: Line, change: Edit) -> Line {
  if line.id == change.id { Line { ..line, text: change.text } } else { line }
}
