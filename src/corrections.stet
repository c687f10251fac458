// Puts right a line that was counted for the wrong post. Each correction restarts that post's echo.
//
// When a post such as "ok" is the start of an older one such as "ok later", a line "ok" could be
// either. It's counted for one of them, and a later line may show that it was the other's.
//
//   The line "ok" was     So it went to   The line that shows it       Corrected by
//   unchanged             the later post  "later", the older's rest    return_to_older
//   relabeled             the older post  "ok later", which fits none  pass_to_later
//
// An unchanged line goes to the older post too if it could end an earlier one (matching.stet).
//
// The third correction, `uncount`, comes from the `ids` in an order's answer and not from a line.
import ./awaiting { Key }
import ./echo { Expectation, Sighting }
import ./message { Id, Line }
import ./room { Seat }
import ./state { Awaited, State }

// The next line fits a post that hasn't begun. If it goes on from lines that later posts took,
// those were this one's, and those posts are yet to return. If it's counted for this post and
// begins it afresh, they weren't, which ends their disputes too.
pub fn return_to_older(edit state: State, key: Key, next: Sighting, is_counted: Bool) {
  claim state.spares_others(old state, key.0)
  claim keeps_places(old state, state)

  disputes = disputes_after(state, key)
  if disputes.is_empty() { return }

  var older = state.awaited.get(key) else panic("the key was just found")
  lines_before = older.lines.size
  for (later_key, line) in disputes {
    seen = Sighting.of(line.speaker, line.text)
    spans = echo.earliest_words(older.expectation.spans_of(seen))
    if spans.is_empty() { continue }

    var later = state.awaited.get(later_key) else panic("the key was just found")
    var counted = copy older.expectation
    counted.absorb(seen, spans)
    if counted.is_continued_by(next) {
      move_lines(edit state, key.0, edit later, edit older, counted)
    } else if not is_counted {
      continue
    }

    later.disputed = none
    awaiting.save(edit state, later_key, later)
  }

  if older.lines.size == lines_before { return }

  // It may have had blank lines of its own among those.
  older.lines.sort_by(line => line.arrival)
  state.link_all(key.0, older.lines.map(line => line.id), older.place)
  state.awaited.put(key, older)
}

// Returns the later posts' disputed lines, in the order that they came.
fn disputes_after(state: State, key: Key) -> List<(Key, Line)> {
  claim every (later, _) in result { later.0 == key.0 and later != key }

  var found = List<(Key, Line)>()
  for later in state.awaited.all_with_key(it => it.disputed, key.0).keys() {
    invariant every (other, _) in found { other.0 == key.0 and other != key }

    if later.1 > key.1
        and state.awaited.read(later, awaited => awaited.disputed_line()) is some(some(line)) {
      found.push((later, line))
    }
  }

  found.sorted_by(((_, line)) => line.arrival)
}

// The line fits no post as things stand. If it would begin one afresh, and what that has had so far
// is all of a later post, this passes those lines on and counts this one in their place. Returns
// whether it did.
pub fn pass_to_later(edit state: State, seat: Seat, line: Line, sighting: Sighting) -> Bool {
  claim state.spares_others(old state, seat)
  claim if awaiting.rules_out(old state, seat, sighting) { not result }
  claim if result {
    any key: Key {
      key.0 == seat and awaiting.is_linked_to(old state, state, key, line.id, sighting.speaker)
    }
  }

  claim if not result { identical(state, old state) }

  for key in awaiting.awaited_by_text(state, seat).keys() {
    // The prover is slow to find this once the rows have been edited.
    prove key.0 == seat
    if state.awaited.read(key, awaited => awaited.expectation.has_begun()) != true { continue }
    var older = state.awaited.get(key) else panic("the key was just found")
    if older.expectation.restarted().spans_of(sighting).is_empty() { continue }

    (later_key, found) = awaiting.awaited_by_text(state, seat)
        .after(key)
        .to_list()
        .first_where(((_, other)) => older.expectation.has_taken_all_of(other.expectation))
      else continue

    prove later_key.0 == seat and found.given_id is none
    prove state.awaited.row(later_key) is some(row) and identical(row, found)
    prove not found.expectation.rules_out(sighting)
    var later = copy found
    move_lines(edit state, seat, edit older, edit later, found.expectation.all_heard())
    awaiting.save(edit state, later_key, later)
    state.awaited.put(key, older)

    // This step only makes the proof quicker.
    prove state.spares_others(old state, seat)
    awaiting.absorb(edit state, key, line, sighting)
    prove awaiting.is_linked_to(old state, state, key, line.id, sighting.speaker)
    return true
  }

  false
}

// These ids are a later post's, so whatever they used up of an earlier one is still to return.
pub fn uncount(edit state: State, seat: Seat, ids: Set<Id>) {
  claim state.spares_others(old state, seat)
  claim every key: Key {
    if awaiting.has_row(state, key) { awaiting.has_row(old state, key) }
  }

  for (key, found) in awaiting.having_any(state, seat, ids) {
    var awaited = copy found
    for line in restart(edit awaited) {
      is_listed = ids.has(line.id)
      sighting = Sighting.of(line.speaker, line.text)
      spans = awaited.expectation.spans_of(sighting)

      // The post's own line with those words may have been taken for the later post in turn.
      if is_listed or spans.is_empty() {
        awaited.expectation.add_starts_after(spans)
      } else {
        awaited.expectation.absorb_anywhere(sighting, spans)
      }

      if not is_listed { awaited.lines.push(line) }
    }

    if awaited.given_id is some(id) and ids.has(id) { awaited.given_id = none }
    awaiting.save(edit state, key, awaited)
  }
}

// Takes an echo back to its start, and returns the lines that had been counted for it. Any that are
// held stay.
fn restart(edit awaited: Awaited) -> List<Line> {
  counted = awaited.lines.filter(line => not awaited.held.has(line.id))
  awaited.lines.retain(line => awaited.held.has(line.id))
  awaited.expectation = awaited.expectation.restarted()
  counted
}

// Restarts one echo and gives its lines to another, which has then got as far as `counted`.
fn move_lines(
  edit state: State,
  seat: Seat,
  edit from: Awaited,
  edit to: Awaited,
  take counted: Expectation,
) {
  claim state.spares_others(old state, seat)

  lines = restart(edit from)
  for line in lines { state.link_copy(seat, line.id, to.place) }
  to.lines.append(lines)
  to.expectation = counted
}

pub spec fn keeps_places(before: State, after: State) -> Bool {
  every key: Key {
    if after.awaited.row(key) is some(awaited) { before.awaited.row(key)?.place == awaited.place }
  }
}
