// Puts right a line that was counted for the wrong post. Each correction restarts that post's echo.
//
// When a post such as "ok" is the start of an older one such as "ok later", a line "ok" could be
// either. It's counted for one of them, and a later line may show that it was the other's.
//
//   The line "ok" was     So it went to   The line that shows it       Corrected by
//   unchanged             the later post  "later", the older's rest    return_to_older
//   relabeled, or unsure  the older post  "ok later", which fits none  pass_to_later
//
// The third correction, `uncount`, comes from the `ids` in an order's answer and not from a line.
import ./awaiting { Key }
import ./echo { Expectation, Sighting }
import ./message { Id, Line }
import ./room { Seat }
import ./state { Awaited, State }

// The next line fits a post that hasn't begun. If it goes on from lines that later posts took,
// those were this one's, and those posts are yet to return. If it begins the post afresh, they
// weren't.
pub fn return_to_older(edit state: State, key: Key, next: Sighting, is_counted: Bool) {
  claim state.spares_others(old state, key.0)
  claim keeps_places(old state, state)

  disputes = disputes_after(state, key)
  if disputes.is_empty() { return }

  var older = state.awaited.get(key) else panic("the key was just found")
  var regained = List<Line>()
  for (later_key, line) in disputes {
    seen = Sighting.of(line.speaker, line.text)
    spans = echo.earliest_words(older.expectation.spans_of(seen))
    if spans.is_empty() { continue }

    var later = state.awaited.get(later_key) else panic("the key was just found")
    var counted = copy older.expectation
    counted.absorb(seen, spans)
    if counted.is_continued_by(next) {
      older.expectation = counted
      regained.append(later.lines.filter(taken => not later.held.has(taken.id)))
      later.lines.retain(taken => later.held.has(taken.id))
      later.expectation = later.expectation.restarted()
    } else if not is_counted {
      continue
    }

    later.disputed = none
    awaiting.save(edit state, later_key, later)
  }

  if regained.is_empty() { return }
  older.lines = (older.lines + regained).sorted_by(line => line.arrival)
  state.link_all(key.0, older.lines.map(line => line.id), older.place)
  state.awaited.put(key, older)
}

// Returns the later posts' disputed lines, in the order that they came.
fn disputes_after(state: State, key: Key) -> List<(Key, Line)> {
  claim every (later, _) in result { later.0 == key.0 and later != key }

  var found = List<(Key, Line)>()
  for later in state.awaited.all_with_key(it => it.disputed, key.0).keys() {
    invariant every (other, _) in found { other.0 == key.0 and other != key }

    if later.1 > key.1
        and state.awaited.read(later, awaited => awaited.disputed_line()) is some(some(line)) {
      found.push((later, line))
    }
  }

  found.sorted_by(((_, line)) => line.arrival)
}

// If "ok later" and "ok" return relabeled and the other way round, "ok" is first taken for the
// start of the older post. This puts that right when "ok later" arrives.
pub fn pass_to_later(edit state: State, seat: Seat, line: Line, sighting: Sighting) -> Bool {
  claim state.spares_others(old state, seat)
  claim if awaiting.rules_out(old state, seat, sighting) { not result }
  claim if result {
    any key: Key {
      key.0 == seat and awaiting.is_linked_to(old state, state, key, line.id, sighting.speaker)
    }
  }

  claim if not result { identical(state, old state) }

  for key in awaiting.awaited_by_text(state, seat).keys() {
    // The prover is slow to find this once the rows have been edited.
    prove key.0 == seat
    if state.awaited.read(key, awaited => awaited.expectation.has_begun()) != true { continue }
    older = state.awaited.get(key) else panic("the key was just found")
    restarted = older.expectation.restarted()
    if restarted.spans_of(sighting).is_empty() { continue }

    (later_key, later) = awaiting.awaited_by_text(state, seat)
        .after(key)
        .to_list()
        .first_where(((_, other)) => older.expectation.has_taken_all_of(other.expectation))
      else continue

    prove later_key.0 == seat and later.given_id is none
    prove state.awaited.row(later_key) is some(row) and identical(row, later)
    prove not later.expectation.rules_out(sighting)
    for taken in older.lines { state.link_copy(seat, taken.id, later.place) }
    awaiting.save(edit state, later_key, Awaited {
      ..later,
      expectation: later.expectation.all_heard(),
      lines: later.lines + older.lines,
    })

    state.awaited.put(key, Awaited { ..older, expectation: restarted, lines: [] })

    // This step only makes the proof quicker.
    prove state.spares_others(old state, seat)
    awaiting.absorb(edit state, key, line, sighting)
    prove awaiting.is_linked_to(old state, state, key, line.id, sighting.speaker)
    return true
  }

  false
}

// These ids are a later post's, so whatever they used up of an earlier one is still to return.
pub fn uncount(edit state: State, seat: Seat, ids: Set<Id>) {
  claim state.spares_others(old state, seat)
  claim every key: Key {
    if awaiting.has_row(state, key) { awaiting.has_row(old state, key) }
  }

  for (key, awaited) in awaiting.having_any(state, seat, ids) {
    var expectation = awaited.expectation.restarted()
    for line in awaited.lines {
      sighting = Sighting.of(line.speaker, line.text)
      spans = expectation.spans_of(sighting)

      // The post's own line with those words may have been taken for the later post in turn.
      if ids.has(line.id) or spans.is_empty() {
        expectation.add_starts_after(spans)
      } else {
        expectation.absorb_anywhere(sighting, spans)
      }
    }

    lines = awaited.lines.filter(line => not ids.has(line.id))
    given_id = if awaited.given_id is some(id) and ids.has(id) { none } else { awaited.given_id }
    awaiting.save(edit state, key, Awaited { ..awaited, expectation, lines, given_id })
  }
}

pub spec fn keeps_places(before: State, after: State) -> Bool {
  every key: Key {
    if after.awaited.row(key) is some(awaited) { before.awaited.row(key)?.place == awaited.place }
  }
}
