// Chooses the awaited post that a line is the echo of, by its id or by its text.
import ./awaiting { Key }
import ./corrections
import ./echo { Likeness, Share, Sighting }
import ./marks
import ./message { Line }
import ./room { Seat }
import ./state { State }

// Returns whether a post is awaited under the line's id, and if so counts the line, so that the
// rest of a split echo can follow it.
pub fn absorb_by_id(edit state: State, seat: Seat, line: Line) -> Bool {
  claim state.spares_others(old state, seat)
  claim result == awaiting.expects_id(old state, seat, line.id)
  claim if not result { identical(state, old state) }

  posts = state.awaited.all_with_key(it => it.given_id, (seat, line.id)).to_list()
  if posts.is_empty() { return false }

  sighting = Sighting.of(line.speaker, line.text)
  for (key, awaited) in posts {
    spans = awaited.expectation.spans_of(sighting)
    if spans.is_empty() {
      state.awaited.remove(key)
    } else {
      awaiting.absorb(edit state, key, line, sighting)
    }
  }

  true
}

// Returns whether the line's text makes it an echo, and if so counts it and links its id.
//
// Posts mostly return in order, so a line that fits several as well counts for the oldest. Then no
// post is used up by the echo of an earlier one. But an older post may have been rewritten or lost,
// so its start doesn't take a line that's all of another, until its rest follows.
pub fn absorb_by_text(edit state: State, seat: Seat, line: Line) -> Bool {
  claim state.spares_others(old state, seat)
  spec seen = Sighting.of(line.speaker, line.text)
  claim if awaiting.rules_out(old state, seat, seen) { not result }
  claim every key: Key {
    every start: Size {
      if key.0 == seat and awaiting.expects_text(old state, key, start, seen) { result }
    }
  }

  claim if not result { identical(state, old state) }

  // Its id then stands for a post that this bridge was to echo under that name.
  claim if result {
    any key: Key {
      key.0 == seat and awaiting.is_linked_to(old state, state, key, line.id, seen.speaker)
    }
  }

  sighting = Sighting.of(line.speaker, line.text)
  fits = find_fits(state, seat, sighting)
  if fits.is_empty() {
    return corrections.pass_to_later(edit state, seat, line, sighting)
  }

  likeliest = best_fit(fits)
  chosen = preferred_to(likeliest, fits) else likeliest
  if chosen.key != likeliest.key and chosen.share is :whole {
    _ = state.awaited.update(chosen.key, awaited => { awaited.disputed = line.id })
  } else if chosen.likeness.has_words() {
    settle_disputes(edit state, seat, fits, chosen.key, sighting)
  }

  awaiting.absorb(edit state, chosen.key, line, sighting)
  for other in fits {
    if other.key == chosen.key or not other.adds_starts { continue }
    _ = state.awaited.update(other.key, awaited => {
      awaited.expectation.add_starts_after(awaited.expectation.spans_of(sighting))
    })
  }

  true
}

// An awaited post that a line could be the echo of. There may be tens of thousands, so this leaves
// out its spans.
data Fit {
  key: Key,
  likeness: Likeness,
  share: Share,
  hidden_size: Int?,
  label: Text,
  has_begun: Bool,
  adds_starts: Bool,
}

fn find_fits(state: State, seat: Seat, sighting: Sighting) -> List<Fit> {
  claim if awaiting.rules_out(state, seat, sighting) { result.is_empty() }
  claim every fit in result {
    fit.key.0 == seat
      and state.awaited.row(fit.key) is some(awaited)
      and marks.is_form_of(sighting.speaker, awaited.expectation.post.poster)
  }

  claim every key: Key {
    every start: Size {
      if key.0 == seat and awaiting.expects_text(state, key, start, sighting) {
        not result.is_empty()
      }
    }
  }

  var fits = List<Fit>()
  keys = awaiting.awaited_by_text(state, seat).keys()
  for at, key in keys {
    invariant every i in 0..at {
      every start: Size {
        if awaiting.expects_text(state, keys[i], start, sighting) { not fits.is_empty() }
      }
    }

    fit: Fit? = state.awaited.read(key, awaited => {
      spans = awaited.expectation.spans_of(sighting)
      if spans.is_empty() { return none }
      Fit {
        key,
        likeness: awaited.expectation.likeness(sighting, spans),
        share: awaited.expectation.share(sighting, spans),
        hidden_size: awaited.expectation.hidden_size(sighting, spans),
        label: awaited.expectation.post.label,
        has_begun: awaited.expectation.has_begun(),
        adds_starts: awaited.expectation.would_gain_starts(spans),
      }
    }) else panic("the key was just found")

    if fit is some(found) { fits.push(found) }
  }

  fits
}

fn best_fit(fits: [Fit]) -> Fit {
  require not fits.is_empty()
  claim any fit in fits { fit.key == result.key }

  best = fits.min_by(fit => Int(fit.likeness)) else panic("there's a fit")

  // A blank line belongs to the post that's returning now.
  if best.likeness is :blank_line {
    return fits.last_where(fit => fit.likeness is :blank_line) else panic("there's one")
  }

  // So does a later line with no label, if the labels show that someone else's post has begun
  // since.
  most = best.hidden_size else {
    newest = fits.last_where(fit => fit.has_begun and fit.likeness == best.likeness) else best
    return if newest.label == best.label { best } else { newest }
  }

  fits.min_by(fit => (Int(fit.likeness), fit.hidden_size else most)) else panic("there's a fit")
}

// Returns the post that takes a line that's all of one and just the start of the likeliest. If the
// line could end a post that hasn't begun, no rest would follow to show that, so there's none.
fn preferred_to(likeliest: Fit, fits: [Fit]) -> Fit? {
  claim if result is some(chosen) {
    any fit in fits { fit.key == chosen.key }
  }

  if likeliest.share is not :opening or not fits.any(fit => fit.share is :whole) { return none }
  other = best_fit(fits.filter(fit => fit.share is not :opening))
  if other.share is :whole or other.has_begun { other } else { none }
}

// The rest of a post may follow though it's counted for an older one, so this tries each that fits.
fn settle_disputes(edit state: State, seat: Seat, fits: [Fit], chosen: Key, next: Sighting) {
  proved require every fit in fits { fit.key.0 == seat }
  claim state.spares_others(old state, seat) and corrections.keeps_places(old state, state)

  for fit in fits {
    if not fit.has_begun {
      corrections.return_to_older(edit state, fit.key, next, fit.key == chosen)
    }
  }
}
