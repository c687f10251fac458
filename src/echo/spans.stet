// Finds the parts of a post that a line could be.
//
// `spans_of` tries each label that the line could have, `spans_after` each place where the echo may
// go on, and `spans_from` each way to drop a mark. What's left is a plain match, in `plain_span`.
part of echo

// A line that can be read in more ways than this is in a run, such as a row of dots.
const many_spans = 16

// To search a run takes as long as the run is, so that's only done for a line's likeliest labels.
const max_searched_labels = 8

// The part of a body that a line repeats, and what the line has before that.
pub data Span {
  start: Size,
  end: Size,
  label: Gist,
  slack: Size = 0,  // In a run, how much further on it could lie instead.
} where start <= end

fn Span.size(self) -> Size { @end - @start }

// Returns each part of the body that the line could be the echo of, under each label that it could
// have.
pub fn Expectation.spans_of(self, line: Sighting) -> List<Span> {
  // Nobody else's words are taken for an echo, and nor is more than is still to return.
  claim if @rules_out(line) { result.is_empty() }
  claim every span in result { span.size() <= @progress.unheard }

  // The post is recognized if it's unchanged, and so is each part of it in turn.
  claim if @is_fresh_for(line) { not result.is_empty() }
  claim every start: Size {
    if @goes_on_with(start, line) { not result.is_empty() }
  }

  if @is_complete() or not marks.is_form_of(line.speaker, @post.poster) { return [] }

  var spans = List<Span>()
  sizes = @label_sizes(line.text, line.spaces)
  for at, size in sizes {
    invariant every i in 0..min(at, 2) {
      every start: Size {
        if @fits(start, line.text.bytes[..sizes[i]], line.text.bytes[sizes[i]..]) { spans.size > 0 }
      }
    }

    if @can_skip_longer_labels(size, spans) { break }
    label = line.text[..size]
    if @hides_first_words(label, spans) { continue }

    searches_run = @is_worth_searching_run(at, line)
    spans.append(@spans_after(label, line.text[size..], searches_run))
  }

  @prefer_own_label(spans)
}

// Tries a line that's `label` and then `text` at each place where the echo may go on.
fn Expectation.spans_after(self, label: Str, text: Str, searches_run: Bool) -> List<Span> {
  claim every span in result { span.size() <= @progress.unheard }
  claim every start: Size {
    if searches_run and @fits(start, label, text) { result.size > 0 }
  }

  claim if @is_used_up(label, text) { result.is_empty() }

  var spans = List<Span>()
  readings = marks.readings_of_later(text)
  for start in @progress.starts {
    invariant every done in @progress.starts {
      if not _rest.has(done) and @fits(done, label, text) { spans.size > 0 }
    }

    found = if start == 0 {
      @spans_from(start, label, text, marks.readings_of_first(text))
    } else {
      @spans_from(start, label, text, readings)
    }

    spans.append(found.filter(span => span.size() <= @progress.unheard))
  }

  if searches_run and @progress.run is not none { spans.append(@spans_in_run(label, readings)) }
  spans
}

// The line is `label` and then `text`, which without its marks is one of `readings`.
fn Expectation.spans_from(self, start: Size, label: Str, text: Str, readings: [Str]) -> List<Span> {
  proved require readings.size > 0 and readings[0] == text
  claim if @fits(start, label, text) { result.size > 0 and result[0].size() == text.size }
  claim if @is_used_up(label, text) { result.all(span => span.size() > 0) }

  if start == 0 and label == "" and @awaits_label() { return [] }
  if text == "" { return @spans_of_blank_line(start, label) }

  var spans = List<Span>()
  for at, reading in readings {
    invariant if at == 0 {
      spans.size == 0
    } else if @has_part(start, text) {
      spans.size > 0 and spans[0].size() == text.size
    }

    if @plain_span(start, label, reading) is some(span) {
      if reading == text or @may_have_marks(span) { spans.push(span) }
    } else if marks.after_broken_char(reading) is some(words) and words != "" {
      spans.append(@spans_after_break(start, label, words))
    }
  }

  if marks.is_all_broken(text) and @could_be_blank_line(label) {
    spans.append(@spans_after_break(start, label, ""))
  }

  if spans.is_empty() and start == 0 and @may_be_cut_before_words(text) {
    return @spans_of_blank_line(start, label)
  }

  spans
}

// The plain match: the post goes on from `start` with these words.
fn Expectation.plain_span(self, start: Size, label: Str, words: Str) -> Span? {
  if words == "" or not @post.body[start..].starts_with(words) { return none }
  Span { start, end: start + words.size, label }
}

// Returns the spans that have words from the earliest start that any has.
pub fn earliest_words(spans: [Span]) -> List<Span> {
  claim every span in result { spans.has(span) }

  with_words = spans.filter(span => span.size() > 0)
  first = with_words.map(span => span.start).min()
  with_words.filter(span => span.start == first)
}

// ## Marks, blank lines and broken characters

// Nothing was cut from a whole post, so with no label, "hi..." is a person's own line and not "hi".
fn Expectation.may_have_marks(self, span: Span) -> Bool {
  is_whole = span.start == 0 and span.end == @post.body.size and @post.blank_end.size == 0
  not is_whole or span.label != ""
}

// If the post was cut before its first word, a mark is all that the line has.
fn Expectation.may_be_cut_before_words(self, text: Str) -> Bool {
  @post.starts_blank and @progress.first_label is none and marks.readings_of_end(text).has("")
}

fn Expectation.spans_of_blank_line(self, start: Size, label: Str) -> List<Span> {
  if @could_be_blank_line(label) { [Span { start, end: start, label }] } else { [] }
}

// A character that the service cut in half is in neither line, and its gist may have had several
// characters or none. It's only counted if there's no doubt about where it lies.
fn Expectation.spans_after_break(self, start: Size, label: Str, words: Str) -> List<Span> {
  claim every span in result { span.size() >= words.size }

  if start == 0 and @progress.first_label is none { return [] }

  var spans = List<Span>(), rest = @post.body[start..]
  for _ in 0..=marks.max_gist_chars {
    at = @post.body.size - rest.size
    if rest.starts_with(words) { spans.push(Span { start: at, end: at + words.size, label }) }

    // Another start looks on from there, and a long run of one character has very many.
    if rest.next_char() is none or @progress.starts.has(@post.body.size - rest.size) { break }
  }

  if spans is [only] and @progress.starts.size == 1 and @progress.run is none {
    [Span { ..only, start }]
  } else {
    spans
  }
}

// ## Runs

// If marks were counted as text, only a longer label may leave enough of the post for the last
// line.
fn Expectation.is_worth_searching_run(self, labels_tried: Size, line: Sighting) -> Bool {
  labels_tried < max_searched_labels or line.text.size > @progress.unheard
}

fn Expectation.spans_in_run(self, label: Str, readings: [Str]) -> List<Span> {
  proved require readings.size > 0
  claim every span in result { 0 < span.size() <= @progress.unheard }
  claim every start: Size {
    if @is_in_run(start) and @has_part(start, readings[0]) { result.size > 0 }
  }

  var spans = List<Span>()
  for at, reading in readings {
    invariant every start: Size {
      if at > 0 and @is_in_run(start) and @has_part(start, readings[0]) { spans.size > 0 }
    }

    found = @span_in_run(label, reading)
      else @span_in_run(label, marks.after_broken_char(reading) else "")
    if found is some(span) { spans.push(span) }
  }

  spans
}

// Returns the first place in the run that has these words, with slack up to the last.
fn Expectation.span_in_run(self, label: Str, words: Str) -> Span? {
  claim if result is some(span) { 0 < span.size() <= @progress.unheard }
  claim every start: Size {
    if @is_in_run(start) and @has_part(start, words) { result is not none }
  }

  run = try @progress.run
  if words == "" or words.size > @progress.unheard { return none }

  first = max(run.first, 1)
  stretch = @post.body.bytes[first..].first_items(run.last - first + words.size)
  prove every at: Size {
    if @is_in_run(at) and @has_part(at, words) { appears_at(stretch, words, at - first) }
  }

  start = first + try stretch.find_bytes(words)
  last = first + try stretch.find_last_bytes(words)
  Span { start, end: start + words.size, label, slack: last - start }
}

// ## Terms for the claims above

// Whether a line that's `label` and then `text` is plainly the part of the post at `start`.
spec fn Expectation.fits(self, start: Size, label: [u8], text: [u8]) -> Bool {
  @may_start_at(start)
    and (start > 0 or label.size > 0 or not @post.needs_label)
    and (@has_part(start, text)
      or (@progress.starts.has(start) and text.size == 0 and label == @post.label.bytes))
}

// Like `rules_out`, for a line that's read as `label` and then `text`.
spec fn Expectation.is_used_up(self, label: Str, text: Str) -> Bool {
  @progress.unheard == 0
    and @progress.first_label is some(known)
    and (label.size > max(known.size, @post.label.size) or not marks.is_broken_from(text, 0))
}
