// Moves an echo on as its lines are counted, or back to its start.
part of echo

// Each line is compared with the post at each of its starts, so only the latest are kept.
const max_starts = 64

// Whether none of the spans is more than is still to return, as none from `spans_of` is.
pub spec fn Expectation.has_words_left_for(self, spans: [Span]) -> Bool {
  every span in spans { span.size() <= @progress.unheard }
}

// Counts a line as part of this echo, given its spans.
pub fn Expectation.absorb(edit self, line: Sighting, spans: [Span]) {
  require not spans.is_empty()
  proved require @has_words_left_for(spans)

  // A line that's silenced uses up that much of the post.
  claim every span in spans { @progress.unheard <= old @progress.unheard - span.size() }
  claim @progress.starts.size <= max_starts

  longest = spans.max_by(span => span.size()) else panic("there's a span")
  @progress.unheard -= longest.size()
  if @progress.first_label is none { @progress.first_label = longest.label }
  if @progress.unheard == 0 and @ends_with_line(line, spans) { @progress.has_had_blank_end = true }
  @progress.starts.swap_remove(longest.start)
  @add_starts_after(spans)
}

// The same where earlier lines may be missing, so that they can still begin where they could.
pub fn Expectation.absorb_anywhere(edit self, line: Sighting, spans: [Span]) {
  proved require @has_words_left_for(spans)
  claim @progress.starts.size <= max_starts

  @absorb(line, spans)
  for span in spans { @progress.starts.add(span.start) }
  @prune_starts(Set.of(spans.map(span => span.end + span.slack)))
}

// Whether the line has the post's last words, if there are any, and the blanks that follow them.
fn Expectation.ends_with_line(self, line: Sighting, spans: [Span]) -> Bool {
  has_last_words = if @post.body == "" { line.text == @post.label } else { @has_last_words(spans) }
  has_last_words and line.blank_end >= max(@post.blank_end.size, 1)
}

fn Expectation.has_last_words(self, spans: [Span]) -> Bool {
  spans.any(span => span.size() > 0 and span.end + span.slack == @post.body.size)
}

// Lets the next line go on from any of these spans. That's also done for a line that fits this echo
// but was counted as part of another, since that may have been the wrong guess.
pub fn Expectation.add_starts_after(edit self, spans: [Span]) {
  claim @progress.unheard == old @progress.unheard
  claim @progress.starts.size <= max_starts

  moves =
    spans.filter(span => span.size() > 0 or span.slack > 0 or not @progress.starts.has(span.end))
  var next = Set<Size>()
  for span in moves {
    end = span.end + span.slack
    next.add(end)
    if span.slack > 0 or moves.size > many_spans {
      @progress.run = Run {
        first: min(@progress.run?.first else span.start, span.start),
        last: max(@progress.run?.last else end, end),
      }
    }

    // A service that takes a line at a time may have shortened this one, and go on with the next.
    next_break = @post.line_breaks.get(@post.line_breaks.partition_point(at => at < end))
    if span.size() > 0 and next_break is some(at) { next.add(at) }
  }

  @progress.starts.add_all(next)
  @prune_starts(next)
  if spans.any(span => span.end == 0) { @progress.has_had_label = true }
}

// Whether `add_starts_after` would change anything.
pub fn Expectation.would_gain_starts(self, spans: [Span]) -> Bool {
  var after = copy self
  after.add_starts_after(spans)
  after.progress != @progress
}

// Drops the starts that the run stands for, and then the oldest. The run's end is kept for a blank
// line to fit at, and the post's start for an echo that's yet to begin.
fn Expectation.prune_starts(edit self, newest: Set<Size>) {
  var kept = @progress.starts.keys().filter(at => not @is_in_run(at) or at == @progress.run?.last)
  if kept.size > max_starts { kept.sort_by(at => at == 0 or newest.has(at)) }

  @progress.starts = Set.of(kept.last_items(max_starts))
}

// Returns the expectation as it was before any line was counted.
pub fn Expectation.restarted(take self) -> Expectation {
  Expectation { ..self, progress: EchoProgress { unheard: @post.body.size } }
}

// Returns the expectation as it would be after a line with all of its words.
pub fn Expectation.all_heard(self) -> Expectation {
  progress = EchoProgress {
    unheard: 0,
    starts: Set.of([@post.body.size]),
    first_label: @post.label,
  }

  Expectation { post: @post, progress }
}
