// Says how well a line fits a post, for choosing among several that it could be.
part of echo

// How well a line fits a post, from the surest to the least sure.
pub type Likeness =
  | words
  | words_after_long_label  // Its label has grown since the first line, and may hide other words.
  | words_after_tag         // It begins with a mark that may be another author's label.
  | blank_post              // The line and the whole post have nothing to read.
  | blank_line              // It has nothing to read, and the post has begun to return.
  | blank_start

pub fn Likeness.has_words(self) -> Bool {
  self is :words | :words_after_long_label | :words_after_tag
}

pub fn Expectation.likeness(self, line: Sighting, spans: [Span]) -> Likeness {
  if spans.any(span => span.size() > 0) {
    span = @plainest(line, spans) else return :words_after_tag
    is_usual = @progress.first_label is none or span.label.size <= @usual_label_size()
    return if is_usual { :words } else { :words_after_long_label }
  }

  if @awaits_blank_post() { :blank_post } else if @has_begun() { :blank_line } else { :blank_start }
}

// Returns the span with the shortest label, of those that have words and don't skip a tag like
// "<bob>" at the line's start.
fn Expectation.plainest(self, line: Sighting, spans: [Span]) -> Span? {
  tag = marks.label_like_tag(line.text) else ""
  spans
    .filter(
      span => span.size() > 0 and (span.label != "" or @post.body[span.start..].starts_with(tag))
    )
    .min_by(span => span.label.size)
}

// How much of a line has to pass for an unfamiliar label, apart from the name, for it to have words
// of this post. A label that hides more may be another author's, or the start of another post.
// There's no telling for a later line that has no label.
pub fn Expectation.hidden_size(self, line: Sighting, spans: [Span]) -> Int? {
  span = try @plainest(line, spans)
  if span.label == "" {
    return if span.start == 0 { 0 } else { none }
  }

  if @is_familiar(span.label) { 0 } else { span.label.size - @post.name.size }
}

// How much of a post a line could be.
pub type Share =
  | whole    // All of it, unchanged.
  | opening  // Not its end, and none of its words have been counted yet.
  | other

pub fn Expectation.share(self, line: Sighting, spans: [Span]) -> Share {
  if @has_begun() or @post.body == "" { return :other }
  if line.text.strip_prefix(@post.label) == @post.body { return :whole }
  if @has_last_words(spans) { :other } else { :opening }
}

// Whether a line could have words of the post that come after other words.
pub fn Expectation.is_continued_by(self, line: Sighting) -> Bool {
  @spans_of(line).any(span => span.size() > 0 and span.start > 0)
}
