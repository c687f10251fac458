// Recognizes the hub's own posts by their text, when they return shortened, split or relabeled.
//
// An echo is one or more lines from the name that the post was made under. Each line may have a
// label and marks of a cut, and the rest of it is the next part of the post.
part echo/labels, echo/saved, echo/spans

import server/store
import ./marks { Gist, gist }
import ./profile { Author, Piece, Profile, name_field }

// Each line is compared with the post at each of its starts, so only the latest are kept.
const max_starts = 64

// A line from a chat, ready to be compared.
pub data Sighting {
  speaker: Gist,
  text: Gist,
  spaces: List<Size>,  // Where the text had them, as far in as a label can reach.
  blank_end: Size,
}

pub fn Sighting.of(speaker: Str, text: Str) -> Sighting {
  Sighting {
    speaker: gist(speaker),
    text: gist(text),
    spaces: marks.spaces(text.first_bytes(max_label_size)),
    blank_end: marks.blank_end(text),
  }
}

// The echo of one post.
pub type Expectation { pub readonly post: PostGist, progress: EchoProgress }

// A post, ready to be compared. It stays the same while its echo returns.
pub data PostGist {
  poster: Gist,
  label: Gist,
  name: Gist,         // The author's, which any other label has to contain.
  needs_label: Bool,  // Without one, the first line would look like a person's own words.
  body: Gist,
  quote_size: Size,         // How much of the body's start is a quote of the post's parent.
  line_breaks: List<Size>,  // Where in the body the post has them, in order.
  // Whether its first character has nothing to read, like a space or an accent.
  starts_blank: Bool,
  blank_end: BlankEnd,
}

// The characters with nothing to read that end a post. They aren't in its body, but a service may
// return them as a line of their own.
pub data BlankEnd { size: Size, has_line_break: Bool }

// The oldest data has line breaks with no size.
fn BlankEnd.exists(self) -> Bool { @size > 0 or @has_line_break }

// How far an echo has got. The defaults are those of one that hasn't begun.
data EchoProgress {
  unheard: Size,                    // How many bytes of the body are still to return.
  starts: Set<Size> = Set.of([0]),  // Where in the body the next line may begin.
  run: Run? = none,                 // It may also begin anywhere in this.
  first_label: Gist? = none,        // The label of its first line, once that has been counted.
  has_had_label: Bool = false,      // Whether a line has brought the label and nothing else.
  has_had_blank_end: Bool = false,  // Whether that has returned with the post's last words.
}

// A stretch of a body that repeats itself so much that the echo may have got to anywhere in it.
data Run { first: Size, last: Size }

pub fn Expectation.new(profile: Profile, author: Author, piece: Piece) -> Expectation {
  claim result.is_fresh_for(Sighting.of(profile.poster_for(author), piece.text()))

  // The gist is taken of the whole post, as it will be of the echo. Only a few rare marks can be
  // reordered across the label's end, and then it all counts as the body.
  whole = gist(piece.text())
  label_gist = gist(piece.label)
  body = whole.strip_prefix(label_gist) else whole
  label = whole[..whole.size - body.size]

  // A service cuts a quote as it does any text, and keeps it when it changes the label.
  text = piece.quote + piece.body
  post = PostGist {
    poster: gist(profile.poster_for(author)),
    label,
    name: gist(profile.shown(author).name),
    needs_label: profile.is_shared and label != "" and not profile.posts_as.contains(name_field),
    body,
    quote_size: gist(piece.quote).size,
    line_breaks: line_breaks(text, body),
    starts_blank: marks.starts_blank(text),
    blank_end: BlankEnd {
      size: marks.blank_end(piece.text()),
      has_line_break: text[text.trim_end().size..].has('\n'),
    },
  }

  Expectation { post, progress: EchoProgress { unheard: body.size } }
}

// Returns where the line breaks of `text` lie in `body`, which ends with its gist.
fn line_breaks(text: Str, body: Gist) -> List<Size> {
  var breaks = List<Size>(), rest = text, at: Size = body.size
  while rest.cut_last('\n') is (before, some(line)) {
    at -= gist(line).size
    breaks.push(at)
    rest = before
  }

  breaks.reversed()
}

// Whether none of the post has returned, and the line is all of it, under the name that it was made
// under.
pub spec fn Expectation.is_fresh_for(self, line: Sighting) -> Bool {
  line.speaker == @post.poster
    and line.text == @post.label + @post.body
    and @progress.starts.has(0)
    and @progress.unheard == @post.body.size
    and @progress.first_label is none
    and (@post.label != "" or not @post.needs_label)
}

// Whether the line is the post's label and then some of the post from `start`, as the first line of
// a shortened or split echo is. A later line may do without the label.
pub spec fn Expectation.goes_on_with(self, start: Size, line: Sighting) -> Bool {
  marks.is_form_of(line.speaker, @post.poster)
    and @may_start_at(start)
    and ((start > 0 and @has_part(start, line.text))
      or (line.text.starts_with(@post.label)
        and (@post.label != "" or not @post.needs_label)
        and @has_part(start, line.text.bytes[@post.label.size..])))
}

// Whether the line is under another name, or all of the post has returned. If only its words have,
// a label and just half of a character may still be its blank end.
pub spec fn Expectation.rules_out(self, line: Sighting) -> Bool {
  not marks.is_form_of(line.speaker, @post.poster)
    or @is_complete()
    or (@progress.unheard == 0
      and @progress.first_label is some(known)
      and not marks.is_broken_from(line.text, max(known.size, @post.label.size)))
}

spec fn Expectation.may_start_at(self, start: Size) -> Bool {
  @progress.starts.has(start) or @is_in_run(start)
}

// Only a first line begins at 0, and that has rules of its own.
fn Expectation.is_in_run(self, start: Size) -> Bool {
  start > 0 and @progress.run is some(run) and run.first <= start <= run.last
}

spec fn Expectation.has_part(self, start: Size, part: [u8]) -> Bool {
  start <= @post.body.size
    and 0 < part.size <= @progress.unheard
    and @post.body.bytes[start..].starts_with(part)
}

// How well a line fits a post, from the surest to the least sure.
pub type Likeness =
  | words
  | words_after_long_label  // Its label has grown since the first line, and may hide other words.
  | words_after_tag         // It begins with a mark that may be another author's label.
  | blank_post              // The line and the whole post have nothing to read.
  | blank_line              // It has nothing to read, and the post has begun to return.
  | blank_start

pub fn Likeness.has_words(self) -> Bool {
  self is :words | :words_after_long_label | :words_after_tag
}

pub fn Expectation.likeness(self, line: Sighting, spans: [Span]) -> Likeness {
  if spans.any(span => span.size() > 0) {
    span = @plainest(line, spans) else return :words_after_tag
    is_usual = @progress.first_label is none or span.label.size <= @usual_label_size()
    return if is_usual { :words } else { :words_after_long_label }
  }

  if @awaits_blank_post() { :blank_post } else if @has_begun() { :blank_line } else { :blank_start }
}

// Returns the span with the shortest label, of those that have words and don't skip a tag like
// "<bob>" at the line's start.
fn Expectation.plainest(self, line: Sighting, spans: [Span]) -> Span? {
  tag = marks.label_like_tag(line.text) else ""
  spans
    .filter(
      span => span.size() > 0 and (span.label != "" or @post.body[span.start..].starts_with(tag))
    )
    .min_by(span => span.label.size)
}

// How much of a line has to pass for an unfamiliar label, apart from the name, for it to have words
// of this post. A label that hides more may be another author's, or the start of another post.
// There's no telling for a later line that has no label.
pub fn Expectation.hidden_size(self, line: Sighting, spans: [Span]) -> Int? {
  span = try @plainest(line, spans)
  if span.label == "" {
    return if span.start == 0 { 0 } else { none }
  }

  if @is_familiar(span.label) { 0 } else { span.label.size - @post.name.size }
}

// How much of a post a line could be.
pub type Share =
  | whole    // All of it, unchanged.
  | opening  // Not its end, and none of its words have been counted yet.
  | other

pub fn Expectation.share(self, line: Sighting, spans: [Span]) -> Share {
  if @has_begun() or @post.body == "" { return :other }
  if line.text.strip_prefix(@post.label) == @post.body { return :whole }
  if @has_last_words(spans) { :other } else { :opening }
}

// Whether a line could have words of the post that come after other words.
pub fn Expectation.is_continued_by(self, line: Sighting) -> Bool {
  @spans_of(line).any(span => span.size() > 0 and span.start > 0)
}

// Whether none of the spans is more than is still to return, as none from `spans_of` is.
pub spec fn Expectation.has_words_left_for(self, spans: [Span]) -> Bool {
  every span in spans { span.size() <= @progress.unheard }
}

// Counts a line as part of this echo, given its spans.
pub fn Expectation.absorb(edit self, line: Sighting, spans: [Span]) {
  require not spans.is_empty()
  proved require @has_words_left_for(spans)

  // A line that's silenced uses up that much of the post.
  claim every span in spans { @progress.unheard <= old @progress.unheard - span.size() }
  claim @progress.starts.size <= max_starts

  longest = spans.max_by(span => span.size()) else panic("there's a span")
  @progress.unheard -= longest.size()
  if @progress.first_label is none { @progress.first_label = longest.label }
  if @progress.unheard == 0 and @ends_with_line(line, spans) { @progress.has_had_blank_end = true }
  @progress.starts.swap_remove(longest.start)
  @add_starts_after(spans)
}

// Whether the line has the post's last words, if there are any, and the blanks that follow them.
fn Expectation.ends_with_line(self, line: Sighting, spans: [Span]) -> Bool {
  has_last_words = if @post.body == "" { line.text == @post.label } else { @has_last_words(spans) }
  has_last_words and line.blank_end >= max(@post.blank_end.size, 1)
}

fn Expectation.has_last_words(self, spans: [Span]) -> Bool {
  spans.any(span => span.size() > 0 and span.end + span.slack == @post.body.size)
}

// The same where earlier lines may be missing, so that they can still begin where they could.
pub fn Expectation.absorb_anywhere(edit self, line: Sighting, spans: [Span]) {
  proved require @has_words_left_for(spans)
  claim @progress.starts.size <= max_starts

  @absorb(line, spans)
  for span in spans { @progress.starts.add(span.start) }
  @prune_starts(Set.of(spans.map(span => span.end + span.slack)))
}

// Lets the next line go on from any of these spans. That's also done for a line that fits this echo
// but was counted as part of another, since that may have been the wrong guess.
pub fn Expectation.add_starts_after(edit self, spans: [Span]) {
  claim @progress.unheard == old @progress.unheard
  claim @progress.starts.size <= max_starts

  moves =
    spans.filter(span => span.size() > 0 or span.slack > 0 or not @progress.starts.has(span.end))
  var next = Set<Size>()
  for span in moves {
    end = span.end + span.slack
    next.add(end)
    if span.slack > 0 or moves.size > many_spans {
      @progress.run = Run {
        first: min(@progress.run?.first else span.start, span.start),
        last: max(@progress.run?.last else end, end),
      }
    }

    // A service that takes a line at a time may have shortened this one, and go on with the next.
    next_break = @post.line_breaks.get(@post.line_breaks.partition_point(at => at < end))
    if span.size() > 0 and next_break is some(at) { next.add(at) }
  }

  @progress.starts.add_all(next)
  @prune_starts(next)
  if spans.any(span => span.end == 0) { @progress.has_had_label = true }
}

// Whether `add_starts_after` would change anything.
pub fn Expectation.would_gain_starts(self, spans: [Span]) -> Bool {
  var after = copy self
  after.add_starts_after(spans)
  after.progress != @progress
}

// Drops the starts that the run stands for, and then the oldest. The run's end is kept for a blank
// line to fit at, and the post's start for an echo that's yet to begin.
fn Expectation.prune_starts(edit self, newest: Set<Size>) {
  var kept = @progress.starts.keys().filter(at => not @is_in_run(at) or at == @progress.run?.last)
  if kept.size > max_starts { kept.sort_by(at => at == 0 or newest.has(at)) }

  @progress.starts = Set.of(kept.last_items(max_starts))
}

// Whether the words that have been counted for this post are just those of `other`, which has had
// none counted.
pub fn Expectation.has_taken_all_of(self, other: Expectation) -> Bool {
  claim if result and @has_begun() {
    other.post.poster == @post.poster and other.progress.unheard > 0
  }

  other.progress.unheard == other.post.body.size == @post.body.size - @progress.unheard
    and other.progress.starts.has(other.post.body.size)
    and (other.post.poster, other.post.name) == (@post.poster, @post.name)
    and @post.body.starts_with(other.post.body)
}

// Whether this post has begun, and could get as far as just the words of `other`.
pub fn Expectation.may_yet_take_all_of(self, other: Expectation) -> Bool {
  @has_begun()
    and not other.has_begun()
    and @post.body.size - @progress.unheard <= other.post.body.size < @post.body.size
    and (other.post.poster, other.post.name) == (@post.poster, @post.name)
    and @post.body.starts_with(other.post.body)
}

// Returns the expectation as it was before any line was counted.
pub fn Expectation.restarted(take self) -> Expectation {
  Expectation { ..self, progress: EchoProgress { unheard: @post.body.size } }
}

// Returns the expectation as it would be after a line with all of its words.
pub fn Expectation.all_heard(self) -> Expectation {
  progress = EchoProgress {
    unheard: 0,
    starts: Set.of([@post.body.size]),
    first_label: @post.label,
  }

  Expectation { post: @post, progress }
}

pub fn Expectation.has_begun(self) -> Bool { @progress.unheard < @post.body.size }

// A post with nothing to read has no words to count, but it still returns as a line.
fn Expectation.awaits_blank_post(self) -> Bool {
  @post.body == "" and @progress.first_label is none
}

// Whether all of the post has returned, apart from any blank end.
pub fn Expectation.has_all_words(self) -> Bool {
  @progress.unheard == 0 and not @awaits_blank_post()
}

// Blanks aren't counted, so any at the end of a post may still follow as a line of their own,
// unless they came with its last words.
pub fn Expectation.is_complete(self) -> Bool {
  @has_all_words() and (@progress.has_had_blank_end or not @post.blank_end.exists())
}
