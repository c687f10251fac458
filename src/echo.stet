// Recognizes the hub's own posts by their text, when they return shortened, split or relabeled.
//
// An echo is one or more lines from the name that the post was made under. Each line may have a
// label and marks of a cut, and the rest of it is the next part of the post.
import server/store
import ./marks { Gist, gist }
import ./profile { Author, Piece, Profile, name_field }

// How many bytes a service may add to a label.
const max_label_growth = 64

// A line from a chat, ready to be compared.
pub data Sighting { speaker: Gist, text: Gist }

pub fn Sighting.of(speaker: Str, text: Str) -> Sighting {
  Sighting { speaker: gist(speaker), text: gist(text) }
}

// The echo of one post.
pub type Expectation {
  pub readonly poster: Gist,
  label: Gist,
  name: Gist,         // The author's, which any other label has to contain.
  needs_label: Bool,  // Without one, the first line would look like a person's own words.
  pub readonly body: Gist,
  starts: List<Size> = [0],    // Where in the body the next line may begin.
  pub readonly unheard: Size,  // How many bytes of the body are still to return.
}

pub Expectation is store.Row

pub fn Expectation.new(profile: Profile, author: Author, piece: Piece) -> Expectation {
  claim result.unheard == result.body.size

  label = gist(piece.label)
  body = gist(piece.body)
  Expectation {
    poster: gist(profile.poster_for(author)),
    label,
    name: gist(profile.shown(author).name),
    needs_label: profile.is_shared and label != "" and not profile.posts_as.contains(name_field),
    body,
    unheard: body.size,
  }
}

// The part of a body that a line repeats.
pub data Span { start: Size, end: Size } where start <= end

fn Span.size(self) -> Size { @end - @start }

// Returns the longest part of the body that the line could be the echo of.
pub fn Expectation.span_of(self, line: Sighting) -> Span? {
  // Nobody else's words are taken for an echo, and nor is more than is still to return.
  claim if result is some(span) {
    marks.is_form_of(line.speaker, @poster) and span.size() <= @unheard
  }

  if not marks.is_form_of(line.speaker, @poster) { return none }

  var spans = List<Span>()
  for label_size in @label_sizes(line.text) {
    for start in @starts {
      spans.extend(@spans_from(start, line.text[label_size..], label_size))
    }
  }

  spans.filter(span => span.size() <= @unheard).max_by(span => span.size())
}

// Returns each length that the line's label could have. Any short start that has the author's name
// and ends with punctuation could be one, as in "[irc] ann:".
fn Expectation.label_sizes(self, text: Str) -> List<Size> {
  var sizes: List<Size> = [0]
  if text.starts_with(@label) { sizes.push_unique(@label.size) }

  head = text.first_bytes(@label.size + @name.size + max_label_growth)
  var rest = head.cut_text(@name).1 else return sizes
  while rest.next_char() is some(c) {
    if not marks.is_alphanumeric(c) { sizes.push_unique(head.size - rest.size) }
  }

  sizes
}

// `text` is what follows a label of `label_size` bytes.
fn Expectation.spans_from(self, start: Size, text: Str, label_size: Size) -> List<Span> {
  if start == 0 and label_size == 0 and @needs_label { return [] }

  // A blank line of the post returns as just its label.
  if text == "" {
    is_blank = @body == "" or label_size == @label.size or label_size == 0
    return if is_blank { [Span { start, end: start }] } else { [] }
  }

  var spans = List<Span>()
  for opening in if start == 0 { [text] } else { marks.readings_of_start(text) } {
    for reading in marks.readings_of_end(opening) {
      end = @end_of(reading, start) else continue

      // Nothing was cut from a whole post, so "hi..." is a person's own line, and not "hi".
      is_whole = start == 0 and end == @body.size
      if not (is_whole and label_size == 0 and reading != text) { spans.push(Span { start, end }) }
    }
  }

  spans
}

// If the body goes on with `text` at `start`, returns where that ends.
fn Expectation.end_of(self, text: Str, start: Size) -> Size? {
  var rest = @body[start..]
  if text != "" and rest.starts_with(text) { return start + text.size }

  // A character that the service cut in half is in neither line.
  after = try marks.after_broken_char(text)
  _ = try rest.next_char()
  if start > 0 and rest.starts_with(after) { @body.size - rest.size + after.size } else { none }
}

// Which post a line is the echo of, out of those that it fits. They're listed from the oldest,
// since posts mostly return in order, but a line that's all of a post is most likely that one.
pub fn likeliest(fits: [(Expectation, Span)]) -> Size? {
  claim (result is none) == fits.is_empty()
  claim if result is some(index) { index < fits.size }

  if fits.is_empty() { return none }
  fits.find_where(((expected, span)) => span.size() == expected.body.size) else 0
}

// Counts a line as part of this echo.
pub fn Expectation.absorb(edit self, span: Span) {
  require span.size() <= @unheard

  // Each part of a post can only silence one line.
  claim @unheard == old @unheard - span.size()

  @unheard -= span.size()
  @starts.retain(start => start != span.start)
  @starts.push_unique(span.end)
}

// For a line that fits this echo, but was counted as part of another. That may have been the wrong
// guess, so the next line may go on from it here too.
pub fn Expectation.allow_after(edit self, span: Span) {
  claim @unheard == old @unheard

  @starts.push_unique(span.end)
}

pub fn Expectation.is_met(self) -> Bool { @unheard == 0 }
