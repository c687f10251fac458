// Recognizes the hub's own posts by their text, when they return shortened, split or relabeled.
//
// An echo is one or more lines from the name that the post was made under. Each line may have a
// label and marks of a cut, and the rest of it is the next part of the post. `spans_of` finds the
// parts that a line could be, and `absorb` counts it.
part echo/counting, echo/labels, echo/likeness, echo/saved, echo/spans

import server/store
import ./marks { Gist, gist }
import ./profile { Author, Piece, Profile, name_field }

// A line from a chat, ready to be compared.
pub data Sighting {
  speaker: Gist,
  text: Gist,
  spaces: List<Size>,  // Where the text had them, as far in as a label can reach.
  blank_end: Size,
}

pub fn Sighting.of(speaker: Str, text: Str) -> Sighting {
  Sighting {
    speaker: gist(speaker),
    text: gist(text),
    spaces: marks.spaces(text.first_bytes(max_label_size)),
    blank_end: marks.blank_end(text),
  }
}

// The echo of one post.
pub type Expectation { pub readonly post: PostGist, progress: EchoProgress }

// A post, ready to be compared. It stays the same while its echo returns.
pub data PostGist {
  poster: Gist,
  label: Gist,
  name: Gist,         // The author's, which any other label has to contain.
  needs_label: Bool,  // Without one, the first line would look like a person's own words.
  body: Gist,
  quote_size: Size,         // How much of the body's start is a quote of the post's parent.
  line_breaks: List<Size>,  // Where in the body the post has them, in order.
  // Whether its first character has nothing to read, like a space or an accent.
  starts_blank: Bool,
  blank_end: BlankEnd,
}

// The characters with nothing to read that end a post. They aren't in its body, but a service may
// return them as a line of their own.
pub data BlankEnd { size: Size, has_line_break: Bool }

// The oldest data has line breaks with no size.
fn BlankEnd.exists(self) -> Bool { @size > 0 or @has_line_break }

// How far an echo has got. The defaults are those of one that hasn't begun.
data EchoProgress {
  unheard: Size,                    // How many bytes of the body are still to return.
  starts: Set<Size> = Set.of([0]),  // Where in the body the next line may begin.
  run: Run? = none,                 // It may also begin anywhere in this.
  first_label: Gist? = none,        // The label of its first line, once that has been counted.
  has_had_label: Bool = false,      // Whether a line has brought the label and nothing else.
  has_had_blank_end: Bool = false,  // Whether that has returned with the post's last words.
}

// A stretch of a body that repeats itself so much that the echo may have got to anywhere in it.
data Run { first: Size, last: Size }

pub fn Expectation.new(profile: Profile, author: Author, piece: Piece) -> Expectation {
  claim result.is_fresh_for(Sighting.of(profile.poster_for(author), piece.text()))

  // The gist is taken of the whole post, as it will be of the echo. Only a few rare marks can be
  // reordered across the label's end, and then it all counts as the body.
  whole = gist(piece.text())
  label_gist = gist(piece.label)
  body = whole.strip_prefix(label_gist) else whole
  label = whole[..whole.size - body.size]

  // A service cuts a quote as it does any text, and keeps it when it changes the label.
  text = piece.quote + piece.body
  post = PostGist {
    poster: gist(profile.poster_for(author)),
    label,
    name: gist(profile.shown(author).name),
    needs_label: profile.is_shared and label != "" and not profile.posts_as.contains(name_field),
    body,
    quote_size: gist(piece.quote).size,
    line_breaks: line_breaks(text, body),
    starts_blank: marks.starts_blank(text),
    blank_end: BlankEnd {
      size: marks.blank_end(piece.text()),
      has_line_break: text[text.trim_end().size..].has('\n'),
    },
  }

  Expectation { post, progress: EchoProgress { unheard: body.size } }
}

// Returns where the line breaks of `text` lie in `body`, which ends with its gist.
fn line_breaks(text: Str, body: Gist) -> List<Size> {
  var breaks = List<Size>(), rest = text, at: Size = body.size
  while rest.cut_last('\n') is (before, some(line)) {
    at -= gist(line).size
    breaks.push(at)
    rest = before
  }

  breaks.reversed()
}

// ## How far it has got

pub fn Expectation.has_begun(self) -> Bool { @progress.unheard < @post.body.size }

// A post with nothing to read has no words to count, but it still returns as a line.
fn Expectation.awaits_blank_post(self) -> Bool {
  @post.body == "" and @progress.first_label is none
}

// Whether all of the post has returned, apart from any blank end.
pub fn Expectation.has_all_words(self) -> Bool {
  @progress.unheard == 0 and not @awaits_blank_post()
}

// Blanks aren't counted, so any at the end of a post may still follow as a line of their own,
// unless they came with its last words.
pub fn Expectation.is_complete(self) -> Bool {
  @has_all_words() and (@progress.has_had_blank_end or not @post.blank_end.exists())
}

// Only a first line begins at 0, and that has rules of its own.
fn Expectation.is_in_run(self, start: Size) -> Bool {
  start > 0 and @progress.run is some(run) and run.first <= start <= run.last
}

// Whether the words that have been counted for this post are just those of `other`, which has had
// none counted.
pub fn Expectation.has_taken_all_of(self, other: Expectation) -> Bool {
  claim if result and @has_begun() {
    other.post.poster == @post.poster and other.progress.unheard > 0
  }

  other.progress.unheard == other.post.body.size == @post.body.size - @progress.unheard
    and other.progress.starts.has(other.post.body.size)
    and (other.post.poster, other.post.name) == (@post.poster, @post.name)
    and @post.body.starts_with(other.post.body)
}

// Whether this post has begun, and could get as far as just the words of `other`.
pub fn Expectation.may_yet_take_all_of(self, other: Expectation) -> Bool {
  @has_begun()
    and not other.has_begun()
    and @post.body.size - @progress.unheard <= other.post.body.size < @post.body.size
    and (other.post.poster, other.post.name) == (@post.poster, @post.name)
    and @post.body.starts_with(other.post.body)
}

// ## Terms for claims

// Whether none of the post has returned, and the line is all of it, under the name that it was made
// under.
pub spec fn Expectation.is_fresh_for(self, line: Sighting) -> Bool {
  line.speaker == @post.poster
    and line.text == @post.label + @post.body
    and @progress.starts.has(0)
    and @progress.unheard == @post.body.size
    and @progress.first_label is none
    and (@post.label != "" or not @post.needs_label)
}

// Whether the line is the post's label and then some of the post from `start`, as the first line of
// a shortened or split echo is. A later line may do without the label.
pub spec fn Expectation.goes_on_with(self, start: Size, line: Sighting) -> Bool {
  marks.is_form_of(line.speaker, @post.poster)
    and @may_start_at(start)
    and ((start > 0 and @has_part(start, line.text))
      or (line.text.starts_with(@post.label)
        and (@post.label != "" or not @post.needs_label)
        and @has_part(start, line.text.bytes[@post.label.size..])))
}

// Whether the line is under another name, or all of the post has returned. If only its words have,
// a label and just half of a character may still be its blank end.
pub spec fn Expectation.rules_out(self, line: Sighting) -> Bool {
  not marks.is_form_of(line.speaker, @post.poster)
    or @is_complete()
    or (@progress.unheard == 0
      and @progress.first_label is some(known)
      and not marks.is_broken_from(line.text, max(known.size, @post.label.size)))
}

spec fn Expectation.may_start_at(self, start: Size) -> Bool {
  @progress.starts.has(start) or @is_in_run(start)
}

spec fn Expectation.has_part(self, start: Size, part: [u8]) -> Bool {
  start <= @post.body.size
    and 0 < part.size <= @progress.unheard
    and @post.body.bytes[start..].starts_with(part)
}
