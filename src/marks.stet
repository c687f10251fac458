// What a chat service may do to a text or a name without making it a different one.
import unicode

// A text with only the differences that a service is trusted to keep.
pub type Gist = Text

// The most characters that one character's gist can have, as that of ﷺ does before its spaces go.
pub const max_gist_chars = 18

// Drops differences of case, width, accents and spacing, and invisible characters, such as those
// that keep a name from pinging its owner. Wherever a text is cut, its parts add up to its whole.
pub fn gist(text: Str) -> Gist {
  var kept = ""
  for c in unicode.nfkd(text).chars {
    is_mark = unicode.category(c) is :nonspacing_mark
    if not (is_mark or c.is_space() or unicode.is_default_ignorable(c)) {
      kept.push_char(unicode.fold_char(c))
    }
  }

  kept
}

// Returns where in its gist each word of `text` ends, if there's a space after it.
pub fn spaces(text: Str) -> List<Size> {
  var ends = List<Size>(), so_far = ""
  for word in unicode.words(text) {
    so_far.add(gist(word))
    ends.push(so_far.size)
  }

  var rest = text
  if rest.next_back() is some(c) and not c.is_space() { _ = ends.pop() }
  ends
}

pub fn starts_blank(text: Str) -> Bool {
  var rest = text
  rest.next_char() is some(c) and gist("{c}") == ""
}

// Returns how many bytes at the end of `text` have nothing to read.
pub fn blank_end(text: Str) -> Size {
  var rest = text, size: Size = 0
  while rest.next_back() is some(c) and gist("{c}") == "" { size = text.size - rest.size }
  size
}

pub fn is_alphanumeric(c: Char) -> Bool { unicode.is_letter(c) or unicode.is_digit(c) }

// The functions below take gists, in which … is three dots and （ is (.

const brackets: List<(Text, Text)> = [("(", ")"), ("[", "]"), ("<", ">"), ("【", "】")]
const ellipses: List<Text> = ["...", "......", "⋯", "⋯⋯"]
const max_tag_size = 32

// What's left of a character that was cut in half.
const broken_char = "\u{fffd}"

// Whether `seen` is `name` with at most punctuation and tags around it, as in "@ann" or "ann[irc]".
pub fn is_form_of(seen: Str, name: Str) -> Bool {
  claim if seen == name { result }
  claim if result { seen.contains(name) }

  // The tag may have the name in it too, as in "[matrix]mat".
  (before, rest) = seen.cut_text(name)
  after = rest else return false
  if is_decoration(without_first_tag(before)) and is_decoration(without_last_tag(after)) {
    return true
  }

  without_first_tag(seen).cut_text(name) is (front, some(back))
    and is_decoration(front)
    and is_decoration(without_last_tag(back))
}

// Whether `text` has `word` just before `end`, and a space or punctuation on each side of that.
pub fn has_word_before(text: Str, end: Size, word: Str, spaces: [Size]) -> Bool {
  var before = text[..end].strip_suffix(word) else return false
  var after = text[end..]
  (spaces.has(before.size) or before.next_back().map(is_alphanumeric) != true)
    and (spaces.has(end) or after.next_char().map(is_alphanumeric) != true)
}

// Whether a line that has `name` in it is more likely a label than a sentence.
pub fn is_bare_label(line: Str, name: Str) -> Bool {
  is_form_of(line, name)
    or line.ends_with(":")
    or brackets.any(((_, close)) => line.ends_with(close))
}

pub fn differ_only_in_brackets(one: Str, other: Str) -> Bool {
  with_round_brackets(one) == with_round_brackets(other)
}

fn with_round_brackets(text: Str) -> Text {
  var plain: Text = text
  for (open, close) in brackets { plain = plain.replace(open, "(").replace(close, ")") }
  plain
}

fn is_decoration(text: Str) -> Bool { not text.char_list().any(is_alphanumeric) }

fn without_first_tag(text: Str) -> Str {
  for (open, close) in brackets {
    (inside, rest) = (text.strip_prefix(open) else continue).cut_text(close)
    if rest is some(after) and inside.size <= max_tag_size { return after }
  }

  text
}

fn without_last_tag(text: Str) -> Str {
  for (open, close) in brackets {
    (before, inside) = (text.strip_suffix(close) else continue).cut_last_text(open)
    if inside is some(tag) and tag.size <= max_tag_size { return before }
  }

  text
}

// Returns what `text` may have been before a service marked its end as cut, as in "see you..." or
// "see you(1/2)". The first reading is that it has no mark.
pub fn readings_of_end(text: Str) -> List<Str> {
  claim result.size > 0 and result[0] == text

  untagged = without_last_tag(text)
  undotted = ellipses.filter_map(dots => untagged.strip_suffix(dots))
  unmarked = [untagged] + undotted + [before_broken_char(undotted.last() else untagged)]
  [text] + unmarked.filter(reading => reading.size < text.size)
}

// The same for a text that goes on from a cut, and may have a mark at each end.
pub fn readings_of_later(text: Str) -> List<Str> {
  claim result.size > 0 and result[0] == text

  untagged = without_first_tag(text)
  unmarked = [untagged] + ellipses.filter_map(dots => untagged.strip_prefix(dots))
  readings_of_end(text)
    + unmarked.filter(rest => rest.size < text.size).flat_map(rest => readings_of_end(rest))
}

// The same for the first part of a text. Nothing was cut before it, so only a number is a mark.
pub fn readings_of_first(text: Str) -> List<Str> {
  claim result.size > 0 and result[0] == text

  untagged = without_first_tag(text)
  if not is_number(text[..text.size - untagged.size]) { return readings_of_end(text) }
  readings_of_end(text) + readings_of_end(untagged)
}

fn is_number(tag: Str) -> Bool { tag.has('/') and not tag.char_list().any(unicode.is_letter) }

// Returns the tag that `text` begins with, if it could be a label as well as a mark.
pub fn label_like_tag(text: Str) -> Str? {
  tag = text[..text.size - without_first_tag(text).size]
  if tag == "" or is_number(tag) { none } else { tag }
}

// Whether `text` has nothing from `start` on but what's left of characters that were cut in half.
pub spec fn is_broken_from(text: [u8], start: Size) -> Bool {
  every at in start..text.size { text[at] == broken_char.bytes[2 - (text.size - 1 - at) % 3] }
}

pub fn is_all_broken(text: Str) -> Bool {
  claim if result { is_broken_from(text, 0) }

  text.ends_with(broken_char) and before_broken_char(text) == ""
}

fn before_broken_char(text: Str) -> Str {
  claim is_broken_from(text, result.size)

  var rest = text
  while rest.strip_suffix(broken_char) is some(shorter) {
    invariant text.starts_with(rest) and (text.size - rest.size) % 3 == 0

    rest = shorter
  }

  rest
}

// If `text` begins with the end of a character that was cut in half, returns what follows that.
pub fn after_broken_char(text: Str) -> Str? {
  var rest = try text.strip_prefix(broken_char)
  while rest.strip_prefix(broken_char) is some(shorter) { rest = shorter }
  rest
}
