// Cuts a text into pieces that fit a service's limit.
import unicode
import ./length { Unit, fitting_size, length, max_char_length }

// How much of a piece is left for the text, once it has its label.
pub type Capacity = Size where it >= max_char_length

// Returns the piece of `text` that begins at byte `offset`, and moves `offset` to the next one.
pub fn next_piece(text: Str, edit offset: Size, capacity: Capacity, unit: Unit) -> Text {
  require offset < text.size and text.is_boundary(offset)

  // Nothing is lost, added or reordered, and the end of the text is always reached.
  claim old offset < offset <= text.size
  claim text.bytes[..old offset] + result.bytes == text.bytes[..offset]

  // No character is cut in half.
  claim text.is_boundary(offset)

  // The piece fits, and what fits isn't split.
  claim length(result, unit) <= capacity
  claim if length(text.bytes[old offset..], unit) <= capacity { offset == text.size }

  rest = text[offset..]
  size = piece_size(rest, capacity, unit)
  offset += size
  rest[..size]
}

fn piece_size(text: Str, capacity: Capacity, unit: Unit) -> Size {
  require not text.is_empty()
  claim 0 < result <= text.size and text.is_boundary(result)
  claim length(text.bytes[..result], unit) <= capacity
  claim if length(text, unit) <= capacity { result == text.size }

  most = fitting_size(text, capacity, unit)
  if most == text.size { return most }

  // What a reader sees as one character, such as a family emoji, may be several of Unicode's. Those
  // are only parted if together they're too long for any piece.
  size = unicode.grapheme_start(text, last_pause(text[..most]) else most)
  if size > 0 { return size }
  whole = unicode.grapheme_start(text, most)
  if whole > 0 { whole } else { most }
}

// Finds the end of the last word or clause in the second half of `text`.
fn last_pause(text: Str) -> Size? {
  claim if result is some(end) { end <= text.size }

  var before = text
  while before.size > text.size / 2 {
    end = before.size
    if is_pause(try before.next_back()) { return end }
  }

  none
}

// Chinese has no spaces, so its punctuation counts too.
fn is_pause(c: Char) -> Bool { c.is_space() or c is '。' | '，' | '、' | '；' | '！' | '？' }
