// Chat services measure a message in different units.

pub type Unit = bytes | chars | utf16

pub type Limit = Size where it >= 16

// The most that one Unicode character counts for, in any unit.
pub const max_char_length = 4

// What one byte of UTF-8 adds to a text's length. Other than in bytes, a character is counted at
// its first byte.
table weight(unit: Unit, byte: u8) -> Size {
  :bytes | _           => 1
  _      | 0x80..=0xBF => 0
  :utf16 | 0xF0..=0xFF => 2
  _      | _           => 1
}

pub spec fn length(text: [u8], unit: Unit) -> Int { text.sum(byte => weight(unit, byte)) }

pub fn measure(text: Str, unit: Unit) -> Int {
  claim result == length(text, unit)

  text.bytes.sum(byte => weight(unit, byte))
}

// Returns the size in bytes of the longest start of `text` that fits in `capacity`.
pub fn fitting_size(text: Str, capacity: Size, unit: Unit) -> Size {
  claim result <= text.size and text.is_boundary(result)
  claim length(text.bytes[..result], unit) <= capacity
  claim if length(text, unit) <= capacity { result == text.size }
  claim if capacity >= max_char_length and text.size > 0 { result > 0 }

  var used = 0, fits: Size = 0
  while fits < text.size {
    invariant used == length(text.bytes[..fits], unit) and used <= capacity

    char = first_char(text[fits..])
    used += measure(char, unit)
    if used > capacity { break }
    fits += char.size
  }

  fits
}

fn first_char(text: Str) -> Str {
  require not text.is_empty()
  claim 0 < result.size <= text.size and text.is_boundary(result.size)
  claim result == text[..result.size]
  claim every unit: Unit { length(result, unit) <= max_char_length }

  var rest = text
  _ = rest.next_char()
  text[..text.size - rest.size]
}
