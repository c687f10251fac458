fn pieces(text: Str, capacity: Capacity, unit: Unit = :bytes) -> List<Text> {
  var found = List<Text>(), offset: Size = 0
  while offset < text.size { found.push(next_piece(text, edit offset, capacity, unit)) }
  found
}

expect pieces("", 8) == []
expect pieces("just fit", 8) == ["just fit"]
expect pieces("one two three four", 10) == ["one two ", "three four"]
expect pieces("a 0123456789", 8) == ["a 012345", "6789"]
expect pieces("沒有人是萬能的", 8) == ["沒有", "人是", "萬能", "的"]
expect pieces("大家好，今晚開會", 6, :chars) == ["大家好，", "今晚開會"]
expect pieces("𠊎講客話", 4, :utf16) == ["𠊎講客", "話"]
expect pieces("abc🇹🇼", 8) == ["abc", "🇹🇼"]

// Taiwanese in the Latin alphabet has marks that are separate characters in Unicode.
expect pieces("tsia\u{30d}h", 4, :chars) == ["tsi", "a\u{30d}h"]

// This one is too long for any piece.
expect pieces("👨‍👩‍👧", 8) == ["👨\u{200d}", "👩\u{200d}", "👧"]

table Glyph | text: Str {
  letter    | "a"
  space     | " "
  line_end  | "\r\n"
  han       | "台"
  rare_han  | "𠊎"
  comma     | "，"
  marked    | "o\u{358}\u{30d}"
  flag      | "🇹🇼"
  family    | "👨‍👩‍👧"
}

test "what a reader sees as one character stays whole" (
  glyphs: List<Glyph>,
  spare: u8,
  unit: Unit,
) {
  text = glyphs.map(glyph => glyph.text).join("")
  found = pieces(text, Glyph.family.text.size + spare % 16, unit)
  expect found.flat_map(piece => unicode.graphemes(piece).map(seen => copy seen))
    == glyphs.map(glyph => copy glyph.text)
}

test "any text's pieces fit, and add up to it" (text: Text, spare: u8, unit: Unit) {
  capacity = 4 + spare % 16
  found = pieces(text, capacity, unit)
  expect found.join("") == text
  for piece in found {
    measured = match unit {
      :bytes => piece.size
      :chars => piece.char_count()
      :utf16 => piece.utf16_size()
    }

    expect 0 < measured <= capacity
  }
}
