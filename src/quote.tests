expect quote_of("ann", "今晚七點開會") == "(re ann: 今晚七點開會) "
expect quote_of("ann", "\u{3000}a \t\r\n b\u{a0}c\u{2028}") == "(re ann: a b c) "
expect quote_of("ann", each("", " ", "\r\n\u{3000}")) is none

test "a quote has 20 characters as a reader counts them, and says if there were more" {
  one = each("a", "好", "e\u{301}", "🇹🇼", "👨\u{200d}👩\u{200d}👧")
  expect quote_of("ann", " {one.repeat(20)}\n") == "(re ann: {one.repeat(20)}) "
  expect quote_of("ann", one.repeat(21)) == "(re ann: {one.repeat(20)}…) "
}

test "a run of spaces counts as one character, even if it's the last that's quoted" {
  expect quote_of("ann", "a" + " ".repeat(30) + "b") == "(re ann: a b) "
  expect quote_of("ann", "a".repeat(19) + "\n\nb") == "(re ann: {"a".repeat(19)} …) "
}
