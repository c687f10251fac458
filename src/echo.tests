import ./hubs { bot, puppet }

const ann = Author { name: "ann", bridge: "slack" }

// After a post by ann, returns which of a speaker's lines are taken for its echo.
fn echoes(profile: Profile, body: Str, speaker: Str, lines: [Str]) -> List<Bool> {
  var expected = Expectation(profile, ann, Piece { label: profile.label_for(ann), body })
  lines.map(text => {
    seen = Sighting.of(speaker, text)
    spans = expected.spans_of(seen)
    if spans.is_empty() { return false }
    expected.absorb(seen, spans)
    true
  })
}

fn is_echo(lines: [Str]) -> Bool { not echoes(bot, "大家好 see you", "bot", lines).has(false) }

// Unchanged, and shortened
expect is_echo(["<ann> 大家好 see you"])
expect is_echo([each("<ann> 大家", "<ann> 大家…", "<ann> 大家好 s [clipped]", "<ann> 大\u{fffd}")])

// Split
expect is_echo(["<ann> 大家好", "see", "you"])
expect is_echo(["<ann> 大家", "<ann> 好 see you"])
expect is_echo(["<ann> 大家好…", "…see you"])
expect is_echo(["<ann> 大家好 (1/2)", "<ann> see you (2/2)"])
expect is_echo(["<ann> 大家好", "[continued] see you"])
expect is_echo(["(1/2) <ann> 大家好", "(2/2) see you"])
expect echoes(puppet, "see you", "ann", ["(1/2) see", "(2/2) you"]) == [true, true]
expect is_echo(["<ann> 大\u{fffd}", "\u{fffd}\u{fffd}好 see you"])
expect is_echo(["<ann> 大家好", "<ann> ", "see you"])

test "a character that's cut in half may count for several letters, or for none" {
  body = "大{each("한", "…", "\u{3000}", "\u{fe0f}")}"
  expect echoes(bot, body + "好", "bot", ["<ann> 大\u{fffd}", "\u{fffd}好"]) == [true, true]
  expect echoes(bot, body, "bot", ["<ann> 大\u{fffd}", "\u{fffd}"]) == [true, true]
}

test "a long run of one character that's cut by bytes is only read once at each place" {
  body = "哈".repeat(2000)
  var expected = Expectation(puppet, ann, Piece { label: "", body })
  for part in body.bytes.chunks(400) {
    seen = Sighting.of("ann", part.utf8_lossy())
    spans = expected.spans_of(seen)
    expect 0 < spans.size <= 2000
    expected.absorb(seen, spans)
  }
}

test "a text's own broken character doesn't use up more than itself" {
  lines = ["ann: \u{7f}", "😀", "\u{7f}", "\u{fffd}", "a"]
  expect not echoes(bot, "\u{7f}😀\u{7f}\u{fffd}a", "bot", lines).has(false)
}

// Split at its line breaks, with the long lines shortened
expect echoes(bot, "see you at seven\nbring tea", "bot", [
  "<ann> see you [clipped]",
  "<ann> bring tea",
]) == [true, true]

// Relabeled
expect is_echo([
  each("[ann] ", "Ann：", "**ann**: ", "[slack] <a\u{200b}nn> ", "<hub> <ann@slack> ")
    + "大家好 see you",
])

expect is_echo([each("ann\n", "[slack] ann ", "* ann ", "ann@slack ") + "大家好 see you"])
expect is_echo(["ann: 大家…"])
expect echoes(bot, "hi", each("Bot", "bot_", "bot [app]"), ["<ann> hi"]) == [true]
expect echoes(puppet, "hi", each("ann", "Ann (slack)"), [each("hi", "<ann> hi")]) == [true]

// A post with nothing to read, and one that looks like a label or a mark
expect echoes(bot, " ", "bot", [each("<ann>", "ann:")]) == [true]
expect echoes(bot, "<ann> ...", "bot", ["<ann> <ann> …", "<ann> ..."]) == [true, false]

// ## People

// Someone else may say the same, answer ann, or paste the whole post.
expect echoes(bot, "hi", "bob", ["hi", "ann: hi", "<ann> hi"]) == [false, false, false]
expect echoes(puppet, "hi", each("bob", "anna"), ["hi"]) == [false]

// So may the person who shares the bridge's name.
expect echoes(bot, "hi", "bot", ["hi", "<bob> hi", "ann?", "<ann> hi all"]).all(taken => not taken)
expect echoes(bot, "好的", "bot", ["ann你好"]) == [false]
expect echoes(bot, "hi all", "bot", ["all", "<ann> all"]) == [false, false]

// But if the post begins with a blank line, that may be the only one with a label.
expect echoes(bot, each("\nhi", "\u{202e}hi"), "bot", ["hi", "<ann> ", "hi"]) == [false, true, true]

// A blank post returns as any label, but a sentence with the author's name in it isn't one.
expect echoes(bot, " ", "bot", ["thanks, ann!", each("<hub> <ann@slack> ", "ann |")])
  == [false, true]

// A blank line in the middle has the label that the first line had.
expect echoes(bot, "a\n\nb", "bot", ["ann: a", "ann?", "ann:", "ann: b"])
  == [true, false, true, true]

expect echoes(bot, "a\n\nb", "bot", ["ann a", "hi ann", "ann", "ann b"])
  == [true, false, true, true]

// A sentence that ends in half a character isn't a post's blank end.
expect echoes(puppet, "hi ", "ann", ["hi", "hi\u{fffd}", "\u{fffd}"]) == [true, false, true]

// An echo only comes once.
expect echoes(puppet, "<ann> \u{fffd} ", "ann", ["<ann> \u{fffd} "; 2]) == [true, false]
expect echoes(puppet, "hi", "ann", ["hi...", "hi", "hi"]) == [false, true, false]
expect echoes(puppet, "hi all", "ann", ["hi a…", "hi all"]) == [true, false]
expect echoes(puppet, "哈哈", "ann", ["哈", "哈", "哈"]) == [true, true, false]

test "any post is recognized, wherever it's cut" (body: Text, at: u8, has_second_label: Bool) {
  first = body.first_bytes(at)
  second = "{if has_second_label { "[ann] " } else { "" }}{body[first.size..]}"
  expect echoes(bot, body, "bot", ["<ann> {first}", second]) == [true, first != body]
}

test "no line can make the comparison panic" (body: Text, lines: List<Text>) {
  _ = echoes(each(bot, puppet), body, each("bot", "ann"), lines.map(line => line[..]))
}

test "a service's label isn't taken for the same name in a quote" {
  piece = Piece { label: "<ann> ", quote: "(re ann: 好) ", body: "好" }
  var expected = Expectation(bot, ann, piece)
  for c in (piece.quote + piece.body).chars {
    seen = Sighting.of("bot", "ann: {c}")
    spans = expected.spans_of(seen)
    expect not spans.is_empty()
    expected.absorb(seen, spans)
  }

  expect expected.is_complete()
}

test "a label that could be a mark on a later line is still a label on the first" {
  piece = Piece { label: "<ann> ", body: "哈哈" }
  var expected = Expectation(bot, ann, piece)
  first = Sighting.of("bot", "[ann] 哈")
  expected.add_starts_after(expected.spans_of(first))
  for line in [first, Sighting.of("bot", "哈")] { expected.absorb(line, expected.spans_of(line)) }
  expect expected.is_complete()
}

// ## Posts that repeat themselves

// Any of these but a letter may end a label, and dots may be a mark of a cut.
table Stroke | text: Str {
  letter     | "x"
  han        | "哈"
  dot        | "."
  dots       | "…"
  dash       | "-"
  bracket    | ">"
  emoji      | "😂"
}

table Label | text: Str {
  declared  | "<ann> "
  colon     | "ann: "
  spaced    | "[slack] ann "
  unspaced  | "【ann】"
}

type Pattern = List<Stroke> where 1 <= it.size <= 3
type Width = Size where 1 <= it <= 100
type Widths = List<Width> where 1 <= it.size <= 5

// What a service does with each line of a post.
type Handling = whole | shortened | split_by_bytes

// The time and the memory that a line takes go by how many ways it's read, and from how many
// places. Neither may grow with the post, or with how much of it has returned.
test "however a post repeats itself, each line of its echo is recognized with little work" (
  pattern: Pattern,
  widths: Widths,
  is_numbered: Bool,
  label: Label,
  handling: Handling,
) {
  unit = pattern.map(stroke => stroke.text).join("")
  var rows = List.filled_by(150, at => {
    "{if is_numbered { "{at} " } else { "" }}{unit.repeat(widths[at % widths.size])}"
  })

  rows.push("the end")
  piece = Piece { label: "<ann> ", body: rows.join("\n") }
  var expected = Expectation(bot, ann, piece)
  lines = match handling {
    :whole => rows
    :shortened => rows.map(row => row.first_bytes(20) + if row.size > 20 { " [cut]" } else { "" })
    :split_by_bytes => piece.body.bytes.chunks(200).map(part => part.utf8_lossy())
  }

  for line in lines {
    seen = Sighting.of("bot", label.text + line)
    spans = expected.spans_of(seen)
    expect 0 < spans.size <= 2_000
    expected.absorb(seen, spans)
    expect expected.progress.starts.size <= 64
  }

  if handling is :whole { expect expected.is_complete() }
}

// ## Older data

test "a blank end that any older build saved is awaited until a line brings it" {
  (ends_blank, blank_end, ends_with_blank_line) =
    each((false, 0, true), (true, 0, false), (true, 2, false))
  saved = ExpectationV1 {
    poster: "ann",
    label: "",
    name: "ann",
    needs_label: false,
    body: "hi",
    ends_with_blank_line,
    ends_blank,
    blank_end,
    unheard: 2,
  }

  blanks = each(0..3)
  var expected = Expectation.upgrade(saved)
  seen = Sighting.of("ann", "hi" + " ".repeat(blanks))
  expected.absorb(seen, expected.spans_of(seen))
  expect expected.is_complete() == (blanks > 0 and blanks >= blank_end)
}
