// These drive the rules directly, with a service whose posts appear under their authors' own names
// and with no label. That's the hardest kind, since an echo looks just like a person's line.
import ./message { Content, Speaker }
import ./outbound
import ./profile { Profile }

const source = Seat.in_main("source")
const mirror = Seat.in_main("mirror")

fn two_bridges() -> State {
  var state = State {}
  profile = Profile { limit: 16, unit: :chars, label: "", posts_as: `{name}` }
  for name in ["source", "mirror"] { _ = state.greet(name, profile, Moment.epoch()) }
  state
}

fn State.report(edit self, seat: Seat, speaker: Speaker, text: Content) -> Verdict {
  hear(edit self, seat, Line { id: "{@links.size()}", speaker, text })
}

// Carries out all of the mirror's orders, and returns what it posted.
fn State.post_all(edit self) -> List<Text> {
  var posted = List<Text>()
  loop {
    outbound.advance(edit self, mirror)
    order = @orders.get(mirror) else return posted
    if order.action is :post(piece, _, _) { posted.push(piece.text()) }
    outbound.confirm(edit self, mirror, order.number, none)
  }
}

// Returns what becomes of ann's lines on the mirror, after she has said `said` on the source.
fn verdicts(said: [Str], lines: [Str]) -> List<Verdict> {
  var state = two_bridges()
  for text in said { _ = state.report(source, "ann", text) }
  _ = state.post_all()
  lines.map(text => state.report(mirror, "ann", text))
}

expect verdicts(["+1", "+1"], ["+1", "+1", "+1"]) == [:echo, :echo, :relayed]
expect verdicts(["+1\n"], ["+1", " ", "+1"]) == [:echo, :echo, :relayed]

// One post is the start of another, and they return out of order, or split at just that point.
expect verdicts(["ok later", "ok"], ["ok", "ok later", "ok"]) == [:echo, :echo, :relayed]
expect verdicts(["ok later", "ok"], ["ok", "later", "ok", "ok"]) == [:echo, :echo, :echo, :relayed]

// What was cut from one post is the start of the next.
expect verdicts(["abab", "abc"], ["ab", "ab", "c"]) == [:echo, :echo, :echo]

// The last piece is the same as each line of the first.
expect verdicts(["aaaaaaaaaaaabaaa", "aa"], ["aa", "aa", "aa", "aa", "aa", "aa", "ba", "aa", "aa"])
  .all(verdict => verdict == :echo)

// A post's line is all of a later post, and an older one that was shortened takes those around it.
expect verdicts(
  ["aaaaaaaaaaaaaaaa", "aaaaaaaabbabaaaa", "aaaaaaaabaabbabb", "aabaaabaaa", "aab"],
  "a… a a a a a a a a b b a b a a a a aaa aaa aab aab bab b aabaaa baaa aab".words().list(),
).all(verdict => verdict == :echo)

// Two split posts that begin alike return mixed together.
expect verdicts(["ok later", "ok then"], ["ok", "then", "ok", "later", "ok"])
  == [:echo, :echo, :echo, :echo, :relayed]

test "posts that return out of order each get their own id" {
  var state = two_bridges()
  for text in ["ok later", "ok"] { _ = state.report(source, "ann", text) }
  _ = state.post_all()
  for text in ["ok", "ok later"] {
    _ = hear(edit state, mirror, Line { id: text, speaker: "ann", text })
  }

  expect state.ids_at(mirror, Place { message: 1, piece: 0 }) == ["ok later"]
  expect state.ids_at(mirror, Place { message: 2, piece: 0 }) == ["ok"]
}

// With so few letters, posts are often parts of each other.
type Letter = a | b
type Fate = whole | shortened(u8) | split(u8)

test "every echo is stopped, and everyone else is heard" (
  said: List<List<Letter>>,
  fates: List<Fate>,
) {
  var state = two_bridges()
  for letters in said {
    expect state.report(source, "ann", letters.map(letter => letter.name).join("")) == :relayed
  }

  var is_all_back = true
  posted = state.post_all()
  for index, text in posted {
    expect state.report(mirror, "bob", text) == :relayed
    lines = match fates.get(index) else :whole {
      :whole => [copy text]
      :shortened(size) => {
        is_all_back = false
        ["{text.first_bytes(size % 8 + 1)}{if text.size > size % 8 + 1 { "…" } else { "" }}"]
      }
      :split(size) => text.bytes.chunks(size % 8 + 1).map(part => part.utf8_lossy())
    }

    for line in lines { expect state.report(mirror, "ann", line) == :echo }
  }

  if is_all_back {
    for text in posted { expect state.report(mirror, "ann", text) == :relayed }
  }
}

test "a speaker whose name has nothing to read is still told from others" {
  name: Speaker = each(" ", "\u{3164}", "🌻", `{name}`)
  var state = two_bridges()
  _ = state.report(source, name, "hi")
  _ = state.post_all()
  expect state.report(mirror, "bob", "hi") == :relayed
  expect state.report(mirror, name, "hi") == :echo
  expect state.report(mirror, name, "hi") == :relayed
}

test "a blank line belongs to the post that's returning, and not to the blank end of an earlier one" {
  var state = two_bridges()
  for text in [each("a ", "a\n"), "b\n\nc"] { _ = state.report(source, "ann", text) }
  _ = state.post_all()
  for (id, text) in [("1", "a"), ("2", "b"), ("3", ""), ("4", "c")] {
    expect hear(edit state, mirror, Line { id, speaker: "ann", text }) == :echo
  }

  expect state.ids_at(mirror, Place { message: 2, piece: 0 }) == ["2", "3", "4"]
}

test "a post's start isn't taken for a label in front of what a shortened one left out" {
  var state = two_bridges()
  for text in ["tea, cups", "yes, cups"] { _ = state.report(source, "ann", text) }
  _ = state.post_all()
  for (id, text) in [("1", "ann: tea,"), ("2", "ann: yes, cups")] {
    expect hear(edit state, mirror, Line { id, speaker: "ann", text }) == :echo
  }

  expect state.ids_at(mirror, Place { message: 2, piece: 0 }) == ["2"]
}

test "a post isn't taken for an earlier one with a longer label" {
  var state = two_bridges()
  profile = Profile {
    limit: 40,
    unit: :chars,
    label: `<{name}> `,
    posts_as: "bot",
    is_shared: true,
  }

  _ = state.greet("mirror", profile, Moment.epoch())
  (speaker, text) = each(("王小明", "好"), ("bob", "小明：好"), ("小明", "謝謝，好"))
  _ = state.report(source, "小明", "好")
  _ = state.report(source, speaker, text)
  for line in state.post_all().reversed() {
    expect hear(edit state, mirror, Line { id: line, speaker: "bot", text: line }) == :echo
  }

  expect state.ids_at(mirror, Place { message: 1, piece: 0 }) == ["<小明> 好"]
}

test "a person who repeats a sentence is heard, while another bridge still owes its echo" {
  var state = two_bridges()
  expect state.report(source, "ann", "+1") == :relayed
  expect state.post_all() == ["+1"]
  expect state.report(source, "ann", "+1") == :relayed
  expect state.post_all() == ["+1"]
}

// ## Lines that were mistaken for an echo

test "a line that was moved to an unanswered post is heard after all, if that post fails" {
  var state = two_bridges()
  _ = state.report(source, "ann", "ok later")
  _ = state.post_all()
  _ = state.report(source, "ann", "ok")
  outbound.advance(edit state, mirror)
  for text in ["ok", "ok later"] { expect state.report(mirror, "ann", text) == :echo }

  outbound.give_up(edit state, mirror, 2)
  expect state.messages.get(3)?.text == "ok"
}

test "a line that's heard after all has the edits that were made meanwhile" {
  var state = two_bridges()
  _ = state.report(source, "ann", "+1")
  outbound.advance(edit state, mirror)
  expect hear(edit state, mirror, Line { id: "m1", speaker: "ann", text: "+1" }) == :echo
  expect hear_edit(edit state, mirror, Edit { id: "m1", text: "+2" }) == :echo

  outbound.confirm(edit state, mirror, 1, "m2")
  expect state.messages.get(2)?.text == "+2"
}

test "a line is heard after all if the post's id is on a line that couldn't be recognized" {
  var state = two_bridges()
  _ = state.report(source, "ann", "ok 👍")
  outbound.advance(edit state, mirror)
  expect hear(edit state, mirror, Line { id: "hers", speaker: "ann", text: "ok" }) == :echo
  _ = hear(edit state, mirror, Line { id: "copy", speaker: "ann", text: "ok :+1:" })

  outbound.confirm(edit state, mirror, 1, "copy")
  expect state.links.get((mirror, "hers"))?.role == :original
}

test "a repeat that comes between the echo and `done` is heard, though `done` gives no id" {
  var state = two_bridges()
  _ = state.report(source, "ann", "+1")
  outbound.advance(edit state, mirror)
  for id in ["copy", "hers", "hers"] {
    expect hear(edit state, mirror, Line { id, speaker: "ann", text: "+1" }) == :echo
  }

  expect state.report(mirror, "ann", "something else") == :relayed
  outbound.confirm(edit state, mirror, 1, none)
  expect state.last_message == 3 and state.message(3).text == "+1"
  expect state.ids_at(mirror, Place { message: 1, piece: 0 }) == ["copy"]
}
