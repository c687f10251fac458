// These drive the rules directly, with a service whose posts appear under their authors' own names
// and with no label. That's the hardest kind, since an echo looks just like a person's line.
import ./answers
import ./fates { Fate }
import ./hubs { bot, hub_with, mirror, post_all, puppet, say, say_and_order, say_and_post, source }
import ./letters { Nonblank, spell }
import ./message { Content, Speaker }
import ./profile { Profile }

const short_puppet = Profile { ..puppet, limit: 16, unit: :chars }

// As a turn does, this numbers the lines as they arrive, since disputes are settled in that order.
fn State.report(edit self, seat: Seat, speaker: Speaker, text: Content) -> Verdict {
  @last_arrival += 1
  hear(edit self, seat, Line { id: "{@links.size()}", speaker, text, arrival: @last_arrival })
}

// Returns what becomes of ann's lines on the mirror, after she has said `said` on the source.
fn verdicts(said: [Str], lines: [Str]) -> List<Verdict> {
  var state = hub_with(short_puppet)
  for text in said { say(edit state, text) }
  _ = post_all(edit state)
  lines.map(text => state.report(mirror, "ann", text))
}

expect verdicts(["+1", "+1"], ["+1", "+1", "+1"]) == [:echo, :echo, :relayed]
expect verdicts(["+1\n"], ["+1", " ", "+1"]) == [:echo, :echo, :relayed]

// One post is the start of another, and they return out of order, or split at just that point.
expect verdicts(["ok later", "ok"], ["ok", "ok later", "ok"]) == [:echo, :echo, :relayed]
expect verdicts(["ok later", "ok"], ["ok", "later", "ok", "ok"]) == [:echo, :echo, :echo, :relayed]

// An unmarked cut leaves just a later post's words, and two lines are in dispute at once.
expect verdicts(["bba", "b", "a", "bb"], ["bb", "b", "a", "bb"]).all(verdict => verdict == :echo)

// But such a cut and the next echo can pass for a third post, split in two (README.md, Limits).
expect verdicts(["ok then", "yes", "ok yes", "ok"], ["ok", "yes", "ok yes"])
  == [:echo, :echo, :relayed]

// What was cut from one post is the start of the next.
expect verdicts(["abab", "abc"], ["ab", "ab", "c"]) == [:echo, :echo, :echo]

// The last piece is the same as each line of the first.
expect verdicts(["aaaaaaaaaaaabaaa", "aa"], ["aa", "aa", "aa", "aa", "aa", "aa", "ba", "aa", "aa"])
  .all(verdict => verdict == :echo)

// A post's line is all of a later post, and an older one that was shortened takes those around it.
expect verdicts(
  ["aaaaaaaaaaaaaaaa", "aaaaaaaabbabaaaa", "aaaaaaaabaabbabb", "aabaaabaaa", "aab"],
  "a… a a a a a a a a b b a b a a a a aaa aaa aab aab bab b aabaaa baaa aab".words().list(),
).all(verdict => verdict == :echo)

// Two split posts that begin alike return mixed together.
expect verdicts(["ok later", "ok then"], ["ok", "then", "ok", "later", "ok"])
  == [:echo, :echo, :echo, :echo, :relayed]

test "posts that return out of order each get their own id" {
  var state = hub_with(short_puppet)
  for text in ["ok later", "ok"] { say(edit state, text) }
  _ = post_all(edit state)
  for text in ["ok", "ok later"] {
    _ = hear(edit state, mirror, Line { id: text, speaker: "ann", text })
  }

  expect state.ids_at(mirror, Place { message: 1, piece: 0 }) == ["ok later"]
  expect state.ids_at(mirror, Place { message: 2, piece: 0 }) == ["ok"]
}

test "every echo is stopped, and everyone else is heard" (
  said: List<List<Nonblank>>,
  fates: List<Fate>,
) {
  var state = hub_with(short_puppet)
  for letters in said {
    expect state.report(source, "ann", spell(letters)) == :relayed
  }

  var is_all_back = true
  posted = post_all(edit state)
  for index, text in posted {
    expect state.report(mirror, "bob", text) == :relayed
    var fate = fates.get(index) else :whole
    if fate is :shortened(size, _) {
      is_all_back = false
      fate = :shortened(size, true)  // A cut with no mark can mislead the hub, as shown above.
    }

    for line in fate.lines("", text) { expect state.report(mirror, "ann", line) == :echo }
  }

  if is_all_back {
    for text in posted { expect state.report(mirror, "ann", text) == :relayed }
  }
}

test "a speaker whose name has nothing to read is still told from others" {
  name: Speaker = each(" ", "\u{3164}", "🌻", `{name}`)
  var state = hub_with(short_puppet)
  say_and_post(edit state, "hi", name)
  expect state.report(mirror, "bob", "hi") == :relayed
  expect state.report(mirror, name, "hi") == :echo
  expect state.report(mirror, name, "hi") == :relayed
}

test "a blank line belongs to the post that's returning, and not to the blank end of an earlier one" {
  var state = hub_with(short_puppet)
  for text in [each("a ", "a\n"), "b\n\nc"] { say(edit state, text) }
  _ = post_all(edit state)
  for (id, text) in [("1", "a"), ("2", "b"), ("3", ""), ("4", "c")] {
    expect hear(edit state, mirror, Line { id, speaker: "ann", text }) == :echo
  }

  expect state.ids_at(mirror, Place { message: 2, piece: 0 }) == ["2", "3", "4"]
}

test "a post's start isn't taken for a label in front of what a shortened one left out" {
  var state = hub_with(short_puppet)
  for text in ["tea, cups", "yes, cups"] { say(edit state, text) }
  _ = post_all(edit state)
  for (id, text) in [("1", "ann: tea,"), ("2", "ann: yes, cups")] {
    expect hear(edit state, mirror, Line { id, speaker: "ann", text }) == :echo
  }

  expect state.ids_at(mirror, Place { message: 2, piece: 0 }) == ["2"]
}

test "a post isn't taken for an earlier one with a longer label" {
  var state = hub_with(Profile { ..bot, limit: 40, unit: :chars })
  (speaker, text) = each(("王小明", "好"), ("bob", "小明：好"), ("小明", "謝謝，好"))
  say(edit state, "好", "小明")
  say(edit state, text, speaker)
  for line in post_all(edit state).reversed() {
    expect hear(edit state, mirror, Line { id: line, speaker: "bot", text: line }) == :echo
  }

  expect state.ids_at(mirror, Place { message: 1, piece: 0 }) == ["<小明> 好"]
}

test "a person who repeats a sentence is heard, while another bridge still owes its echo" {
  var state = hub_with(short_puppet)
  expect state.report(source, "ann", "+1") == :relayed
  expect post_all(edit state) == ["+1"]
  expect state.report(source, "ann", "+1") == :relayed
  expect post_all(edit state) == ["+1"]
}

// ## Lines that were mistaken for an echo

test "a line that was moved to an unanswered post is heard after all, if that post fails" {
  var state = hub_with(short_puppet)
  say_and_post(edit state, "ok later")
  _ = say_and_order(edit state, "ok")
  for text in ["ok", "ok later"] { expect state.report(mirror, "ann", text) == :echo }

  answers.give_up(edit state, mirror, 2)
  expect state.messages.get(3)?.text == "ok"
}

test "a line that's heard after all has the edits that were made meanwhile" {
  var state = hub_with(short_puppet)
  _ = say_and_order(edit state, "+1")
  expect hear(edit state, mirror, Line { id: "m1", speaker: "ann", text: "+1" }) == :echo
  expect hear_edit(edit state, mirror, Edit { id: "m1", text: "+2" }) == :echo

  answers.confirm(edit state, mirror, 1, :first("m2"))
  expect state.messages.get(2)?.text == "+2"
}

test "a line is heard after all if the post's id is on a line that couldn't be recognized" {
  var state = hub_with(short_puppet)
  _ = say_and_order(edit state, "ok 👍")
  expect hear(edit state, mirror, Line { id: "hers", speaker: "ann", text: "ok" }) == :echo
  _ = hear(edit state, mirror, Line { id: "copy", speaker: "ann", text: "ok :+1:" })

  answers.confirm(edit state, mirror, 1, :first("copy"))
  expect state.links.get((mirror, "hers"))?.role == :original
}

test "a repeat that comes between the echo and `done` is heard, though `done` gives no id" {
  var state = hub_with(short_puppet)
  _ = say_and_order(edit state, "+1")
  for id in ["copy", "hers", "hers"] {
    expect hear(edit state, mirror, Line { id, speaker: "ann", text: "+1" }) == :echo
  }

  expect state.report(mirror, "ann", "something else") == :relayed
  answers.confirm(edit state, mirror, 1)
  expect state.last_message == 3 and state.message(3).text == "+1"
  expect state.ids_at(mirror, Place { message: 1, piece: 0 }) == ["copy"]
}
