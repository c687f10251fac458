// Plays a bridge that lists all of a post's ids in `done`. It posts under its speakers' own names
// and has no label, so only those ids can tell its posts from a person's lines.
import json
import ./fates { Chars, Fate }
import ./history { Limits }
import ./hubs { hub_with, mirror, puppet, source }
import ./inbound { Verdict }
import ./letters { Word, spell }
import ./message { Content, Edit }
import ./profile { Profile }
import ./protocol { Done, Request }
import ./requests { Answer, revising, saying }
import ./state { Place }
import ./turn

type Hub { state: State = hub_with(puppet), now: Moment = Moment.epoch(), last_id: Int = 0 }

fn Hub.greet_mirror(edit self, can_edit: Bool) {
  _ = turn.greet(edit @state, mirror.bridge, Profile { ..puppet, can_edit }, @now)
}

fn Hub.send(edit self, bridge: Str, request: Request?) -> Verdict? {
  reply = turn.take_turn(edit @state, bridge, request, @now)
  if reply is some(:heard(heard)) { heard.verdict } else { none }
}

fn Hub.report(edit self, id: Id, text: Content) -> Verdict? {
  @send("mirror", saying(Line { id, speaker: "ann", text }))
}

// Has ann say a message on the source, or edit it, and returns the mirror's order.
fn Hub.write(edit self, text: Content, id: Id = "said") -> Order? {
  is_new = not @state.links.has((source, id))
  line = Line { id, speaker: "ann", text }
  _ = @send("source", if is_new { saying(line) } else { revising(Edit { id, text }) })
  _ = @send("mirror", none)
  @state.orders.get(mirror)
}

fn Hub.list(edit self, ids: [Text]) {
  order = @state.orders.get(mirror) else panic("there's no order")
  done = json.object().put("type", "done").put("order", order.number).put("ids", ids).finish()
  _ = @send("mirror", json.decode<Request>(done))
}

// The ids that an order is to change. A post has none.
fn named(order: Order?) -> List<Id> {
  match (order else panic("there's no order")).action {
    :post(_, _, _) => []
    :replace(_, ids) | :delete(ids) => ids
  }
}

// The texts that the hub has relayed from the mirror.
fn Hub.heard(self) -> List<Content> {
  @state.messages.all().values().filter(it => it.author.bridge == "mirror").map(it => it.text)
}

// A line that appears on the mirror. Whether or not it's the hub's own, it may say anything.
data Appearance { word: Word, is_own: Bool }

// One text of the message, and what happens once it has been ordered.
data Round {
  word: Word,
  lines: List<Appearance>,
  done_after: u8,  // How many of the lines are reported before the order is answered.
  keeps: u8,       // How many of its old posts an edit keeps.
  adds_in_front: Bool,
}

fn Hub.new_id(edit self) -> Id {
  @last_id += 1
  "{@last_id}"
}

// Carries out the order. Returns the posts that then show its text, apart from any that were
// relayed before the hub could know.
fn Hub.play(edit self, round: Round, shown: [Id]) -> List<Id> {
  kept = copy shown.first_items(round.keeps % 4)
  var lines = List<(Id, Appearance)>()
  for line in round.lines.first_items(5) { lines.push((@new_id(), line)) }
  if kept.is_empty() {
    lines.push((@new_id(), Appearance { word: round.word, is_own: true }))
  }

  added = lines.filter(((_, line)) => line.is_own).map(((id, _)) => id)
  var ids = if round.adds_in_front { added + kept } else { kept + added }
  var expected = @heard(), relayed = List<Id>()
  early = lines.first_items(round.done_after % 7)
  for (id, line) in early {
    if @report(id, spell(line.word)) == :relayed { relayed.push(id) }
    if not line.is_own or relayed.has(id) { expected.push(spell(line.word)) }
  }

  @list(ids)
  for (id, line) in lines[early.size..] {
    expect @report(id, spell(line.word)) == if line.is_own { Verdict.echo } else { :relayed }
    if not line.is_own { expected.push(spell(line.word)) }
  }

  expect @heard().sorted() == expected.sorted()
  ids.retain(id => not relayed.has(id))
  ids
}

test "just the listed lines are the hub's, for relaying, replies and the next order" (
  rounds: [Round; 3],
) {
  var hub = Hub {}, shown = List<Id>()
  for at, round in rounds {
    expect named(hub.write(spell(round.word) + "!".repeat(at))) == shown
    shown = hub.play(round, shown)
    for id in shown {
      reply = Line { id: hub.new_id(), speaker: "bob", text: "yes", reply_to: id }
      expect hub.send("mirror", saying(reply)) == :relayed
      expect hub.state.message(hub.state.last_message).parent == 1
    }
  }

  deletion = hub.write("")
  if shown.is_empty() { expect deletion is none } else { expect named(deletion) == shown }
}

test "a list is kept through an edit that gives none, and leaves out an older copy" {
  var hub = Hub {}
  hub.greet_mirror(can_edit: false)
  for (text, id) in [("tea", "old"), ("coffee", "new")] {
    expect named(hub.write(text)) == []
    hub.list([id])
  }

  hub.greet_mirror(can_edit: true)
  expect named(hub.write("milk")) == ["new"]
  _ = hub.send("mirror", :done(Done { order: 3 }))
  expect named(hub.write("")) == ["new"]
}

test "a list in the answer to a deletion is ignored" {
  var hub = Hub {}
  _ = hub.write("tea")
  hub.list(["copy"])
  expect named(hub.write("")) == ["copy"]
  hub.list(["copy", "hers"])
  expect hub.report("hers", "tea") == :relayed
  expect named(hub.write("coffee")) == []
}

test "listed lines are awaited for five minutes, even if their message is forgotten" {
  var hub = Hub {}
  _ = hub.write("ok 👍\nsee you 🎉")
  hub.list(["1", "2"])
  history.trim(edit hub.state, Limits { messages: 0 })

  hub.now += 299s
  for id in ["1", "2", "2"] { expect hub.report(id, "rewritten") == :echo }
  hub.now += 1s
  expect hub.report("hers", "hi") == :relayed
  expect hub.state.listings.size() == 0
}

// ## A bridge that only lists some posts

// Has the mirror post `text` without a list, and report `lines` under their own texts as ids.
fn hub_guessing(text: Content, lines: [Text], id: Id? = none) -> Hub {
  var hub = Hub {}
  _ = hub.write(text)
  _ = hub.send("mirror", :done(Done { order: 1, id }))
  for line in lines { expect hub.report(line, line) == :echo }
  hub.now += 5s
  hub
}

test "an edit's list frees the words that were cut from the post, before `done` or after" {
  var hub = hub_guessing("tea is ok", ["tea…"], each(none, some("tea…")))
  expect named(hub.write("no tea")) == ["tea…"]
  is_early = each(true, false)
  if not is_early { hub.list(["tea…"]) }
  _ = hub.report("hers", each("is", "is ok"))
  _ = hub.send("mirror", revising(Edit { id: "hers", text: "is it?" }))
  if is_early { hub.list(["tea…"]) }

  expect hub.heard() == ["is it?"]
  expect named(hub.write("")) == ["tea…"]
}

test "a line that an edit named and didn't keep isn't broadcast" {
  var hub = hub_guessing("tea is ok", ["tea", each("is", "is ok")])
  expect named(hub.write("no")).size == 2
  hub.list(["tea"])
  expect hub.heard() == []
  expect named(hub.write("")) == ["tea"]
}

test "a line that an edit dropped is an echo if it's reported late, even if its message is gone" {
  var hub = hub_guessing("tea", [], "old")
  expect named(hub.write("coffee")) == ["old"]
  hub.list(["new"])
  history.trim(edit hub.state, Limits { messages: each(0, 1) })
  expect hub.report("old", "tea") == :echo
  expect hub.report("hers", "tea") == :relayed
}

test "an older copy's late echo is stopped, though the piece has been posted again and listed" {
  var hub = hub_guessing("tea", [])
  expect named(hub.write("coffee")) == []
  hub.list(["new"])
  expect named(hub.write("milk")) == ["new"]
  hub.list(["new"])
  expect hub.report("old", "tea") == :echo
  expect named(hub.write("")) == ["new"]
}

test "an earlier post's echo is still stopped, if a listed line was taken for it" (
  words: (Word, Word),
  sizes: (Chars, Chars),
  is_later: [Bool; 6],
  done_after: u8,
) {
  var hub = hub_guessing(spell(words.0), [])
  _ = hub.write(spell(words.1), "later")
  var earlier = parts("earlier", words.0, sizes.0), later = parts("later", words.1, sizes.1)
  ids = (earlier.map(line => line.id), later.map(line => line.id))

  // The two echoes are mixed together, but each is in order.
  var lines = List<Line>()
  for turn_of_later in is_later {
    edit rest = if turn_of_later { later } else { earlier }
    if not rest.is_empty() { lines.push(rest.remove(0)) }
  }

  lines.append(earlier + later)
  early = lines.first_items(done_after % 7)
  for line in early {
    // Until the list comes, one post's part can pass for another's, and crowd it out (README.md).
    if hub.report(line.id, line.text) == :relayed { return }
  }

  hub.list(ids.1)
  for line in lines[early.size..] { expect hub.report(line.id, line.text) == :echo }

  expect hub.heard() == []
  expect hub.state.ids_at(mirror, Place { message: 1, piece: 0 }).sorted() == ids.0
  expect named(hub.write("", "later")) == ids.1
}

test "an earlier post's first line is still awaited, if its last could be read as that" {
  var hub = hub_guessing("bab", [])
  _ = hub.write("ba", "later")
  for (id, text) in [("later", "ba"), ("first", "ba"), ("last", "b")] { _ = hub.report(id, text) }
  hub.list(["later"])
  expect hub.heard() == []
}

fn parts(name: Str, word: Word, size: Chars) -> List<Line> {
  texts = Fate.split(size % 3 + 1, false).lines("", spell(word))
  List.filled_by(texts.size, at => Line { id: "{name} {at}", speaker: "ann", text: texts[at] })
}

// ## Replies before the answer

// ann's line is just what the hub awaits, and bob's is nothing like it. `reply_to` picks an earlier
// line.
data Remark { is_by_ann: Bool, reply_to: u8?, is_edited: Bool }

test "however an order is answered, each reply follows the line that it answers, as last edited" (
  remarks: [Remark; 6],
  answer: Answer,
  is_edit_ordered: Bool,
) {
  // After an edit is ordered, her lines pass for what was cut from the post.
  var hub = if is_edit_ordered { hub_guessing("tea" + " ok".repeat(6), ["tea…"]) } else { Hub {} }
  order = hub.write("ok") else panic("there's no order")

  var lines = List<Line>()
  for at, remark in remarks {
    reply_to: Id? = if at > 0 and remark.reply_to is some(which) {
      lines[which % at].id
    } else {
      none
    }

    (speaker, text) = if remark.is_by_ann { ("ann", "ok") } else { ("bob", "thanks") }
    lines.push(Line { id: "{at}", speaker, text, reply_to })
    verdict: Verdict = if remark.is_by_ann { :echo } else { :relayed }
    expect hub.send("mirror", saying(lines[at])) == verdict
  }

  for at, remark in remarks {
    if not remark.is_edited { continue }
    lines[at].text = "edit {at}"
    verdict: Verdict = if remark.is_by_ann { :echo } else { :relayed }
    expect hub.send("mirror", revising(Edit { id: lines[at].id, text: lines[at].text })) == verdict
  }

  hers = lines.filter(line => line.speaker == "ann").map(line => line.id)
  choices: List<Id> = hers + ["unreported"]
  _ = hub.send("mirror", answer.request(order.number, choices))
  own: List<Id> = match answer {
    :failed | :done | :first_id(_) if is_edit_ordered => hers
    :done => hers.first_items(1)
    :failed | :first_id(_) | :all_ids(_, _) => answer.ids(choices)
  }

  said = lines.filter(line => not own.has(line.id))
  expect hub.state.last_message == 1 + said.size
  for line in said {
    number = hub.number_of(line.id)
    message = hub.state.message(number)
    expect (message.author.name, message.text) == (line.speaker, line.text)
    expect message.parent
      == line.reply_to.map(id => if own.has(id) { 1 } else { hub.number_of(id) })
    expect (message.parent else 0) < number
  }
}

fn Hub.number_of(self, id: Id) -> Int {
  link = @state.links.get((mirror, id)) else panic("the line has no link")
  expect link.role is :original
  link.place.message
}

test "a reply that was answered `relayed` stays a person's, even if it's then listed" {
  var hub = Hub {}
  _ = hub.write("ok")
  expect hub.report("copy", "ok") == :echo
  reply = Line { id: "reply", speaker: "bob", text: "thanks", reply_to: "copy" }
  expect hub.send("mirror", saying(reply)) == :relayed
  expect hub.send("mirror", revising(Edit { id: "reply", text: "thanks" })) == :duplicate
  hub.list(["copy", "reply"])
  expect hub.heard() == ["thanks"]
  expect named(hub.write("")) == ["copy"]
}

test "a reply waits if its line may yet be moved from an older post to the unanswered one" {
  var hub = hub_guessing("ok later", [])
  _ = hub.write("ok", "later")
  expect hub.report("hers", "ann: ok") == :echo
  reply = Line { id: "reply", speaker: "bob", text: "thanks", reply_to: "hers" }
  expect hub.send("mirror", saying(reply)) == :relayed
  expect hub.report("copy", "ok later") == :echo
  hub.list(["unreported"])
  expect hub.state.message(hub.number_of("reply")).parent == hub.number_of("hers")
}
