// Follows one message from its orders, through their answers, to its echoes.
import unicode
import ./answers
import ./fates { Chars, Fate }
import ./hubs { PostOrder, bot, hub_with, mirror, next_post, say, say_and_order, say_and_post }
import ./inbound
import ./letters { Letters, spell }
import ./marks
import ./message { Content, Edit, Speaker }
import ./profile { Profile }
import ./requests { Answer }
import ./state { Place }
import ./turn

// A person may speak under each of these names, so only its text or its id can stop an echo.
table Style | label: Str  | posts_as: Str {
  bot       | `<{name}> ` | "bot"
  puppet    | ""          | `{name}`
  bare      | ""          | "bot"
}

data Trip {
  style: Style,
  fate: Fate = :whole,
  is_relabeled: Bool = false,
  gives_id: Bool = false,
  done_after: u8 = 0,  // How many lines of the echo are reported before the order is answered.
}

fn Style.profile(self, limit: Size = 40) -> Profile {
  Profile { ..bot, limit, unit: :chars, label: @label, posts_as: @posts_as, quotes_replies: true }
}

fn Style.label_of_ann(self) -> Text { @label.replace(`{name}`, "ann") }

fn Style.poster(self) -> Speaker { @posts_as.replace(`{name}`, "ann") }

fn numbered(name: Str, texts: [Text]) -> List<Line> {
  List.filled_by(texts.size, at => Line {
    id: "{name} {at}",
    speaker: "ann",
    text: texts[at],
    arrival: at,
  })
}

// Has the mirror report each line under this name. They all have to be echoes.
fn expect_echoes(edit state: State, speaker: Speaker, lines: [Line]) {
  for line in lines {
    expect inbound.hear(edit state, mirror, Line { ..line, speaker }) == :echo
  }
}

// Has ann say `text`, and the mirror post each piece and report it. Every line has to be an echo.
fn after_trip(text: Content, trip: Trip) -> State {
  var state = hub_with(trip.style.profile())
  say(edit state, text)
  loop {
    order = next_post(edit state) else return state

    // If the text quotes the service's label, its start could be the whole of an unchanged post.
    is_relabeled = trip.is_relabeled and not marks.gist(text).contains("ann:")
    label = if is_relabeled { "ann: " } else { order.piece.label }
    texts = trip.fate.lines(label, order.piece.body)
    ids = List.filled_by(texts.size, index => "{order.number}.{index}")
    given: answers.GivenIds = if trip.gives_id { :first(ids[0]) } else { :no_id }
    for index, id in ids {
      if index == trip.done_after { answers.confirm(edit state, mirror, order.number, given) }
      line = Line { id, speaker: order.poster, text: texts[index] }
      expect inbound.hear(edit state, mirror, line) == :echo
    }

    answers.confirm(edit state, mirror, order.number, given)
  }
}

// Once the echo has returned, a person who has the poster's name is heard.
fn expect_only_echo_stopped(text: Content, trip: Trip) {
  var state = after_trip(text, trip)
  expect state.last_message == 1

  speaker = trip.style.poster()
  words = marks.gist(text)

  // In these cases some words may be yet to come, and a person can't be told from those
  // (README.md).
  is_changed = trip.is_relabeled or trip.fate is not :whole
  may_go_on = trip.fate is :shortened(_, _) or (is_changed and words.contains("<ann>"))
  if not (may_go_on and words.contains("thanks")) {
    thanks = Line { id: "thanks", speaker, text: "thanks, ann!" }
    expect inbound.hear(edit state, mirror, thanks) == :relayed
  }

  if not may_go_on and words.char_list().any(marks.is_alphanumeric) {
    repeat = Line { id: "repeat", speaker, text: trip.style.label_of_ann() + text }
    expect inbound.hear(edit state, mirror, repeat) == :relayed
  }
}

test "the echo of any text is stopped, before its order is answered or after" (
  text: Content,
  trip: Trip,
) {
  expect_only_echo_stopped(text.first_bytes(400), trip)
}

// These are what the hub drops from a text, or looks for in one.
table Scrap | text: Str {
  letter    | "a"
  han       | "好"
  space     | " "
  line_end  | "\n"
  invisible | "\u{200b}"
  accent    | "\u{30d}"
  dots      | "…"
  tag       | "(1/2)"
  label     | "<ann> "
  broken    | "\u{fffd}"
}

test "the echo of a text that's made of blanks, marks and labels is stopped" (
  scraps: List<Scrap>,
  trip: Trip,
) {
  expect_only_echo_stopped(scraps.map(scrap => scrap.text).join(""), trip)
}

test "a post with nothing to read is still awaited after its order is answered" {
  trip = Trip {
    style: each(Style.all),
    gives_id: each(false, true),
    done_after: each(0, 1),
    is_relabeled: each(false, true),
  }

  expect_only_echo_stopped(each(" ", "\n", "\u{200b}", "a" + " ".repeat(80)), trip)
}

test "a post's blank start or end may return as a line of its own, or be cut off" {
  fate = each(Fate.split(1, false), Fate.split(1, true), Fate.shortened(1, true))
  trip = Trip { style: each(Style.all), fate, is_relabeled: each(false, true) }
  expect_only_echo_stopped(each("a ", "a\u{30d}", " a", "a\n\nb"), trip)
}

test "a text that quotes its own label is stopped to its last line" {
  trip = Trip { style: :bot, fate: :split(8, true) }
  expect_only_echo_stopped("\u{200b}<ann> \u{30d}aaaaaaa\u{200b}<ann> ", trip)
}

test "the spaces at the ends of a long message's pieces aren't all awaited" {
  (fate, awaited) = each((Fate.whole, 0), (Fate.split(1, true), 1))
  state = after_trip("word ".repeat(100), Trip { style: each(Style.all), fate })
  expect state.awaited.size() == awaited
}

test "a short line isn't taken for the blank end of an earlier piece" {
  trip = Trip { style: :bot, fate: :split(1, true), is_relabeled: true }
  expect after_trip("a".repeat(30) + "\n(1/2)", trip).awaited.get((mirror, 2)) is none
}

// ## A person under the poster's name

// The lines that the hub has relayed from the mirror, by their ids and texts.
fn State.heard_from_mirror(self) -> List<(Id, Content)> {
  @links.all().under(mirror).to_list().filter_map(((key, link)) => {
    if link.role is :original { (key.1, @message(link.place.message).text) } else { none }
  })
}

test "an id in `done` tells the echo from a person's lines, however late it comes" (
  post: Letters,
  before: List<Letters>,
  after: List<Letters>,
  size: Chars,
  done_after: u8,
) {
  var state = hub_with(Style.puppet.profile())
  _ = say_and_order(edit state, spell(post))

  echo = numbered("echo", Fate.split(size, false).lines("", spell(post)))
  early = numbered("early", before.first_items(3).map(spell))

  // A blank line that follows the echo could be the end of it (NOTES.md).
  late = numbered("late", after.first_items(3).map(spell).filter(text => not text.is_blank()))
  lines = early + echo + late
  for index, line in lines {
    if index == done_after % 12 { answers.confirm(edit state, mirror, 1, :first(echo[0].id)) }
    _ = inbound.hear(edit state, mirror, line)
  }

  answers.confirm(edit state, mirror, 1, :first(echo[0].id))
  expect state.heard_from_mirror() == (early + late).map(line => (copy line.id, line.text))
  expect state.ids_at(mirror, Place { message: 1, piece: 0 }) == echo.map(line => line.id)
}

test "however an order is answered, each line that wasn't its echo is heard, as last edited" (
  post: Letters,
  count: Chars,
  edits: List<u8>,
  answer: Answer,
) {
  var state = hub_with(Style.puppet.profile())
  text = spell(post) + "!"
  _ = say_and_order(edit state, text)

  var lines = numbered("line", List.filled(count, text))
  for line in lines { expect inbound.hear(edit state, mirror, line) == :echo }
  for at, which in edits.first_items(8) {
    edit line = lines[which % count]
    line.text = "edit {at}"
    expect inbound.hear_edit(edit state, mirror, Edit { id: line.id, text: line.text }) == :echo
  }

  ids = lines.map(line => line.id)
  _ = turn.take_turn(edit state, mirror.bridge, answer.request(1, ids), Moment.epoch())
  own: List<Id> = if answer is :done { [ids[0]] } else { answer.ids(ids) }
  hers = lines.filter(line => not own.has(line.id))
  expect state.messages.all().values()[1..].map(it => it.text) == hers.map(line => line.text)
}

// ## Services that count bytes

// In what the hub compares, these come to one character, several or none.
table Glyph  | text: Str {
  letter     | "a"
  han        | "好"
  hangul     | "한"
  dots       | "…"
  space      | " "
  wide_space | "\u{3000}"
  heart      | "❤\u{fe0f}"
  family     | "👨\u{200d}👧"
}

type Glyphs = List<Glyph> where 1 <= it.size <= 30
type Bytes = Size where 4 <= it <= 40

fn written(glyphs: [Glyph]) -> Text { glyphs.map(glyph => glyph.text).join("") }

// Has the mirror post `text`, which has to fit in one piece, and report it as `lines`.
fn expect_stopped(style: Style, text: Content, lines: [Text]) {
  var state = hub_with(style.profile())
  say_and_post(edit state, text)
  expect_echoes(edit state, style.poster(), numbered("echo", lines))
}

test "an echo is stopped at whichever bytes it's split" (
  glyphs: Glyphs,
  size: Bytes,
  style: Style,
) {
  text = written(glyphs).first_bytes(34)
  lines = text.bytes.chunks(size).map(part => style.label_of_ann() + part.utf8_lossy())
  expect_stopped(style, text, lines)
}

// ## Services that take a line at a time

// Such a service has no blank lines, and drops the blanks around the others.
fn trimmed(lines: [Text]) -> List<Text> {
  lines.map(line => copy unicode.trim(line)).filter(line => marks.gist(line) != "")
}

test "an echo is stopped if each of its lines is shortened or split by itself" (
  lines: List<(Letters, Fate)>,
  style: Style,
) {
  text = lines.first_items(4).map(((letters, _)) => spell(letters)).join("\n")
  shown = lines.first_items(4).flat_map(((letters, fate)) => {
    trimmed([spell(letters)]).flat_map(line => fate.lines(style.label_of_ann(), line))
  })

  expect_stopped(style, text, shown)
}

// ## Services that number the parts

type Spot = before_label | after_label | at_end

test "a split echo is stopped wherever its parts are numbered" (
  glyphs: Glyphs,
  size: Chars,
  spot: Spot,
  is_square: Bool,
  style: Style,
) {
  text = written(glyphs).first_bytes(34)
  parts = trimmed(Fate.split(size, false).lines("", text))
  if parts.size < 2 { return }

  label = style.label_of_ann()
  lines = List.filled_by(parts.size, at => {
    count = "{at + 1}/{parts.size}"
    number = if is_square { "[{count}]" } else { "({count})" }
    match spot {
      :before_label => "{number} {label}{parts[at]}"
      :after_label => "{label}{number} {parts[at]}"
      :at_end => "{label}{parts[at]} {number}"
    }
  })

  expect_stopped(style, text, lines)
}

// ## Services with labels of their own

table Opening | text: Str {
  nothing     | ""
  star        | "* "
  bracket     | "<"
  service     | "[slack] "
}

table Closing | text: Str {
  space       | " "
  line_end    | "\n"
  colon       | "："
  bracket     | "> "
  service     | "@slack "
  verb        | " says: "
}

test "an echo is stopped under any label that sets the author's name apart from the text" (
  glyphs: Glyphs,
  opening: Opening,
  closing: Closing,
  fate: Fate,
  style: Style,
) {
  text = trimmed([written(glyphs).first_bytes(34)]).first() else return
  expect_stopped(style, text, fate.lines("{opening.text}ann{closing.text}", text))
}

// ## Echoes in any order

// One name is part of another.
type Person = ann | joann | bob

data Remark { mention: Person?, words: Letters, turn: u8 }

test "in whatever order three people's posts return, each gets its own id" (
  remarks: [Remark; 3],
  opening: Opening,
  closing: Closing,
) {
  var state = hub_with(Style.bot.profile()), echoes = List<(u8, Line)>()
  for at, remark in remarks {
    speaker = Person.all[at].name
    text = "{remark.mention.map(person => "{person.name}: ") else ""}{spell(remark.words)}!"
    say_and_post(edit state, text, speaker)

    label = "{opening.text}{speaker}{closing.text}"
    echoes.push((remark.turn, Line { id: speaker, speaker: "bot", text: label + text }))
  }

  for (_, line) in echoes.sorted_by(echo => echo.0) {
    expect inbound.hear(edit state, mirror, line) == :echo
  }

  for at, person in Person.all {
    expect state.ids_at(mirror, Place { message: at + 1, piece: 0 }) == [person.name]
  }
}

// ## Several people's posts

// Many labels look like a service's marks, such as [clipped].
table Frame | label: Str {
  declared  | `<{name}> `
  square    | `[{name}] `
  round     | `({name}) `
  wide      | `【{name}】`
  service   | `<{name}@slack> `
  colon     | `{name}: `
}

test "a line with no label goes on from its own post, and not from someone else's shortened one" {
  var state = hub_with(Style.bot.profile())
  for (speaker, text) in [("ann", "開會好嗎"), ("bob", "大家\n好")] {
    say_and_post(edit state, text, speaker)
  }

  for id in ["<ann> 開會…", "<bob> 大家", "好"] {
    expect inbound.hear(edit state, mirror, Line { id, speaker: "bot", text: id }) == :echo
  }

  expect state.ids_at(mirror, Place { message: 1, piece: 0 }) == ["<ann> 開會…"]
}

test "whatever is cut from one person's post, another's keeps its own ids" (
  posts: [(Letters, Fate); 3],
  frame: Frame,
  is_reversed: Bool,
) {
  var state = hub_with(Style.bot.profile()), shown = List<List<Id>>()
  for at, (letters, fate) in posts {
    speaker = Person.all[if is_reversed { 2 - at } else { at }].name
    text = spell(letters).replace(" ", "c")
    say_and_post(edit state, text, speaker)

    lines = numbered(speaker, fate.lines(frame.label.replace(`{name}`, speaker), text))
    expect_echoes(edit state, "bot", lines)
    shown.push(lines.map(line => line.id))
  }

  for at, ids in shown {
    expect state.ids_at(mirror, Place { message: at + 1, piece: 0 }) == ids
  }
}

// ## Quotes

// Has ann say `question`, and someone answer it. Returns the mirror's order for the answer.
fn order_answer(
  edit state: State,
  question: Content,
  answer: Content,
  speaker: Speaker,
  is_echoed: Bool,
) -> PostOrder {
  order = say_and_order(edit state, question)
  answers.confirm(edit state, mirror, order.number)
  if is_echoed {
    expect_echoes(edit state, order.poster, numbered("copy", [order.piece.text()]))
  }

  state.tick(mirror.bridge, Moment.epoch() + 5s)
  state.tick_seat(mirror)
  say_and_order(edit state, answer, speaker, reply_to: "1")
}

test "the echo of a post with a quote is stopped, and stands for the reply and not its parent" (
  question: Glyphs,
  answer: Glyphs,
  person: Person,
  style: Style,
  frame: Frame?,
  fate: Fate,
  is_question_echoed: Bool,
) {
  var state = hub_with(style.profile(400))
  PostOrder { piece, poster, .. } = order_answer(
    edit state,
    written(question) + "?",
    written(answer),
    person.name,
    is_question_echoed,
  )
  expect piece.quote.starts_with("(re ann: ")
  answers.confirm(edit state, mirror, 2)

  label = frame?.label.replace(`{name}`, person.name) else piece.label
  lines = numbered("echo", fate.lines(label, piece.quote + piece.body))
  expect_echoes(edit state, poster, lines)

  // If the quote is split, a line of it may be just what the parent's lost echo would begin with.
  ids = state.ids_at(mirror, Place { message: 2, piece: 0 })
  expect ids.first() == lines[0].id
  if is_question_echoed { expect ids == lines.map(echo => echo.id) }
}

test "a person who says a reply's words without its quote is heard, and so is one who repeats it" {
  var state = hub_with(Style.puppet.profile(400))
  piece = order_answer(edit state, "tea?", " ok", "bob", true).piece
  answers.confirm(edit state, mirror, 2)
  texts: List<Text> = [" ok", "ask (bob)", piece.text(), piece.text()]
  verdicts = numbered("line", texts)
    .map(line => inbound.hear(edit state, mirror, Line { ..line, speaker: "bob" }))
  expect verdicts == [:relayed, :relayed, :echo, :relayed]
}

// ## One person's posts that begin alike

// Has the mirror post each of ann's texts, and only then report each post's lines in turn. Those
// have to end up as that post's ids.
fn expect_own_ids(style: Style, texts: [Text], echoes: [List<Text>]) {
  var state = hub_with(style.profile(400)), ids = List<List<Id>>()
  for text in texts { say_and_post(edit state, text) }
  for at, shown in echoes {
    lines = numbered("post {at}", shown.map(text => style.label_of_ann() + text))
    expect_echoes(edit state, style.poster(), lines)
    ids.push(lines.map(line => line.id))
  }

  expect List.filled_by(ids.size, at => state.ids_at(mirror, Place { message: at + 1, piece: 0 }))
    == ids
}

type Syllable = a | b | ab
type Phrase = List<Syllable> where 1 <= it.size <= 3

test "a post that returns unchanged has its own id, whichever older ones never return" (
  posts: [(Phrase, Bool); 5],
  style: Style,
) {
  texts = posts.map(
    ((words, is_lost)) => words.map(word => word.name).join(" ") + if is_lost { " Q&A" } else { "" }
  )
  expect_own_ids(style, texts, texts.map(text => if text.has('&') {
    List<Text>()
  } else {
    [copy text]
  }))
}

test "posts that return in order, a line at a time, each have their own ids" (
  posts: [Phrase; 4],
  has_blank_lines: Bool,
  style: Style,
) {
  texts = posts.map(
    words => words.map(word => word.name).join(if has_blank_lines { "\n\n" } else { "\n" })
  )
  expect_own_ids(style, texts, texts.map(text => text.lines().map(line => copy line)))
}

test "the lines that an older post gets back are counted in order, from its start" {
  texts: List<Text> = [each("ab\na\nab", "a\n\nb\n\nab"), "a", "ab", "b"]
  expect_own_ids(:bot, texts, texts.map(text => text.lines().map(line => copy line)))
}

table Mark | text: Str {
  nothing  | ""
  dots     | "…"
  square   | " [clipped]"
  round    | "... (1/2)"
}

test "a text that's said again has its own id each time, however it starts and is shortened" (
  start: Glyph?,
  cuts: [(Chars, Mark); 3],
  style: Style,
) {
  text = "{start?.text else ""}請:(今晚)七點開會，記得帶筆電"
  echoes: List<List<Text>> =
    cuts.map(((size, mark)) => [Fate.shortened(max(size, 2), false).lines("", text)[0] + mark.text])
  expect_own_ids(style, List.filled(3, text), echoes)
}

// ## What a post may take

type Scraps = List<Scrap> where it.size <= 6

fn join(scraps: [Scrap]) -> Text { scraps.map(scrap => scrap.text).join("") }

test "once a post is answered and has returned unchanged, it takes nobody's line" (
  post: Scraps,
  said: Scraps,
  style: Style,
  gives_id: Bool,
  done_after: u8,
) {
  if post.is_empty() { return }
  var state = hub_with(style.profile(400))
  order = say_and_order(edit state, join(post))

  given: answers.GivenIds = if gives_id { :first("copy") } else { :no_id }
  lines = [
    Line { id: "copy", speaker: style.poster(), text: order.piece.text() },
    Line { id: "hers", speaker: style.poster(), text: join(said) },
  ]

  for at, line in lines {
    if at == done_after % 3 { answers.confirm(edit state, mirror, 1, given) }
    _ = inbound.hear(edit state, mirror, line)
  }

  answers.confirm(edit state, mirror, 1, given)
  expect state.heard_from_mirror() == [("hers", join(said))]
}

// None of these has a word of the post below.
table Chatter | text: Str {
  nothing     | ""
  at          | "@"
  thanks      | "thanks "
  han         | "謝"
  ask         | "?"
  cheer       | "!"
  smile       | " :)"
}

test "a line that only mentions the author is heard, however long the label is" (
  before: [Chatter; 2],
  after: [Chatter; 2],
  fate: Fate?,
  ending: Glyph,
) {
  text = "{before.map(it => it.text).join("")}ann{after.map(it => it.text).join("")}"
  for padding in 0..20 {
    label = "{"~".repeat(padding)}<\{name}> "
    var state = hub_with(Profile { ..Style.bot.profile(400), label })
    piece = say_and_order(edit state, "slides{ending.text}").piece
    answers.confirm(edit state, mirror, 1)
    expect_echoes(edit state, "bot", numbered("echo", fate?.lines(piece.label, piece.body) else []))
    expect inbound.hear(edit state, mirror, Line { id: "hers", speaker: "bot", text }) == :relayed
  }
}

// ## Names that are part of a tag

table Tag | text: Str {
  square  | "[matrix]"
  round   | "(general)"
  angle   | "<g0v-banana>"
  wide    | "【小明的群組】"
}

type Home = in_label | in_bare_label | in_speaker | after_speaker

test "an echo is stopped under a service's tag, whichever part of that the author's name is" (
  tag: Tag,
  first: u8,
  count: Chars,
  closing: Closing,
  home: Home,
) {
  letters = tag.text.char_list().map(c => "{c}")
  name: Speaker =
    letters[1..letters.size - 1][first % (letters.size - 2)..].first_items(count).join("")
  var state = hub_with(Style.puppet.profile())
  say_and_post(edit state, "hello", name)

  var line = Line { id: "copy", speaker: name, text: "hello" }
  match home {
    :in_label => line.text = "{tag.text} {name}{closing.text}hello"
    :in_bare_label =>
      line.text = "#{letters[1..letters.size - 1].join("")} {name}{closing.text}hello"
    :in_speaker => line.speaker = "{tag.text} {name}"
    :after_speaker => line.speaker = "{name} {tag.text}"
  }

  expect inbound.hear(edit state, mirror, line) == :echo
}
