import ./answers
import ./hubs { hub_with, mirror, puppet, say, say_and_order, say_and_post, source }
import ./inbound
import ./message { Edit, Line }
import ./outbound
import ./room { Room }

test "the oldest messages are forgotten, by their count or their size after edits" {
  var state = hub_with(puppet)
  _ = say_and_order(edit state, "one")
  for text in ["two", "three"] { say(edit state, text) }
  _ = inbound.hear_edit(edit state, source, Edit { id: "2", text: "second" })
  trim(edit state, each(Limits { messages: 2 }, Limits { text_size: 11 }))

  expect state.messages.all().keys() == [2, 3]
  expect state.text_size == 11
  expect inbound.hear_edit(edit state, source, Edit { id: "1", text: "first" }) == :unknown
}

test "a forgotten message's order can be answered, its echo is stopped, and nothing is left of it" {
  var state = hub_with(puppet)
  _ = say_and_order(edit state, "one")
  say(edit state, "two")
  trim(edit state, Limits { messages: 1 })
  answers.confirm(edit state, mirror, 1)
  expect inbound.hear(edit state, mirror, Line { id: "i1", speaker: "ann", text: "one" }) == :echo

  outbound.advance(edit state, mirror)
  expect state.orders.get(mirror)?.place.message == 2

  trim(edit state, Limits { messages: 0 })
  expect [state.links.size(), state.posted.size(), state.backlog.size()] == [0, 0, 0]
}

test "an echo is stopped if its message is forgotten after `done` has given its id" {
  var state = hub_with(puppet)
  _ = say_and_order(edit state, "one")
  say(edit state, "two")
  answers.confirm(edit state, mirror, 1, :first("i1"))
  trim(edit state, Limits { messages: 1 })
  line = Line { id: "i1", speaker: "ann", text: each("one", "rewritten") }
  expect inbound.hear(edit state, mirror, line) == :echo
}

test "a reply doesn't point to a forgotten message, though its late echo has left an id" {
  var state = hub_with(puppet)
  say_and_post(edit state, "one")
  say(edit state, "two", "bob", reply_to: "1")

  trim(edit state, Limits { messages: 1 })
  expect inbound.hear(edit state, mirror, Line { id: "i1", speaker: "ann", text: "one" }) == :echo

  outbound.advance(edit state, mirror)
  expect state.orders.get(mirror)?.action is some(:post(_, _, none))
}

// ## Several rooms

const rooms: List<Room> = ["general", "infra", "random"]

test "a quiet room keeps its ids and its posts when a busy one loses a newer message" {
  var state = hub_with(puppet, rooms)
  quiet = Seat { ..mirror, room: "infra" }
  say(edit state, "hi", room: "infra")
  outbound.advance(edit state, quiet)
  answers.confirm(edit state, quiet, 1, :all(["i1"]))
  for _ in 0..2 { say(edit state, "hi", room: "general") }
  trim(edit state, each(Limits { messages: 2 }, Limits { text_size: 4 }))
  expect state.messages.all().keys() == [1, 3]

  change = Edit { id: "1", text: "bye" }
  expect inbound.hear_edit(edit state, Seat { ..source, room: "infra" }, change) == :relayed
  outbound.advance(edit state, quiet)
  expect state.orders.get(quiet)?.action is some(:replace(_, ids)) and ids == ["i1"]
  expect state.posted.has((quiet, 1, 0))
}

// A message in the slow model. With so few sizes, there are many ties.
data Kept { number: MessageNumber, room: Room, size: Int }
type Small = Size where it <= 4
type Step = say(room: u8, size: Small) | revise(which: u8, size: Small)

// Forgets the oldest message whose room weighs as much as any does.
fn forget_plainly(edit kept: List<Kept>, weigh: fn(Kept) -> Int) {
  weights = kept.map(one => kept.filter(other => other.room == one.room).sum(other => weigh(other)))
  _ = kept.remove(weights.find_where(weight => weight == weights.max()) else panic("there's one"))
}

test "the fullest room's oldest message goes, by count and then by size, and in a tie the older" (
  steps: List<Step>,
  count: u8,
  size: u8,
) {
  limits = Limits { messages: count % 8, text_size: size % 20 }
  var state = hub_with(puppet, rooms), kept = List<Kept>()
  for step in steps {
    match step {
      :say(which, length) => {
        room = rooms[which % 3]
        say(edit state, "a".repeat(length), room: room)
        kept.push(Kept { number: state.last_message, room, size: length })
      }
      :revise(which, length) => if not kept.is_empty() {
        edit one = kept[which % kept.size]
        one.size = length
        change = Edit { id: "{one.number}", text: "a".repeat(length) }
        expect inbound.hear_edit(edit state, Seat { ..source, room: one.room }, change) != :unknown
      }
    }

    trim(edit state, limits)
    while kept.size > limits.messages { forget_plainly(edit kept, _ => 1) }
    while kept.sum(one => one.size) > limits.text_size {
      forget_plainly(edit kept, one => one.size)
    }

    expect state.messages.all().keys() == kept.map(one => one.number)
  }
}

test "a busy room doesn't push out a quiet one at 50,000 messages" {
  set_time_limit(120s)
  var state = hub_with(puppet, rooms)
  say(edit state, "q1", room: "infra")
  for n in 1..=50_000 { say(edit state, "g{n}", room: "general") }
  trim(edit state)

  for (room, first) in [("infra", "q1"), ("general", "g2")] {
    seat = Seat { ..mirror, room }
    outbound.advance(edit state, seat)
    expect state.orders.get(seat)?.action.piece()?.body == first
  }

  for (room, id, verdict) in [("general", "2", inbound.Verdict.unknown), ("infra", "1", :relayed)] {
    change = Edit { id, text: "changed" }
    expect inbound.hear_edit(edit state, Seat { ..source, room }, change) == verdict
  }
}
