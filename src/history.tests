import ./inbound
import ./message { Edit, Line }
import ./outbound
import ./profile { Profile }

const irc = Seat.in_main("irc")
const slack = Seat.in_main("slack")

// Slack says each text, under the ids "0", "1" and so on, and irc is ordered to post the first.
fn hub_after(texts: [Str]) -> State {
  var state = State {}
  profile = Profile { limit: 400, unit: :bytes, label: "", posts_as: `{name}` }
  for name in ["irc", "slack"] { _ = state.greet(name, profile, Moment.epoch()) }
  for index, text in texts {
    _ = inbound.hear(edit state, slack, Line { id: "{index}", speaker: "ann", text })
  }

  outbound.advance(edit state, irc)
  state
}

test "the oldest messages are forgotten, by their count or their size after edits" {
  var state = hub_after(["one", "two", "three"])
  _ = inbound.hear_edit(edit state, slack, Edit { id: "1", text: "second" })
  trim(edit state, each(Limits { messages: 2 }, Limits { text_size: 11 }))

  expect state.messages.all().keys() == [2, 3]
  expect state.text_size == 11
  expect inbound.hear_edit(edit state, slack, Edit { id: "0", text: "first" }) == :unknown
}

test "a forgotten message's order can be answered, its echo is stopped, and nothing is left of it" {
  var state = hub_after(["one", "two"])
  trim(edit state, Limits { messages: 1 })
  outbound.confirm(edit state, irc, 1, none)
  expect inbound.hear(edit state, irc, Line { id: "i1", speaker: "ann", text: "one" }) == :echo

  outbound.advance(edit state, irc)
  expect state.orders.get(irc)?.place.message == 2

  trim(edit state, Limits { messages: 0 })
  expect [state.links.size(), state.posted.size(), state.backlog.size()] == [0, 0, 0]
}

test "an echo is stopped if its message is forgotten after `done` has given its id" {
  var state = hub_after(["one", "two"])
  outbound.confirm(edit state, irc, 1, "i1")
  trim(edit state, Limits { messages: 1 })
  line = Line { id: "i1", speaker: "ann", text: each("one", "rewritten") }
  expect inbound.hear(edit state, irc, line) == :echo
}

test "a reply doesn't point to a forgotten message, though its late echo has left an id" {
  var state = hub_after(["one"])
  outbound.confirm(edit state, irc, 1, none)
  _ = inbound.hear(edit state, slack, Line { id: "s", speaker: "bob", text: "two", reply_to: "0" })

  trim(edit state, Limits { messages: 1 })
  expect inbound.hear(edit state, irc, Line { id: "i1", speaker: "ann", text: "one" }) == :echo

  outbound.advance(edit state, irc)
  expect state.orders.get(irc)?.action is some(:post(_, _, none))
}
