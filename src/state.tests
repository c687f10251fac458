import ./hubs { bot }
import ./message { Line }
import ./profile { Author }

test "a change that would give a message to its own bridge, an outsider or another room is refused" {
  var before = State {}
  for name in ["irc", "slack", "tg"] { _ = before.greet(name, bot, Moment.epoch()) }
  line = Line { id: "i1", speaker: "ann", text: "hi" }
  before.messages.insert(1, Message(Seat.in_main("irc"), line, none, ["irc", "slack"]))

  target = Seat { bridge: each("irc", "slack", "tg"), room: each("main", "infra") }
  var after = copy before, tx = saved_state.fake_tx("", Moment.epoch())
  order = Order {
    number: 1,
    place: Place { message: 1, piece: 0 },
    action: :post(Piece { label: "", body: "hi" }, "bot", none),
  }

  after.orders.put(target, order)
  saved_state.run_rules(before, after, edit tx)
  expect (tx.broken_rule is none) == (target == Seat.in_main("slack"))
}
