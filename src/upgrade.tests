import ./history { Limits }
import ./hubs { bot }
import ./message { Line, Message }
import ./state { Bridge }

test "older messages count as `main`'s, and can be forgotten" {
  var state = State {}
  state.bridges.put("irc", Bridge { profile: bot, last_active: Moment.epoch() })
  for number in 1..=2 {
    line = Line { id: "{number}", speaker: "ann", text: "hi" }
    state.messages.put(number, Message(Seat.in_main("irc"), line, none, []))
    state.text_size += 2
  }

  expect is_needed(state)
  move_into_main(edit state)
  expect not is_needed(state)

  history.trim(edit state, each(Limits { messages: 1 }, Limits { text_size: 2 }))
  expect state.messages.all().keys() == [2]
}
