// Follows one message from its orders, through their answers, to its echoes.
import ./inbound
import ./message { Content, Speaker }
import ./outbound
import ./profile { Profile }

// A person may speak under each of these names, so only its text or its id can stop an echo.
table Style | label: Str  | posts_as: Str {
  bot       | `<{name}> ` | "bot"
  puppet    | ""          | `{name}`
  bare      | ""          | "bot"
}

type Answer = done_first | done_first_with_id | done_last | done_last_with_id

data Trip { style: Style, answer: Answer, is_relabeled: Bool }

fn hub_with(style: Style) -> State {
  var state = State {}
  profile = Profile {
    limit: 40,
    unit: :chars,
    label: style.label,
    posts_as: style.posts_as,
    is_shared: true,
  }

  for name in ["source", "mirror"] { _ = state.greet(name, profile, Moment.epoch()) }
  state
}

// Has ann say `text`, and the mirror post each piece and report it. Every line has to be an echo,
// and its id has to stand for that piece.
fn after_trip(text: Content, trip: Trip) -> State {
  var state = hub_with(trip.style)
  _ = inbound.hear(edit state, "source", Line { id: "said", speaker: "ann", text })
  loop {
    outbound.advance(edit state, "mirror")
    order = state.bridge("mirror").pending else return state
    :post(piece, poster, _) = order.action else panic("nothing was edited")

    label = if trip.is_relabeled { "ann: " } else { piece.label }
    line = Line { id: "{order.number}", speaker: poster, text: label + piece.body }
    given = if trip.answer is :done_first_with_id | :done_last_with_id {
      some(line.id)
    } else {
      none
    }

    if trip.answer is :done_first | :done_first_with_id {
      outbound.confirm(edit state, "mirror", order.number, given)
    }

    expect inbound.hear(edit state, "mirror", line) == :echo
    outbound.confirm(edit state, "mirror", order.number, given)
    expect state.ids_at("mirror", order.place) == [line.id]
  }
}

// Once the echo has returned, a person who has the poster's name is heard, even with its words.
fn expect_only_echo_stopped(text: Content, trip: Trip) {
  var state = after_trip(text, trip)
  expect state.last_message == 1

  speaker: Speaker = if trip.style is :puppet { "ann" } else { "bot" }
  for index, words in ["thanks, ann!", "<ann> {text.first_bytes(100)} again"] {
    line = Line { id: "person-{index}", speaker, text: words }
    expect inbound.hear(edit state, "mirror", line) == :relayed
  }
}

test "the echo of any text is stopped, before its order is answered or after" (
  text: Content,
  trip: Trip,
) {
  expect_only_echo_stopped(text.first_bytes(400), trip)
}

// These are what the hub drops from a text, or looks for in one.
table Scrap | text: Str {
  letter    | "a"
  han       | "好"
  space     | " "
  line_end  | "\n"
  invisible | "\u{200b}"
  accent    | "\u{30d}"
  dots      | "…"
  tag       | "(1/2)"
  label     | "<ann> "
  broken    | "\u{fffd}"
}

test "the echo of a text that's made of blanks, marks and labels is stopped" (
  scraps: List<Scrap>,
  trip: Trip,
) {
  expect_only_echo_stopped(scraps.map(scrap => scrap.text).join(""), trip)
}

test "a post with nothing to read is still awaited after its order is answered" {
  trip = Trip { style: each(Style.all), answer: each(Answer.all), is_relabeled: each(false, true) }
  expect_only_echo_stopped(each(" ", "\n", "\u{200b}", "a" + " ".repeat(80)), trip)
}
