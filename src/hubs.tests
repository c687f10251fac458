// A hub with two bridges, for the tests that call its rules directly. People speak on the source,
// and the mirror posts what they say.
import ./answers
import ./inbound
import ./message { Content, Id, Line, Speaker }
import ./outbound
import ./profile { Piece, Profile }
import ./room { Room, Rooms, Seat, main_room }
import ./state { State }
import ./turn

pub const source = Seat.in_main("source")
pub const mirror = Seat.in_main("mirror")

// A person may also speak as "bot".
pub const bot = Profile {
  limit: 400,
  unit: :bytes,
  label: `<{name}> `,
  posts_as: "bot",
  is_shared: true,
}

// Posts have no label, and appear under their authors' own names.
pub const puppet = Profile { limit: 400, unit: :bytes, label: "", posts_as: `{name}` }

pub fn hub_with(profile: Profile, rooms: Rooms? = none) -> State {
  var state = State {}
  for seat in [source, mirror] {
    _ = turn.greet(edit state, seat.bridge, profile, Moment.epoch(), rooms)
  }

  state
}

// Has someone say a message on the source. Its id there is its number, from "1" on.
pub fn say(
  edit state: State,
  text: Content,
  speaker: Speaker = "ann",
  reply_to: Id? = none,
  room: Room = main_room,
) {
  line = Line { id: "{state.last_message + 1}", speaker, text, reply_to }
  expect inbound.hear(edit state, Seat { ..source, room }, line) == :relayed
}

// What the mirror has been ordered to post.
pub data PostOrder { number: Int, piece: Piece, poster: Text }

// Gives the mirror its next order, if there's one. That has to be a post.
pub fn next_post(edit state: State) -> PostOrder? {
  outbound.advance(edit state, mirror)
  order = try state.orders.get(mirror)
  :post(piece, poster, _) = order.action else panic("the order isn't a post")
  PostOrder { number: order.number, piece, poster }
}

// Has someone say a message, and returns the mirror's order for it, which is left unanswered.
pub fn say_and_order(
  edit state: State,
  text: Content,
  speaker: Speaker = "ann",
  reply_to: Id? = none,
) -> PostOrder {
  say(edit state, text, speaker, reply_to)
  next_post(edit state) else panic("no post is ordered")
}

// Answers each of the mirror's orders with a plain `done`, and returns the texts that it posted.
pub fn post_all(edit state: State) -> List<Text> {
  var posted = List<Text>()
  while next_post(edit state) is some(order) {
    posted.push(order.piece.text())
    answers.confirm(edit state, mirror, order.number)
  }

  posted
}

pub fn say_and_post(edit state: State, text: Content, speaker: Speaker = "ann") {
  say(edit state, text, speaker)
  _ = post_all(edit state)
}
