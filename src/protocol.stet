// The lines that bridges and the hub exchange. Each is one JSON object, whose "type" says what it
// is.
import format { Flat }
import json { Json }
import ./answers { GivenIds }
import ./inbound { Verdict }
import ./length { Limit, Unit }
import ./message { Edit, Id, Ids, Line }
import ./profile { Profile, Template }
import ./room { Room, Rooms }
import ./state { Order }

// The longest text fits even if every byte of it takes a six-byte escape.
pub const max_line_size = 1 << 20

// ## From a bridge

// With no name to look for, no echo would be recognized.
pub type Poster = Template where not it.is_blank()

pub data Hello {
  token: Text,
  limit: Limit,
  unit: Unit = :bytes,
  label: Template,
  posts_as: Poster,
  name_is_shared: Bool = false,
  can_edit: Bool = true,
  quote_replies: Bool = false,
  rooms: Rooms? = none,
}

// Go writes an empty list as null, and that mustn't put a bridge in `main`.
pub Hello is Json { null_is_none = false }

pub data Said { line: Flat<Line>, room: Room? = none }
pub data Revised { change: Flat<Edit>, room: Room? = none }

pub Said is Json { null_is_none = false }
pub Revised is Json { null_is_none = false }

// A longer list would hold up every room. Saved lists are older than this limit, and may be over
// it.
pub type FewIds = Ids where it.size <= 10_000

pub data Done { order: Int, id: Id? = none, ids: FewIds? = none } where id is none or ids is none
pub data Failed { order: Int }

pub type Request = hello(Hello) | message(Said) | revise(Revised) | done(Done) | failed(Failed)

pub Request is Json {
  tag = :member("type")
  revise as "edit"
}

pub fn Done.given(self) -> GivenIds {
  claim match result {
    :no_id => @id is none and @ids is none
    :first(id) => @id == id and @ids is none
    :all(ids) => @ids == ids
  }

  if @ids is some(all) { :all(all) } else if @id is some(first) { :first(first) } else { :no_id }
}

pub fn Hello.profile(self) -> Profile {
  Profile {
    limit: @limit,
    unit: @unit,
    label: @label,
    posts_as: @posts_as,
    is_shared: @name_is_shared,
    can_edit: @can_edit,
    quotes_replies: @quote_replies,
  }
}

// ## From the hub

pub type ErrorCode =
  | bad_request  // The line isn't a request, or isn't allowed at this point.
  | bad_token
  | too_long   // The line is over `max_line_size`.
  | replaced   // The same bridge has connected again.
  | try_later  // The hub is full, or can't save.

pub data Welcome { bridge: Text }
pub data Problem { code: ErrorCode, detail: Text? = none }

// Only a bridge that gave `rooms` is told the room.
pub data Heard { id: Id, verdict: Verdict, room: Room? }
pub data Post { order: Int, post_as: Text, text: Text, reply_to: Id?, room: Room? }
pub data Replace { order: Int, ids: List<Id>, text: Text, room: Room? }
pub data Delete { order: Int, ids: List<Id>, room: Room? }

pub type Notice =
  | welcome(Welcome)
  | error(Problem)
  | heard(Heard)
  | post(Post)
  | replace(Replace)
  | delete(Delete)

pub Notice is Json {
  tag = :member("type")
  replace as "edit"
}

pub fn Notice.line(self) -> Text { "{json.encode(self)}\n" }

pub fn Notice.of(order: Order, room: Room?) -> Notice {
  match order.action {
    :post(piece, poster, reply_to) =>
      :post(Post { order: order.number, post_as: poster, text: piece.text(), reply_to, room })
    :replace(piece, ids) => :replace(Replace { order: order.number, ids, text: piece.text(), room })
    :delete(ids) => :delete(Delete { order: order.number, ids, room })
  }
}
