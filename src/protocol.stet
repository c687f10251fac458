// The lines that bridges and the hub exchange. Each is one JSON object, whose "type" says what it
// is.
import json { Json }
import ./length { Limit, Unit }
import ./profile { Profile, Template }

pub const max_line_size = 1 << 20

// ## From a bridge

pub data Hello {
  token: Text,
  limit: Limit,
  unit: Unit = :bytes,
  label: Template,
  posts_as: Template,
}

pub type Request = hello(Hello)

pub Request is Json { tag = :member("type") }

pub fn Hello.profile(self) -> Profile {
  Profile { limit: @limit, unit: @unit, label: @label, posts_as: @posts_as }
}

// ## From the hub

pub type ErrorCode =
  | bad_request  // The line isn't a request, or isn't allowed at this point.
  | bad_token
  | too_long   // The line is over `max_line_size`.
  | replaced   // The same bridge has connected again.
  | try_later  // The hub is full, or can't save.

pub data Welcome { bridge: Text }
pub data Problem { code: ErrorCode, detail: Text? = none }

pub type Notice = welcome(Welcome) | error(Problem)

pub Notice is Json { tag = :member("type") }

pub fn Notice.line(self) -> Text { "{json.encode(self)}\n" }
