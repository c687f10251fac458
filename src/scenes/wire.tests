// Writes out the protocol's lines, as a bridge sends them or expects them.
import json

pub fn token(bridge: Str) -> Text { "{bridge}-0123456789abcdef" }

// Adds a room to any line.
pub fn at(room: Str, line: Str) -> Text { with_field(line, "room", room) }

fn with_field(line: Str, name: Str, value: Str?) -> Text {
  text = value else return line
  line.trim_suffix("}") + ",{json.quote(name)}:{json.quote(text)}}"
}

// ## From a bridge

// `more` is any other fields, each with a comma before it.
pub fn hello(
  bridge: Str,
  limit: Int = 400,
  more: Str = "",
  label: Str = `<{name}> `,
  posts_as: Str = "bot",
) -> Text {
  fields = json.object()
    .put("type", "hello")
    .put("token", token(bridge))
    .put("label", label)
    .put("posts_as", posts_as)
    .put("limit", limit)
  fields.finish().trim_suffix("}") + more + "}"
}

// Its posts have no label, and appear under their authors' own names.
pub fn discord_hello(more: Str = "") -> Text {
  hello("discord", more: more, label: "", posts_as: `{name}`)
}

// With this, a person may speak as "bot" too, so the hub has to tell an echo by its text or its id.
pub const shared_name = `,"name_is_shared":true`

pub const quoting = `,"quote_replies":true`
pub const both_rooms = `,"rooms":["general","infra"]`

pub fn listing(rooms: [Text]) -> Text { `,"rooms":` + json.encode(rooms) }

pub fn message(id: Str, speaker: Str, text: Str, reply_to: Str? = none) -> Text {
  fields =
    json.object().put("type", "message").put("id", id).put("speaker", speaker).put("text", text)
  with_field(fields.finish(), "reply_to", reply_to)
}

pub fn edit_to(id: Str, text: Str) -> Text {
  json.object().put("type", "edit").put("id", id).put("text", text).finish()
}

pub fn done(order: Int, id: Str? = none) -> Text {
  with_field(json.object().put("type", "done").put("order", order).finish(), "id", id)
}

pub fn done_with(order: Int, ids: [Text]) -> Text {
  json.object().put("type", "done").put("order", order).put("ids", ids).finish()
}

pub fn failed(order: Int) -> Text {
  json.object().put("type", "failed").put("order", order).finish()
}

// ## From the hub

pub fn welcome(bridge: Str) -> Text {
  json.object().put("type", "welcome").put("bridge", bridge).finish()
}

pub fn problem(code: Str) -> Text {
  json.object().put("type", "error").put("code", code).finish()
}

pub fn heard(id: Str, verdict: Str) -> Text {
  json.object().put("type", "heard").put("id", id).put("verdict", verdict).finish()
}

pub fn post(order: Int, text: Str, reply_to: Str? = none, post_as: Str = "bot") -> Text {
  fields =
    json.object().put("type", "post").put("order", order).put("post_as", post_as).put("text", text)
  with_field(fields.finish(), "reply_to", reply_to)
}

pub fn edit_order(order: Int, ids: [Text], text: Str) -> Text {
  json.object().put("type", "edit").put("order", order).put("ids", ids).put("text", text).finish()
}

pub fn delete_order(order: Int, ids: [Text]) -> Text {
  json.object().put("type", "delete").put("order", order).put("ids", ids).finish()
}
