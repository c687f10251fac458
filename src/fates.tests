// What a chat service may do to a post, for the tests that play one.

pub type Chars = Size where 1 <= it <= 12

pub type Fate =
  | whole
  | shortened(keeps: Chars, has_mark: Bool)
  | split(each: Chars, repeats_label: Bool)

// Returns the lines that the service shows.
pub fn Fate.lines(self, label: Str, body: Str) -> List<Text> {
  match self {
    :whole => [label + body]
    :shortened(size, has_mark) => {
      kept = parts(body, size)[0]
      ["{label}{kept}{if has_mark and kept != body { "…" } else { "" }}"]
    }
    :split(size, repeats_label) => {
      var lines = List<Text>()
      for index, part in parts(body, size) {
        lines.push(if index == 0 or repeats_label { label + part } else { part })
      }

      lines
    }
  }
}

// Returns the end of a post that the service doesn't show.
pub fn Fate.left_out(self, body: Str) -> Text {
  if self is :shortened(size, _) { body[parts(body, size)[0].size..] } else { "" }
}

fn parts(text: Str, size: Chars) -> List<Text> {
  text.char_list().chunks(size).map(chars => chars.map(c => "{c}").join(""))
}
