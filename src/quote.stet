// Words the quote that shows what a reply answers, for a service that has no replies.
import unicode

// As a reader counts them, so that an emoji is one.
const max_characters = 20

// Returns what goes between a reply's label and its text. A blank parent can't be quoted.
pub fn quote_of(speaker: Str, text: Str) -> Text? {
  words = unicode.words(text).join(" ")
  if words == "" { return none }
  start = unicode.first_graphemes(words, max_characters)
  "(re {speaker}: {start}{if start.size < words.size { "…" } else { "" }}) "
}
