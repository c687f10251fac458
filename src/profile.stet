// What a bridge declares about its chat service, and how a message is worded for it.
import unicode
import ./length { Limit, Unit, fitting_size, length, measure }
import ./split

pub const name_field = `{name}`
pub const bridge_field = `{bridge}`

// However small the limit is, a label has this capacity for its fields.
const min_field_capacity = 8

pub type Template = Text
  where it.size <= 256 and it.count(name_field) <= 1 and it.count(bridge_field) <= 1

pub data Profile {
  limit: Limit,  // The longest message that the service takes, including its label.
  unit: Unit,
  label: Template,          // What goes before a relayed text.
  posts_as: Template,       // The name that the service shows as the author of the bridge's posts.
  is_shared: Bool = false,  // Whether a person also speaks under that name.
  can_edit: Bool = true,    // Whether the bridge can edit and delete its posts.
  quotes_replies: Bool = false,
}

// Who said something, and on which bridge.
pub data Author { name: Text, bridge: Text }

// A label takes at most half of the limit, so its fields share what its other text leaves of that.
fn Profile.field_capacity(self) -> Int {
  @limit / 2 - measure(fill(@label, Author { name: "", bridge: "" }), @unit)
}

pub fn Profile.label_fits(self) -> Bool { @field_capacity() >= min_field_capacity }

// Returns the author as a label shows them, which is shortened if the names are too long.
pub fn Profile.shown(self, author: Author) -> Author {
  require @label_fits()

  capacity = @field_capacity()
  bridge = if @label.contains(bridge_field) {
    shorten(author.bridge, capacity / 2, @unit)
  } else {
    ""
  }

  Author { name: shorten(author.name, capacity - measure(bridge, @unit), @unit), bridge }
}

pub fn Profile.label_for(self, author: Author) -> Text { fill(@label, @shown(author)) }

pub fn Profile.poster_for(self, author: Author) -> Text { fill(@posts_as, author) }

// Whether only the bridge speaks under this name. That's never so of a name that's filled in for
// each speaker, since a person could have the same one.
pub fn Profile.owns(self, speaker: Str) -> Bool {
  not @is_shared and speaker == @posts_as and not speaker.contains(name_field)
}

// One post's worth of a message. Only a reply's first piece may have a quote.
pub data Piece { label: Text, quote: Text = "", body: Text }

pub fn Piece.text(self) -> Text { @label + @quote + @body }

// Returns the piece of `text` that begins at byte `offset`, and moves `offset` to the next one. It
// has the quote if that fits.
pub fn Profile.next_piece(
  self,
  author: Author,
  text: Str,
  edit offset: Size,
  offered_quote: Str = "",
) -> Piece {
  require offset < text.size and text.is_boundary(offset)
  claim old offset < offset <= text.size and text.is_boundary(offset)
  claim text.bytes[..old offset] + result.body.bytes == text.bytes[..offset]
  claim length(result.text(), @unit) <= @limit
  claim if result.quote != "" {
    result.quote == offered_quote
      and 2 * length(result.label.bytes + result.quote.bytes, @unit) <= @limit
  }

  label = @label_for(author)
  is_quoted =
    offered_quote != "" and @quote_fits(label, measure(offered_quote, @unit), text[offset..])
  quote = if is_quoted { offered_quote } else { "" }
  capacity = @limit - measure(label, @unit) - measure(quote, @unit)
  Piece { label, quote, body: split.next_piece(text, edit offset, capacity, @unit) }
}

// Whether `body` is the first piece of `text`, if that follows a quote of this length.
pub fn Profile.is_first_piece(
  self,
  author: Author,
  text: Str,
  body: Str,
  quote_length: Size,
) -> Bool {
  claim if result { text.starts_with(body) and text.is_boundary(body.size) }

  label = @label_for(author)
  if text == "" or not @quote_fits(label, quote_length, text) { return false }
  var offset: Size = 0
  split.next_piece(text, edit offset, @limit - measure(label, @unit) - quote_length, @unit) == body
}

// A quote shares the label's half of the limit, and is never the reason that an emoji is parted.
fn Profile.quote_fits(self, label: Str, quote_length: Size, text: Str) -> Bool {
  label_length = measure(label, @unit)
  capacity = @limit - label_length
  first = measure(unicode.first_graphemes(text, 1), @unit)
  label_length + quote_length <= @limit / 2 and not (capacity - quote_length < first <= capacity)
}

// A name that contains a field isn't filled in again.
fn fill(template: Str, author: Author) -> Text {
  template.split_text(name_field)
    .map(part => part.replace(bridge_field, author.bridge))
    .join(author.name)
}

fn shorten(text: Str, capacity: Size, unit: Unit) -> Str {
  most = fitting_size(text, capacity, unit)
  whole = unicode.grapheme_start(text, most)
  text[..if whole > 0 { whole } else { most }]
}
