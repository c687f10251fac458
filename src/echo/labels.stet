// Decides how much of a line's start may be a label.
part of echo

// How many bytes a service may add to a label.
const max_label_growth = 64

// A template and two names have at most 256 bytes each.
const max_label_size = 3 * 256 + max_label_growth

// Returns each length that the line's label could have, with the familiar ones first and then from
// the shortest. Any short start that has the author's name could be one, if it ends with
// punctuation, as "[irc] ann:" does, or at the first space after the name.
fn Expectation.label_sizes(self, text: Str, spaces: [Size]) -> List<Size> {
  claim result.get(0) == 0
  claim if text.starts_with(@post.label) and @post.label != "" { result.get(1) == @post.label.size }
  claim every size in result { size <= text.size }

  var sizes: List<Size> = [0]
  if text.starts_with(@post.label) { sizes.push_unique(@post.label.size) }
  if @progress.first_label is some(known) and text.starts_with(known) {
    sizes.push_unique(known.size)
  }

  head = text.first_bytes(@post.label.size + @post.name.size + max_label_growth)
  var rest = head.cut_text(@post.name).1 else return sizes
  var awaits_space = true, is_after_punctuation = false
  loop {
    size = head.size - rest.size

    // What was found first may have been part of a tag, as in "[matrix] mat".
    if marks.has_word_before(text, size, @post.name, spaces) { awaits_space = true }
    is_at_space = awaits_space and spaces.has(size)
    if is_at_space { awaits_space = false }
    if is_at_space or is_after_punctuation { sizes.push_unique(size) }
    is_after_punctuation = not marks.is_alphanumeric(rest.next_char() else return sizes)
  }
}

fn Expectation.usual_label_size(self) -> Size {
  max(@progress.first_label?.size else 0, @post.label.size)
}

fn Expectation.is_familiar(self, label: Str) -> Bool {
  label == @post.label or label == @progress.first_label
}

fn Expectation.awaits_label(self) -> Bool { @post.needs_label and not @progress.has_had_label }

// A longer label would only find the same run again, or nothing if the post has returned.
fn Expectation.can_skip_longer_labels(self, size: Size, found: [Span]) -> Bool {
  size > @usual_label_size() and (found.size > many_spans or @has_all_words())
}

// "<ann> see you [clipped]" could pass for a label, but not if the post begins with those words.
fn Expectation.hides_first_words(self, label: Str, found: [Span]) -> Bool {
  not @is_familiar(label)
    and found.any(span => span.start == 0 and 0 < span.end <= label.size - span.label.size)
}

// A text may quote its own label, and then a line can be read in two ways. To count the label as
// text could leave too little for the last line, so that reading only says where the next may
// begin.
fn Expectation.prefer_own_label(self, take spans: List<Span>) -> List<Span> {
  claim result.size == (old spans).size
  claim every i, span in result { span.size() <= (old spans)[i].size() }

  own = spans.first_where(span => @has_own_label(span))?.label else return spans
  spans.map(span => {
    Span { ..span, start: if span.label == own { span.start } else { span.end }, label: own }
  })
}

// Within a quote, the service's label counts too. If ann answers herself, the hub has put "ann:"
// there.
fn Expectation.has_own_label(self, span: Span) -> Bool {
  span.label != ""
    and (span.label == @post.label
      or (span.start < @post.quote_size and span.label == @progress.first_label))
}

// A blank line of the post returns as just its label. But "thanks, ann!" looks like a label too, so
// an unfamiliar one is only believed where the echo may begin with a blank line.
fn Expectation.could_be_blank_line(self, label: Str) -> Bool {
  if label == "" { return true }
  if label.size == @post.label.size and marks.differ_only_in_brackets(label, @post.label) {
    return true
  }

  if @progress.first_label is some(known) { return label == known }
  (@post.starts_blank or @post.body == "") and marks.is_bare_label(label, @post.name)
}
