// Reads the expectations that older builds saved, which had the post and its progress in one
// record.
part of echo

pub Expectation is store.Row {
  version = 2

  fn upgrade(take old: ExpectationV1) -> Expectation {
    post = PostGist {
      poster: old.poster,
      label: old.label,
      name: old.name,
      needs_label: old.needs_label,
      body: old.body,
      quote_size: old.quote_size,
      line_breaks: old.line_breaks,
      starts_blank: old.starts_blank,
      blank_end: BlankEnd {
        size: if old.ends_blank { max(old.blank_end, 1) } else { 0 },
        has_line_break: old.ends_with_blank_line,
      },
    }

    progress = EchoProgress {
      unheard: old.unheard,
      starts: old.starts,
      run: old.run,
      first_label: old.first_label,
      has_had_label: old.has_had_label,
      has_had_blank_end: old.has_had_end,
    }

    Expectation { post, progress }
  }
}

type ExpectationV1 {
  poster: Gist,
  label: Gist,
  name: Gist,
  needs_label: Bool,
  has_had_label: Bool = false,
  first_label: Gist? = none,
  body: Gist,
  quote_size: Size = 0,
  ends_with_blank_line: Bool,
  line_breaks: List<Size> = [],
  starts_blank: Bool = false,
  ends_blank: Bool = false,
  blank_end: Size = 0,  // Some builds saved `ends_blank` without this, and then any blank counted.
  has_had_end: Bool = false,
  starts: Set<Size> = Set.of([0]),
  run: Run? = none,
  unheard: Size,
}

pub ExpectationV1 is store.Row
