fn labeled(label: Template, limit: Limit = 400, unit: Unit = :bytes) -> Profile {
  Profile { limit, unit, label, posts_as: "bot" }
}

fn posts(profile: Profile, name: Str, text: Str, quote: Str = "") -> List<Text> {
  var found = List<Text>(), offset: Size = 0
  while offset < text.size {
    offered = if offset == 0 { quote } else { "" }
    found.push(
      profile.next_piece(Author { name, bridge: "slack" }, text, edit offset, offered).text()
    )
  }

  found
}

expect posts(labeled(`<{name}> `), "ann", "hi") == ["<ann> hi"]
expect posts(labeled(`[{bridge}] {name}：`), "小明", "早安") == ["[slack] 小明：早安"]
expect posts(labeled(""), "ann", "hi") == ["hi"]
expect posts(labeled(`<{name}> `), `{bridge}`, `{name}`) == [`<{bridge}> {name}`]

test "every piece has the label" {
  expect posts(labeled(`<{name}> `, 22, :chars), "ann", "the meeting is at seven tonight")
    == ["<ann> the meeting is ", "<ann> at seven tonight"]
}

test "a long name is shortened, so that it leaves half of the limit for the text" {
  expect posts(labeled(`<{name}> `, 24), "零時政府揪松團", "hi") == ["<零時政> hi"]
  expect posts(labeled(`<{name}@{bridge}> `, 24), "annabelle", "hi") == ["<anna@slac> hi"]
}

expect labeled(`<{name}> `, 22).label_fits()
expect not labeled(`<{name}> `, 21).label_fits()

test "a label never takes more than half of the limit" (author: Author, spare: u8, unit: Unit) {
  profile = labeled(each(`{name}`, `「{name}@{bridge}」`, `{bridge}: `), 30 + Int(spare), unit)
  expect measure(profile.label_for(author), unit) <= profile.limit / 2
}

test "a quote is measured in the bridge's unit" {
  (unit, least) = each((Unit.bytes, 48), (Unit.chars, 38), (Unit.utf16, 40))
  quote = "(re ann: 好🎉) "
  expect posts(labeled(`<{name}> `, least, unit), "bob", "hi", quote) == ["<bob> {quote}hi"]
  expect posts(labeled(`<{name}> `, least - 1, unit), "bob", "hi", quote) == ["<bob> hi"]
}

test "a quote is left out if it would part an emoji that fits without it" {
  family = "👨\u{200d}👩\u{200d}👧\u{200d}👦"  // 25 bytes
  quote = "(re ann: abcdefg) "
  expect posts(labeled(`<{name}> `, 48), "bob", family, quote) == ["<bob> {family}"]
  expect posts(labeled(`<{name}> `, 49), "bob", family, quote) == ["<bob> {quote}{family}"]
  expect posts(labeled(`<{name}> `, 48), "bob", "a{family}", quote)
    == ["<bob> {quote}a", "<bob> {family}"]

  // This one has to be parted either way.
  expect posts(labeled(`<{name}> `, 48), "bob", "a" + "\u{301}".repeat(21), quote)[0]
    .contains(quote)
}
