expect gist("<A\u{200b}nn>  Hi\n") == "<ann>hi"
expect gist("小明：好，\u{3000}ＯＫ…") == "小明:好,ok..."
expect gist("tâi") == gist("ta") + gist("\u{302}i")

expect spaces(" 小明\u{3000}say…\nhi") == [6, 12]
expect spaces("ann ") == [3]

expect is_form_of(each("ann", "@ann", "ann_", "ann[irc]", "(irc)ann", "ann|(irc)"), "ann")
expect not is_form_of(each("anna", "joann", "an", "bob(ann)x", "ann2"), "ann")
expect not is_form_of("小明(高雄)", "小明(台北)")

expect readings_of_end(
  each("好", "好...", "好⋯⋯", "好......", "好(1/2)", "好...[clipped]", "好\u{fffd}...")
).last() == "好"

expect readings_of_end("wait...").first() == "wait..."
expect readings_of_later(each("好", "...好", "(2/2)好")).last() == "好"

expect after_broken_char("\u{fffd}\u{fffd}好") == "好"
expect after_broken_char("好") is none

// Unicode reorders these two marks of Taiwanese, but only when they're side by side.
expect gist("o\u{358}\u{30d}") == gist("o\u{358}") + gist("\u{30d}")

expect readings_of_first(each("好", "(1/2)好", "[1/12]好")).last() == "好"
expect readings_of_first(each("(笑)好", "(y/n)好", "...好")).size == 1
