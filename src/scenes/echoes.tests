// Which lines are stopped as echoes, and which post each one stands for.
import server/scenarios { close, wait, write_bytes }
import ./play {
  discord_echo, echo, expect_post, join, join_both_rooms, join_discord, order_on_discord, receive,
  relay_to_irc, restart_hub, revise, say, say_in, send, with_hub,
}
import ./wire {
  at, delete_order, done, done_with, edit_order, failed, heard, hello, message, post, problem,
  shared_name, welcome,
}

with scenarios

type Gap = unbroken | reconnected | replaced | restarted

// Has ann say `text` on slack as s1, s2 and so on, and irc answer its order with a plain `done`.
fn post_on_irc(number: Int, text: Str) {
  say("slack", "s{number}", "ann", text)
  expect receive("irc") == [post(number, "<ann> {text}")]
  expect send("irc", done(number)) == []
}

// Has bob answer each of irc's lines, and checks which of slack's messages that lands on.
fn expect_replies_to_land(landings: [(Str, Str)]) {
  for index, (line, original) in landings {
    say("irc", "reply {index}", "bob", "thanks", reply_to: line)
    expect_post("slack", index + 1, "copy {index}", "<bob> thanks", reply_to: original)
  }
}

fn join_irc_with_label(label: Str) {
  expect send("irc", hello("irc", more: shared_name, label: label)) == [welcome("irc")]
  join("slack")
}

// ## Echoes

test "an echo is known by its id, whatever has become of its text" {
  with_hub(() => {
    join("irc", more: shared_name)
    join("slack")
    say("slack", "s1", "ann", "**hi**")
    expect receive("irc") == [post(1, "<ann> **hi**")]
    expect send("irc", done(1, "i1")) == []

    echo("irc", "i1", "something else")
    echo("irc", "i1", "something else")
    expect receive("slack") == []
  })
}

test "nothing that's said under the bridge's own name is relayed, unless a person shares it" {
  with_hub(() => {
    join("irc")
    join("slack", more: shared_name)
    echo("irc", "i1", "<ann> from long ago")
    expect receive("slack") == []

    say("slack", "s1", "bot", "I run this bridge")
    expect receive("irc") == [post(1, "<bot> I run this bridge")]
  })
}

test "an echo is stopped when it returns shortened, split or relabeled" {
  with_hub(() => {
    relay_to_irc("今晚七點開會", each(none, some("i0")))
    lines =
      each(["<ann> 今晚七…", ""], ["<ann> 今晚", "七點開會"], ["[slack] ann：今晚七點開會", ""])
    for index, text in lines {
      if text != "" { echo("irc", "i{index}", text) }
    }

    expect receive("slack") == []
  })
}

test "a split that's marked where the text has dots of its own lets a line through (README.md)" {
  with_hub(() => {
    relay_to_irc("嗯……好啊我來")
    echo("irc", "i1", "<ann> 嗯……")
    echo("irc", "i2", "<ann> …好啊…")
    say("irc", "i3", "bot", "<ann> 我來")
  })
}

test "a person who repeats a relayed sentence is heard, before its echo and after" {
  with_hub(() => {
    relay_to_irc("+1")
    say("irc", "i1", "bob", "+1")
    say("irc", "i2", "bob", "<ann> +1")
    say("irc", "i3", "bot", "+1")
    echo("irc", "i4", "<ann> +1")
    say("irc", "i5", "bot", "<ann> +1")
  })
}

test "an echo has to come from the name that its post was made under, with the bridge's in it" {
  with_hub(() => {
    greeting = hello("discord", label: "", posts_as: `{name} ({bridge})`)
    expect send("discord", greeting) == [welcome("discord")]
    join("slack")
    say("slack", "s1", "ann", "hi")
    expect send("discord", done(1)) == [post(1, "hi", post_as: "ann (slack)")]
    say("discord", "d1", "ann", "hi")
    discord_echo("d2", "hi", "ann (slack)")
    say("discord", "d3", "ann (slack)", "hi")
  })
}

test "once a post's id is known, a line with another id isn't its echo" {
  with_hub(() => {
    relay_to_irc("+1", "i2")
    say("irc", "i1", "bot", "<ann> +1")
    echo("irc", "i2", "<ann> +1")
  })
}

test "an echo is expected for five minutes" {
  with_hub(() => {
    relay_to_irc("hi")
    (delay, verdict) = each((295s, "echo"), (300s, "relayed"))
    wait(delay)
    expect send("irc", message("i1", "bot", "<ann> hi")) == [heard("i1", verdict)]
  })
}

test "an echo is still expected after its bridge or the hub has been away" {
  with_hub(() => {
    relay_to_irc("hi")
    restart_hub(["irc"], after: 1h)
    join("irc", more: shared_name)
    echo("irc", "i1", "<ann> hi")
  })
}

test "a quiet hour counts towards the five minutes, though the bridge then reconnects" {
  with_hub(() => {
    relay_to_irc("hi")
    wait(1h, jumps: 5)
    close("irc")
    join("irc", more: shared_name)
    say("irc", "i1", "bot", "<ann> hi")
  })
}

test "only the time that its bridge is connected decides whether a post is still awaited" (
  quiet_minutes: u8,
  gap: Gap,
  has_next_order: Bool,
) {
  with_hub(() => {
    relay_to_irc("tea is ok")
    echo("irc", "i1", "<ann> tea is…")
    if has_next_order {
      say("slack", "s2", "bob", "yes")
      expect receive("irc") == [post(2, "<bob> yes")]
    }

    quiet = 1m * (quiet_minutes % 10) + 30s
    wait(quiet, jumps: 5)
    match gap {
      :unbroken | :replaced => {}
      :reconnected => {
        close("irc")
        wait(1h, jumps: 5)
      }
      :restarted => restart_hub(["irc"], after: 1h)
    }

    connection = if gap is :unbroken { "irc" } else { "again" }
    if gap is not :unbroken { _ = send(connection, hello("irc", more: shared_name)) }
    expect send(connection, message("i2", "bot", "ok"))
      == [heard("i2", if quiet < 5m { "echo" } else { "relayed" })]
  })
}

test "a line that looked like the echo is heard after all, if the post has another id or failed" {
  with_hub(() => {
    join("irc", more: shared_name)
    join("slack")
    say("slack", "s1", "ann", "+1")
    expect receive("irc") == [post(1, "<ann> +1")]
    echo("irc", "i1", "ann: +1")
    expect receive("slack") == []

    expect send("irc", each(done(1, "i2"), failed(1))) == []
    expect receive("slack") == [post(1, "<bot> ann: +1")]
  })
}

test "an echo that arrives before its order is answered stays an echo" {
  with_hub(() => {
    join("irc", more: shared_name)
    join("slack")
    say("slack", "s1", "ann", "one two")
    expect receive("irc") == [post(1, "<ann> one two")]
    echo("irc", "i1", "<ann> one")
    expect send("irc", each(done(1), done(1, "i1"))) == []
    echo("irc", "i2", "two")
    expect receive("slack") == []
  })
}

test "an echo that's too long to read doesn't cost its bridge the connection" {
  with_hub(() => {
    for bridge in ["irc", "slack"] { join(bridge, 40_000) }
    say("slack", "s1", "ann", "🤣")
    expect receive("irc") == [post(1, "<ann> 🤣")]
    answer = each(none, some(done(1)), some(done_with(1, ["i1"])))
    if answer is some(line) { expect send("irc", line) == [] }

    too_long = problem("too_long")
    rewritten = message("i1", "bot", ":rolling_on_the_floor_laughing:".repeat(39_000))
    expect send("irc", rewritten) == [too_long]
    say("irc", "i2", "bob", "ha")

    // The hub has to await something from a bridge for its line to be an echo.
    join("tg")
    reply = write_bytes("tg", "{rewritten}\n", 1s)
    expect reply.bytes() == "{too_long}\n" and reply.is_closed()
  })
}

test "a line over 1 MiB is only survived while an answer or an echo is awaited, in any room" {
  with_hub(() => {
    join_both_rooms(["slack", "irc"])
    say_in("infra", "slack", "s1", "ann", "hi")
    expect receive("irc") == [at("infra", post(1, "<ann> hi"))]
    long = at("general", message("i1", "bob", "x".repeat(1 << 20)))
    expect send("irc", long) == [problem("too_long")]
    say_in("general", "irc", "i2", "bob", "hi")

    expect send("irc", failed(1)) == []
    reply = write_bytes("irc", "{long}\n", 1s)
    expect reply.bytes() == "{problem("too_long")}\n" and reply.is_closed()
  })
}

// ## One post that's the start of another

test "a post that returns unchanged isn't taken for the start of an older one that didn't" {
  with_hub(() => {
    for bridge in ["irc", "slack"] { join(bridge) }
    post_on_irc(1, "ok, the Q&A password is 1234")
    if each(true, false) { echo("irc", "i1", "<ann> ok, the Q&amp;A password is 1234") }
    post_on_irc(2, "ok")
    echo("irc", "i2", "<ann> ok")
    expect_replies_to_land([("i2", "s2")])

    revise("slack", "s1", "")
    wait(5s)
    expect receive("irc") == []
    revise("slack", "s2", "no")
    expect receive("irc") == [edit_order(3, ["i2"], "<ann> no")]
  })
}

test "a line that's all of one post is an older one's start after all, if the rest follows" {
  with_hub(() => {
    for bridge in ["irc", "slack"] { join(bridge) }
    post_on_irc(1, "ok\nsee you at 7")
    post_on_irc(2, "ok")
    for index, text in ["ok", "see you at 7", "ok"] { echo("irc", "i{index + 1}", "<ann> {text}") }
    expect_replies_to_land([("i1", "s1"), ("i2", "s1"), ("i3", "s2")])
  })
}

test "a reply to a disputed line lands on the later post, until the older one's rest follows" {
  with_hub(() => {
    for bridge in ["irc", "slack"] { join(bridge) }
    post_on_irc(1, "ok\nsee you at 7")
    post_on_irc(2, "ok")
    echo("irc", "i1", "<ann> ok")
    say("irc", "i2", "bob", "early", reply_to: "i1")
    expect_post("slack", 1, "x1", "<bob> early", reply_to: "s2")
    echo("irc", "i3", "<ann> see you at 7")
    say("irc", "i4", "bob", "late", reply_to: "i1")
    expect_post("slack", 2, "x2", "<bob> late", reply_to: "s1")
  })
}

test "a reply or an edit waits to see whether an older post's rest follows" {
  with_hub(() => {
    for bridge in ["irc", "slack"] { join(bridge) }
    post_on_irc(1, "ok\nsee you at 7")
    post_on_irc(2, "ok")
    is_edit = each(true, false)
    if is_edit {
      revise("slack", "s2", "no")
    } else {
      say("slack", "s3", "bob", "no", reply_to: "s2")
    }

    echo("irc", "i1", "<ann> ok")
    echo("irc", "i2", "<ann> see you at 7")
    expect send("irc", message("i3", "bot", "<ann> ok")) == [
      heard("i3", "echo"),
      if is_edit { edit_order(3, ["i3"], "<ann> no") } else { post(3, "<bob> no", reply_to: "i3") },
    ]
  })
}

test "a text that starts with a space and is shortened twice keeps each echo's id" {
  with_hub(() => {
    for bridge in ["irc", "slack"] { join(bridge) }
    for index, cut in [" [clipped]", "開會…"] {
      post_on_irc(index + 1, " 今晚七點開會，請記得帶筆電和延長線")
      echo("irc", "i{index + 1}", "<ann>  今晚七點{cut}")
    }

    expect_replies_to_land([("i1", "s1"), ("i2", "s2")])
  })
}

// ## A person's line after a post has returned

test "a line with the author's name isn't a blank one just because it's as long as the label" {
  with_hub(() => {
    join_irc_with_label(`[{bridge}] <{name}> `)
    say("slack", "s1", "ann", "slides are up ❤️")
    expect send("irc", done(1)) == [post(1, "[slack] <ann> slides are up ❤️")]
    is_early = each(false, true)
    if is_early { say("irc", "i2", "bot", "Thank you Ann!") }
    echo("irc", "i1", each("[slack] <ann> slides are up ❤️", "[slack] <ann> slides…"))
    if not is_early { say("irc", "i2", "bot", "Thank you Ann!") }
    expect receive("slack") == [post(1, "<bot> Thank you Ann!")]

    revise("slack", "s1", "")
    wait(5s)
    expect receive("irc") == [delete_order(2, ["i1"])]
  })
}

test "a line that thanks the author in Chinese, or just mentions her, isn't a post's blank end" {
  with_hub(() => {
    (label, author, text, line) = each(
      (`[{bridge}] <{name}> `, "小明", "投影片上傳了❤️", "謝謝小明！！！"),
      (`<{name}> `, "ann", "謝謝大家❤️", "@ann?"),
    )
    join_irc_with_label(label)
    say("slack", "s1", author, text)
    posted = label.replace(`{bridge}`, "slack").replace(`{name}`, author) + text
    expect send("irc", done(1)) == [post(1, posted)]
    echo("irc", "i1", posted)
    say("irc", "i2", "bot", line)
  })
}

test "a photo is heard once its author's post has returned with its blank end" {
  with_hub(() => {
    order_on_discord("thanks ❤️")
    expect send("discord", done(1)) == []
    discord_echo("d1", "thanks ❤️")
    say("discord", "d2", "ann", "")
    expect receive("slack") == []
    revise("discord", "d2", "my cat")
    expect receive("slack") == [post(1, "<ann> my cat")]

    revise("slack", "s1", "")
    expect receive("discord") == [delete_order(2, ["d1"])]
  })
}

// ## A tag that has the author's name in it

test "an echo is stopped though its tag has the author's name in it" {
  with_hub(() => {
    (author, speaker, text) = each(
      ("Mat", "Mat", "[matrix] Mat hello"),
      ("Mat", "[matrix] Mat", "hello"),
      ("Al", "Al", "[general] Al hello"),
    )
    join_discord()
    join("slack")
    say("slack", "s1", author, "hello")
    expect send("discord", done(1)) == [post(1, "hello", post_as: author)]
    discord_echo("d1", text, speaker)
    expect receive("slack") == []
  })
}
