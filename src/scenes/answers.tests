// What a bridge's answer to an order settles.
import server/scenarios { close }
import ./play {
  discord_echo, echo, expect_post, expect_refused, join, join_discord, order_on_discord, receive,
  restart_hub, revise, say, send, with_hub,
}
import ./wire {
  delete_order, discord_hello, done, done_with, edit_order, edit_to, failed, heard, hello, message,
  post, quoting, welcome,
}

with scenarios

fn order_and_two_lines() {
  order_on_discord("+1")
  for id in ["d1", "d2"] { discord_echo(id, "+1") }
  expect receive("slack") == []
}

// ## Failed orders

test "a post that fails is skipped, unless it was over the bridge's new limit" {
  with_hub(() => {
    join("irc")
    join("slack")
    say("slack", "s1", "ann", "spam")
    say("slack", "s2", "ann", "the second is longer")
    expect receive("irc") == [post(1, "<ann> spam")]
    expect send("irc", failed(1)) == [post(2, "<ann> the second is longer")]

    close("irc")
    expect send("irc", hello("irc", limit: 22))
      == [welcome("irc"), post(2, "<ann> the second is longer")]
    expect send("irc", failed(2)) == [post(3, "<ann> the second is ")]
    expect send("irc", done(3)) == [post(4, "<ann> longer")]
  })
}

// ## All of a post's ids

test "each listed line of a split and rewritten post is an echo, even after a restart" {
  with_hub(() => {
    order_on_discord("ok 👍\nsee you 🎉")
    expect send("discord", done_with(1, ["d1", "d2"])) == []
    restart_hub(["discord", "slack"])
    join_discord()
    join("slack")

    discord_echo("d1", "ok :+1:")
    discord_echo("d2", "see you :tada:")
    expect receive("slack") == []
    say("discord", "d3", "bob", "bye", reply_to: "d2")
    expect receive("slack") == [post(1, "<bob> bye", reply_to: "s1")]
  })
}

test "a line that an edit adds is an echo if it's listed, and no order waits for an echo" {
  with_hub(() => {
    order_on_discord("七點開會")
    expect send("discord", done_with(1, ["d1"])) == []
    revise("slack", "s1", "七點開會\n地點在二樓")
    expect receive("discord") == [edit_order(2, ["d1"], "七點開會\n地點在二樓")]
    expect send("discord", done_with(2, ["d1", "d2"])) == []
    discord_echo("d2", "地點在二樓")

    revise("slack", "s1", "")
    expect receive("discord") == [delete_order(3, ["d1", "d2"])]
  })
}

test "`id` after an edit is ignored, so that line is relayed and later orders name the old one" {
  with_hub(() => {
    order_on_discord("at 7")
    expect send("discord", done(1, "d1")) == []
    discord_echo("d1", "at 7")
    revise("slack", "s1", "at 8")
    expect receive("discord") == [edit_order(2, ["d1"], "at 8")]
    expect send("discord", done(2, "d2")) == []
    say("discord", "d2", "ann", "at 8")
    expect_post("slack", 1, "x1", "<ann> at 8")

    revise("slack", "s1", "")
    expect receive("discord") == [delete_order(3, ["d1"])]
  })
}

test "a person who says what was cut from a listed post is heard, and her line isn't edited" {
  with_hub(() => {
    order_on_discord("會議改期了各位\n好")
    expect send("discord", done_with(1, ["d1"])) == []
    discord_echo("d1", "會議改期…")
    say("discord", "d2", "ann", "好")
    expect receive("slack") == [post(1, "<ann> 好")]

    revise("slack", "s1", "取消")
    expect receive("discord") == [edit_order(2, ["d1"], "取消")]
  })
}

test "bad `ids` leave the order unanswered, and good ones free a line that isn't listed" {
  with_hub(() => {
    order_on_discord("+1")
    discord_echo("d1", "+1", speaker: "Ann (Tainan)")
    with_both = `{"type":"done","order":1,"id":"d2","ids":["d2"]}`
    for bad in [done_with(1, []), done_with(1, ["d2", "d2"]), with_both] {
      expect_refused("discord", bad)
    }

    expect receive("slack") == []
    expect send("discord", done_with(1, ["d2"])) == []
    expect receive("slack") == [post(1, "<Ann (Tainan)> +1")]
    discord_echo("d2", "+1")
  })
}

test "a list may have 10,000 ids, and a longer one leaves the order unanswered" {
  with_hub(() => {
    order_on_discord("+1")
    say("slack", "s2", "ann", "next")
    ids = List.filled_by(10_001, n => "d{n}")
    expect_refused("discord", done_with(1, ids))
    expect send("discord", done_with(1, ids[1..])) == [post(2, "next", post_as: "ann")]
    discord_echo("d10000", "rewritten")
  })
}

test "a line under the bridge's unshared name stays an echo, though it isn't listed" {
  with_hub(() => {
    join("irc")
    join("slack")
    say("slack", "s1", "ann", "+1")
    _ = receive("irc")
    echo("irc", "i1", "<ann> +1")
    expect send("irc", done_with(1, ["i2"])) == []
    echo("irc", "i3", "<ann> +1")
    expect receive("slack") == []
  })
}

// ## Lines that wait for `done`

test "a line that waits for `done` is heard if the order fails" {
  with_hub(() => {
    order_and_two_lines()
    expect send("discord", failed(1)) == []
    expect receive("slack") == [post(1, "<ann> +1")]
    expect send("slack", done(1)) == [post(2, "<ann> +1")]
    expect send("slack", done(2)) == []
  })
}

test "a line that waits for `done` is heard as last edited" {
  with_hub(() => {
    order_and_two_lines()
    expect send("discord", edit_to("d2", "+2")) == [heard("d2", "echo")]
    expect send("discord", done(1, "d1")) == []
    expect receive("slack") == [post(1, "<ann> +2")]
    expect send("slack", done(1)) == []
  })
}

// ## Replies to a line that waits for `done`

test "a reply to a line that's relayed after all follows that line, and answers it" {
  with_hub(() => {
    join("irc", more: quoting)
    order_on_discord("好像要取消")
    expect_post("irc", 1, "i1", "<ann> 好像要取消")
    discord_echo("p1", "好")
    say("discord", "p2", "bob", "謝謝", reply_to: "p1")
    say("discord", "p3", "cy", "+1", reply_to: "p2")
    if each(false, true) {
      restart_hub(["irc", "slack", "discord"])
      join("irc", more: quoting)
      join("slack")
      _ = send("discord", discord_hello())
      expect send("discord", message("p3", "cy", "+1", "p2")) == [heard("p3", "duplicate")]
    }

    expect send("discord", each(done_with(1, ["d1"]), done(1, "d1"), failed(1))) == []
    expect send("slack", done_with(1, ["x1"])) == [post(1, "<ann> 好"), post(2, "<bob> 謝謝", "x1")]
    expect send("slack", done_with(2, ["x2"])) == [post(3, "<cy> +1", "x2")]
    expect send("irc", done_with(2, ["i2"]))
      == [post(2, "<ann> 好"), post(3, "<bob> (re ann: 好) 謝謝", "i2")]
    expect send("irc", done_with(3, ["i3"])) == [post(4, "<cy> (re bob: 謝謝) +1", "i3")]
  })
}

test "a deferred reply that's emptied posts nothing, and a later edit still answers its line" {
  with_hub(() => {
    order_on_discord("+1")
    discord_echo("p1", "+1")
    say("discord", "p2", "bob", "thanks", reply_to: "p1")
    say("discord", "p3", "cy", "hi")
    expect_post("slack", 1, "x1", "<cy> hi")

    revise("discord", "p2", "")
    expect send("discord", failed(1)) == []
    expect_post("slack", 2, "x2", "<ann> +1")
    revise("discord", "p2", "ty")
    expect_post("slack", 3, "x3", "<bob> ty", reply_to: "x2")
  })
}

test "a reply to a line that was the echo after all answers the hub's post" {
  with_hub(() => {
    order_on_discord("好像要取消")
    discord_echo("p1", "好像要取消")
    say("discord", "p2", "bob", "謝謝", reply_to: "p1")
    expect send("discord", each(done_with(1, ["p1"]), done(1))) == []
    expect_post("slack", 1, "x1", "<bob> 謝謝", reply_to: "s1")
  })
}

test "a reply to a line under the bridge's unshared name has nothing to wait for" {
  with_hub(() => {
    for bridge in ["irc", "slack"] { join(bridge) }
    say("slack", "s1", "ann", "好")
    expect receive("irc") == [post(1, "<ann> 好")]
    echo("irc", "i1", "<ann> 好")
    say("irc", "i2", "bob", "謝謝", reply_to: "i1")
    expect receive("slack") == [post(1, "<bob> 謝謝", reply_to: "s1")]
  })
}
