// A reply quotes its parent, on a bridge that asks for that.
import server/scenarios { close }
import ./play {
  echo, expect_post, expect_refused, join, join_both_rooms, receive, relist, restart_hub, revise,
  revise_in, say, say_in, send, with_hub,
}
import ./wire {
  at, both_rooms, delete_order, done, done_with, edit_order, failed, hello, listing, post, quoting,
  shared_name, welcome,
}

with scenarios

fn join_with_quoting_irc(limit: Int = 400, more: Str = "") {
  join("slack")
  join("tg")
  join("irc", limit, shared_name + quoting + more)
}

// Has bob answer ann on slack, which leaves irc with his reply as its second order.
fn ask_and_answer(question: Str = "今晚七點開會", answer: Str = "好") {
  say("slack", "s1", "ann", question)
  expect_post("irc", 1, "i1", "<ann> {question}")
  say("slack", "s2", "bob", answer, reply_to: "s1")
}

test "a reply quotes its parent's own text, only on a bridge that asks for that" {
  with_hub(() => {
    join_with_quoting_irc()
    ask_and_answer()
    expect_post("irc", 2, "i2", "<bob> (re ann: 今晚七點開會) 好", reply_to: "i1")
    expect send("tg", done_with(1, ["t1"]))
      == [post(1, "<ann> 今晚七點開會"), post(2, "<bob> 好", reply_to: "t1")]
    expect send("tg", done_with(2, ["t2"])) == []

    say("tg", "t3", "cy", "+1", reply_to: "t2")
    expect receive("irc") == [post(3, "<cy> (re bob: 好) +1", reply_to: "i2")]
  })
}

test "a bridge's own message is quoted to it, and the shortened echo stands for the reply" {
  with_hub(() => {
    join_with_quoting_irc()
    say("irc", "i1", "cy", "誰有延長線？")
    expect_post("slack", 1, "x", "<cy> 誰有延長線？")
    say("slack", "s1", "ann", "我有兩條", reply_to: "x")
    expect receive("irc") == [post(1, "<ann> (re cy: 誰有延長線？) 我有兩條", reply_to: "i1")]
    expect send("irc", done(1)) == []

    echo("irc", "i2", "<ann> (re cy: 誰有延長線？) 我有…")
    say("irc", "i3", "cy", "謝謝", reply_to: "i2")
    expect receive("slack") == [post(2, "<cy> 謝謝", reply_to: "s1")]
  })
}

test "a quote has the parent's first 20 characters, on one line" {
  with_hub(() => {
    join_with_quoting_irc()
    thumbs = "👍🏽".repeat(20)
    (text, words) = each((thumbs, thumbs), (thumbs + "👍🏽", thumbs + "…"), (" a\n\nb ", "a b"))
    ask_and_answer(text)
    expect receive("irc") == [post(2, "<bob> (re ann: {words}) 好", reply_to: "i1")]
  })
}

test "a quote counts towards the limit, and with the label takes at most half of it" {
  with_hub(() => {
    join_with_quoting_irc(limit: 48)
    ask_and_answer("abcdefg", "x".repeat(30))
    expect receive("irc") == [post(2, "<bob> (re ann: abcdefg) " + "x".repeat(24), reply_to: "i1")]
    expect send("irc", done_with(2, ["i2"])) == [post(3, "<bob> xxxxxx")]
    expect send("irc", done_with(3, ["i3"])) == []

    say("slack", "s3", "ann", "abcdefgh")
    expect_post("irc", 4, "i4", "<ann> abcdefgh")
    say("slack", "s4", "bob", "x".repeat(30), reply_to: "s3")
    expect_post("irc", 5, "i5", "<bob> " + "x".repeat(30), reply_to: "i4")
  })
}

test "an unknown or blank parent isn't quoted" {
  with_hub(() => {
    join_with_quoting_irc()
    say("slack", "s0", "bob", "好", reply_to: "unused")
    expect_post("irc", 1, "i0", "<bob> 好")

    say("slack", "s1", "ann", "密碼")
    expect_post("irc", 2, "i1", "<ann> 密碼")
    revise("slack", "s1", "")
    expect receive("irc") == [delete_order(3, ["i1"])]
    expect send("irc", done(3)) == []
    say("slack", "s2", "bob", "刪了", reply_to: "s1")
    expect receive("irc") == [post(4, "<bob> 刪了")]
  })
}

test "`quote_replies` has to be true or false" {
  with_hub(() => {
    expect_refused(
      "irc",
      hello("irc", more: `,"quote_replies":` + each(`"yes"`, `"true"`, "1", "null")),
    )
    close("irc")
    join("irc", more: `,"quote_replies":false`)
    join("slack")
    ask_and_answer()
    expect receive("irc") == [post(2, "<bob> 好", reply_to: "i1")]
  })
}

test "an order that's sent again has the same quote, even if the parent has been edited" {
  with_hub(() => {
    join_with_quoting_irc()
    ask_and_answer()
    order = post(2, "<bob> (re ann: 今晚七點開會) 好", reply_to: "i1")
    expect receive("irc") == [order]
    if each(false, true) { revise("slack", "s1", "改成八點") }

    restart_hub(["irc"])
    expect send("irc", hello("irc", more: shared_name + quoting)) == [welcome("irc"), order]
    echo("irc", "i2", "<bob> (re ann: 今晚七點開會) 好")
  })
}

test "a parent that has no id on the bridge is quoted, as it reads when the order is made" {
  with_hub(() => {
    join_with_quoting_irc()
    say("slack", "s1", "ann", "七點")
    expect send("irc", failed(1)) == [post(1, "<ann> 七點")]
    say("slack", "s2", "cy", "+1")
    say("slack", "s3", "bob", "好", reply_to: "s1")
    revise("slack", "s1", "八點")
    expect send("irc", done(2)) == [post(2, "<cy> +1"), post(3, "<ann> 八點")]
    expect send("irc", failed(3)) == [post(4, "<bob> (re ann: 八點) 好")]
  })
}

test "an edit of the parent orders nothing for its reply, and an edit of that quotes it anew" {
  with_hub(() => {
    join_with_quoting_irc()
    ask_and_answer()
    expect_post("irc", 2, "i2", "<bob> (re ann: 今晚七點開會) 好", reply_to: "i1")

    revise("slack", "s1", "改成八點")
    expect receive("irc") == [edit_order(3, ["i1"], "<ann> 改成八點")]
    expect send("irc", done_with(3, ["i1"])) == []
    revise("slack", "s2", "不行")
    expect receive("irc") == [edit_order(4, ["i2"], "<bob> (re ann: 改成八點) 不行")]
    expect send("irc", done_with(4, ["i2"])) == []
  })
}

test "an edit of a reply's second piece leaves its first alone, however the parent has changed" {
  with_hub(() => {
    join_with_quoting_irc(limit: 48)
    ask_and_answer("abcdefg", "x".repeat(30))
    _ = send("irc", done_with(2, ["i2"]))
    _ = send("irc", done_with(3, ["i3"]))
    revise("slack", "s1", each("a", "too long to quote", ""))
    _ = send("irc", done(4))

    revise("slack", "s2", "x".repeat(30) + "!")
    expect receive("irc") == [edit_order(5, ["i3"], "<bob> xxxxxx!")]
    expect send("irc", done(5)) == []
  })
}

test "a bridge that can't edit posts a reply's new text with the quote, and other new texts without" {
  with_hub(() => {
    join_with_quoting_irc(more: `,"can_edit":false`)
    ask_and_answer("七點")
    expect_post("irc", 2, "i2", "<bob> (re ann: 七點) 好", reply_to: "i1")
    revise("slack", "s1", "八點")
    expect_post("irc", 3, "i3", "<ann> 八點", reply_to: "i1")
    revise("slack", "s2", "不行")
    expect_post("irc", 4, "i4", "<bob> (re ann: 八點) 不行", reply_to: "i2")
  })
}

test "a post whose quote puts it over a new limit is made again without it" {
  with_hub(() => {
    join_with_quoting_irc()
    ask_and_answer()
    close("irc")
    _ = send("irc", hello("irc", 22, quoting))
    expect send("irc", failed(2)) == [post(3, "<bob> 好", reply_to: "i1")]
  })
}

test "a bridge that wasn't in the room for the parent is never shown its words" {
  with_hub(() => {
    join_both_rooms(["slack"])
    join("irc", more: each(listing(["general"]), both_rooms))
    _ = relist("irc", ["general"], quoting)
    say_in("infra", "slack", "s1", "ann", "密碼")
    expect relist("irc", ["general", "infra"], quoting) == []
    say_in("infra", "slack", "s2", "bob", "好", reply_to: "s1")
    expect receive("irc") == [at("infra", post(1, "<bob> 好"))]
    expect send("irc", done_with(1, ["i1"])) == []

    revise_in("infra", "slack", "s1", "新密碼")
    revise_in("infra", "slack", "s2", "收到")
    expect receive("irc") == [at("infra", edit_order(2, ["i1"], "<bob> 收到"))]
  })
}
