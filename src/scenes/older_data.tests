// Today's hub opens the data that older builds saved, which is in saved_by/.
import server/scenarios { start }
import ./play {
  discord_echo, echo, expect_post, join, receive, revise, say, say_in, send, with_saved_data,
}
import ./wire {
  at, discord_hello, done, done_with, edit_order, heard, hello, listing, message, post, shared_name,
  welcome,
}

with scenarios

// The last build without rooms saved this. slack reported s1, ann, 早, and s2, bob, 安. irc
// answered s1's order with no id, and discord with the list [d1]. Neither answered s2's, but
// discord reported bob's 安 twice, as d2 and d3.
const before_rooms = embed "saved_by/before_rooms/"

// The last build with the first version of `Expectation` saved this. slack reported s1, ann, "ok"
// and "see you at 7" on two lines, and s2, ann, "ok". discord answered both with a plain `done`,
// and reported d1, ann, "ok". It didn't answer the order for s3, cy, "+1", but reported p1, cy,
// "+1", and p2, bob, "thanks", replying to p1.
const flat_expectations = embed "saved_by/flat_expectations/"

test "older data opens with everything in `main`" {
  with_saved_data(before_rooms, () => {
    start([])
    join("slack")
    expect send("irc", hello("irc", more: listing(["main", "infra"])))
      == [welcome("irc"), at("main", post(2, "<bob> 安"))]
    expect send("irc", at("main", message("i1", "bot", "<ann> 早")))
      == [at("main", heard("i1", "echo"))]
    say_in("main", "irc", "i2", "cy", "好", reply_to: "i1")
    expect receive("slack") == [post(1, "<cy> 好", reply_to: "s1")]
  })
}

test "whatever fails as older data is opened, its orders, ids, echoes and waiting lines are kept" {
  set_time_limit(120s)
  with_saved_data(before_rooms, () => {
    simulate(() => start([]))
    start([])
    join("slack")
    expect send("slack", message("s1", "ann", "早")) == [heard("s1", "duplicate")]
    expect send("irc", hello("irc", more: shared_name)) == [welcome("irc"), post(2, "<bob> 安")]
    echo("irc", "i1", "<ann> 早")
    expect send("irc", done(2)) == []

    expect send("discord", discord_hello()) == [welcome("discord"), post(2, "安", post_as: "bob")]
    discord_echo("d1", "rewritten")
    join("tg")
    expect send("discord", done(2)) == []
    expect receive("tg") == []
    expect receive("slack") == [post(1, "<bob> 安")]
    revise("slack", "s1", "早安")
    expect receive("discord") == [edit_order(3, ["d1"], "早安")]
    expect receive("irc") == [post(3, "<bob> 安")]
    expect send("irc", done(3)) == [edit_order(4, ["i1"], "<ann> 早安")]
  })
}

test "a disputed line, a line in doubt and a deferred reply all carry on from older data" {
  // A hub that's killed leaves no state.end.
  was_killed = each(false, true)
  files = flat_expectations.filter(((name, _)) => not (was_killed and name == "state.end"))
  with_saved_data(files, () => {
    start([])
    join("slack")
    expect send("discord", discord_hello()) == [welcome("discord"), post(3, "+1", post_as: "cy")]
    discord_echo("d2", "see you at 7")
    discord_echo("d3", "ok")
    expect send("discord", done_with(3, ["d4"])) == []
    expect send("slack", done_with(1, ["x1"]))
      == [post(1, "<cy> +1"), post(2, "<bob> thanks", reply_to: "x1")]
    expect send("slack", done_with(2, ["x2"])) == []

    for number, (line, original) in [("d1", "s1"), ("d2", "s1"), ("d3", "s2")] {
      say("discord", "reply {number}", "bob", "yes", reply_to: line)
      expect_post("slack", number + 3, "copy {number}", "<bob> yes", reply_to: original)
    }
  })
}
