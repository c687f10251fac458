// Each room is its own conversation, which a bridge may leave and come back to.
import server/scenarios { close, wait }
import ./play {
  expect_refused, join, join_both_rooms, join_discord, receive, relist, restart_hub, revise_in, say,
  say_in, send, with_hub,
}
import ./wire {
  at, both_rooms, done, done_with, edit_order, edit_to, failed, heard, hello, listing, message,
  post, shared_name, welcome,
}

with scenarios

// ## Rooms

test "a message only reaches the bridges in its room" {
  with_hub(() => {
    join_both_rooms(["slack"])
    join("irc", more: listing(["general"]))
    join_discord(listing(["infra"]))
    join("tg")
    say_in("general", "slack", "s1", "ann", "大家好")
    say_in("infra", "slack", "s2", "bob", "機器重開了")
    expect receive("irc") == [at("general", post(1, "<ann> 大家好"))]
    expect receive("discord") == [at("infra", post(1, "機器重開了", post_as: "bob"))]

    say("tg", "t1", "cy", "有人嗎")
    for bridge in ["slack", "irc", "discord", "tg"] { expect send(bridge, done(1)) == [] }
  })
}

test "an id means something only in its room" {
  with_hub(() => {
    join_both_rooms(["slack", "tg"])
    say_in("general", "tg", "1", "ann", "早")
    say_in("infra", "tg", "1", "bob", "安")
    expect receive("slack")
      == [at("general", post(1, "<ann> 早")), at("infra", post(2, "<bob> 安"))]
    for order in [1, 2] { expect send("slack", done_with(order, ["x"])) == [] }

    say_in("infra", "slack", "y", "cy", "好", reply_to: "x")
    expect receive("tg") == [at("infra", post(1, "<cy> 好", reply_to: "1"))]
    revise_in("general", "tg", "1", "早安")
    expect receive("slack") == [at("general", edit_order(3, ["x"], "<ann> 早安"))]
    revise_in("general", "slack", "y", "不好", verdict: "unknown")
  })
}

test "an echo is awaited only in its post's room" {
  with_hub(() => {
    join_both_rooms(["slack"])
    join_discord(both_rooms)
    say_in("general", "slack", "s1", "ann", "+1")
    expect receive("discord") == [at("general", post(1, "+1", post_as: "ann"))]
    say_in("infra", "discord", "d1", "ann", "+1")
    expect receive("slack") == [at("infra", post(1, "<ann> +1"))]
    expect send("slack", done_with(1, ["x"])) == []

    expect send("discord", done(1)) == []
    expect send("discord", at("general", message("d2", "ann", "+1")))
      == [at("general", heard("d2", "echo"))]
    say_in("infra", "discord", "d3", "bob", "why?", reply_to: "d2")
    expect receive("slack") == [at("infra", post(2, "<bob> why?"))]
  })
}

test "a bridge's unshared name stops a line in every room" {
  with_hub(() => {
    join_both_rooms(["slack", "irc"])
    room = each("general", "infra")
    expect send("irc", at(room, message("i1", "bot", "hi"))) == [at(room, heard("i1", "echo"))]
    expect receive("slack") == []
  })
}

test "each room has one order at a time, and each is sent again after a restart" {
  with_hub(() => {
    join_both_rooms(["slack", "irc"])
    for id in ["s1", "s2"] { say_in("general", "slack", id, "ann", id) }
    for id in ["s3", "s4"] { say_in("infra", "slack", id, "ann", id) }
    first = at("general", post(1, "<ann> s1"))
    expect receive("irc") == [first, at("infra", post(2, "<ann> s3"))]
    expect send("irc", done(2)) == [at("infra", post(3, "<ann> s4"))]

    restart_hub(["irc"])
    expect send("irc", hello("irc", more: both_rooms))
      == [welcome("irc"), first, at("infra", post(3, "<ann> s4"))]
    expect send("irc", each(done(1), failed(1))) == [at("general", post(4, "<ann> s2"))]
  })
}

test "an order that waits for an id holds up no other room, and no other room holds it up" {
  with_hub(() => {
    join_both_rooms(["slack", "irc"])
    say_in("general", "slack", "s1", "ann", "tea?")
    _ = send("irc", done(1))
    say_in("general", "slack", "s2", "bob", "yes", reply_to: "s1")
    say_in("infra", "slack", "s3", "cy", "down")
    expect receive("irc") == [at("infra", post(2, "<cy> down"))]

    var lines = List<Text>()
    for n in 0..6 {
      wait(1s)
      lines.append(send("irc", at("infra", message("i{n}", "cy", "up"))))
    }

    expect lines.has(at("general", post(3, "<bob> yes")))
  })
}

test "a hello lists 1 to 1,000 different rooms, each of 1 to 256 bytes" {
  with_hub(() => {
    names = List.filled_by(1_001, n => n.zero_pad(256))
    bad = [[], ["a", "a"], [""], ["好".repeat(86)], names].map(rooms => listing(rooms))
    for more in bad + [`,"rooms":null`, `,"rooms":"a"`] {
      expect_refused("irc", hello("irc", more: more))
      close("irc")
    }

    join("irc", more: listing(names[1..]))
    say_in(names[1_000], "irc", "i1", "ann", "hi")
  })
}

test "a line has to be in one of its bridge's rooms" {
  with_hub(() => {
    join_both_rooms(["slack", "irc"])
    join("tg")
    for line in [message("1", "ann", "hi"), edit_to("1", "hi")] {
      for bad in [line, at("General", line), at("main", line)] { expect_refused("slack", bad) }
      expect_refused("tg", at("general", line))
      expect_refused("tg", at("main", line).replace(`"main"`, "null"))
    }

    expect send("tg", at("main", message("t1", "ann", "hi"))) == [heard("t1", "relayed")]
    for bridge in ["slack", "irc", "tg"] { expect receive(bridge) == [] }

    close("irc")
    join("irc", more: listing(["main"]))
    expect_refused("irc", message("i1", "bob", "hi"))
    say("tg", "t2", "ann", "again")
    expect receive("irc") == [at("main", post(1, "<ann> again"))]
  })
}

test "a field that may be left out may still be null" {
  with_hub(() => {
    join("irc")
    expect send("irc", message("i1", "ann", "hi", "x").replace(`"x"`, "null"))
      == [heard("i1", "relayed")]
  })
}

// ## Leaving a room

test "a bridge that leaves a room misses what's said meanwhile, and loses nothing older" {
  with_hub(() => {
    join_both_rooms(["slack", "irc"])
    say_in("infra", "slack", "s1", "ann", "七點")
    _ = send("irc", done_with(1, ["i1"]))
    say_in("infra", "slack", "s2", "bob", "好")
    expect relist("irc", ["general"]) == []
    expect_refused("irc", at("infra", message("i2", "cy", "hi")))

    say_in("infra", "slack", "s3", "cy", "密碼")
    revise_in("infra", "slack", "s3", "新密碼")
    revise_in("infra", "slack", "s1", "八點")
    expect receive("irc") == []

    expect relist("irc", ["general", "infra"]) == [at("infra", post(2, "<bob> 好"))]
    expect send("irc", done(2)) == [at("infra", edit_order(3, ["i1"], "<ann> 八點"))]
    expect send("irc", done(3)) == []
    revise_in("infra", "slack", "s3", "更新的密碼")
    expect receive("irc") == []
  })
}

test "an order can be answered from outside its room, and the next one waits for the return" {
  with_hub(() => {
    join_both_rooms(["slack", "irc"])
    for id in ["s1", "s2"] { say_in("infra", "slack", id, "ann", id) }
    expect relist("irc", ["general"]) == []
    expect send("irc", each(done(1), failed(1))) == []
    say_in("general", "slack", "s3", "ann", "s3")
    third = at("general", post(2, "<ann> s3"))
    expect receive("irc") == [third]
    expect relist("irc", ["general", "infra"]) == [third, at("infra", post(3, "<ann> s2"))]
  })
}

test "the time that a bridge spends out of a room doesn't count against an echo" {
  with_hub(() => {
    join_both_rooms(["slack", "irc"])
    say_in("infra", "slack", "s1", "ann", "hi")
    answers_outside = each(false, true)
    if not answers_outside { _ = send("irc", done(1)) }
    _ = relist("irc", ["general"])
    if answers_outside { expect send("irc", done(1)) == [] }
    wait(1h, jumps: 5)
    say_in("general", "irc", "i1", "bob", "still here")
    expect send("irc", done(1)) == []

    expect relist("irc", ["general", "infra"], shared_name) == []
    (delay, verdict) = each((290s, "echo"), (300s, "relayed"))
    wait(delay)
    expect send("irc", at("infra", message("i1", "bot", "<ann> hi")))
      == [at("infra", heard("i1", verdict))]
  })
}

test "a line that waited for `done` is for those who were in the room when it was first heard" {
  with_hub(() => {
    join_both_rooms(["slack", "irc"])
    join_discord(both_rooms)
    say_in("infra", "slack", "s1", "ann", "密碼")
    _ = send("irc", done(1))
    for id in ["hers", "copy"] {
      forged = message(id, "ann", "密碼").trim_suffix("}") + `,"witnesses":["tg"]}`
      expect send("discord", at("infra", forged)).last() == at("infra", heard(id, "echo"))
    }

    _ = relist("irc", ["general"])
    join_both_rooms(["tg"])
    if each(false, true) { _ = relist("discord", ["general"]) }
    expect send("discord", each(done(1), done(1, "copy"), done_with(1, ["copy"]), failed(1))) == []
    expect receive("slack") == [at("infra", post(1, "<ann> 密碼"))]
    expect receive("tg") == []
    expect relist("irc", ["infra"]) == [at("infra", post(2, "<ann> 密碼"))]
  })
}

test "a reply only waits in its parent's room, and is for those who were there when it came" {
  with_hub(() => {
    join_both_rooms(["slack"])
    join_discord(both_rooms)
    say_in("infra", "slack", "s1", "ann", "密碼")
    expect send("discord", at("infra", message("hers", "ann", "密碼"))).last()
      == at("infra", heard("hers", "echo"))
    for room in ["infra", "general"] {
      say_in(room, "discord", "reply", "bob", room, reply_to: "hers")
    }

    expect receive("slack") == [at("general", post(1, "<bob> general"))]

    join_both_rooms(["tg"])
    _ = relist("discord", ["general"])
    expect send("discord", done(1)) == []
    expect receive("slack") == [at("infra", post(2, "<bob> infra", reply_to: "s1"))]
    expect receive("tg") == []
  })
}

test "a hello without `rooms` leaves all but `main`, and its orders have no room" {
  with_hub(() => {
    for bridge in ["slack", "irc"] { join(bridge, more: listing(["main", "infra"])) }
    for room in ["infra", "main"] { say_in(room, "slack", "s1", "ann", room) }
    close("irc")
    expect send("irc", hello("irc")) == [welcome("irc"), post(2, "<ann> main")]
  })
}
