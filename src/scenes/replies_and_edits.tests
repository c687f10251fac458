// Replies and edits land on the right message everywhere.
import server/scenarios { move_clock, wait }
import ./play { echo, join, receive, relay_to_irc, revise, say, send, with_hub }
import ./wire { delete_order, done, edit_order, edit_to, heard, message, post, shared_name }

with scenarios

// ## Replies

test "a reply to any piece of a message lands on that message everywhere" {
  with_hub(() => {
    join("irc", limit: 22)
    join("slack")
    join("line")
    say("slack", "s1", "ann", "who can bring the tea?")
    _ = receive("line")
    _ = send("line", done(1, "l1"))
    _ = receive("irc")
    expect send("irc", done(1, "i1")) == [post(2, "<ann> the tea?")]
    expect send("irc", done(2, "i2")) == []

    say("irc", "i3", "bob", "me", reply_to: each("i1", "i2"))
    expect receive("slack") == [post(1, "<bob> me", reply_to: "s1")]
    expect receive("line") == [post(2, "<bob> me", reply_to: "l1")]
    _ = send("line", done(2, "l2"))

    say("line", "l3", "cy", "thanks, I'll bring cups", reply_to: "l1")
    expect receive("irc") == [post(3, "<cy> thanks, I'll ", reply_to: "i1")]
    expect send("irc", done(3)) == [post(4, "<cy> bring cups")]
  })
}

test "a reply waits for the echo that brings its parent's id" {
  with_hub(() => {
    relay_to_irc("tea?")
    say("slack", "s2", "bob", "yes", reply_to: "s1")
    expect receive("irc") == []
    expect send("irc", message("i1", "bot", "[ann] te…"))
      == [heard("i1", "echo"), post(2, "<bob> yes", reply_to: "i1")]
  })
}

test "a reply is posted by itself if its parent's id never comes, even if the clock is set back" {
  with_hub(() => {
    relay_to_irc("tea?")
    say("slack", "s2", "bob", "yes", reply_to: "s1")
    move_clock(each(0s, -1h))
    wait(10s)
    expect receive("irc") == [post(2, "<bob> yes")]
  })
}

test "other messages don't make a reply wait any longer for its parent's id" {
  with_hub(() => {
    relay_to_irc("tea?")
    say("slack", "s2", "bob", "yes", reply_to: "s1")
    for n in 0..6 {
      say("slack", "more {n}", "cy", "+1")
      wait(1s)
    }

    expect receive("irc") == [post(2, "<bob> yes")]
  })
}

test "an id means nothing on another bridge" {
  with_hub(() => {
    relay_to_irc("tea?", "i1")
    say("irc", "i2", "bob", "what?", reply_to: "s1")
    expect receive("slack") == [post(1, "<bob> what?")]
    say("irc", "s1", "bob", "this id is new here")
  })
}

// ## Edits

test "an edit changes just the pieces that differ, and adds or deletes pieces to fit" {
  with_hub(() => {
    join("irc", limit: 22)
    join("slack")
    say("slack", "s1", "ann", "who can bring the tea?")
    _ = receive("irc")
    _ = send("irc", done(1, "i1"))
    _ = send("irc", done(2, "i2"))
    echo("irc", "i1", "<ann> who can bring ")
    echo("irc", "i2", "<ann> the tea?")

    revise("slack", "s1", "who can bring the cups?")
    expect receive("irc") == [edit_order(3, ["i2"], "<ann> the cups?")]
    expect send("irc", done(3)) == []

    revise("slack", "s1", "who can bring ")
    expect receive("irc") == [delete_order(4, ["i2"])]
    expect send("irc", done(4)) == []

    revise("slack", "s1", "who can bring the cups?")
    expect receive("irc") == [post(5, "<ann> the cups?", reply_to: "i1")]
    expect receive("slack") == []
  })
}

test "an edit waits for the echo that brings its id, and names every line of a split post" {
  with_hub(() => {
    relay_to_irc("one two")
    revise("slack", "s1", "one three")
    echo("irc", "i9", "<ann> one")
    expect send("irc", message("i10", "bot", "two"))
      == [heard("i10", "echo"), edit_order(2, ["i9", "i10"], "<ann> one three")]
  })
}

test "an edit goes ahead with the id from `done` if the echo doesn't come" {
  with_hub(() => {
    relay_to_irc("tea?", "i1")
    revise("slack", "s1", "coffee?")
    expect receive("irc") == []
    wait(5s)
    expect receive("irc") == [edit_order(2, ["i1"], "<ann> coffee?")]
  })
}

test "an edit of a copy is an echo, and other edits that change nothing go nowhere" {
  with_hub(() => {
    relay_to_irc("tea?", "i1")
    expect send("irc", edit_to("i1", "<ann> coffee?")) == [heard("i1", "echo")]
    expect send("irc", edit_to("s1", "coffee?")) == [heard("s1", "unknown")]
    expect send("slack", edit_to("s1", "tea?")) == [heard("s1", "duplicate")]
    expect receive("irc") == []
  })
}

test "a person who says the same just before the echo is heard, and her line is never deleted" {
  with_hub(() => {
    join("irc", more: shared_name)
    join("slack")
    say("slack", "s1", "ann", "ok later")
    expect receive("irc") == [post(1, "<ann> ok later")]
    said = each("ann: ok later", "ann: ok")
    echo("irc", "hers", said)
    echo("irc", "copy", "<ann> ok later")
    expect send("irc", done(1, "copy")) == []
    expect receive("slack") == [post(1, "<bot> {said}")]

    revise("slack", "s1", "")
    expect receive("irc") == [delete_order(2, ["copy"])]
  })
}

test "a post isn't taken for the rest of someone else's, so replies and edits keep them apart" {
  with_hub(() => {
    join("irc")
    join("slack")
    say("slack", "s1", "ann", "今晚七點開會好嗎")
    expect send("irc", done(1)) == [post(1, "<ann> 今晚七點開會好嗎")]
    echo("irc", "i1", "<ann> 今晚七點開會…")
    say("slack", "s2", "bob", "好")
    expect send("irc", done(2)) == [post(2, "<bob> 好")]
    echo("irc", "i2", "<bob> 好")

    say("irc", "i3", "cy", "謝謝", reply_to: "i2")
    expect receive("slack") == [post(1, "<cy> 謝謝", reply_to: "s2")]
    revise("slack", "s1", "今晚八點開會好嗎")
    wait(5s)
    expect receive("irc") == [edit_order(3, ["i1"], "<ann> 今晚八點開會好嗎")]
  })
}

test "a bridge that can't edit posts the new text, whose echo is stopped too" {
  with_hub(() => {
    join("irc", more: shared_name + `,"can_edit":false`)
    join("slack")
    say("slack", "s1", "ann", "tea?")
    _ = receive("irc")
    _ = send("irc", done(1, "i1"))

    revise("slack", "s1", "coffee?")
    expect receive("irc") == [post(2, "<ann> coffee?", reply_to: "i1")]
    echo("irc", "i2", "<ann> coffee?")
    expect receive("slack") == []
  })
}

test "a bridge that joined after a message gets none of its edits" {
  with_hub(() => {
    relay_to_irc("tea?", "i1")
    join("line")
    revise("slack", "s1", "coffee?")
    expect receive("line") == []
  })
}
