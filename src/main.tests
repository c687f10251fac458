// Signing in and relaying. Each test is a scene, which runs the real main on a simulated network,
// disk and clock. The other topics, and the helpers, are in scenes/.
import server/scenarios { checkpoint, close, send_sigterm, wait, write_bytes }
import ./scenes/play { expect_refused, join, receive, say, send, with_hub }
import ./scenes/wire { done, heard, hello, message, post, problem, welcome }

with scenarios

// ## Signing in

test "a wrong token closes the connection" {
  with_hub(() => {
    reply = write_bytes("stranger", "{hello("nobody")}\n{hello("irc")}\n", 1s)
    expect reply.bytes() == problem("bad_token") + "\n"
    expect reply.is_closed()
  })
}

test "a first line that isn't a usable hello closes the connection" {
  with_hub(() => {
    reply = write_bytes("irc", "{each("NICK ann", "\{}", done(1), hello("irc", limit: 21))}\n", 1s)
    expect reply.bytes().starts_with(`{"type":"error","code":"bad_request"`)
    expect reply.is_closed()
  })
}

test "a bridge has to say what name it posts under" {
  with_hub(() => {
    expect send("irc", hello("irc", posts_as: "")) is [reply] and reply.contains("posts_as")
  })
}

test "a bridge's new connection replaces its old one" {
  with_hub(() => {
    join("irc")
    expect send("again", hello("irc")) == [welcome("irc")]
    expect receive("irc") == [problem("replaced")]
  })
}

test "a quiet bridge stays connected, and doesn't hold up a shutdown" {
  with_hub(() => {
    join("irc")
    wait(1h, jumps: 5)
    expect not write_bytes("irc", "", 1s).is_closed()

    since = checkpoint()
    send_sigterm()
    expect since.exit_codes() == [0]
    expect checkpoint().at - since.at < 1000
  })
}

// ## Relaying

test "a message is labeled and split for each other bridge, and doesn't return to its own" {
  with_hub(() => {
    join("irc", limit: 24)
    join("slack")
    join("line")
    say("slack", "s1", "ann", "大家好，今晚七點開會")

    expect receive("line") == [post(1, "<ann> 大家好，今晚七點開會")]
    expect receive("irc") == [post(1, "<ann> 大家好，")]
    expect send("irc", done(1)) == [post(2, "<ann> 今晚七點開會")]
    expect send("irc", done(2)) == []
    expect receive("slack") == []
  })
}

test "a name may have emoji and invisible marks" {
  with_hub(() => {
    join("irc")
    say("irc", "i1", "👩\u{200d}💻 小明\u{200e}\u{202c}\u{2069}", "hi")
  })
}

test "a line that's reported twice is relayed once, but a repeated sentence twice" {
  with_hub(() => {
    join("irc")
    join("slack")
    say("slack", "s1", "ann", "+1")
    expect send("slack", message("s1", "ann", "+1")) == [heard("s1", "duplicate")]
    say("slack", "s2", "ann", "+1")

    expect receive("irc") == [post(1, "<ann> +1")]
    expect send("irc", done(1)) == [post(2, "<ann> +1")]
    expect send("irc", done(2)) == []
  })
}

test "a bridge that comes back gets its unanswered order, and then the rest under its new limit" {
  with_hub(() => {
    join("irc")
    join("slack")
    say("slack", "s1", "ann", "first")
    close("irc")
    say("slack", "s2", "ann", "the second is longer")

    expect send("irc", hello("irc", limit: 22)) == [welcome("irc"), post(1, "<ann> first")]
    expect send("irc", done(1)) == [post(2, "<ann> the second is ")]
    expect send("irc", done(1)) == []
    expect send("irc", done(2)) == [post(3, "<ann> longer")]
  })
}

test "a bridge that has signed in is told about a bad line, and stays connected" {
  with_hub(() => {
    join("irc")
    bad = each("nonsense", hello("irc"), message("", "ann", "hi"), message("i0", "a\nb", "hi"))
    expect_refused("irc", bad)
    say("irc", "i1", "ann", "hi")
  })
}
