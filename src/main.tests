// These tests run the real main on a simulated network, disk and clock.
import json
import server/scenarios { checkpoint, close, send_sigterm, wait, write_bytes }

with scenarios

fn token(bridge: Str) -> Text { "{bridge}-0123456789abcdef" }

fn with_hub(scenario: fn()) {
  tokens = ["irc", "slack", "line"].map(bridge => "{bridge}:{token(bridge)}").join(",")
  scenarios.run(main, settings: ["--listen", "127.0.0.1:8090", "TOKENS={tokens}"], scenario)
}

fn exchange(connection: Str, bytes: Str) -> List<Text> {
  write_bytes(connection, bytes, 1s).bytes().utf8_lossy().lines().map(line => copy line)
}

// Sends a line on the named connection, which stays open, and returns the lines that arrive.
fn send(connection: Str, line: Str) -> List<Text> { exchange(connection, "{line}\n") }

fn receive(connection: Str) -> List<Text> { exchange(connection, "") }

fn hello(bridge: Str, limit: Int = 400) -> Text {
  `{"type":"hello","token":"`
    + token(bridge)
    + `","limit":`
    + "{limit}"
    + `,"label":"<{name}> ","posts_as":"bot"}`
}

fn welcome(bridge: Str) -> Text { `{"type":"welcome","bridge":"` + bridge + `"}` }

fn join(bridge: Str, limit: Int = 400) {
  expect send(bridge, hello(bridge, limit)) == [welcome(bridge)]
}

fn message(id: Str, speaker: Str, text: Str) -> Text {
  json.object()
    .put("type", "message")
    .put("id", id)
    .put("speaker", speaker)
    .put("text", text)
    .finish()
}

fn heard(id: Str, verdict: Str) -> Text {
  json.object().put("type", "heard").put("id", id).put("verdict", verdict).finish()
}

fn post(order: Int, text: Str) -> Text {
  json.object()
    .put("type", "post")
    .put("order", order)
    .put("post_as", "bot")
    .put("text", text)
    .finish()
}

fn done(order: Int) -> Text {
  json.object().put("type", "done").put("order", order).finish()
}

fn say(bridge: Str, id: Str, speaker: Str, text: Str) {
  expect send(bridge, message(id, speaker, text)) == [heard(id, "relayed")]
}

// ## Signing in

test "a wrong token closes the connection" {
  with_hub(() => {
    reply = write_bytes("stranger", "{hello("nobody")}\n{hello("irc")}\n", 1s)
    expect reply.bytes() == `{"type":"error","code":"bad_token"}` + "\n"
    expect reply.is_closed()
  })
}

test "a first line that isn't a usable hello closes the connection" {
  with_hub(() => {
    reply = write_bytes("irc", "{each("NICK ann", "\{}", done(1), hello("irc", limit: 21))}\n", 1s)
    expect reply.bytes().starts_with(`{"type":"error","code":"bad_request"`)
    expect reply.is_closed()
  })
}

test "a bridge's new connection replaces its old one" {
  with_hub(() => {
    join("irc")
    expect send("again", hello("irc")) == [welcome("irc")]
    expect receive("irc") == [`{"type":"error","code":"replaced"}`]
  })
}

test "a quiet bridge stays connected, and doesn't hold up a shutdown" {
  with_hub(() => {
    join("irc")
    wait(1h, jumps: 5)
    expect not write_bytes("irc", "", 1s).is_closed()

    since = checkpoint()
    send_sigterm()
    expect since.exit_codes() == [0]
    expect checkpoint().at - since.at < 1000
  })
}

// ## Relaying

test "a message is labeled and split for each other bridge, and doesn't return to its own" {
  with_hub(() => {
    join("irc", limit: 24)
    join("slack")
    join("line")
    say("slack", "s1", "ann", "大家好，今晚七點開會")

    expect receive("line") == [post(1, "<ann> 大家好，今晚七點開會")]
    expect receive("irc") == [post(1, "<ann> 大家好，")]
    expect send("irc", done(1)) == [post(2, "<ann> 今晚七點開會")]
    expect send("irc", done(2)) == []
    expect receive("slack") == []
  })
}

test "a line that's reported twice is relayed once, but a repeated sentence twice" {
  with_hub(() => {
    join("irc")
    join("slack")
    say("slack", "s1", "ann", "+1")
    expect send("slack", message("s1", "ann", "+1")) == [heard("s1", "duplicate")]
    say("slack", "s2", "ann", "+1")

    expect receive("irc") == [post(1, "<ann> +1")]
    expect send("irc", done(1)) == [post(2, "<ann> +1")]
    expect send("irc", done(2)) == []
  })
}

test "a bridge that comes back gets its unanswered order, and then the rest under its new limit" {
  with_hub(() => {
    join("irc")
    join("slack")
    say("slack", "s1", "ann", "first")
    close("irc")
    say("slack", "s2", "ann", "the second is longer")

    expect send("irc", hello("irc", limit: 22)) == [welcome("irc"), post(1, "<ann> first")]
    expect send("irc", done(1)) == [post(2, "<ann> the second is ")]
    expect send("irc", done(1)) == []
    expect send("irc", done(2)) == [post(3, "<ann> longer")]
  })
}

test "a bridge that has signed in is told about a bad line, and stays connected" {
  with_hub(() => {
    join("irc")
    bad = each("nonsense", hello("irc"), message("", "ann", "hi"), message("i0", "a\nb", "hi"))
    expect send("irc", bad) is [reply] and reply.starts_with(`{"type":"error","code":"bad_request"`)
    say("irc", "i1", "ann", "hi")
  })
}
