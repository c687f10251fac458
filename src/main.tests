// These tests run the real main on a simulated network, disk and clock.
import server/scenarios { checkpoint, send_sigterm, wait, write_bytes }

with scenarios

fn token(bridge: Str) -> Text { "{bridge}-0123456789abcdef" }

fn with_hub(scenario: fn()) {
  tokens = ["irc", "slack", "line"].map(bridge => "{bridge}:{token(bridge)}").join(",")
  scenarios.run(main, settings: ["--listen", "127.0.0.1:8090", "TOKENS={tokens}"], scenario)
}

fn exchange(connection: Str, bytes: Str) -> List<Text> {
  write_bytes(connection, bytes, 1s).bytes().utf8_lossy().lines().map(line => copy line)
}

// Sends a line on the named connection, which stays open, and returns the lines that arrive.
fn send(connection: Str, line: Str) -> List<Text> { exchange(connection, "{line}\n") }

fn receive(connection: Str) -> List<Text> { exchange(connection, "") }

fn hello(bridge: Str, limit: Int = 400) -> Text {
  `{"type":"hello","token":"`
    + token(bridge)
    + `","limit":`
    + "{limit}"
    + `,"label":"<{name}> ","posts_as":"bot"}`
}

fn welcome(bridge: Str) -> Text { `{"type":"welcome","bridge":"` + bridge + `"}` }

fn join(bridge: Str, limit: Int = 400) {
  expect send(bridge, hello(bridge, limit)) == [welcome(bridge)]
}

// ## Signing in

test "a wrong token closes the connection" {
  with_hub(() => {
    reply = write_bytes("stranger", "{hello("nobody")}\n{hello("irc")}\n", 1s)
    expect reply.bytes() == `{"type":"error","code":"bad_token"}` + "\n"
    expect reply.is_closed()
  })
}

test "a first line that isn't a usable hello closes the connection" {
  with_hub(() => {
    reply = write_bytes("irc", "{each("NICK ann", "\{}", hello("irc", limit: 21))}\n", 1s)
    expect reply.bytes().starts_with(`{"type":"error","code":"bad_request"`)
    expect reply.is_closed()
  })
}

test "a bridge's new connection replaces its old one" {
  with_hub(() => {
    join("irc")
    expect send("again", hello("irc")) == [welcome("irc")]
    expect receive("irc") == [`{"type":"error","code":"replaced"}`]
  })
}

test "a quiet bridge stays connected, and doesn't hold up a shutdown" {
  with_hub(() => {
    join("irc")
    wait(1h, jumps: 5)
    expect not write_bytes("irc", "", 1s).is_closed()

    since = checkpoint()
    send_sigterm()
    expect since.exit_codes() == [0]
    expect checkpoint().at - since.at < 1000
  })
}
