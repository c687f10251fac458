// Runs the real main on a simulated network, disk and clock, and plays its bridges. Each bridge's
// connection has the bridge's name.
import server/scenarios { close, power_loss, start, wait, write_bytes, write_file }
import ../main
import ./wire {
  at, both_rooms, discord_hello, done, done_with, edit_to, heard, hello, listing, message, post,
  shared_name, token, welcome,
}

// ## The hub

fn hub_settings() -> List<Text> {
  tokens =
    ["irc", "slack", "line", "tg", "discord"].map(bridge => "{bridge}:{token(bridge)}").join(",")
  ["--listen", "127.0.0.1:8090", "TOKENS={tokens}"]
}

pub fn with_hub(scenario: fn()) {
  scenarios.run(main.main, settings: hub_settings().map(it => it[..]), scenario)
}

// The hub's data folder has these files, and the scenario has to start it.
pub fn with_saved_data(files: [(Str, [u8])], scenario: fn()) {
  scenarios.run(main.main, autostart: false, settings: hub_settings().map(it => it[..]), () => {
    for (name, bytes) in files { write_file("data/{name}", bytes) }
    scenario()
  })
}

// Drops these bridges' connections, cuts the power, and starts the hub again.
pub fn restart_hub(bridges: [Str], after: Duration? = none) {
  for bridge in bridges { close(bridge) }
  power_loss()
  if after is some(time) { wait(time, jumps: 5) }
  start([])
}

// ## Connections

fn exchange(connection: Str, bytes: Str) -> List<Text> {
  write_bytes(connection, bytes, 1s).bytes().utf8_lossy().lines().map(line => copy line)
}

// Sends a line on the named connection, which stays open, and returns the lines that arrive.
pub fn send(connection: Str, line: Str) -> List<Text> { exchange(connection, "{line}\n") }

pub fn receive(connection: Str) -> List<Text> { exchange(connection, "") }

pub fn expect_refused(bridge: Str, line: Str) {
  expect send(bridge, line) is [reply] and reply.starts_with(`{"type":"error","code":"bad_request"`)
}

// ## Signing in

pub fn join(bridge: Str, limit: Int = 400, more: Str = "") {
  expect send(bridge, hello(bridge, limit, more)) == [welcome(bridge)]
}

pub fn join_discord(more: Str = "") {
  expect send("discord", discord_hello(more)) == [welcome("discord")]
}

pub fn join_both_rooms(bridges: [Str]) {
  for bridge in bridges { join(bridge, more: both_rooms) }
}

// Says hello again, and returns the orders that follow the welcome.
pub fn relist(bridge: Str, rooms: [Text], more: Str = "") -> List<Text> {
  close(bridge)
  lines = send(bridge, hello(bridge, more: listing(rooms) + more))
  expect lines.first() == welcome(bridge)
  lines[1..]
}

// ## Reporting lines, and checking their verdicts

pub fn say(bridge: Str, id: Str, speaker: Str, text: Str, reply_to: Str? = none) {
  expect send(bridge, message(id, speaker, text, reply_to)) == [heard(id, "relayed")]
}

pub fn say_in(room: Str, bridge: Str, id: Str, speaker: Str, text: Str, reply_to: Str? = none) {
  expect send(bridge, at(room, message(id, speaker, text, reply_to)))
    == [at(room, heard(id, "relayed"))]
}

pub fn echo(bridge: Str, id: Str, text: Str, speaker: Str = "bot") {
  expect send(bridge, message(id, speaker, text)) == [heard(id, "echo")]
}

pub fn discord_echo(id: Str, text: Str, speaker: Str = "ann") { echo("discord", id, text, speaker) }

pub fn revise(bridge: Str, id: Str, text: Str) {
  expect send(bridge, edit_to(id, text)) == [heard(id, "relayed")]
}

pub fn revise_in(room: Str, bridge: Str, id: Str, text: Str, verdict: Str = "relayed") {
  expect send(bridge, at(room, edit_to(id, text))) == [at(room, heard(id, verdict))]
}

// ## Orders

// Checks the bridge's only order, and answers it with a list of one id.
pub fn expect_post(bridge: Str, order: Int, id: Str, text: Str, reply_to: Str? = none) {
  expect receive(bridge) == [post(order, text, reply_to)]
  expect send(bridge, done_with(order, [copy id])) == []
}

// Has ann say something on slack, and irc post it as its first order.
pub fn relay_to_irc(text: Str, id: Str? = none) {
  join("irc", more: shared_name)
  join("slack")
  say("slack", "s1", "ann", text)
  expect receive("irc") == [post(1, "<ann> {text}")]
  expect send("irc", done(1, id)) == []
}

// Has ann say something on slack, which is discord's first order.
pub fn order_on_discord(text: Str) {
  join_discord()
  join("slack")
  say("slack", "s1", "ann", text)
  expect receive("discord") == [post(1, text, post_as: "ann")]
}
