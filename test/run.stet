// Runs the built hub, for what a simulation can't show: real sockets, speed and memory.
import exec
import json
import net
import settings
import server/listener

const max_text_size = 160_000
const max_line_size = 1 << 20
const max_ids = 10_000
const max_rooms = 1_000

// `room` is the one that it reports its lines in.
type Bridge { socket: net.Conn, connection: listener.Connection, room: Text, last_id: Int = 0 }

// A person may share the name "bot", so each echo has to be known by its text.
fn Bridge.new(
  port: net.Port,
  name: Str,
  limit: Int,
  rooms: [Text] = [],
  unit: Str = "bytes",
) -> Bridge {
  socket = net.connect("127.0.0.1", port)
  connection = listener.wrap_outgoing(socket.id(), 60s)
  var bridge = Bridge { socket, connection, room: rooms.first() else "main" }
  hello = json.object()
    .put("type", "hello")
    .put("token", token(name))
    .put("limit", limit)
    .put("unit", unit)
    .put("label", `<{name}> `)
    .put("posts_as", "bot")
    .put("name_is_shared", true)
    .put("quote_replies", true)
  bridge.send(if rooms.is_empty() { hello.finish() } else { hello.put("rooms", rooms).finish() })
  _ = bridge.receive("welcome")
  bridge
}

fn token(name: Str) -> Text { "{name}-0123456789abcdef" }

fn Bridge.send(edit self, line: Str) { @connection.send("{line}\n") }

fn Bridge.receive(edit self, kind: Str) -> json.Doc {
  notice = json.parse(@connection.read_line(2 * max_line_size))
  if notice.at("type").text() != kind { panic("expected a line of another type") }
  notice
}

// Without a room, the message is in the bridge's own.
fn Bridge.send_message(
  edit self,
  id: Str,
  speaker: Str,
  text: Str,
  reply_to: Str? = none,
  room: Str? = none,
) {
  message = json.object()
    .put("type", "message")
    .put("id", id)
    .put("speaker", speaker)
    .put("text", text)
    .put("room", room else @room)
  @send(
    if reply_to is some(parent) {
      message.put("reply_to", parent).finish()
    } else {
      message.finish()
    }
  )
}

fn Bridge.send_edit(edit self, id: Str, text: Str) {
  @send(json.object().put("type", "edit").put("id", id).put("text", text).finish())
}

fn Bridge.send_done(edit self, order: json.Doc, ids: [Text] = []) {
  done = json.object().put("type", "done").put("order", order.at("order").int())
  @send(if ids.is_empty() { done.finish() } else { done.put("ids", ids).finish() })
}

fn Bridge.expect_verdict(edit self, verdict: Str) {
  if @receive("heard").at("verdict").text() != verdict { panic("wrong verdict") }
}

// Reports a line under the next id.
fn Bridge.report(edit self, speaker: Str, text: Str, verdict: Str) {
  @last_id += 1
  @send_message("{@last_id}", speaker, text)
  @expect_verdict(verdict)
}

// Takes posts until they add up to `text`, and echoes each one relabeled and split in two.
fn Bridge.expect_text(edit self, text: Str, limit: Int) {
  var seen = ""
  while seen.size < text.size {
    post = @receive("post")
    labeled = post.at("text").text()
    if labeled.size > limit { panic("a post is over the limit") }
    body = labeled.strip_prefix("<ann> ") else panic("a post has no label")
    seen.add(body)

    half = body.first_bytes(body.size / 2 + 2)
    @report("bot", "[ann] {half}", "echo")
    @report("bot", body[half.size..], "echo")
    @send_done(post)
  }

  if seen != text { panic("the text has changed") }
}

// Lists the most ids that it may, each as long as the line has room for, and has slack delete that
// message.
fn Bridge.expect_longest_list(edit self, edit slack: Bridge) {
  ids = List.filled_by(max_ids, n => n.zero_pad((max_line_size - 100) / max_ids - 3))
  slack.report("ann", "many lines", "relayed")
  post = @receive("post")
  @send_done(post, ids)
  @send_message(ids[ids.size - 1], "bob", "rewritten")
  @expect_verdict("echo")

  slack.send_edit("{slack.last_id}", "")
  _ = slack.receive("heard")
  if @receive("delete").at("ids").decode<List<Text>>() != ids { panic("the list has changed") }
}

// Spreads nearly all the text that the hub holds over the most rooms, with the longest names. The
// bridge that gets it reports each echo before it reads on, so both sides have megabytes to send.
fn expect_most_rooms(port: net.Port) {
  rooms = List.filled_by(max_rooms, n => n.zero_pad(256))
  var slack = Bridge(port, "slack", 4_000, rooms), discord = Bridge(port, "discord", 40_000, rooms)
  for room in rooms {
    slack.send_message("1", "ann", room.repeat(120), room: room)
    slack.expect_verdict("relayed")
  }

  var posted = Set<Text>(), echoes = 0
  while echoes < max_rooms {
    notice = json.parse(discord.connection.read_line(max_line_size))
    room = notice.at("room").text()
    if notice.at("type").text() == "heard" {
      if notice.at("verdict").text() != "echo" { panic("an echo was relayed") }
      echoes += 1
      continue
    }

    text = notice.at("text").text()
    if text != "<ann> {room.repeat(120)}" or not posted.add(room) { panic("a post is wrong") }
    discord.send_message("1", "bot", text, room: room)
    discord.send_done(notice)
  }
}

// Has slack answer each of the longest parents with the longest text. One has the most words, and
// the other is a single character, which is quoted whole.
fn expect_longest_quotes(port: net.Port) {
  room = "quotes"
  var slack = Bridge(port, "slack", 4_000, [room]), matrix = Bridge(port, "matrix", 400_000, [room])
  accented = "e" + "\u{301}".repeat(max_text_size / 2 - 1)
  answer = "x".repeat(max_text_size)
  for at, (question, words) in [
    ("a ".repeat(max_text_size / 2), "a ".repeat(10) + "…"),
    (copy accented, accented),
  ] {
    for (id, text) in [("asked {at}", question), ("answered {at}", answer)] {
      slack.send_message(id, "ann", text, if text == answer { "asked {at}" } else { "nothing" })
      _ = slack.receive("heard")

      post = matrix.receive("post")
      quote = if text == answer { "(re ann: {words}) " } else { "" }
      if post.at("text").text() != "<ann> {quote}{text}" { panic("a quote is wrong") }
      matrix.send_done(post, [id])
    }
  }
}

// Has ann say `count` times the same line, in a room of its own. irc answers all of the posts, and
// then reports a line at a time.
fn expect_run_stopped(port: net.Port, limit: Int, unit: Str, line: Str, gap: Str, count: Size) {
  room = "{count} lines"
  var slack = Bridge(port, "slack", 4_000, [room]), irc = Bridge(port, "irc", limit, [room], unit)
  text = List.filled(count, copy line).join(gap)
  slack.report("ann", text, "relayed")

  var posted = 0
  while posted < text.size {
    post = irc.receive("post")
    posted += post.at("text").text().size - "<ann> ".size
    irc.send_done(post)
  }

  began = Clock.monotonic()
  for _ in 0..count { irc.report("bot", "<ann> {line}", "echo") }
  if Clock.monotonic() - began > 10s { panic("a run of one character is slow to hear") }
}

fn start_hub(program: Str, port: net.Port, tokens: Str?) -> exec.Child {
  setting = if tokens is some(list) { "TOKENS={list}" } else { "-uTOKENS" }
  command = exec.any_program("env", [setting, copy program, "--listen", "127.0.0.1:{port}"])
  :started(hub) = exec.start(command, exec.Start { output: :pipe, error: :inherit })
    else panic("the hub didn't start")
  hub
}

fn main() {
  program = Env.get("PROGRAM") else panic("PROGRAM isn't set")
  port = settings.port("PORT") else panic("PORT isn't set")
  tokens = ["slack", "irc", "matrix", "discord"].map(name => "{name}:{token(name)}").join(",")
  without_tokens = start_hub(Str(program), port, none)
  if Exec.wait(without_tokens) is not :exited(2) {
    panic("a hub without TOKENS didn't exit with 2")
  }

  hub = start_hub(Str(program), port, tokens)
  if Exec.stream(hub, :output)?.next() is none { panic("the hub didn't start") }

  // The rest of this script shows that the first one still relays.
  second = start_hub(Str(program), port + 1, tokens)
  if Exec.wait(second) is not :exited(3) { panic("a second hub on the data didn't exit with 3") }

  var slack = Bridge(port, "slack", 4_000)
  var irc = Bridge(port, "irc", 400)
  var matrix = Bridge(port, "matrix", 200_000)

  // The longest text, the one whose JSON is longest, and then a burst of repeats.
  var texts: List<Text> = [
    "沒有人是萬能的，🇹🇼".repeat(max_text_size / 32),
    "\u{1}".repeat(max_text_size),
  ]
  texts.grow_by(200, "+1 +1")
  for text in texts { slack.report("ann", text, "relayed") }
  for text in texts {
    irc.expect_text(text, 400)
    matrix.expect_text(text, 200_000)
  }

  irc.expect_longest_list(edit slack)

  slack.send_edit("1", "x".repeat(max_text_size + 1))
  if slack.receive("error").at("code").text() != "bad_request" { panic("a long text got in") }
  slack.send("x".repeat(max_line_size + 1))
  if slack.receive("error").at("code").text() != "too_long" { panic("a long line got in") }

  expect_run_stopped(port, 4_096, "bytes", ".".repeat(79), "\n", 50)
  expect_run_stopped(port, 400, "bytes", ".".repeat(79), "\n", 200)
  expect_run_stopped(port, 40_000, "chars", "😂".repeat(100), "", 390)
  expect_longest_quotes(port)
  expect_most_rooms(port)

  if exec.stop(hub, :term, 10s) is not :exited(0) { panic("the hub didn't stop cleanly") }
}
