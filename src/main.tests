// These tests run the real main on a simulated network, disk and clock.
import json
import tasks
import server/scenarios { checkpoint, close, send_sigterm, start, wait, write_bytes }
import ./protocol { Notice }
import ./scenes/play {
  discord_echo, echo, expect_refused, join, join_both_rooms, order_on_discord, receive,
  relay_to_irc, relist, revise, say, say_in, send, with_hub, with_saved_data,
}
import ./scenes/wire {
  at, discord_hello, done, done_with, edit_order, heard, hello, listing, message, post, problem,
  shared_name, welcome,
}

with scenarios

// ## Signing in

test "a wrong token closes the connection" {
  with_hub(() => {
    reply = write_bytes("stranger", "{hello("nobody")}\n{hello("irc")}\n", 1s)
    expect reply.bytes() == problem("bad_token") + "\n"
    expect reply.is_closed()
  })
}

test "a first line that isn't a usable hello closes the connection" {
  with_hub(() => {
    reply = write_bytes("irc", "{each("NICK ann", "\{}", done(1), hello("irc", limit: 21))}\n", 1s)
    expect reply.bytes().starts_with(`{"type":"error","code":"bad_request"`)
    expect reply.is_closed()
  })
}

test "a bridge has to say what name it posts under" {
  with_hub(() => {
    expect send("irc", hello("irc", posts_as: "")) is [reply] and reply.contains("posts_as")
  })
}

test "a bridge's new connection replaces its old one" {
  with_hub(() => {
    join("irc")
    expect send("again", hello("irc")) == [welcome("irc")]
    expect receive("irc") == [problem("replaced")]
  })
}

test "a quiet bridge stays connected, and doesn't hold up a shutdown" {
  with_hub(() => {
    join("irc")
    wait(1h, jumps: 5)
    expect not write_bytes("irc", "", 1s).is_closed()

    since = checkpoint()
    send_sigterm()
    expect since.exit_codes() == [0]
    expect checkpoint().at - since.at < 1000
  })
}

// ## Relaying

test "a message is labeled and split for each other bridge, and doesn't return to its own" {
  with_hub(() => {
    join("irc", limit: 24)
    join("slack")
    join("line")
    say("slack", "s1", "ann", "大家好，今晚七點開會")

    expect receive("line") == [post(1, "<ann> 大家好，今晚七點開會")]
    expect receive("irc") == [post(1, "<ann> 大家好，")]
    expect send("irc", done(1)) == [post(2, "<ann> 今晚七點開會")]
    expect send("irc", done(2)) == []
    expect receive("slack") == []
  })
}

test "a name may have emoji and invisible marks" {
  with_hub(() => {
    join("irc")
    say("irc", "i1", "👩\u{200d}💻 小明\u{200e}\u{202c}\u{2069}", "hi")
  })
}

test "a line that's reported twice is relayed once, but a repeated sentence twice" {
  with_hub(() => {
    join("irc")
    join("slack")
    say("slack", "s1", "ann", "+1")
    expect send("slack", message("s1", "ann", "+1")) == [heard("s1", "duplicate")]
    say("slack", "s2", "ann", "+1")

    expect receive("irc") == [post(1, "<ann> +1")]
    expect send("irc", done(1)) == [post(2, "<ann> +1")]
    expect send("irc", done(2)) == []
  })
}

test "a bridge that comes back gets its unanswered order, and then the rest under its new limit" {
  with_hub(() => {
    join("irc")
    join("slack")
    say("slack", "s1", "ann", "first")
    close("irc")
    say("slack", "s2", "ann", "the second is longer")

    expect send("irc", hello("irc", limit: 22)) == [welcome("irc"), post(1, "<ann> first")]
    expect send("irc", done(1)) == [post(2, "<ann> the second is ")]
    expect send("irc", done(1)) == []
    expect send("irc", done(2)) == [post(3, "<ann> longer")]
  })
}

test "a bridge that has signed in is told about a bad line, and stays connected" {
  with_hub(() => {
    join("irc")
    bad = each("nonsense", hello("irc"), message("", "ann", "hi"), message("i0", "a\nb", "hi"))
    expect_refused("irc", bad)
    say("irc", "i1", "ann", "hi")
  })
}

// ## Data from before there were rooms

// The last build without rooms saved this. slack reported s1, ann, 早, and s2, bob, 安. irc
// answered s1's order with no id, and discord with the list [d1]. Neither answered s2's, but
// discord reported bob's 安 twice, as d2 and d3.
const old_files = embed "before_rooms/"

test "older data opens with everything in `main`" {
  with_saved_data(old_files, () => {
    start([])
    join("slack")
    expect send("irc", hello("irc", more: listing(["main", "infra"])))
      == [welcome("irc"), at("main", post(2, "<bob> 安"))]
    expect send("irc", at("main", message("i1", "bot", "<ann> 早")))
      == [at("main", heard("i1", "echo"))]
    say_in("main", "irc", "i2", "cy", "好", reply_to: "i1")
    expect receive("slack") == [post(1, "<cy> 好", reply_to: "s1")]
  })
}

test "whatever fails as older data is opened, its orders, ids, echoes and waiting lines are kept" {
  set_time_limit(120s)
  with_saved_data(old_files, () => {
    simulate(() => start([]))
    start([])
    join("slack")
    expect send("slack", message("s1", "ann", "早")) == [heard("s1", "duplicate")]
    expect send("irc", hello("irc", more: shared_name)) == [welcome("irc"), post(2, "<bob> 安")]
    echo("irc", "i1", "<ann> 早")
    expect send("irc", done(2)) == []

    expect send("discord", discord_hello()) == [welcome("discord"), post(2, "安", post_as: "bob")]
    discord_echo("d1", "rewritten")
    join("tg")
    expect send("discord", done(2)) == []
    expect receive("tg") == []
    expect receive("slack") == [post(1, "<bob> 安")]
    revise("slack", "s1", "早安")
    expect receive("discord") == [edit_order(3, ["d1"], "早安")]
    expect receive("irc") == [post(3, "<bob> 安")]
    expect send("irc", done(3)) == [edit_order(4, ["i1"], "<ann> 早安")]
  })
}

// ## Races and failures

// Signs in again, carries out every order, and returns the posts' texts. Each one echoes.
fn catch_up(bridge: Str) -> List<Text> {
  close(bridge)
  var texts = List<Text>(), lines = send(bridge, hello(bridge, more: shared_name))
  expect lines.first() == welcome(bridge)
  while lines.last() is some(line) and json.decode<Notice>(line) is :post(order) {
    texts.push(order.text)
    echo(bridge, "echo-{order.order}", order.text)
    lines = send(bridge, done(order.order))
  }

  texts
}

test "when every bridge says the same at once, each hears the other two" {
  with_hub(() => {
    bridges = ["irc", "slack", "line"]
    for bridge in bridges { join(bridge, more: shared_name) }
    simulate(only: [], () => {
      _ = tasks.map(bridges, bridge => send(bridge, message("1", "{bridge}-fan", "+1")))
    })

    for bridge in bridges {
      others = bridges.filter(other => other != bridge).map(other => "<{other}-fan> +1")
      expect catch_up(bridge).sorted() == others.sorted()
    }
  })
}

test "when bridges say the same in two rooms at once, each hears the others in the right one" {
  with_hub(() => {
    bridges = ["irc", "slack", "line"]
    join_both_rooms(bridges)
    simulate(only: [], () => {
      _ = tasks.map(bridges, bridge => {
        lines = ["general", "infra"].map(room => at(room, message("1", "{bridge}@{room}", "+1")))
        send(bridge, lines.join("\n"))
      })
    })

    for bridge in bridges {
      for room in ["general", "infra"] {
        var texts = List<Text>(), lines = relist(bridge, [room])
        while lines is [line] and json.decode<Notice>(line) is :post(order) {
          expect order.room == room
          texts.push(order.text)
          lines = send(bridge, done(order.order))
        }

        others = bridges.filter(other => other != bridge).map(other => "<{other}@{room}> +1")
        expect texts.sorted() == others.sorted()
      }
    }
  })
}

// This runs many times, each with a different fault inside `simulate`: a crash, a power loss, a
// full disk or a failed sync.
test "whatever fails, an accepted message is posted once, and a retry doesn't repeat it" {
  with_hub(() => {
    join("irc", more: shared_name)
    join("slack")
    replies = simulate(() => send("slack", message("s1", "ann", "hi")))

    posted = catch_up("irc")
    if replies.has(heard("s1", "relayed")) { expect posted == ["<ann> hi"] }

    expect catch_up("slack") == []
    _ = send("slack", message("s1", "ann", "hi"))
    expect posted + catch_up("irc") == ["<ann> hi"]
  })
}

test "whatever fails, an echo that's reported again isn't broadcast" {
  with_hub(() => {
    relay_to_irc("hi")
    simulate(() => { _ = send("irc", message("i1", "bot", "[ann] hi")) })

    expect catch_up("irc") == []
    echo("irc", "i1", "[ann] hi")
    expect catch_up("slack") == []
  })
}

test "whatever fails, a reply that waited for a list is posted once, after its line" {
  with_hub(() => {
    order_on_discord("+1")
    discord_echo("hers", "+1")
    say("discord", "reply", "bob", "thanks", reply_to: "hers")
    simulate(() => { _ = send("discord", done_with(1, ["copy"])) })

    close("discord")
    _ = send("discord", discord_hello())
    expect send("discord", done_with(1, ["copy"])) == []
    expect catch_up("slack") == ["<ann> +1", "<bob> thanks"]
  })
}

test "whatever fails, a list that's sent again frees a line once, and stops its own" {
  with_hub(() => {
    order_on_discord("+1")
    discord_echo("hers", "+1")
    simulate(() => { _ = send("discord", done_with(1, ["copy"])) })

    close("discord")
    _ = send("discord", discord_hello())
    expect send("discord", done_with(1, ["copy"])) == []
    discord_echo("copy", ":+1:")
    expect catch_up("slack") == ["<ann> +1"]
  })
}
