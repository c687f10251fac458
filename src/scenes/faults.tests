// Bridges that speak at the same time, and a disk or a machine that fails.
import json
import tasks
import server/scenarios { close }
import ../protocol { Notice }
import ./play {
  discord_echo, echo, join, join_both_rooms, order_on_discord, relay_to_irc, relist, say, send,
  with_hub,
}
import ./wire { at, discord_hello, done, done_with, heard, hello, message, shared_name, welcome }

with scenarios

// Signs in again, carries out every order, and returns the posts' texts. Each one echoes.
fn catch_up(bridge: Str) -> List<Text> {
  close(bridge)
  var texts = List<Text>(), lines = send(bridge, hello(bridge, more: shared_name))
  expect lines.first() == welcome(bridge)
  while lines.last() is some(line) and json.decode<Notice>(line) is :post(order) {
    texts.push(order.text)
    echo(bridge, "echo-{order.order}", order.text)
    lines = send(bridge, done(order.order))
  }

  texts
}

test "when every bridge says the same at once, each hears the other two" {
  with_hub(() => {
    bridges = ["irc", "slack", "line"]
    for bridge in bridges { join(bridge, more: shared_name) }
    simulate(only: [], () => {
      _ = tasks.map(bridges, bridge => send(bridge, message("1", "{bridge}-fan", "+1")))
    })

    for bridge in bridges {
      others = bridges.filter(other => other != bridge).map(other => "<{other}-fan> +1")
      expect catch_up(bridge).sorted() == others.sorted()
    }
  })
}

test "when bridges say the same in two rooms at once, each hears the others in the right one" {
  with_hub(() => {
    bridges = ["irc", "slack", "line"]
    join_both_rooms(bridges)
    simulate(only: [], () => {
      _ = tasks.map(bridges, bridge => {
        lines = ["general", "infra"].map(room => at(room, message("1", "{bridge}@{room}", "+1")))
        send(bridge, lines.join("\n"))
      })
    })

    for bridge in bridges {
      for room in ["general", "infra"] {
        var texts = List<Text>(), lines = relist(bridge, [room])
        while lines is [line] and json.decode<Notice>(line) is :post(order) {
          expect order.room == room
          texts.push(order.text)
          lines = send(bridge, done(order.order))
        }

        others = bridges.filter(other => other != bridge).map(other => "<{other}@{room}> +1")
        expect texts.sorted() == others.sorted()
      }
    }
  })
}

// This runs many times, each with a different fault inside `simulate`: a crash, a power loss, a
// full disk or a failed sync.
test "whatever fails, an accepted message is posted once, and a retry doesn't repeat it" {
  with_hub(() => {
    join("irc", more: shared_name)
    join("slack")
    replies = simulate(() => send("slack", message("s1", "ann", "hi")))

    posted = catch_up("irc")
    if replies.has(heard("s1", "relayed")) { expect posted == ["<ann> hi"] }

    expect catch_up("slack") == []
    _ = send("slack", message("s1", "ann", "hi"))
    expect posted + catch_up("irc") == ["<ann> hi"]
  })
}

test "whatever fails, an echo that's reported again isn't broadcast" {
  with_hub(() => {
    relay_to_irc("hi")
    simulate(() => { _ = send("irc", message("i1", "bot", "[ann] hi")) })

    expect catch_up("irc") == []
    echo("irc", "i1", "[ann] hi")
    expect catch_up("slack") == []
  })
}

test "whatever fails, a reply that waited for a list is posted once, after its line" {
  with_hub(() => {
    order_on_discord("+1")
    discord_echo("hers", "+1")
    say("discord", "reply", "bob", "thanks", reply_to: "hers")
    simulate(() => { _ = send("discord", done_with(1, ["copy"])) })

    close("discord")
    _ = send("discord", discord_hello())
    expect send("discord", done_with(1, ["copy"])) == []
    expect catch_up("slack") == ["<ann> +1", "<bob> thanks"]
  })
}

test "whatever fails, a list that's sent again frees a line once, and stops its own" {
  with_hub(() => {
    order_on_discord("+1")
    discord_echo("hers", "+1")
    simulate(() => { _ = send("discord", done_with(1, ["copy"])) })

    close("discord")
    _ = send("discord", discord_hello())
    expect send("discord", done_with(1, ["copy"])) == []
    discord_echo("copy", ":+1:")
    expect catch_up("slack") == ["<ann> +1"]
  })
}
