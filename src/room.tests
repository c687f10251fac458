// Plays the same events on a hub that carries every room, and on a hub for each room that's told
// nothing of the others. A bridge has to get the same replies and orders from both.
import ./agenda
import ./awaiting
import ./message { Edit, Id, Line }
import ./plan
import ./profile { Profile }
import ./protocol { Done, Failed, Notice, Request }
import ./requests { revising, saying }
import ./state { Order, State }
import ./turn

table Service | label: Str  | posts_as: Str {
  irc         | `<{name}> ` | "bot"
  slack       | ""          | `{name}`
  discord     | ""          | `{name}`
}

type Channel = general | infra

// With so few ids and texts, one room's often look like the other's.
type Number = Size where it <= 7

table Phrase | text: Str {
  agree      | "+1"
  ask        | "+1 who can bring the tea?"
  nothing    | ""
}

table Delay | time: Duration {
  moment    | 3s
  lull      | 160s
}

type Deed =
  | say(id: Number, Phrase, reply_to: Number?)
  | revise(id: Number, Phrase)
  | echo(id: Number)  // The bridge reports the last post that it was ordered to make there.
  | done
  | done_with_id(Number)
  | done_with_list(Number)
  | failed

type Event =
  | act(Service, Channel, deeds: [Deed; 3])
  | hello(Service, leaves: Channel?)
  | wait(Delay)

type Events = List<Event> where it.size <= 60

type Hub { state: State = State {}, posts: Map<Seat, (Text, Text)> = Map() }

fn Hub.hello(edit self, service: Service, channels: [Channel], now: Moment) {
  profile = Profile {
    limit: 22,
    unit: :bytes,
    label: service.label,
    posts_as: service.posts_as,
    is_shared: true,
  }

  var rooms: List<Room> = ["lobby"]
  for channel in channels { rooms.push(channel.name) }
  _ = turn.greet(edit @state, service.name, profile, now, rooms)
}

fn Hub.request(self, seat: Seat, deed: Deed) -> Request? {
  order = @state.orders.get(seat)?.number
  match deed {
    :say(id, phrase, reply_to) => saying(
      Line { id: "{id}", speaker: "ann", text: phrase.text, reply_to: reply_to.map(id_of) },
      seat.room,
    )
    :revise(id, phrase) => revising(Edit { id: "{id}", text: phrase.text }, seat.room)
    :echo(id) => {
      (speaker, text) = try @posts.get(seat)
      saying(Line { id: "{id}", speaker, text }, seat.room)
    }
    :done => :done(Done { order: try order })
    :done_with_id(id) => :done(Done { order: try order, id: id_of(id) })
    :done_with_list(id) => :done(Done { order: try order, ids: [id_of(id)] })
    :failed => :failed(Failed { order: try order })
  }
}

fn id_of(number: Number) -> Id { "{number}" }

fn Hub.act(edit self, seat: Seat, deed: Deed, now: Moment) -> Notice? {
  request = try @request(seat, deed)
  reply = turn.take_turn(edit @state, seat.bridge, request, now)
  @settle(now)
  reply
}

// Takes the turns that are due, as each connection would. That has to leave no seat with work to
// do.
fn Hub.settle(edit self, now: Moment) {
  for service in Service.all {
    @state.tick(service.name, now)
    while agenda.first(@state, service.name) is some((_, left)) and left <= 0s {
      _ = turn.take_turn(edit @state, service.name, none, now)
    }
  }

  var ticked = copy @state
  for seat in @state.seats.all().keys() {
    ticked.tick_seat(seat)
    step = plan.next_step(ticked, seat)
    expect step is :rest or step is :wait(_)
    if step is :rest
        and ticked.is_present(seat)
        and awaiting.time_left(ticked, seat) is some(left) {
      expect left > 0s
    }

    if @state.orders.get(seat)?.action is some(:post(piece, poster, _)) {
      @posts[seat] = (copy poster, piece.text())
    }
  }
}

fn expect_rooms_apart(events: [Event]) {
  var now = Moment.epoch(), whole = Hub {}, apart = Channel.all.map(_ => Hub {})
  for service in Service.all {
    whole.hello(service, Channel.all, now)
    for channel in Channel.all { apart[Int(channel)].hello(service, [channel], now) }
  }

  for event in events {
    match event {
      :act(service, channel, deeds) => for deed in deeds {
        seat = Seat { bridge: service.name, room: channel.name }
        expect whole.act(seat, deed, now) == apart[Int(channel)].act(seat, deed, now)
      }
      :hello(service, leaves) => {
        channels = Channel.all.filter(channel => channel != leaves)
        whole.hello(service, channels, now)
        for channel in Channel.all {
          apart[Int(channel)].hello(service, channels.filter(it => it == channel), now)
        }
      }
      :wait(delay) => now += delay.time
    }

    whole.settle(now)
    for channel in Channel.all {
      edit alone = apart[Int(channel)]
      alone.settle(now)
      for service in Service.all {
        seat = Seat { bridge: service.name, room: channel.name }
        expect whole.state.orders.get(seat)?.action == alone.state.orders.get(seat)?.action
        expect whole.state.clock(seat) == alone.state.clock(seat)
      }
    }
  }
}

test "nothing in one room changes what's relayed, stopped, replied to or edited in another" (
  events: Events,
) {
  expect_rooms_apart(events)
}
