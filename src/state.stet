// The tables that the hub saves, and the rules that every change to them has to follow. The parts
// have the ways to read and change them.
part state/clocks, state/links, state/messages, state/seats

import server/saved_state
import server/store
import ./echo { Expectation }
import ./message { Id, Ids, Line, Message, MessageNumber }
import ./profile { Piece, Profile }
import ./room { Room, Rooms, Seat, main_room }
import ./upgrade

pub type Action =
  | post(piece: Piece, poster: Text, reply_to: Id?)
  | replace(piece: Piece, ids: List<Id>)
  | delete(ids: List<Id>)

pub fn Action.piece(self) -> Piece? {
  match self {
    :post(piece, _, _) | :replace(piece, _) => piece
    :delete(_) => none
  }
}

// Which piece of which message something is. An original is all one piece.
pub data Place { message: MessageNumber, piece: Size }

// One thing for a bridge to do. Each bridge's orders are numbered from 1, across its rooms.
pub data Order { number: Int, place: Place, action: Action, before: Progress = Progress {} }

pub data OrderIndexes { number: store.Index<(Text, Int)> }

pub OrderIndexes is store.Indexes<Seat, Order> {
  fn add_keys(edit self, seat: Seat, order: Order) {
    @number.add_unique((seat.bridge, order.number))
  }
}

pub data Bridge {
  profile: Profile,
  names_rooms: Bool = false,  // Whether its latest hello gave `rooms`.
  session: Int = 1,  // Counts the bridge's hellos. Only its latest connection may act for it.
  last_order: Int = 0,
  old_order: Order? = none,  // Only in data from before rooms, until upgrade.stet has moved it.

  // How long it has been connected in all, as of `last_active`.
  clock: Duration = 0s,
  last_active: Moment,
}

pub Bridge is store.Row { old_order as "pending" }

// A bridge's time in one room.
pub data Presence {
  session: Int,  // The last hello that listed the room.

  // How long the bridge has been connected and in the room, as of its last turn there.
  clock: Duration,
  lag: Duration = 0s,  // How far that runs behind the bridge's own clock, during this session.
}

// The id of a copy that has been deleted is kept, so that a late echo or reply is still understood.
pub type Role = original | hub_copy | deleted
pub Role is store.Row { hub_copy as "relayed" }

// What one of a service's ids stands for.
// A piece has several if the service split it again, and `rank` keeps those in order.
pub data Link { place: Place, role: Role, rank: Int = 0 }

pub data LinkIndexes { place: store.Index<(Seat, MessageNumber, Int, Int)> }

pub LinkIndexes is store.Indexes<(Seat, Text), Link> {
  fn add_keys(edit self, key: (Seat, Text), link: Link) {
    @place.add((key.0, link.place.message, link.place.piece, link.rank))
  }
}

// A piece as it stands on a service, the order that made it so, and when by that seat's clock.
pub data Posted {
  body: Text,
  order: Int,
  at: Duration,
  listed: Ids? = none,     // All of its ids, if the bridge has given them.
  quote_length: Size = 0,  // In the bridge's unit. The words themselves are only in the parent.
}

// An echo that's expected.
pub data Awaited {
  place: Place,
  expectation: Expectation,
  lines: List<Line> = [],  // What has been taken for it so far.
  held: List<Id> = [],  // Those that don't count, and are heard again when the order is answered.
  given_id: Id? = none,  // Its first line's, from `done`, until that line comes.
  expires: Duration? = none,  // By the seat's clock. It's none until the post has been made.
  disputed: Id? = none,  // A line that's all of this post, but may yet be an older one's start.
}

pub Awaited is store.Row { given_id as "first_id" }

pub fn Awaited.disputed_line(self) -> Line? {
  id = try @disputed
  @lines.first_where(line => line.id == id)
}

// An echo that has no `given_id` is listed under "".
pub data AwaitedIndexes { given_id: store.Index<(Seat, Text)>, disputed: store.Index<Seat> }

pub AwaitedIndexes is store.Indexes<(Seat, Int), Awaited> {
  fn add_keys(edit self, key: (Seat, Int), awaited: Awaited) {
    @given_id.add((key.0, awaited.given_id else ""))
    if awaited.disputed is not none { @disputed.add(key.0) }
  }
}

// An id that `done` has listed, and until when by the seat's clock its line may come.
pub data Listing { expires: Duration }

pub data ListingIndexes { expires: store.Index<(Seat, Duration)> }

pub ListingIndexes is store.Indexes<(Seat, Text), Listing> {
  fn add_keys(edit self, key: (Seat, Text), listing: Listing) {
    @expires.add((key.0, listing.expires))
  }
}

pub data DeferredIndexes { arrival: store.Index<(Seat, Int)> }

pub DeferredIndexes is store.Indexes<(Seat, Text), Line> {
  fn add_keys(edit self, key: (Seat, Text), line: Line) { @arrival.add((key.0, line.arrival)) }
}

pub data MessageIndexes { room: store.Index<Room> }

pub MessageIndexes is store.Indexes<MessageNumber, Message> {
  fn add_keys(edit self, _number: MessageNumber, message: Message) {
    @room.add_amount(message.room, message.text.size)
  }
}

// What the hub remembers of one room.
pub data Usage { messages: Int, text_size: Size, oldest: MessageNumber }

// The room that's next to lose a message comes first.
pub data UsageIndexes {
  messages: store.Index<(Int, MessageNumber)>,
  text_size: store.Index<(Int, MessageNumber)>,
}

pub UsageIndexes is store.Indexes<Room, Usage> {
  fn add_keys(edit self, _room: Room, usage: Usage) {
    @messages.add((-usage.messages, usage.oldest))
    @text_size.add((-usage.text_size, usage.oldest))
  }
}

// When a seat next needs a turn, by its bridge's clock.
pub data Appointment { due: Duration }

pub data AgendaIndexes { due: store.Index<(Text, Duration)> }

pub AgendaIndexes is store.Indexes<Seat, Appointment> {
  fn add_keys(edit self, seat: Seat, appointment: Appointment) {
    @due.add((seat.bridge, appointment.due))
  }
}

// How much of a message's text has been ordered.
pub data Progress {
  pieces: Size = 0,
  offset: Size = 0,
  is_revision: Bool = false,  // Whether the bridge had an earlier text of it.
}

pub data State {
  bridges: store.Table<Text, Bridge> = store.Table(),
  seats: store.Table<Seat, Presence> = store.Table(),
  agenda: store.Table<Seat, Appointment, store.InMemory, AgendaIndexes> = store.Table(),

  // Those that are yet to be answered.
  orders: store.Table<Seat, Order, store.InMemory, OrderIndexes> = store.Table(),

  messages: store.Table<MessageNumber, Message, store.InMemory, MessageIndexes> = store.Table(),
  last_message: MessageNumber = 0,
  last_arrival: Int = 0,
  text_size: Int = 0,  // The total of the messages' texts, in bytes.
  usage: store.Table<Room, Usage, store.InMemory, UsageIndexes> = store.Table(),
  links: store.Table<(Seat, Text), Link, store.InMemory, LinkIndexes> = store.Table(),
  posted: store.Table<(Seat, MessageNumber, Int), Posted> = store.Table(),

  // The messages whose copies at each seat aren't up to date.
  backlog: store.Table<(Seat, MessageNumber), Progress> = store.Table(),

  // By the number of the order that made the post.
  awaited: store.Table<(Seat, Int), Awaited, store.InMemory, AwaitedIndexes> = store.Table(),

  // Those that ended while the seat's latest order was unanswered. Its `ids` may yet show that
  // they took the wrong lines.
  ended: store.Table<(Seat, Int), Awaited> = store.Table(),

  // These outlast their links, if a message is forgotten before its echo comes.
  listings: store.Table<(Seat, Text), Listing, store.InMemory, ListingIndexes> = store.Table(),

  // People's replies, by id, that only become messages once the seat's order is answered. Until
  // then there's no telling whether what they answer is the hub's post or a person's line.
  deferred: store.Table<(Seat, Text), Line, store.InMemory, DeferredIndexes> = store.Table(),
}

pub State is store.Tables {
  links as store.key_version(2, by: upgrade.id_in_main)
  posted as store.key_version(2, by: upgrade.piece_in_main)
  backlog as store.key_version(2, by: upgrade.number_in_main)
  awaited as store.key_version(2, by: upgrade.number_in_main)
  ended as store.key_version(2, by: upgrade.number_in_main)
  listings as store.key_version(2, by: upgrade.id_in_main)
}

pub const database = saved_state.Database<State>.new()

pub State is saved_state.Stored {
  // This runs after every change, and nothing is saved if a rule is broken.
  fn rules(before: State, after: State, edit tx: saved_state.Tx) {
    never_returns = after.orders.all_changes(before.orders, (seat, _, pending) => {
      order = pending else return true
      after.messages.get(order.place.message)?.author.bridge != seat.bridge
    })

    tx.guard_rule("a message never returns to its own bridge", never_returns)

    stays_in_room = after.orders.all_changes(before.orders, (seat, _, pending) => {
      order = pending else return true
      after.messages.read(order.place.message, message => message.is_for(seat)) != false
    })

    tx.guard_rule("a message is only posted in its room, by those who were there", stays_in_room)

    // Only tests skip this, when they break the rule on purpose.
    if not tx.skips_proof {
      proved require if before.keeps_audiences() { after.keeps_audiences() }
      proved require if before.keeps_audiences() { never_returns and stays_in_room }
    }
  }
}

// Whether each message in a seat's backlog or its order is for that seat, and none is for its own
// bridge. The rest says that a number is never used for a second message, or a second session.
pub spec fn State.keeps_audiences(self) -> Bool {
  (every number: MessageNumber {
    if @messages.row(number) is some(message) {
      number <= @last_message and not message.audience.has(message.author.bridge)
    }
  })
    and (every key: (Seat, MessageNumber) {
      if @backlog.row(key) is not none {
        @messages.row(key.1) is some(message) and message.is_for(key.0)
      }
    })
    and (every seat: Seat {
      if @seats.row(seat) is some(presence) {
        @bridges.row(seat.bridge) is some(bridge) and presence.session <= bridge.session
      }
    })
    and (every seat: Seat {
      if @orders.row(seat) is some(order) { @may_have(seat, order) }
    })
    and every name: Text {
      if @bridges.row(name)?.old_order is some(order) { @may_have(Seat.in_main(name), order) }
    }
}

pub spec fn State.may_have(self, seat: Seat, order: Order) -> Bool {
  order.place.message <= @last_message
    and if @messages.row(order.place.message) is some(message) { message.is_for(seat) }
}

// Whether each earlier message that's still remembered is for the same seats as before.
pub spec fn State.has_audiences_of(self, before: State) -> Bool {
  before.last_message <= @last_message and every number: MessageNumber {
    if number <= before.last_message and @messages.row(number) is some(message) {
      before.messages.row(number) is some(earlier)
        and (message.room == earlier.room and message.audience == earlier.audience)
    }
  }
}

pub proof fn keeps_audiences_at_first() { claim State {}.keeps_audiences() }

// Whether the other seats have the same ids and orders as before, owe the same echoes, and have no
// less to post.
pub spec fn State.spares_others(self, before: State, seat: Seat) -> Bool {
  (every key: (Seat, Int) {
    if key.0 != seat {
      identical(@awaited.row(key), before.awaited.row(key))
        and (@backlog.row(key) == before.backlog.row(key) or @is_due(key.0, key.1))
    }
  })
    and (every key: (Seat, Text) {
      if key.0 != seat { @links.row(key) == before.links.row(key) }
    })
    and every other: Seat {
      if other != seat { @orders.row(other) == before.orders.row(other) }
    }
}
