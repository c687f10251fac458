// All that the hub remembers, and the rules that every change to it has to follow.
import server/saved_state
import server/store
import ./message { Message, MessageNumber }
import ./profile { Piece, Profile }

pub type Action = post(piece: Piece, poster: Text)

// One thing for a bridge to do. Each bridge's orders are numbered from 1.
pub data Order { number: Int, message: MessageNumber, action: Action }

pub data Bridge {
  profile: Profile,
  session: Int = 1,  // Counts the bridge's hellos. Only its latest connection may act for it.
  last_order: Int = 0,
  pending: Order? = none,  // The order that the bridge has yet to answer.
}

// What one of a service's ids stands for.
pub data Link { message: MessageNumber }

// How much of a message's text has been ordered.
pub data Progress { offset: Size = 0 }

// The Text in a key is a bridge's name.
pub data State {
  bridges: store.Table<Text, Bridge> = store.Table(),
  messages: store.Table<MessageNumber, Message> = store.Table(),
  last_message: MessageNumber = 0,
  links: store.Table<(Text, Text), Link> = store.Table(),

  // The messages whose copies on each bridge aren't up to date.
  backlog: store.Table<(Text, MessageNumber), Progress> = store.Table(),
}

pub State is store.Tables

pub const database = saved_state.Database<State>.new()

pub State is saved_state.Stored {
  // This runs after every change, and nothing is saved if a rule is broken.
  fn rules(before: State, after: State, edit tx: saved_state.Tx) {
    never_returns = after.bridges.all_changes(before.bridges, (name, _, bridge) => {
      order = bridge?.pending else return true
      after.messages.get(order.message)?.author.bridge != name
    })

    tx.guard_rule("a message never returns to its own bridge", never_returns)
  }
}

// One connection of a bridge.
pub data Session { bridge: Text, number: Int }

pub fn State.bridge(self, name: Str) -> Bridge {
  @bridges.get(name) else panic("a bridge that has said hello is never removed")
}

pub fn State.greet(edit self, name: Str, profile: Profile) -> Session {
  if not @bridges.has(name) {
    @bridges.insert(name, Bridge { profile })
  } else {
    _ = @bridges.update(name, bridge => {
      bridge.profile = profile
      bridge.session += 1
    })
  }

  Session { bridge: name, number: @bridge(name).session }
}

pub fn State.is_current(self, session: Session) -> Bool {
  @bridge(session.bridge).session == session.number
}

pub fn State.message(self, number: MessageNumber) -> Message {
  @messages.get(number) else panic("no row refers to a message that's gone")
}

// Has each bridge in the message's audience bring its copy up to date.
pub fn State.schedule_everywhere(edit self, number: MessageNumber) {
  for bridge in @message(number).audience { @backlog.put((bridge, number), Progress {}) }
}
