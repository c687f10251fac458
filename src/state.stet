// All that the hub remembers, and the rules that every change to it has to follow.
import server/saved_state
import server/store
import ./profile { Profile }

pub data Bridge {
  profile: Profile,
  session: Int = 1,  // Counts the bridge's hellos. Only its latest connection may act for it.
}

pub data State { bridges: store.Table<Text, Bridge> = store.Table() }

pub State is store.Tables

pub const database = saved_state.Database<State>.new()

pub State is saved_state.Stored {
  fn rules(_before: State, _after: State, edit _tx: saved_state.Tx) {}
}

// One connection of a bridge.
pub data Session { bridge: Text, number: Int }

pub fn State.bridge(self, name: Str) -> Bridge {
  @bridges.get(name) else panic("a bridge that has said hello is never removed")
}

pub fn State.greet(edit self, name: Str, profile: Profile) -> Session {
  if not @bridges.has(name) {
    @bridges.insert(name, Bridge { profile })
  } else {
    _ = @bridges.update(name, bridge => {
      bridge.profile = profile
      bridge.session += 1
    })
  }

  Session { bridge: name, number: @bridge(name).session }
}

pub fn State.is_current(self, session: Session) -> Bool {
  @bridge(session.bridge).session == session.number
}
