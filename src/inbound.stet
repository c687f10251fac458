// Decides what to do with each line that a bridge reports.
import ./message { Line, Message }
import ./state { Link, State }

pub type Verdict =
  | relayed    // A person said it, and the other bridges will get it.
  | duplicate  // The bridge had already reported it.

pub fn hear(edit state: State, bridge: Str, line: Line) -> Verdict {
  if state.links.has((bridge, line.id)) { return :duplicate }

  relay(edit state, bridge, line)
  :relayed
}

fn relay(edit state: State, bridge: Str, line: Line) {
  state.last_message += 1
  number = state.last_message
  state.messages.insert(number, Message(bridge, line, state.bridges.all().keys()))
  state.links.insert((bridge, line.id), Link { message: number })
  state.schedule_everywhere(number)
}
