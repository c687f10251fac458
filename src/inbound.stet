// Decides what to do with each line that a bridge reports.
import ./awaiting
import ./echo { Sighting }
import ./holding
import ./matching
import ./message { Edit, Id, Line, Message, MessageNumber }
import ./room { Seat }
import ./state { Link, Place, State }

pub type Verdict =
  | relayed    // A person said it, and the room's other bridges will get it.
  | echo       // It's the hub's own post.
  | duplicate  // The bridge had already reported it.
  | unknown    // It's an edit of a message that the hub doesn't remember.

pub fn hear(edit state: State, seat: Seat, line: Line) -> Verdict {
  claim if (old state).keeps_audiences() { state.keeps_audiences() }
  claim state.has_audiences_of(old state)
  claim state.spares_others(old state, seat)

  // A line with a known id, or under the bridge's own name, is never relayed.
  spec is_known = old state.links.row((seat, line.id)) is not none
    or awaiting.expects_id(old state, seat, line.id)
    or old state.listings.row((seat, line.id)) is not none
    or old state.deferred.row((seat, line.id)) is not none
  spec is_own = old state.profile(seat).owns(line.speaker)
  claim if is_known or is_own { result != :relayed }

  // Nor is an awaited post that returns unchanged, or the next part of one.
  spec seen = Sighting.of(line.speaker, line.text)
  claim every key: awaiting.Key {
    every start: Size {
      if key.0 == seat and awaiting.expects_text(old state, key, start, seen) { result != :relayed }
    }
  }

  // A line that isn't relayed gives no bridge anything to post.
  claim if result != :relayed {
    identical(state.messages, old state.messages) and identical(state.backlog, old state.backlog)
  }

  // Anyone else is heard at once, whatever they say, unless this bridge still owes words under
  // their name, or the answer to an order to post under it.
  spec is_unexpected = awaiting.rules_out(old state, seat, seen)
    and not holding.is_posting_as(old state, seat, seen.speaker)
  claim if not is_known and not is_own and is_unexpected { result == :relayed }

  // If it only owes the answer, they're heard at once or wait for that (answers.stet).
  claim if not is_known and not is_own and awaiting.rules_out(old state, seat, seen) {
    result == :relayed or holding.is_held(state, seat, line)
  }

  // What's relayed is a new message, whose parent is the one that the id it replies to stands for.
  // A reply that has to wait for an order's answer is only kept for now.
  claim if result == :relayed {
    is_accepted(old state, state, seat, line) or is_deferred(old state, state, seat, line)
  }

  role = state.links.get((seat, line.id))?.role
  if role == :original or state.deferred.has((seat, line.id)) { return :duplicate }

  // An id that's awaited has no link if its message has been forgotten since.
  if matching.absorb_by_id(edit state, seat, line) or role is not none { return :echo }
  if state.listings.has((seat, line.id)) { return :echo }
  if matching.absorb_by_text(edit state, seat, line) { return :echo }

  // However the service has changed this post, to relay it could start a loop.
  if state.profile(seat).owns(line.speaker) { return :echo }
  if holding.hold(edit state, seat, line) { return :echo }

  if line.reply_to is some(parent) and holding.is_in_doubt(state, seat, parent) {
    state.deferred.put((seat, line.id), line)
  } else {
    relay(edit state, seat, line)
  }

  :relayed
}

// Whether the line is kept as it came. That's only done with a reply, while its bridge has an order
// to answer or if its parent is kept too.
pub spec fn is_deferred(before: State, after: State, seat: Seat, line: Line) -> Bool {
  after.deferred.row((seat, line.id)) == line
    and line.reply_to is some(parent)
    and (before.orders.row(seat) is not none or before.deferred.row((seat, parent)) is not none)
}

// Relays the replies that waited for the order that has just been answered. They're people's, even
// if the answer has listed them.
pub fn relay_all_deferred(edit state: State, seat: Seat) {
  claim if (old state).keeps_audiences() { state.keeps_audiences() }
  claim state.has_audiences_of(old state)
  claim state.spares_others(old state, seat)
  claim identical(state.awaited, old state.awaited)

  while oldest_deferred(state, seat) is some(reply) { relay_deferred(edit state, seat, reply) }
}

// The same for just those that came before a line.
pub fn relay_deferred_before(edit state: State, seat: Seat, line: Line) {
  claim if (old state).keeps_audiences() { state.keeps_audiences() }
  claim state.has_audiences_of(old state)
  claim state.spares_others(old state, seat)
  claim identical(state.awaited, old state.awaited)

  while oldest_deferred(state, seat) is some(reply) and reply.arrival < line.arrival {
    relay_deferred(edit state, seat, reply)
  }
}

fn oldest_deferred(state: State, seat: Seat) -> Line? {
  state.deferred.all_by(it => it.arrival).under(seat).limit(1).values().first()
}

fn relay_deferred(edit state: State, seat: Seat, reply: Line) {
  state.deferred.remove((seat, reply.id))
  relay(edit state, seat, reply)
}

// Whether the line has become the newest message. That's for just the other bridges that were in
// its room when it was first heard, and waits for each of them.
pub spec fn is_accepted(before: State, after: State, seat: Seat, line: Line) -> Bool {
  number = after.last_message
  parent = if line.reply_to is some(id) {
    before.links.row((seat, id))?.place.message
  } else {
    none
  }

  number == before.last_message + 1
    and after.messages.row(number) is some(message)
    and (message.author.bridge == seat.bridge and message.author.name == line.speaker)
    and (message.text == line.text and message.parent == parent)
    and after.links.row((seat, line.id)) is some(link)
    and (link.role is :original and link.place.message == number)
    and every other: Seat {
      is_witness = other.room == seat.room and before.witnesses(seat.room, line).has(other.bridge)
      message.is_for(other) == (is_witness and other != seat)
        and if message.is_for(other) { after.is_due(other, number) }
    }
}

fn relay(edit state: State, seat: Seat, line: Line) {
  claim if (old state).keeps_audiences() { state.keeps_audiences() }
  claim state.has_audiences_of(old state)
  claim state.spares_others(old state, seat)
  claim is_accepted(old state, state, seat, line)

  parent = if line.reply_to is some(id) { state.links.get((seat, id))?.place.message } else { none }

  state.text_size += line.text.size
  state.last_message += 1
  number = state.last_message
  state.messages.insert(number, Message(seat, line, parent, state.witnesses(seat.room, line)))
  state.links.put((seat, line.id), Link {
    place: Place { message: number, piece: 0 },
    role: :original,
  })

  state.recount(seat.room)
  state.schedule_everywhere(number)
}

// Only an original can be edited. An edit of a copy is the hub's own, returning.
pub fn hear_edit(edit state: State, seat: Seat, change: Edit) -> Verdict {
  claim if (old state).keeps_audiences() { state.keeps_audiences() }
  claim state.has_audiences_of(old state)
  claim state.spares_others(old state, seat)

  spec original = old state.links.row((seat, change.id))
  spec target = if original?.role == :original { original?.place.message } else { none }

  // It changes the message that its id is the original of, and no other.
  claim every number: MessageNumber {
    if number != target {
      identical(state.messages.row(number), old state.messages.row(number))
    }
  }

  claim if target is some(number) { state.messages.row(number)?.text == change.text }

  // If that's a new text, each bridge that got the message will go through it from its start.
  spec deferred = if original is none { old state.deferred.row((seat, change.id)) } else { none }
  claim (result == :relayed)
    == ((target is some(number) and (old state).messages.row(number)?.text != change.text)
      or (deferred is some(reply) and reply.text != change.text))
  claim if result == :relayed
      and target is some(number)
      and (old state).messages.row(number) is some(message) {
    every other: Seat {
      if message.is_for(other) { state.is_due(other, number) }
    }
  }

  claim if result != :relayed { identical(state.backlog, old state.backlog) }

  // A line that waits for an order's answer takes the edit along.
  claim if result == :echo { holding.keeps_held(old state, state, seat, change) }
  claim if deferred is some(reply) {
    state.deferred.row((seat, change.id)) == Line { ..reply, text: change.text }
  }

  link = state.links.get((seat, change.id)) else return revise_deferred(edit state, seat, change)
  if link.role is not :original {
    holding.revise_taken_line(edit state, seat, change)
    return :echo
  }

  number = link.place.message
  earlier = state.message(number).text
  if earlier == change.text { return :duplicate }

  state.text_size += change.text.size - earlier.size
  _ = state.messages.update(number, message => { message.text = change.text })
  state.recount(seat.room)
  state.schedule_everywhere(number)
  :relayed
}

fn revise_deferred(edit state: State, seat: Seat, change: Edit) -> Verdict {
  reply = state.deferred.get((seat, change.id)) else return :unknown
  if reply.text == change.text { return :duplicate }
  state.deferred.put((seat, change.id), Line { ..reply, text: change.text })
  :relayed
}
