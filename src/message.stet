// What people say, as a bridge reports it and as the hub keeps it.
import json { Json }
import server/store
import ./profile { Author }
import ./room { Room, Seat, main_room }

pub const max_text_size = 160_000  // 40,000 characters of any kind, which is Slack's limit.

// A chat service's own name for one of its messages.
pub type Id = Text where 1 <= it.size <= 256

// All of the posts that show one text, in order.
pub type Ids = List<Id> where not it.is_empty() and Set.of(it).size == it.size

pub type Speaker = Text where 1 <= it.size <= 256 and not it.has_controls()
pub type Content = Text where it.size <= max_text_size

// Something that appeared in a bridge's chat. A person may have said it, or it may be an echo.
pub data Line {
  id: Id,
  speaker: Speaker,
  text: Content,
  reply_to: Id? = none,

  // Who was in the room when the hub first heard it, since it may only be relayed later.
  witnesses: List<Text>? = none,
  arrival: Int = 0,  // Its place among all the lines that the hub has heard.
}

pub Line is Json { skip witnesses, arrival }
pub Line is store.Row

pub data Edit { id: Id, text: Content }

// The hub numbers the messages that it relays, in the order that it heard them.
pub type MessageNumber = Int

pub data Message {
  author: Author,
  text: Content,
  parent: MessageNumber?,  // The message that it replies to.
  audience: List<Text>,    // The bridges that get a copy.
  room: Room = main_room,
}

pub fn Message.is_for(self, seat: Seat) -> Bool {
  seat.room == @room and @audience.has(seat.bridge)
}

// Whether the bridge was in the message's room when it was first heard, and so may show its words.
pub fn Message.was_witnessed_by(self, seat: Seat) -> Bool {
  @is_for(seat) or (seat.room == @room and seat.bridge == @author.bridge)
}

pub fn Message.new(origin: Seat, line: Line, parent: MessageNumber?, bridges: [Text]) -> Message {
  // It goes to every bridge but its own.
  claim every bridge: Text {
    result.audience.has(bridge) == (bridges.has(bridge) and bridge != origin.bridge)
  }

  claim result.author.bridge == origin.bridge
    and result.room == origin.room
    and result.text == line.text

  Message {
    author: Author { name: line.speaker, bridge: origin.bridge },
    text: line.text,
    parent,
    audience: bridges.filter(bridge => bridge != origin.bridge),
    room: origin.room,
  }
}
