// Builds a bridge's requests, for the tests that take its turns.
import format { Flat }
import ./message { Edit, Line }
import ./protocol { Request, Revised, Said }
import ./room { Room }

pub fn saying(line: Line, room: Room? = none) -> Request {
  :message(Said { line: Flat(line), room })
}

pub fn revising(change: Edit, room: Room? = none) -> Request {
  :revise(Revised { change: Flat(change), room })
}
