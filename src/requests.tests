// Builds a bridge's requests, for the tests that take its turns.
import format { Flat }
import ./message { Edit, Id, Line }
import ./protocol { Done, Failed, Request, Revised, Said }
import ./room { Room }

pub fn saying(line: Line, room: Room? = none) -> Request {
  :message(Said { line: Flat(line), room })
}

pub fn revising(change: Edit, room: Room? = none) -> Request {
  :revise(Revised { change: Flat(change), room })
}

// Any answer to an order. The numbers pick its ids from a list of choices.
pub type Answer = failed | done | first_id(u8) | all_ids(u8, u8)

// Returns the ids that the answer gives.
pub fn Answer.ids(self, choices: [Id]) -> List<Id> {
  match self {
    :failed | :done => []
    :first_id(at) => [choices[at % choices.size]]
    :all_ids(at, other) =>
      Set.of([choices[at % choices.size], choices[other % choices.size]]).keys()
  }
}

pub fn Answer.request(self, order: Int, choices: [Id]) -> Request {
  match self {
    :failed => :failed(Failed { order })
    :done => :done(Done { order })
    :first_id(_) => :done(Done { order, id: @ids(choices)[0] })
    :all_ids(_, _) => :done(Done { order, ids: @ids(choices) })
  }
}
