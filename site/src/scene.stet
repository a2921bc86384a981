// What can be on the stage, and how a storm gets from the record to the stage and back.
import ./citadel { Citadel }
import ./dealer
import ./level { Level }
import ./physics { Flight }
import ./record { Outcome, Record, Ticket, level_held }
import ./round { Round }
import ./storm { StoneIndex, Storm }
import ./violation { Kind }

// A storm that's being played. Only this file can make one, or turn it into a review.
pub type Hunt {
  pub readonly round: Frozen<Round>,
  pub readonly ticket: Ticket,
  pub readonly is_second_look: Bool = false,
}
  claim @round.violation.kind() == @ticket.kind and @round.level == @ticket.level

// The storm that comes next for the player with this record.
pub fn Hunt.next(history: Record) -> Hunt {
  claim result.ticket == history.next_ticket() and not result.is_second_look
  claim result.round.level == level_held(history.outcomes, result.round.violation.kind())

  ticket = history.next_ticket()
  Hunt { round: Frozen.of(dealer.deal(ticket.round_seed(), ticket.kind, ticket.level)), ticket }
}

pub fn Hunt.second_look(self) -> Hunt {
  claim identical(result.round, @round) and result.ticket == @ticket and result.is_second_look

  Hunt { ..self, is_second_look: true }
}

// Puts the answer in the record, unless that has moved on, and returns the review that tells of it.
pub fn Hunt.answer(self, pick: StoneIndex, edit history: Record) -> Review {
  claim identical(result.round, @round)
  claim result.answer is some(answer) and answer.pick == pick and answer.ticket == @ticket
  claim result.is_catch() == (pick == @round.culprit)

  // The record gets the storm that was played, and the verdict that the player is given.
  spec is_due = @ticket.seed == old history.seed and @ticket.number == old history.outcomes.size
  claim history.seed == old history.seed
  claim if is_due {
    history.outcomes
      == old history.outcomes + [
        Outcome {
          kind: @round.violation.kind(),
          level: @round.level,
          is_caught: result.is_catch(),
        },
      ]
  } else {
    identical(history, old history)
  }

  // The player is told the level that the kind is now at, or else that the answer wasn't counted.
  claim result.answer?.next_level
    == if is_due { some(level_held(history.outcomes, @ticket.kind)) } else { none }

  is_counted = history.add(@ticket, catches(pick, @round))
  next_level = if is_counted { some(level_held(history.outcomes, @ticket.kind)) } else { none }
  Review { round: @round, answer: Answer { ticket: @ticket, pick, next_level } }
}

fn catches(pick: StoneIndex, played: Round) -> Bool { pick == played.culprit }

// `next_level` is where the answer left its kind. It's none if the answer wasn't counted, because
// another tab had already given one.
pub data Answer { ticket: Ticket, pick: StoneIndex, next_level: Level? }

// A round that's shown as an example has no answer.
pub type Review { pub readonly round: Frozen<Round>, pub readonly answer: Answer? = none }

// Examples are dealt at an easy level.
pub fn Review.example(seed: Int, kind: Kind) -> Review {
  claim result.round.violation.kind() == kind and result.answer is none

  Review { round: Frozen.of(dealer.deal(seed, kind, 2)) }
}

pub fn Review.is_catch(self) -> Bool { @answer is some(answer) and catches(answer.pick, @round) }

// The lobby has honest hail, from which a player learns how the stones should move.
pub type Scene = lobby(Frozen<Storm>) | hunt(Hunt) | review(Review)

pub fn Scene.citadel(self) -> read Citadel {
  match self {
    :lobby(hail) => hail.citadel
    :hunt(hunt) => hunt.round.citadel
    :review(review) => review.round.citadel
  }
}

pub fn Scene.flights(self) -> [Flight] {
  match self {
    :lobby(hail) => hail.flights
    :hunt(hunt) => hunt.round.flights
    :review(review) => review.round.flights
  }
}

pub fn Scene.ticket(self) -> Ticket? {
  match self {
    :lobby(_) => none
    :hunt(hunt) => hunt.ticket
    :review(review) => review.answer?.ticket
  }
}
