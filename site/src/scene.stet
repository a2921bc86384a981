// What can be on the stage.
import ./citadel { Citadel }
import ./level { Level }
import ./physics { Flight }
import ./record { Ticket }
import ./round { Round }
import ./storm { StoneIndex, Storm }

pub data Hunt { round: Frozen<Round>, ticket: Ticket, is_second_look: Bool = false }

// `next_level` is where the answer left its kind. It's none if the answer wasn't counted, because
// another tab had already given one.
pub data Answer { ticket: Ticket, pick: StoneIndex, next_level: Level? }

// A round that's shown as an example has no answer.
pub data Review { round: Frozen<Round>, answer: Answer? = none }

pub fn Review.is_catch(self) -> Bool { @answer?.pick == @round.culprit }

// The lobby has honest hail, from which a player learns how the stones should move.
pub type Scene = lobby(Frozen<Storm>) | hunt(Hunt) | review(Review)

pub fn Scene.citadel(self) -> read Citadel {
  match self {
    :lobby(hail) => hail.citadel
    :hunt(hunt) => hunt.round.citadel
    :review(review) => review.round.citadel
  }
}

pub fn Scene.flights(self) -> [Flight] {
  match self {
    :lobby(hail) => hail.flights
    :hunt(hunt) => hunt.round.flights
    :review(review) => review.round.flights
  }
}

pub fn Scene.ticket(self) -> Ticket? {
  match self {
    :lobby(_) => none
    :hunt(hunt) => hunt.ticket
    :review(review) => review.answer?.ticket
  }
}
