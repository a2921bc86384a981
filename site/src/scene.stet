// What can be on the stage, and how a storm gets from the record to the stage and back.
import random
import ./citadel { Citadel }
import ./dealer
import ./level { Level }
import ./link { Recipe }
import ./physics { Flight }
import ./record { Outcome, Record, Ticket, level_held }
import ./round { Round }
import ./storm { StoneIndex, Storm }
import ./violation { Kind }

// A storm whose looks have both been used comes back frozen.
pub type Showing = first_look | last_look | frozen

// Whose storm it is. The player's own has a ticket, which is its place in their record.
pub type Whose = own(Ticket) | friends

// A storm that's being played. Only this file can make one, or turn it into a review.
pub type Hunt {
  pub readonly round: Frozen<Round>,
  pub readonly recipe: Recipe,
  pub readonly whose: Whose,
  pub readonly showing: Showing,
}
  claim identical(@round, Frozen.of(@recipe.round()))
  claim @round.violation.kind() == @recipe.kind and @round.level == @recipe.level
  claim if @whose is :own(ticket) { @recipe == ticket.recipe() }

// The storm that comes next for the player with this record, which is charged for the look.
pub fn Hunt.next(edit history: Record) -> Hunt {
  claim result.whose == :own((old history).next_ticket())
  claim result.round.level == level_held(history.outcomes, result.round.violation.kind())
  claim (result.showing == :first_look) == (old history.looks_used == 0)
  claim (result.showing == :frozen) == (old history.looks_used == 2)
  claim history.looks_used == min(old history.looks_used + 1, 2)

  // Leaving a storm is no miss, and the same one comes back.
  claim history.seed == old history.seed and history.outcomes == old history.outcomes

  ticket = history.next_ticket()
  is_played = history.use_look(ticket)
  Hunt {
    round: Frozen.of(ticket.recipe().round()),
    recipe: ticket.recipe(),
    whose: :own(ticket),
    showing: if not is_played {
      :frozen
    } else if history.has_look_at(ticket) {
      :first_look
    } else {
      :last_look
    },
  }
}

// A friend's storm. This is none if it's really the one that the player has yet to answer, which a
// link mustn't give more looks at.
pub fn Hunt.from_link(recipe: Recipe, history: Record) -> Hunt? {
  claim (result is none) == (recipe == history.next_ticket().recipe())
  claim if result is some(hunt) {
    hunt.recipe == recipe and hunt.whose is :friends and hunt.showing == :first_look
  }

  if history.is_recipe_due(recipe) { return none }
  Hunt { round: Frozen.of(recipe.round()), recipe, whose: :friends, showing: :first_look }
}

pub fn Hunt.has_second_look(self, history: Record) -> Bool {
  if @whose is :own(ticket) and not history.has_look_at(ticket) { return false }
  @showing == :first_look
}

// This is none if the look has been used, here or in another tab, or if the record has moved on.
pub fn Hunt.second_look(self, edit history: Record) -> Hunt? {
  claim if result is some(again) { identical(again, Hunt { ..self, showing: :last_look }) }

  claim if @whose is :own(ticket) {
    is_due = ticket.seed == old history.seed and ticket.number == old history.outcomes.size
    (result is not none) == (@showing == :first_look and is_due and old history.looks_used < 2)
      and history.looks_used == old history.looks_used + (if result is none { 0 } else { 1 })
  }

  claim history.seed == old history.seed and history.outcomes == old history.outcomes

  // A friend's storm has its two looks whatever the record holds, and takes none from it.
  claim if @whose is :friends {
    (result is not none) == (@showing == :first_look) and identical(history, old history)
  }

  if @showing != :first_look { return none }
  if @whose is :own(ticket) and not history.use_look(ticket) { return none }
  Hunt { ..self, showing: :last_look }
}

// Puts the answer in the record, unless that has moved on or the storm is a friend's, and returns
// the review that tells of it. `clock` is how many ticks of the storm had passed at the pick.
pub fn Hunt.answer(self, pick: StoneIndex, clock: F64, edit history: Record) -> Review {
  claim identical(result.round, @round)
  claim result.answer is some(answer) and answer.pick == pick
  claim result.answer?.recipe == @recipe

  // It's a second look once both have been used, whichever tab used them.
  spec is_due = match @whose {
    :own(ticket) => ticket.seed == old history.seed and ticket.number == old history.outcomes.size
    :friends => false
  }

  spec was_answered_on_second_look = match @whose {
    :own(ticket) => ticket.seed == old history.seed
      and (old history.outcomes).get(ticket.number)?.is_second_look == true
    :friends => false
  }

  spec are_both_used = @showing != :first_look
    or (is_due and old history.looks_used == 2)
    or was_answered_on_second_look
  claim result.answer?.is_second_look == are_both_used

  // Until then, a pick before the cheating begins is too soon. Any other is judged by its stone.
  spec has_cheated = clock > F64(@round.violation.start)
  claim (result.answer?.ruling == :too_soon) == not (are_both_used or has_cheated)
  claim result.is_catch() == (pick == @round.culprit and (are_both_used or has_cheated))

  // No level is gained on a first look while every stone has been honest.
  claim if is_due and not are_both_used and clock <= F64(@round.violation.start) {
    level_held(history.outcomes, @recipe.kind) == max(@round.level - 1, 1)
  }

  // The record gets the storm that was played, and the verdict that the player is given. A friend's
  // storm is never due, so it changes no answer, and so no level and no reading.
  claim history.seed == old history.seed
  claim if is_due {
    history.outcomes
      == old history.outcomes + [
        Outcome {
          kind: @round.violation.kind(),
          level: @round.level,
          is_caught: result.is_catch(),
          is_second_look: are_both_used,
        },
      ]
  } else {
    identical(history, old history)
  }

  claim if is_due { history.looks_used == 0 }

  // The player is told the level that the kind is now at, or else why the answer wasn't counted.
  claim result.answer?.effect == match @whose {
    :own(ticket) if is_due => Effect.counted(ticket, level_held(history.outcomes, @recipe.kind))
    :own(ticket) => Effect.overtaken(ticket)
    :friends => Effect.friends
  }

  is_second_look =
    @showing != :first_look or (@whose is :own(ticket) and history.has_used_both_looks(ticket))
  ruling = rule_on(pick, clock, @round, is_second_look)
  effect: Effect = match @whose {
    :own(ticket) => if history.add(ticket, ruling == :caught, is_second_look: is_second_look) {
      :counted(ticket, level_held(history.outcomes, @recipe.kind))
    } else {
      :overtaken(ticket)
    }
    :friends => :friends
  }

  Review { round: @round, answer: Answer { recipe: @recipe, pick, ruling, is_second_look, effect } }
}

pub type Ruling = caught | got_away | too_soon

// At the tick `start` the cheat is still where it should be, since its false step is yet to come.
fn rule_on(pick: StoneIndex, clock: F64, played: Round, is_second_look: Bool) -> Ruling {
  if not (is_second_look or clock > F64(played.violation.start)) { return :too_soon }
  if pick == played.culprit { :caught } else { :got_away }
}

// What an answer did to the record.
pub type Effect =
  | counted(ticket: Ticket, next_level: Level)  // It was added, and left its kind at that level.
  | overtaken(ticket: Ticket)  // Another tab had already answered the storm, or started over.
  | friends  // The storm was a friend's, so the record has no place for it.

pub data Answer {
  recipe: Recipe,
  pick: StoneIndex,
  ruling: Ruling,
  is_second_look: Bool,
  effect: Effect,
}

// A round that's shown as an example has no answer.
pub type Review { pub readonly round: Frozen<Round>, pub readonly answer: Answer? = none }
  claim if @answer is some(answer) { identical(@round, Frozen.of(answer.recipe.round())) }

// Examples are dealt at an easy level.
pub fn Review.example(seed: Int, kind: Kind) -> Review {
  claim result.round.violation.kind() == kind and result.answer is none

  Review { round: Frozen.of(dealer.deal(seed, kind, 2)) }
}

pub fn Review.is_catch(self) -> Bool { @answer?.ruling == :caught }

// The lobby has honest hail, from which a player learns how the stones should move.
pub type Scene = lobby(Frozen<Storm>) | hunt(Hunt) | review(Review)

pub fn Scene.new_lobby(seed: Int) -> Scene {
  var rng = random.new(seed)
  :lobby(Frozen.of(storm.generate(edit rng)))
}

pub fn Scene.citadel(self) -> read Citadel {
  match self {
    :lobby(hail) => hail.citadel
    :hunt(hunt) => hunt.round.citadel
    :review(review) => review.round.citadel
  }
}

pub fn Scene.flights(self) -> [Flight] {
  match self {
    :lobby(hail) => hail.flights
    :hunt(hunt) => hunt.round.flights
    :review(review) => review.round.flights
  }
}

// What a link to the storm on the stage would hold. The lobby's hail and an example have none.
pub fn Scene.recipe(self) -> Recipe? {
  // It deals the very round that's shown.
  claim match self {
    :lobby(_) => result is none
    :hunt(hunt) => result is some(recipe) and identical(hunt.round, Frozen.of(recipe.round()))
    :review(review) => if result is some(recipe) {
      identical(review.round, Frozen.of(recipe.round()))
    } else {
      review.answer is none
    }
  }

  match self {
    :lobby(_) => none
    :hunt(hunt) => hunt.recipe
    :review(review) => review.answer?.recipe
  }
}

// What the answer whose verdict is on the stage did to the record.
pub fn Scene.effect(self) -> Effect? {
  if self is :review(review) { review.answer?.effect } else { none }
}

// The place in the record of the storm on the stage, if it's one of the player's own.
pub fn Scene.ticket(self) -> Ticket? {
  if self is :hunt(hunt) and hunt.whose is :own(ticket) { return ticket }
  match try @effect() {
    :counted(ticket, _) | :overtaken(ticket) => ticket
    :friends => none
  }
}
