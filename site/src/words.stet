// How the page speaks of violations.
import ./level { Level, top_level }
import ./physics { radius }
import ./record { Outcome }
import ./round { Round }
import ./violation { Kind }

pub table title(kind: Kind) -> Str {
  :high_bounce => "Rebounds too high"
  :wrong_angle => "Leaves at a wrong angle"
  :early_turn  => "Turns before contact"
  :slow_fall   => "Falls too slowly"
}

pub fn tally(outcomes: [Outcome], kind: Kind) -> Text {
  seen = outcomes.filter(outcome => outcome.kind == kind)
  if seen.is_empty() {
    "not met yet"
  } else {
    "caught {seen.count(it => it.is_caught)} of {seen.size}"
  }
}

pub fn level_change(from: Level, to: Level) -> Text {
  if to > from {
    "This kind goes up to level {to}, where it's subtler."
  } else if to < from {
    "This kind goes back to level {to}, where it's bolder."
  } else if to == top_level {
    "This kind stays at level {to}, the subtlest there is."
  } else {
    "This kind stays at level {to}."
  }
}

// Distances are given in a measure that the player can see.
pub fn in_stones(distance: F64) -> Text { "{(distance / (2.0 * radius)).to_fixed(1)} stone widths" }

// What the culprit did, and how far that took it.
pub fn account(round: Round) -> Text {
  claim never panics

  "{deed(round)} That put it {in_stones(round.gap())} from where it should have been."
}

fn deed(round: Round) -> Text {
  match round.violation.trick {
    :boost(factor) => "It rebounded too high, leaving the ice {percent(factor - 1.0)} too fast."
    :twist(radians) =>
      "It left the ice at the wrong angle, by {radians.abs().to_degrees().to_fixed(0)}°."
    :turn(_) => "It turned before contact, {in_stones(air_left(round))} short of the ice."
    :lift(_) =>
      "It fell too slowly for a moment, and lost {percent(speed_lost(round))} of its falling speed."
  }
}

fn percent(share: F64) -> Text { "{(100.0 * share).to_fixed(0)}%" }

// How far the stone still had to go, straight toward the ice that it was about to hit.
fn air_left(round: Round) -> F64 {
  turned = round.false_flight()[round.violation.start + 1]
  landed = round.honest[round.violation.start + 1..].first_where(stone => stone.knock is not none)
    else panic("an early turn has ice ahead of it")
  (turned.position - landed.position).dot(landed.knock?.normal else panic("it has a knock"))
}

fn speed_lost(round: Round) -> F64 {
  tick = round.violation.end()
  1.0 - round.false_flight()[tick].velocity.y / round.honest[tick].velocity.y
}
