// Finds rounds. The dealer only proposes violations, and Round.judged decides which will do.
import random { Rng }
import ./citadel { Citadel }
import ./level { Level, usual_gap }
import ./physics { Flight, tick_seconds }
import ./referee { is_clean_bounce }
import ./round { Round }
import ./storm { StoneIndex, stone_count }
import ./violation { Kind, Start, Trick, Violation, evidence_ticks, falsify, lift_ticks }

// A slow fall could begin at any tick, so only every few are tried.
const ticks_between_falls = 12

// A seed always gives the same round. The culprit's turn to fall is drawn first and then kept, so
// that no place in the order is likelier than another.
pub fn deal(seed: Int, kind: Kind, level: Level) -> Round {
  claim result.violation.kind() == kind and result.level == level

  var rng = random.new(seed)
  culprit = StoneIndex(rng.below(stone_count))
  loop {
    if attempt(culprit, kind, level, edit rng) is some(found) { return found }
  }
}

// Finds a stone that can cheat over a new citadel, and then throws the others so as to leave it
// room.
fn attempt(culprit: StoneIndex, kind: Kind, level: Level, edit rng: Rng) -> Round? {
  claim if result is some(found) { found.violation.kind() == kind and found.level == level }

  fortress = citadel.generate(edit rng)
  honest = try storm.throw(fortress, culprit, edit rng, it => {
    not fair_violations(fortress, it, kind, level).is_empty()
  })

  chosen = try rng.choice(fair_violations(fortress, honest, kind, level))
  if chosen.kind() != kind { return none }

  flight = falsify(fortress, honest, chosen)
  hail = try storm.around(fortress, honest, culprit, edit rng, other => {
    storm.stay_apart(other, flight) and referee.stays_clear_of(other, flight, chosen)
  })

  Round.judged(hail, culprit, chosen, level) catch _ { return none }
}

fn fair_violations(fortress: Citadel, honest: Flight, kind: Kind, level: Level) -> List<Violation> {
  proposals(honest, kind, usual_gap(level)).filter(proposed => {
    flight = falsify(fortress, honest, proposed)
    round.check_violation(fortress, honest, flight, proposed, level) catch _ { return false }
    true
  })
}

// The violations of one kind that should open about this gap, at each moment that suits them.
fn proposals(flight: Flight, kind: Kind, gap: F64) -> List<Violation> {
  var found = List<Violation>()
  for tick in violation.earliest_start..=violation.latest_start {
    start = Start(tick)
    for trick in tricks(flight, start, kind, gap) { found.push(Violation { trick, start }) }
  }

  found
}

fn tricks(flight: Flight, start: Start, kind: Kind, gap: F64) -> List<Trick> {
  next = flight[start + 1]
  if not flight[start].is_flying() { return [] }
  match kind {
    :high_bounce if is_clean_bounce(next) => [
      :boost(1.0 + change_needed(next.velocity.length(), gap)),
    ]
    :wrong_angle if is_clean_bounce(next) => twists(change_needed(next.velocity.length(), gap))
    :early_turn => turns(flight, start, gap)
    :slow_fall if start % ticks_between_falls == 0 and next.velocity.y > 0.0 => [lift(gap)]
    else => []
  }
}

// By what share of its speed a stone's velocity has to change, to open the gap in time.
fn change_needed(speed: F64, gap: F64) -> F64 {
  gap / (F64(evidence_ticks - 1) * tick_seconds) / speed
}

// A turn to either side that changes a velocity by this share of its speed. More than a right
// angle would look like another kind of cheat.
fn twists(change: F64) -> List<Trick> {
  if change > 2.0.sqrt() { return [] }
  radians = 2.0 * (change / 2.0).asin()
  [:twist(radians), :twist(-radians)]
}

// A turn off the ice that the stone is about to hit, if that's roughly the right distance ahead.
fn turns(flight: Flight, start: Start, gap: F64) -> List<Trick> {
  ahead = flight[start + 1..start + evidence_ticks].first_where(stone => not stone.is_flying())
    else return []
  knock = ahead.knock else return []
  air = (flight[start + 1].position - ahead.position).dot(knock.normal)
  if is_clean_bounce(ahead) and 0.4 * gap < air < gap { [:turn(knock.normal)] } else { [] }
}

// The gap grows ever faster while the lift lasts, and steadily after that.
fn lift(gap: F64) -> Trick {
  (during, after) =
    (F64(lift_ticks) * tick_seconds, F64(evidence_ticks - lift_ticks) * tick_seconds)
  :lift(gap / (during * during / 2.0 + during * after))
}
