// A round is a storm with one cheat in it. The rules of the game are the claims on this type, and
// only this file can make one, so the page can't show a round that breaks them.
import ./citadel { Citadel }
import ./level { Level, least_gap, most_gap }
import ./physics { Flight, is_honest, obeys }
import ./promises
import ./referee { gap_at }
import ./storm { StoneIndex, Storm, all_stay_apart, stay_apart, stone_count }
import ./violation { Violation, cheats_once, false_step, falsify }

// `flights` is what the player sees, and `honest` is what the culprit should have done.
pub type Round {
  pub readonly citadel: Citadel,
  pub readonly flights: List<Flight>,
  pub readonly culprit: StoneIndex,
  pub readonly violation: Violation,
  pub readonly honest: Flight,
  pub readonly level: Level,
}
  claim @flights.size == stone_count
  // Exactly one stone has exactly one violation, and all other motion follows the same laws.
  claim every i, flight in @flights { i == @culprit or is_honest(@citadel, flight) }
  claim cheats_once(@citadel, @flights[@culprit], @violation)
  claim not obeys(@citadel, @flights[@culprit], @violation.start)
  claim promises.is_honest_except(
    @citadel,
    @flights[@culprit],
    @violation.start,
    if @violation.kind() == :slow_fall { 36 } else { 1 },
  )
  claim all_stay_apart(@flights)
  // The honest path is the same stone's, had it kept to the laws.
  claim is_honest(@citadel, @honest)
  claim every tick in 0..=@violation.start { identical(@flights[@culprit][tick], @honest[tick]) }
  // The violation happens in clear view.
  claim promises.is_in_view(@flights[@culprit], @violation.start)
  claim promises.is_in_view(@honest, @violation.start)
  claim every i, other in @flights {
    i == @culprit or promises.is_clear_of(other, @flights[@culprit], @violation.start)
  }
  // Each stone can be followed, and is still there to be picked at the end.
  claim every flight in @flights { promises.stays_in_sight(flight) }
  // The violation is the kind that the player is told it is.
  claim promises.is_true_to_its_name(@violation, @honest, @flights[@culprit])
  claim promises.has_no_other_bounce(@flights[@culprit], @violation.start)
  claim @violation.kind() == :early_turn or promises.has_no_other_bounce(@honest, @violation.start)
  // A false bounce can be judged by eye, against the one bounce that the stone should have made.
  claim if @violation.kind() != :slow_fall {
    promises.has_one_clear_bounce(@flights[@culprit], @violation.start)
      and promises.has_one_clear_bounce(@honest, @violation.start)
  }
  // An early turn is made in clear air, where no ice could seem to have caused it.
  claim if @violation.kind() == :early_turn {
    promises.has_air(@citadel, @flights[@culprit][@violation.start + 1], 0.4 * least_gap(@level))
  }
  // A slow fall doesn't pass through ice as well.
  claim if @violation.kind() == :slow_fall {
    every tick in @violation.start + 1..=@violation.start + 36 {
      promises.has_air(@citadel, @flights[@culprit][tick], 0.0)
    }
  }
  // The false path gets far enough from the honest one for the level, and not much further.
  claim promises.strays_by(least_gap(@level), @honest, @flights[@culprit], @violation.start)

pub type Rejection = out_of_view | muddled | near_ice | too_close | too_far | crowded

// The round in which this stone of the storm commits this violation, unless that would be unfair.
pub fn Round.judged(
  storm: Storm,
  culprit: StoneIndex,
  violation: Violation,
  level: Level,
) -> Round {
  claim if succeeds {
    result.culprit == culprit and result.level == level and identical(result.violation, violation)
  }

  honest = storm.flights[culprit]
  flight = falsify(storm.citadel, honest, violation)
  check_violation(storm.citadel, honest, flight, violation, level)

  var flights = storm.flights
  flights[culprit] = flight
  check_room(flights, culprit, violation)
  Round { citadel: storm.citadel, flights, culprit, violation, honest, level }
}

// The part of the judgment that needs only the culprit.
pub fn check_violation(
  citadel: Citadel,
  honest: Flight,
  flight: Flight,
  violation: Violation,
  level: Level,
) {
  // Proving this here, and not in the caller, keeps the proof of a Round's claims quick.
  claim if succeeds and makes_false_step(citadel, honest, flight, violation) {
    promises.is_true_to_its_name(violation, honest, flight)
  }

  is_in_view =
    referee.stays_in_frame(flight, violation) and referee.stays_in_frame(honest, violation)
  if not is_in_view { fail Rejection.out_of_view }

  gap = gap_at(honest, flight, referee.widest_tick(honest, flight, violation))
  (real, fake) = (honest[violation.start + 1].velocity, flight[violation.start + 1].velocity)
  if not (gap >= least_gap(level) and real.differs_from(fake)) { fail Rejection.too_close }
  if gap > most_gap(level) { fail Rejection.too_far }

  // The cheat is held to the same standard as the rest, so nothing else gives it away.
  if not (referee.is_plain(honest, flight, violation) and storm.is_watchable(flight)) {
    fail Rejection.muddled
  }

  if not referee.keeps_off_ice(citadel, flight, violation, level) { fail Rejection.near_ice }
}

// From the same place, one stone takes the honest step and the other the false one.
spec fn makes_false_step(
  citadel: Citadel,
  honest: Flight,
  flight: Flight,
  violation: Violation,
) -> Bool {
  start = violation.start
  obeys(citadel, honest, start)
    and identical(flight[start + 1], false_step(citadel, violation.trick, honest[start]))
}

fn check_room(flights: [Flight], culprit: StoneIndex, violation: Violation) {
  // Proving these here, and not in the caller, keeps the proof of a Round's claims quick.
  claim if succeeds { all_stay_apart(flights) }
  claim if succeeds {
    every i, other in flights {
      i == culprit or promises.is_clear_of(other, flights[culprit], violation.start)
    }
  }

  for i, other in flights {
    if i != culprit and not referee.stays_clear_of(other, flights[culprit], violation) {
      fail Rejection.crowded
    }
  }

  for later, flight in flights {
    if not flights[..later].all(earlier => stay_apart(flight, earlier)) { fail Rejection.crowded }
  }
}

pub fn Round.false_flight(self) -> read Flight { @flights[@culprit] }

pub fn Round.widest_tick(self) -> Int { referee.widest_tick(@honest, @false_flight(), @violation) }

pub fn Round.gap(self) -> F64 { gap_at(@honest, @false_flight(), @widest_tick()) }
