// The stretch of a round that's replayed, and how it's framed.
import ./camera { Camera }
import ./referee
import ./round { Round }

pub const slowdown = 5

const run_up_ticks = 42

pub fn first_tick(round: Round) -> Int { round.violation.start - run_up_ticks }
pub fn last_tick(round: Round) -> Int { round.violation.judged_until() }

pub fn close_up(round: Round) -> Camera {
  (from, to) = (round.violation.start - referee.lead_ticks, last_tick(round) + 1)
  paths = round.false_flight()[from..to] + round.honest[from..to]
  camera.framing(paths.map(stone => stone.position), 62.0)
}
