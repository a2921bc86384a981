// The stretch of a round that's replayed, and how it's framed.
import ./camera { Camera }
import ./referee
import ./round { Round }
import ./vector { Vector }

pub const slowdown = 5

const run_up_ticks = 42

pub fn first_tick(round: Round) -> Int { round.violation.start - run_up_ticks }
pub fn last_tick(round: Round) -> Int { round.violation.judged_until() }

// Where the honest stone has met the ice since the cheat began, if it has by now.
pub fn contact(round: Round, clock: F64) -> Vector? {
  start = round.violation.start
  so_far = round.honest[start + 1..clock.to_int_clamped(start) + 1]
  so_far.first_where(stone => stone.knock is not none)?.position
}

// How a replay is put on a stage that's `pixels_wide` across.
pub data Framing { camera: Camera, pixels_wide: Int }

// The size of one of the screen's pixels in the scene's units.
pub fn Framing.pixel(self) -> F64 { @camera.span / F64(@pixels_wide) }

pub fn Framing.on_screen(self, point: Vector) -> Vector { (point - @camera.corner) / @pixel() }

pub fn close_up(round: Round) -> Camera {
  (from, to) = (round.violation.start - referee.lead_ticks, last_tick(round) + 1)
  paths = round.false_flight()[from..to] + round.honest[from..to]
  camera.framing(paths.map(stone => stone.position), 62.0)
}
