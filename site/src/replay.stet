// The stretch of a round that's replayed, and how it's framed.
import ./camera { Camera }
import ./parting { Parting }
import ./physics { position_at }
import ./referee
import ./round { Round }
import ./vector { Vector }

pub const slowdown = 5

const run_up_ticks = 42

// A close-up has this much of the scene around the paths.
const margin = 62.0

pub fn first_tick(round: Round) -> Int { round.violation.start - run_up_ticks }
pub fn last_tick(round: Round) -> Int { round.violation.judged_until() }

// The tick at which the honest stone has met the ice since the cheating began, if it has by now.
pub fn contact(round: Round, clock: F64) -> Int? {
  start = round.violation.start
  so_far = round.honest[start + 1..clock.to_int_clamped(start) + 1]
  start + 1 + try so_far.find_where(stone => stone.knock is not none)
}

// How a replay is put on a stage that's `pixels_wide` across.
pub data Framing { camera: Camera, pixels_wide: Int, parting: Parting = Parting {} }

// The size of one of the screen's pixels in the scene's units.
pub fn Framing.pixel(self) -> F64 { @camera.span / F64(@pixels_wide) }

pub fn Framing.on_screen(self, point: Vector) -> Vector { (point - @camera.corner) / @pixel() }

// Where the honest path is drawn at this moment, which may be to one side of the honest stone.
pub fn Framing.on_honest_path(self, round: Round, clock: F64) -> Vector {
  @parting.place(position_at(round.honest, clock), clock - F64(round.violation.start))
}

// The framing part of the way from the whole scene's to this one.
pub fn Framing.approached(self, far: Framing, closeness: F64) -> Framing {
  Framing {
    ..self,
    camera: @camera.approached(closeness),
    parting: far.parting * (1.0 - closeness) + @parting * closeness,
  }
}

pub fn whole_scene(round: Round, pixels_wide: Int) -> Framing {
  through(Camera {}, round, pixels_wide)
}

// The camera stands further back if the honest path has been moved out of its sight.
pub fn close_up(round: Round, pixels_wide: Int) -> Framing {
  (from, to) = (round.violation.start - referee.lead_ticks, last_tick(round) + 1)
  var points = (round.false_flight()[from..to] + round.honest[from..to]).map(it => it.position)

  // From further back the path may be moved the other way, so this can take a third try.
  for _ in 0..3 {
    near = through(camera.framing(points, margin), round, pixels_wide)
    if not near.parting.is_moved() or near.parting.is_in_sight(round, near.camera, near.pixel()) {
      return near
    }

    points += near.parting.honest_path(round)
  }

  whole_scene(round, pixels_wide)
}

fn through(shot: Camera, round: Round, pixels_wide: Int) -> Framing {
  plain = Framing { camera: shot, pixels_wide }
  Framing { ..plain, parting: parting.choose(round, shot, plain.pixel()) }
}
