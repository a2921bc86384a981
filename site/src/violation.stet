// The four ways to break the laws of motion.
import ./citadel { Citadel }
import ./physics { Flight, Stone, gravity, is_honest, obeys, step, storm_ticks }
import ./vector { Vector }

pub type Kind = high_bounce | wrong_angle | early_turn | slow_fall

// What the cheat does in place of an honest step.
pub type Trick =
  | boost(factor: F64)
  | twist(radians: F64)
  | turn(normal: Vector)
  | lift(acceleration: F64)

pub const lift_ticks = 36

// A violation is judged by the 0.4 seconds from its start. After that, later bounces take over.
pub const evidence_ticks = 48

// Nothing cheats in the first second, while the eye settles, or just before the freeze.
pub const earliest_start = 120
pub const latest_start = storm_ticks - 120
pub type Start = Int where earliest_start <= it <= latest_start

// The first false step is the one from the tick `start`.
pub data Violation { trick: Trick, start: Start }

pub fn Violation.kind(self) -> Kind {
  match @trick {
    :boost(_) => :high_bounce
    :twist(_) => :wrong_angle
    :turn(_) => :early_turn
    :lift(_) => :slow_fall
  }
}

// The tick from which the stone is honest again. Only a slow fall takes more than one step.
pub fn Violation.end(self) -> Int {
  @start + (if @trick is :lift(_) { lift_ticks } else { 1 })
}

pub fn Violation.covers(self, tick: Int) -> Bool { @start <= tick < @end() }

pub fn Violation.judged_until(self) -> Int { @start + evidence_ticks }

// A boost changes only the speed of a bounce, and a twist only its direction. A turn is an honest
// bounce off ice that isn't there yet, and has a knock like any other, so it sounds the same.
pub fn false_step(citadel: Citadel, trick: Trick, stone: Stone) -> Stone {
  honest = step(citadel, stone)
  match trick {
    :boost(factor) => Stone { ..honest, velocity: honest.velocity * factor }
    :twist(radians) => Stone { ..honest, velocity: honest.velocity.rotated(radians) }
    :turn(normal) => stone.fallen(gravity).bounced(normal)
    :lift(acceleration) => stone.fallen(gravity - acceleration)
  }
}

// Each step that the violation covers is its trick, and every other step is honest.
pub spec fn cheats_once(citadel: Citadel, flight: [Stone], violation: Violation) -> Bool {
  flight.size == storm_ticks + 1 and every tick in 0..storm_ticks {
    if violation.covers(tick) {
      identical(flight[tick + 1], false_step(citadel, violation.trick, flight[tick]))
    } else {
      obeys(citadel, flight, tick)
    }
  }
}

// The flight of the same stone if it commits the violation.
pub fn falsify(citadel: Citadel, honest: Flight, violation: Violation) -> Flight {
  claim if is_honest(citadel, honest) { cheats_once(citadel, result, violation) }
  claim every tick in 0..=violation.start { identical(result[tick], honest[tick]) }

  var flight: List<Stone> = honest[..violation.start + 1]
  for tick in violation.start..storm_ticks {
    stone = flight[tick]
    flight.push(
      if violation.covers(tick) {
        false_step(citadel, violation.trick, stone)
      } else {
        step(citadel, stone)
      }
    )
  }

  flight
}
