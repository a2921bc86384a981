// The laws of motion. `step` is the whole of them, and every honest stone moves by it alone.
import ./citadel { Citadel, snow_line }
import ./vector { Vector }

pub const ticks_a_second = 120
pub const tick_seconds = 1.0 / F64(ticks_a_second)
pub const storm_ticks = 780  // Six and a half seconds.

pub const radius = 9.0
pub const gravity = 520.0

// The share of its speed into the ice that a stone gets back.
const restitution = 0.55
const friction = 0.06

// A stone that meets the ice more gently than this slides, and doesn't bounce.
const least_bounce_speed = 25.0

// `normal` points out of the ice, and `speed` is how fast the stone was moving into it.
pub data Knock { normal: Vector, speed: F64, is_on_corner: Bool = false }

// A stone at one tick. It has a `knock` if it touched the ice on the way to that tick.
pub data Stone { position: Vector, velocity: Vector, ticks_in_cloud: Int = 0, knock: Knock? = none }

pub fn Stone.is_in_snow(self) -> Bool { @position.y >= snow_line }

// Whether it's in the air and touching nothing.
pub fn Stone.is_flying(self) -> Bool {
  @ticks_in_cloud == 0 and @knock is none and not @is_in_snow()
}

// The stone one tick later, if it's pulled down by `pull` and nothing is in its way.
pub fn Stone.fallen(self, pull: F64) -> Stone {
  velocity = @velocity + Vector { y: pull * tick_seconds }
  Stone { position: @position + (@velocity + velocity) * (tick_seconds / 2.0), velocity }
}

// The stone just after it has met a surface that faces along `normal`.
pub fn Stone.bounced(self, normal: Vector, is_on_corner: Bool = false) -> Stone {
  speed = max(0.0, -@velocity.dot(normal))
  rebound = if speed < least_bounce_speed { 0.0 } else { speed * restitution }
  slide = @velocity - normal * @velocity.dot(normal)
  grip = min(1.0, friction * (speed + rebound) / max(slide.length(), 1e-9))
  Stone {
    position: @position,
    velocity: @velocity + normal * (speed + rebound) - slide * grip,
    knock: Knock { normal, speed, is_on_corner },
  }
}

// The stone one tick later. Gravity pulls it, ice turns it back, and snow stops it.
pub fn step(citadel: Citadel, stone: Stone) -> Stone {
  if stone.ticks_in_cloud > 0 {
    return Stone { ..stone, ticks_in_cloud: stone.ticks_in_cloud - 1 }
  }

  if stone.is_in_snow() { return stone }

  next = stone.fallen(gravity)
  if next.is_in_snow() {
    return Stone { position: Vector { x: next.position.x, y: snow_line }, velocity: Vector {} }
  }

  surface = citadel.surface_near(next.position, radius) else return next
  normal = (next.position - surface.point) / surface.distance
  wedged = Stone { position: stone.position, velocity: Vector {} }
  freed = next.lifted_to(surface.point + normal * radius) else wedged
  freed.bounced(normal, surface.is_corner)
}

// A tick can carry a stone a little way into the ice. It pays in speed for being lifted back out,
// or else it would get energy from nowhere. This is none if it can't pay, as in a gutter.
fn Stone.lifted_to(self, position: Vector) -> Stone? {
  speed_squared = @velocity.dot(@velocity)
  cost = max(0.0, 2.0 * gravity * (@position.y - position.y))
  if cost >= speed_squared { return none }
  Stone { position, velocity: @velocity * (1.0 - cost / speed_squared).sqrt() }
}

// A stone at each tick of a storm, from 0 to `storm_ticks`.
pub type Flight = List<Stone> where it.size == storm_ticks + 1

// Whether the stone gets from this tick to the next by the laws of motion, to the last bit.
pub spec fn obeys(citadel: Citadel, flight: [Stone], tick: Int) -> Bool {
  0 <= tick < flight.size - 1 and identical(flight[tick + 1], step(citadel, flight[tick]))
}

pub spec fn is_honest(citadel: Citadel, flight: [Stone]) -> Bool {
  every tick in 0..storm_ticks { obeys(citadel, flight, tick) }
}

pub fn fly(citadel: Citadel, first: Stone) -> Flight {
  claim identical(result[0], first)
  claim is_honest(citadel, result)

  var flight: List<Stone> = [first]
  for tick in 0..storm_ticks { flight.push(step(citadel, flight[tick])) }
  flight
}

// Where a stone is at any moment. `clock` counts ticks, and may fall between two of them.
pub fn position_at(flight: Flight, clock: F64) -> Vector {
  tick = clock.to_int_clamped(0, storm_ticks - 1)
  flight[tick].position.toward(flight[tick + 1].position, (clock - F64(tick)).clamp(0.0, 1.0))
}
