// The tests that a proposed violation has to pass before anyone is asked to spot it.
import ./citadel { Citadel, snow_line, width }
import ./level { Level, least_gap }
import ./physics { Flight, Stone, radius }
import ./vector { Vector }
import ./violation { Violation }

// The cheat has to be in clear view from this long before its violation, which is 0.2 seconds.
pub const lead_ticks = 24

// To be in clear view is to be this far inside the scene, and this far from any other stone.
pub const frame_margin = 40.0
pub const clearance = 5.0 * radius

// A softer bounce is too small to judge by eye.
const least_knock = 140.0

// A slow fall is still a fall.
const least_fall_speed = 30.0

// An early turn needs this share of its level's gap as air on every side, so it shrinks with the
// level as the gap does. With less, the stone could seem to have hit whatever is beside it.
const least_air_share = 0.4

pub fn is_in_frame(point: Vector) -> Bool {
  frame_margin <= point.x <= width - frame_margin and frame_margin <= point.y < snow_line
}

pub fn stays_in_frame(flight: Flight, violation: Violation) -> Bool {
  claim result == every tick in violation.start - lead_ticks..=violation.judged_until() {
    is_in_frame(flight[tick].position)
  }

  for tick in violation.start - lead_ticks..=violation.judged_until() {
    if not is_in_frame(flight[tick].position) { return false }
  }

  true
}

pub fn stays_clear_of(other: Flight, flight: Flight, violation: Violation) -> Bool {
  claim result == every tick in violation.start - lead_ticks..=violation.judged_until() {
    flight[tick].position.distance_to(other[tick].position) >= clearance
  }

  for tick in violation.start - lead_ticks..=violation.judged_until() {
    if not (flight[tick].position.distance_to(other[tick].position) >= clearance) { return false }
  }

  true
}

// How far the cheat is from where it should be at this tick.
pub fn gap_at(honest: Flight, flight: Flight, tick: Int) -> F64 {
  flight[tick].position.distance_to(honest[tick].position)
}

// The tick, in the time that a violation is judged by, at which the two paths are furthest apart.
pub fn widest_tick(honest: Flight, flight: Flight, violation: Violation) -> Int {
  claim violation.start <= result <= violation.judged_until()
  claim every tick in violation.start..=violation.judged_until() {
    not (gap_at(honest, flight, tick) > gap_at(honest, flight, result))
  }

  var widest: Int = violation.start
  for tick in violation.start..=violation.judged_until() {
    if gap_at(honest, flight, tick) > gap_at(honest, flight, widest) { widest = tick }
  }

  widest
}

// The violation is what its name says, and nothing else happens around it that could account for
// the gap or hide it.
pub fn is_plain(honest: Flight, flight: Flight, violation: Violation) -> Bool {
  (start, last) = (violation.start, violation.judged_until())
  if not is_flying(flight[start - lead_ticks..start + 1]) { return false }
  if not is_flying(flight[start + 2..last + 1]) { return false }

  (real, fake) = (honest[start + 1], flight[start + 1])
  match violation.trick {
    :boost(_) => fake.velocity.y < real.velocity.y < 0.0
      and is_rising(real)
      and bounces_once(honest[start + 1..last + 1])
      and is_clean_bounce(real)
    :twist(_) => is_clean_bounce(real) and bounces_once(honest[start + 1..last + 1])
    :turn(normal) => real.is_flying()
      and is_clean_bounce(fake)
      and bounces_once(honest[start + 1..last + 1])
      and honest[start + 2..last + 1].any(stone => is_bounce_along(stone, normal))
    :lift(_) => lags_behind(honest, flight, violation)
      and is_flying(honest[start..last + 1])
      and flight[start..violation.end() + 1].all(stone => stone.velocity.y >= least_fall_speed)
  }
}

// An early turn and a slow fall take no notice of the ice, so they have to be kept away from it. A
// slow fall that cut through the eaves would be a second violation.
pub fn keeps_off_ice(citadel: Citadel, flight: Flight, violation: Violation, level: Level) -> Bool {
  match violation.trick {
    :turn(_) => has_air(citadel, flight[violation.start + 1], least_air_share * least_gap(level))
    :lift(_) =>
      flight[violation.start + 1..violation.end() + 1].all(it => has_air(citadel, it, 0.0))
    :boost(_) | :twist(_) => true
  }
}

fn has_air(citadel: Citadel, stone: Stone, air: F64) -> Bool {
  citadel.surface_near(stone.position, radius + air) is none
}

fn is_flying(ticks: [Stone]) -> Bool { ticks.all(stone => stone.is_flying()) }

// It's heading at least 30 degrees above the horizontal.
fn is_rising(stone: Stone) -> Bool { -stone.velocity.y >= stone.velocity.length() / 2.0 }

pub fn is_clean_bounce(stone: Stone) -> Bool {
  stone.knock is some(knock) and knock.speed >= least_knock and not knock.is_on_corner
}

// It has hit ice that faces this way, to within about half a degree.
fn is_bounce_along(stone: Stone, normal: Vector) -> Bool {
  stone.knock is some(knock) and knock.normal.distance_to(normal) <= 0.01
}

fn lags_behind(honest: Flight, flight: Flight, violation: Violation) -> Bool {
  for tick in violation.start + 1..=violation.end() {
    if not (flight[tick].velocity.y < honest[tick].velocity.y) { return false }
  }

  true
}

fn bounces_once(ticks: [Stone]) -> Bool {
  ticks.count(stone => not stone.is_flying()) == 1 and ticks.any(is_clean_bounce)
}
