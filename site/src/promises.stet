// What README.md promises of a round, for the claims on Round. The figures are written out on
// purpose, and nothing here calls the referee, so a slip in a check can't change its claim too.
import ./citadel { Citadel, height, snow_line, width }
import ./physics { Flight, Stone, obeys, radius, storm_ticks, ticks_a_second }
import ./storm { stone_count }
import ./vector { Vector }
import ./violation { Start, Violation }

// The figures below are in these units: 120 ticks to a second, and 18 to a stone's width.
pub proof fn units_are_as_promised() {
  claim ticks_a_second == 120 and storm_ticks == 780
  claim width == 960.0 and height == 720.0 and snow_line == 672.0
  claim radius == 9.0 and stone_count == 9
}

// No violation starts in the storm's first second or its last.
pub proof fn starts_are_mid_storm(tick: Int) {
  claim (Start.of(tick) is not none) == (120 <= tick <= 660)
}

// The stone keeps to the laws at every tick, apart from so many on end.
pub spec fn is_honest_except(fortress: Citadel, flight: Flight, start: Int, ticks: Int) -> Bool {
  every tick in 0..780 {
    start <= tick < start + ticks or obeys(fortress, flight, tick)
  }
}

// From 0.2 seconds before the start until 0.4 after, the stone is above the snow, and at least 40
// from the top and the sides.
pub spec fn is_in_view(flight: Flight, start: Int) -> Bool {
  every tick in start - 24..=start + 48 { is_well_inside(flight[tick].position) }
}

spec fn is_well_inside(point: Vector) -> Bool {
  40.0 <= point.x <= 920.0 and 40.0 <= point.y < 672.0
}

// For that same time, the two are at least two and a half stone widths apart.
pub spec fn is_clear_of(other: Flight, flight: Flight, start: Int) -> Bool {
  every tick in start - 24..=start + 48 {
    flight[tick].position.distance_to(other[tick].position) >= 45.0
  }
}

// Within 0.4 seconds of the start, the paths get this far apart, and no more than 1.2 times that.
pub spec fn strays_by(distance: F64, honest: Flight, flight: Flight, start: Int) -> Bool {
  (any tick in start..=start + 48 {
    flight[tick].position.distance_to(honest[tick].position) >= distance
  })
    and every tick in start..=start + 48 {
      not (flight[tick].position.distance_to(honest[tick].position) > distance * 1.2)
    }
}

// The whole of the stone stays between the sides of the scene, and is below its top at the freeze.
pub spec fn stays_in_sight(flight: Flight) -> Bool {
  flight[780].position.y >= 9.0 and every stone in flight { 9.0 <= stone.position.x <= 951.0 }
}

// There's at least this much air between the stone's rim and any ice.
pub spec fn has_air(fortress: Citadel, stone: Stone, air: F64) -> Bool {
  fortress.surface_near(stone.position, 9.0 + air) is none
}

// The violation is what its name says, going by how the two stones move.
pub spec fn is_true_to_its_name(violation: Violation, honest: Flight, flight: Flight) -> Bool {
  (start, kind) = (violation.start, violation.kind())
  (real, fake) = (honest[start + 1], flight[start + 1])
  match violation.trick {
    // It leaves the ice the same way as it should, but rises faster.
    :boost(factor) => kind == :high_bounce
      and bounce_together(real, fake)
      and identical(fake.velocity, real.velocity * factor)
      and fake.velocity.y < real.velocity.y < 0.0
    // It leaves the ice as it should, but turned.
    :twist(radians) => kind == :wrong_angle
      and bounce_together(real, fake)
      and identical(fake.velocity, real.velocity.rotated(radians))
    // It bounces in the air, off ice that the honest stone goes on to hit.
    :turn(normal) => kind == :early_turn
      and real.knock is none
      and fake.knock is some(knock)
      and identical(knock.normal, normal)
      and any tick in start + 2..=start + 48 { hits_ice_facing(honest[tick], normal) }
    // It keeps falling, but more slowly than it should.
    :lift(_) => kind == :slow_fall and every tick in start + 1..=start + 36 {
      0.0 < flight[tick].velocity.y < honest[tick].velocity.y
    }
  }
}

// Both hit the same spot on a face of the ice.
spec fn bounce_together(real: Stone, fake: Stone) -> Bool {
  real.knock is some(knock)
    and not knock.is_on_corner
    and identical(fake.knock, real.knock)
    and identical(fake.position, real.position)
}

spec fn hits_ice_facing(stone: Stone, normal: Vector) -> Bool {
  stone.knock is some(knock) and knock.normal.distance_to(normal) <= 0.01
}

// While it's in clear view, no bounce but the false one could hide the violation or account for it.
pub spec fn has_no_other_bounce(flight: Flight, start: Int) -> Bool {
  every tick in start - 24..=start + 48 { tick == start + 1 or flight[tick].knock is none }
}

// In the 0.4 seconds from the start, the stone bounces just once, and hard enough to judge by eye.
pub spec fn has_one_clear_bounce(flight: Flight, start: Int) -> Bool {
  judged = flight[start + 1..start + 49]
  judged.count(stone => not stone.is_flying()) == 1 and any stone in judged {
    stone.knock is some(knock) and knock.speed >= 140.0 and not knock.is_on_corner
  }
}
