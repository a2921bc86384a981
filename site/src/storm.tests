import random
import ./citadel { Building }

fn generated(seed: u32) -> Storm {
  var rng = random.new(seed)
  generate(edit rng)
}

// Worked out from the roofline alone, without the search that the physics uses.
fn is_inside(building: Building, point: Vector) -> Bool {
  if not (building.left < point.x < building.right) { return false }
  roof = building.roofline()
  for i in 1..roof.size {
    (from, to) = (roof[i - 1], roof[i])
    if from.x <= point.x < to.x {
      return point.y > from.y + (to.y - from.y) * (point.x - from.x) / (to.x - from.x)
    }
  }

  false
}

fn energy(stone: Stone) -> F64 {
  stone.velocity.dot(stone.velocity) / 2.0 - physics.gravity * stone.position.y
}

test "no stone gets inside the ice or gains energy, and all end in view" (seed: u32) {
  set_time_limit(120s)
  storm = generated(seed)
  for flight in storm.flights {
    for tick in 1..=storm_ticks {
      stone = flight[tick]
      expect not storm.citadel.buildings.any(building => is_inside(building, stone.position))
      expect energy(stone) <= energy(flight[tick - 1]) + 1e-6
    }

    last = flight[storm_ticks].position
    expect radius < last.x < width - radius and radius < last.y <= citadel.snow_line
  }
}

// Round's claims take a knock's word for whether it was on a face of the ice.
test "a knock says that it's on a corner just when it touched one" (seed: u32) {
  set_time_limit(120s)
  storm = generated(seed)
  corners = storm.citadel.buildings.flat_map(building => building.outline())
  for flight in storm.flights {
    for stone in flight {
      knock = stone.knock else continue

      // A stone that's wedged in a gutter stays where it was, and has no point of contact.
      if knock.speed == 0.0 { continue }
      contact = stone.position - knock.normal * 9.0
      expect knock.is_on_corner == corners.any(corner => corner.distance_to(contact) < 1e-9)
    }
  }
}

fn resting_at(x: F64) -> Flight {
  List.filled(storm_ticks + 1, Stone { position: Vector { x, y: 100.0 }, velocity: Vector {} })
}

test "stones that touch at any tick, or end too close to tell apart, don't stay apart" {
  expect stay_apart(resting_at(100.0), resting_at(133.0))
  expect not stay_apart(resting_at(100.0), resting_at(131.0))

  var grazing = resting_at(300.0)
  grazing[400].position.x = 119.0
  expect stay_apart(resting_at(100.0), grazing)
  grazing[400].position.x = 117.0
  expect not stay_apart(resting_at(100.0), grazing)
}

test "a stone that strays out of sight, or hits a corner hard, isn't watchable" {
  expect is_watchable(resting_at(480.0))
  expect not is_watchable(resting_at(10.0)) and not is_watchable(resting_at(950.0))

  var soaring = resting_at(480.0)
  soaring[storm_ticks].position.y = 5.0
  expect not is_watchable(soaring)

  var flight = resting_at(480.0)
  flight[9].knock = physics.Knock { normal: Vector { y: -1.0 }, speed: 300.0 }
  expect is_watchable(flight)
  flight[9].knock = physics.Knock { normal: Vector { y: -1.0 }, speed: 300.0, is_on_corner: true }
  expect not is_watchable(flight)
}

// A storm over one wide, flat top at y = 400, with any `towers` on it. Stone 0 drops at `x`, and
// steps onto the ice from tick 220. Stone 1 does the same at `neighbor`, and the others fall much
// later, well to the right.
pub fn staged(x: F64, neighbor: F64, towers: List<Building> = []) -> Storm {
  top = Building { left: 0.0, right: 950.0, eaves: 400.001, roof: :slope_left, rise: 0.001 }
  terrace = Citadel(towers + [top])
  var flights = List<Flight>()
  for i in 0..stone_count {
    across = if i == 0 { x } else if i == 1 { neighbor } else { 500.0 + 50.0 * F64(i) }
    ticks_in_cloud = if i < 2 { 100 } else { 500 }
    first = Stone { position: Vector { x: across, y: 130.0 }, velocity: Vector {}, ticks_in_cloud }
    flights.push(fly(terrace, first))
  }

  Storm { citadel: terrace, flights }
}
