import ./physics { Stone, storm_ticks }
import ./vector { Vector }

// An onlooker's account of a round, which is worked out from the stones' velocities and the ice. It
// uses neither `step` nor the referee.
fn oddity(round: Round, before: Stone, after: Stone) -> Kind? {
  if before.ticks_in_cloud > 0 or after.position.y >= 672.0 { return none }
  expected = before.velocity + Vector { y: 520.0 / 120.0 }
  change = after.velocity - expected

  // In a gutter a stone is near two faces, so its knock says which it hit, if there's ice there.
  if after.knock is some(knock) {
    has_ice = round.citadel.surface_near(after.position - knock.normal * 9.0, 1e-6) is not none
    if has_ice { return odd_bounce(expected, after.velocity, knock.normal) }
  }

  if is_jammed(round, before, after, expected.length()) { return none }
  if change.length() < 1e-6 { return none }
  if change.length() < 30.0 and change.x == 0.0 and change.y < 0.0 {
    :slow_fall
  } else {
    :early_turn
  }
}

// A stone in a gutter may stop dead, but only if it's too slow to climb out of the ice that it's
// in.
fn is_jammed(round: Round, before: Stone, after: Stone, speed: F64) -> Bool {
  ice = round.citadel.surface_near(after.position, 9.0 + speed / 120.0) else return false
  depth = 9.0 - ice.distance + speed / 120.0
  after.position == before.position
    and after.velocity.length() == 0.0
    and speed * speed <= 2.0 * 520.0 * depth
}

fn odd_bounce(incoming: Vector, outgoing: Vector, normal: Vector) -> Kind? {
  into = -incoming.dot(normal)
  if into < 100.0 { return none }

  along = Vector { x: -normal.y, y: normal.x }
  slide = max(incoming.dot(along).abs() - 0.06 * 1.55 * into, 0.0).copysign(incoming.dot(along))
  fair = normal * (0.55 * into) + along * slide
  if outgoing.distance_to(fair) < 12.0 { return none }
  if outgoing.length() > fair.length() + 12.0 { :high_bounce } else { :wrong_angle }
}

fn oddities(round: Round) -> List<(Int, Int, Kind)> {
  var found = List<(Int, Int, Kind)>()
  for stone, flight in round.flights {
    for tick in 0..storm_ticks {
      if oddity(round, flight[tick], flight[tick + 1]) is some(kind) {
        found.push((stone, tick, kind))
      }
    }
  }

  found
}

// How much air there is between a stone's rim and the ice as it's painted. It tries every edge, and
// doesn't use the search that the physics and the referee do.
fn air_around(round: Round, center: Vector) -> F64 {
  var nearest = 1e9
  for building in round.citadel.buildings {
    corners = building.outline()
    for i in 1..corners.size {
      (from, along) = (corners[i - 1], corners[i] - corners[i - 1])
      share = ((center - from).dot(along) / along.dot(along)).clamp(0.0, 1.0)
      nearest = min(nearest, center.distance_to(from + along * share))
    }
  }

  nearest - 9.0
}

// At each level, this is 0.4 of the least that a cheat strays.
const least_air = [36.0, 28.8, 22.8, 18.0, 14.4, 11.2, 8.8, 6.8, 5.2, 4.0]

fn expect_one_cheat(seed: Int, kind: Kind, level: Level) {
  round = deal(seed, kind, level)
  ticks = if kind == :slow_fall { 36 } else { 1 }
  expect oddities(round)
    == List.filled_by(ticks, i => (Int(round.culprit), round.violation.start + i, kind))
  for stone in round.false_flight()[round.violation.start + 1..][..ticks] {
    expect stone.knock is not none or air_around(round, stone.position) >= 0.0
  }

  if kind == :early_turn {
    turned = round.false_flight()[round.violation.start + 1]
    expect air_around(round, turned.position) >= least_air[level - 1]
  }
}

test "an onlooker finds just the one cheat, for every kind at every level" {
  set_time_limit(120s)
  for kind in Kind.all {
    for level in 1..=10 { expect_one_cheat(100 * Int(kind) + level, kind, level) }
  }
}

test "an onlooker finds just the one cheat, whatever the seed" (
  seed: Int,
  kind: Kind,
  level: Level,
) {
  set_time_limit(120s)
  expect_one_cheat(seed, kind, level)
}

test "a stone that jams between a spire and a wall isn't taken for a cheat" {
  expect_one_cheat(458801, :high_bounce, 1)
}

// The first of these once turned while it touched a wall, and the second 0.4 from the ice.
test "an early turn isn't dealt beside ice that it could seem to have hit" {
  expect_one_cheat(2192, :early_turn, 10)
  expect_one_cheat(5323, :early_turn, 2)
}

// These once cut about half a unit into the ice, and didn't bounce.
test "a slow fall isn't dealt through ice that the honest stone just misses" {
  expect_one_cheat(863, :slow_fall, 4)
  expect_one_cheat(2098, :slow_fall, 7)
}

test "a seed always deals the same round" {
  expect deal(7, :early_turn, 3) == deal(7, :early_turn, 3)
}

// A saved record holds only a seed, so a change here would change the storm that a player left.
test "seeds deal the rounds that they always have" {
  var sum = 0.0
  for kind in Kind.all {
    for level in 1..=10 {
      dealt = deal(100 * Int(kind) + level, kind, Level(level))
      sum += F64(dealt.culprit + dealt.violation.start) + dealt.gap()
      sum += dealt.flights.sum(flight => flight[780].position.x + flight[780].position.y)
    }
  }

  expect sum.to_fixed(2) == "349995.11"
}

test "the cheat may be any stone, early or late in the storm" {
  set_time_limit(120s)
  rounds = List.filled_by(180, seed => deal(seed, Kind.all[seed % 4], 5))
  for stone in 0..stone_count {
    expect 8 <= rounds.count(round => round.culprit == stone) <= 34
  }

  expect rounds.any(round => round.violation.start < 240)
  expect rounds.any(round => round.violation.start > 560)
}
