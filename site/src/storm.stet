// A storm of honest hail. Stones are thrown at random, and kept if they're fair to watch.
import random { Rng }
import ./citadel { Citadel, width }
import ./dice { roll }
import ./physics { Flight, Stone, fly, is_honest, radius, storm_ticks }
import ./promises { stays_in_sight }
import ./vector { Vector }

pub const stone_count = 9
pub type StoneIndex = Int where 0 <= it < stone_count

// The first stone leaves the cloud after a moment's calm, and the rest follow at about this pace.
const calm_ticks = 40
const ticks_between_stones = 54

// A harder knock on a corner sends a stone off at an angle that's honest, but looks like a cheat.
const hardest_corner_knock = 110.0

// When the storm freezes, the stones are at least this far apart, so that each is easy to pick.
pub const picking_room = 32.0

const throws_a_stone = 160

pub type Storm { pub readonly citadel: Citadel, pub readonly flights: List<Flight> }
  claim @flights.size == stone_count
  claim every flight in @flights { is_honest(@citadel, flight) }
  claim all_stay_apart(@flights)
  claim every flight in @flights { stays_in_sight(flight) }

pub spec fn all_stay_apart(flights: [Flight]) -> Bool {
  every later, flight in flights {
    every earlier in 0..later { stay_apart(flight, flights[earlier]) }
  }
}

// The laws say nothing of one stone hitting another, so no storm may have two that meet.
pub fn stay_apart(a: Flight, b: Flight) -> Bool {
  // The claims on Storm and Round rest on this, so it's held to the figures: a stone is 18 wide.
  claim result
    == (a[780].position.distance_to(b[780].position) > 32.0
      and every tick in 0..=780 { a[tick].position.distance_to(b[tick].position) > 18.0 })

  for tick in 0..=storm_ticks {
    room = if tick == storm_ticks { picking_room } else { 2.0 * radius }
    if not (a[tick].position.distance_to(b[tick].position) > room) { return false }
  }

  true
}

// The stone never leaves by the side of the scene, it's in sight when the storm freezes, and none
// of its bounces is hard to read.
pub fn is_watchable(flight: Flight) -> Bool {
  flight.all(stone => 2.0 * radius <= stone.position.x <= width - 2.0 * radius)
    and flight[storm_ticks].position.y >= 2.0 * radius
    and not flight.any(is_hard_corner_knock)
}

fn is_hard_corner_knock(stone: Stone) -> Bool {
  stone.knock is some(knock) and knock.is_on_corner and knock.speed > hardest_corner_knock
}

// A new citadel with its hail. A citadel that leaves no room for all the stones is passed over.
pub fn generate(edit rng: Rng) -> Storm {
  loop {
    fortress = citadel.generate(edit rng)
    first = throw(fortress, 0, edit rng, _ => true) else continue
    if around(fortress, first, 0, edit rng, _ => true) is some(storm) { return storm }
  }
}

// A storm in which `planted` is the stone that has `planted_turn`, and the rest are all welcome.
pub fn around(
  fortress: Citadel,
  planted: Flight,
  planted_turn: StoneIndex,
  edit rng: Rng,
  is_welcome: fn(Flight) -> Bool,
) -> Storm? {
  proved require is_honest(fortress, planted) and stays_in_sight(planted)

  var flights = List<Flight>()
  for turn in 0..stone_count {
    // The stones so far already make a storm, apart from their number.
    invariant every flight in flights { is_honest(fortress, flight) and stays_in_sight(flight) }
    invariant all_stay_apart(flights)  // Each was checked against those before it.

    flight = if turn == planted_turn {
      planted
    } else {
      try throw(fortress, turn, edit rng, it => {
        fits_among(flights, it) and stay_apart(it, planted) and is_welcome(it)
      })
    }

    if not fits_among(flights, flight) { return none }
    flights.push(flight)
  }

  Storm { citadel: fortress, flights }
}

fn fits_among(others: [Flight], flight: Flight) -> Bool {
  others.all(other => stay_apart(flight, other))
}

// Throws stones until one is watchable and suits the caller, or it seems that none will.
pub fn throw(fortress: Citadel, turn: Int, edit rng: Rng, suits: fn(Flight) -> Bool) -> Flight? {
  claim if result is some(flight) { is_honest(fortress, flight) and stays_in_sight(flight) }

  for _ in 0..throws_a_stone {
    flight = fly(fortress, thrown(turn, edit rng))
    if is_watchable(flight) and suits(flight) { return flight }
  }

  none
}

// A stone starts just above the scene, on its way toward the citadel.
fn thrown(turn: Int, edit rng: Rng) -> Stone {
  x = roll(edit rng, 110.0, width - 110.0)
  Stone {
    position: Vector { x, y: -2.0 * radius },
    velocity: Vector { x: roll(edit rng, -70.0, 70.0), y: roll(edit rng, 70.0, 130.0) },
    ticks_in_cloud: calm_ticks + turn * ticks_between_stones + rng.below(30),
  }
}
