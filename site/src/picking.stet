// Which stone the player means.
import ./physics { Flight, position_at, radius, storm_ticks }
import ./storm { StoneIndex, stone_count }
import ./vector { Vector }

// A hand lags behind the eye, so a moving stone can be caught by its trail for 0.15 seconds.
const lag_ticks = 18

// The stone that's under the point, or else the nearest that's in sight and within reach.
pub fn stone_near(flights: [Flight], clock: F64, point: Vector, reach: F64) -> StoneIndex? {
  require flights.size <= stone_count

  // A press that lands on a stone, which is 18 wide, never picks one that it didn't land on.
  claim if any flight in flights { position_at(flight, clock).distance_to(point) <= 9.0 } {
    result is some(stone) and position_at(flights[stone], clock).distance_to(point) <= 9.0
  }

  under = flights.find_where(flight => position_at(flight, clock).distance_to(point) <= radius)
  if under is some(stone) { return StoneIndex(stone) }

  oldest = if clock < F64(storm_ticks) { lag_ticks } else { 0 }
  var nearest: StoneIndex? = none, least = reach
  for i, flight in flights {
    if position_at(flight, clock).y < 0.0 { continue }
    for age in 0..=oldest {
      // Adding the age makes a trail count for less as it fades.
      distance = position_at(flight, clock - F64(age)).distance_to(point) + F64(age)
      if distance < least { (nearest, least) = (StoneIndex.of(i), distance) }
    }
  }

  nearest
}

// The stones from left to right when the storm freezes. They're numbered in this order, from 1, so
// a number says no more about which is the cheat than the stone's place does.
pub fn lineup(flights: [Flight]) -> List<StoneIndex> {
  // Whichever stone is the cheat, there's a number that picks it.
  claim result.size == 9 and every stone in 0..9 { result.has(StoneIndex(stone)) }
  claim every at in 1..9 {
    not (flights[result[at]][780].position.x < flights[result[at - 1]][780].position.x)
  }

  List
    .filled_by(stone_count, i => StoneIndex(i))
    .sorted_by(i => { flights[i][storm_ticks].position.x.ordered_bits() })
}
