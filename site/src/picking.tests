import ./dealer
import ./physics { Stone }

// A stone that moves to the right by `pace` each tick, and is at (x, y) at tick 100.
fn passing(x: F64, y: F64, pace: F64 = 0.0) -> Flight {
  List.filled_by(storm_ticks + 1, tick => {
    Stone { position: Vector { x: x + pace * F64(tick - 100), y }, velocity: Vector {} }
  })
}

fn picked(flights: [Flight], x: F64, y: F64) -> StoneIndex? {
  stone_near(flights, 100.0, Vector { x, y }, 40.0)
}

test "a press picks the nearest stone, and nothing if none is in reach" {
  flights = [passing(100.0, 100.0), passing(150.0, 100.0)]
  expect picked(flights, 120.0, 100.0) == 0
  expect picked(flights, 130.0, 100.0) == 1
  expect picked(flights, 100.0, 141.0) is none
}

test "a fast stone can be caught just behind, but not as far ahead" {
  flights = [passing(300.0, 100.0, pace: 5.0)]
  expect picked(flights, 220.0, 100.0) == 0
  expect picked(flights, 380.0, 100.0) is none
}

test "once the storm has frozen, a trail no longer counts" {
  flights = [passing(-3100.0, 100.0, pace: 5.0)]
  expect stone_near(flights, 780.0, Vector { x: 290.0, y: 100.0 }, 40.0) == 0
  expect stone_near(flights, 780.0, Vector { x: 220.0, y: 100.0 }, 40.0) is none
}

test "a stone under the pointer beats one that has just passed it" {
  expect picked([passing(350.0, 100.0, pace: 5.0), passing(304.0, 100.0)], 300.0, 100.0) == 1
}

test "a press near a stone's rim picks it, though another has just passed that spot" {
  expect picked([passing(320.0, 100.0, pace: 5.0), passing(292.0, 100.0)], 300.0, 100.0) == 1
}

test "a press on a stone that's half out of the cloud picks it, and not its neighbor" {
  expect picked([passing(130.0, 10.0), passing(100.0, -2.0)], 100.0, 3.0) == 1
}

// In this round, several stones follow close behind one another.
test "all through a storm, a press anywhere on a stone picks it" {
  flights = dealer.deal(108545, :wrong_angle, 7).flights
  for tick in 0..=storm_ticks {
    for i, flight in flights {
      for degrees in 0..360 by 45 {
        point = flight[tick].position + Vector { x: 8.9 }.rotated(F64(degrees).to_radians())
        if point.y >= 0.0 {
          expect stone_near(flights, F64(tick), point, 55.0) == StoneIndex(i)
        }
      }
    }
  }
}

test "a stone that's still above the scene can't be picked" {
  expect picked([passing(100.0, -18.0)], 100.0, 0.0) is none
}

test "the stones are numbered from left to right" {
  flights = [500.0, 90.0, 300.0, 800.0, 100.0, 700.0, 200.0, 900.0, 40.0].map(x => passing(x, 9.0))
  expect lineup(flights).map(i => Int(i)) == [8, 1, 4, 6, 2, 0, 5, 3, 7]
}
