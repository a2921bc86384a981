import ./citadel { Building }
import ./storm { staged }
import ./vector { Vector }
import ./violation { Start, Trick }

// The staged stone meets the ice at 521 a second, and leaves it at 286.6. So each tenth that's
// added to that speed opens a gap of 11.2 in the 47 ticks that it's judged by.
const landing = 220

fn judge(trick: Trick, start: Start, level: Level, x: F64 = 300.0, neighbor: F64 = 100.0) -> Round {
  Round.judged(staged(x, neighbor), 0, Violation { trick, start }, level)
}

test "a violation has to be as large as its level asks, and not much larger" {
  expect judge(:boost(1.42), landing, 4).gap().is_near(47.1, 0.2)
  expect judge(:boost(1.42), landing, 3) fails Rejection.too_close
  expect judge(:boost(1.42), landing, 5) fails Rejection.too_far
  expect judge(:boost(1.39), landing, 4) fails Rejection.too_close
}

test "a trick that changes nothing is rejected at every level" {
  trick = each(Trick.boost(1.0), Trick.twist(0.0), Trick.lift(0.0))
  for level in 1..=10 { expect judge(trick, 150, level) fails Rejection.too_close }
}

test "a trick that isn't a number is rejected" {
  expect judge(:boost(F64.nan()), landing, 4) fails Rejection.out_of_view
}

test "a violation at the edge of the scene is rejected" {
  expect judge(:boost(1.42), landing, 4, x: 41.0) succeeds
  expect judge(:boost(1.42), landing, 4, x: 39.0) fails Rejection.out_of_view
}

test "a violation beside another stone is rejected" {
  expect judge(:boost(1.42), landing, 4, neighbor: 346.0) succeeds
  expect judge(:boost(1.42), landing, 4, neighbor: 342.0) fails Rejection.crowded
}

test "a false path that later runs into another stone is rejected" {
  expect judge(:twist(0.13), landing, 9) succeeds
  expect judge(:twist(0.13), landing, 9, neighbor: 352.0) fails Rejection.crowded
}

test "a violation that isn't what its name says is rejected" {
  // A bounce that's too low, a twist in the open air, and a fall that's too fast.
  expect judge(:boost(0.87), landing, 9) fails Rejection.muddled
  expect judge(:twist(0.14), 160, 9) fails Rejection.muddled
  expect judge(:lift(-190.0), 150, 9) fails Rejection.muddled

  // This lift would stop the fall altogether.
  expect judge(:lift(1300.0), 135, 1) fails Rejection.muddled
  expect judge(:lift(190.0), 150, 9) succeeds
}

test "an early turn needs ice ahead of it" {
  expect judge(:turn(Vector { y: -1.0 }), landing - 8, 4) succeeds
  expect judge(:turn(Vector { y: -1.0 }), 135, 1) fails Rejection.muddled
}

test "an early turn has to be off the ice that's ahead, and not off some other slope" {
  expect judge(:turn(Vector { y: -1.0 }.rotated(0.005)), landing - 8, 4) succeeds
  expect judge(:turn(Vector { y: -1.0 }.rotated(0.02)), landing - 8, 4) fails Rejection.muddled
}

// The staged stone turns early with this much air between its rim and a wall on its right.
fn turn_beside_wall(air: F64, start: Start, level: Level) -> Round {
  tower = Building { left: 309.0 + air, right: 400.0, eaves: 200.0, roof: :slope_left, rise: 1.0 }
  turn = Violation { trick: :turn(Vector { y: -1.0 }), start }
  Round.judged(staged(300.0, 100.0, towers: [tower]), 0, turn, level)
}

test "an early turn needs air on every side, and more of it at an easier level" {
  expect turn_beside_wall(18.1, landing - 8, 4) succeeds
  expect turn_beside_wall(17.9, landing - 8, 4) fails Rejection.near_ice
  expect turn_beside_wall(8.9, landing - 4, 7) succeeds
  expect turn_beside_wall(8.7, landing - 4, 7) fails Rejection.near_ice
}
