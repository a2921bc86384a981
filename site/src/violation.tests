import ./citadel { Building }
import ./physics { fly }

// A wide, flat top at y = 400. A stone that's let go at y = 131 lands on it after one second.
const terrace =
  Citadel([Building { left: 0.0, right: 900.0, eaves: 400.001, roof: :slope_left, rise: 0.001 }])

const honest = fly(terrace, Stone {
  position: Vector { x: 300.0, y: 130.0 },
  velocity: Vector { x: 90.0 },
  ticks_in_cloud: 100,
})

// The tick from which that stone steps onto the ice.
const landing = 220

expect honest[landing].is_flying() and honest[landing + 1].knock is not none

fn cheating(trick: Trick, start: Start) -> Flight {
  falsify(terrace, honest, Violation { trick, start })
}

fn highest_after(flight: Flight, tick: Int) -> F64 {
  391.0 - (flight[tick..].map(stone => stone.position.y).min() else panic("no ticks"))
}

test "half as much speed again makes a rebound 2.25 times as high" {
  flight = cheating(:boost(1.5), landing)
  expect (highest_after(flight, landing + 1) / highest_after(honest, landing + 1)).is_near(
    2.25,
    0.01,
  )
}

test "a twist turns the rebound, and keeps its speed" {
  (turned, plain) = (cheating(:twist(0.5), landing)[landing + 1], honest[landing + 1])
  expect turned.position == plain.position
  expect turned.velocity.length().is_near(plain.velocity.length(), 1e-9)
  expect (turned.velocity.dot(plain.velocity) / plain.velocity.dot(plain.velocity)).is_near(
    0.5.cos(),
    1e-9,
  )
}

test "an early turn goes back up without reaching the ice" {
  flight = cheating(:turn(Vector { y: -1.0 }), landing - 10)
  expect flight[landing - 10].velocity.y > 0.0 and flight[landing - 9].velocity.y < 0.0
  expect flight[..landing + 40].all(stone => stone.position.y < 391.0 - 35.0)
}

test "a lift that cancels gravity holds the speed for 0.3 seconds, and then lets go" {
  flight = cheating(:lift(520.0), 160)
  expect flight[196].velocity == flight[160].velocity
  expect flight[197].velocity.y > flight[196].velocity.y
  expect (honest[196].position.y - flight[196].position.y).is_near(520.0 * 0.09 / 2.0, 1e-6)
}
