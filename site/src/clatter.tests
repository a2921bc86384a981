import ./round { Round }
import ./storm { staged }
import ./vector { Vector }
import ./violation { Violation }

test "each knock is heard once, however the frames fall" {
  // Two stones land in the step that ends at tick 221, on the left and the right.
  flights = staged(120.0, 720.0).flights
  expect between(flights, 0.0, 220.9).is_empty() and between(flights, 221.0, 260.0).is_empty()
  chimes = between(flights, 220.9, 221.0)
  expect chimes.map(chime => chime.pan.to_fixed(2)) == ["-0.60", "0.40"]
  expect chimes.all(chime => chime.pitch == 1046.5 and chime.loudness.is_near(0.87, 0.01))
}

test "a storm that starts again makes no noise for the time that it skips back" {
  expect between(staged(120.0, 720.0).flights, 779.0, 1.0).is_empty()
}

test "an early turn rings like any bounce, so silence doesn't give it away" {
  early = Violation { trick: :turn(Vector { y: -1.0 }), start: 212 }
  expect between(Round.judged(staged(300.0, 100.0), 0, early, 4).flights, 212.0, 213.0).size == 1
}
