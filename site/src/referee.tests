// The figures here are README.md's, so none of them is taken from the referee's constants.
import ./physics { storm_ticks }
import ./violation { Start }

const cheat = Violation { trick: :boost(1.5), start: 300 }

fn resting_at(x: F64, y: F64) -> Flight {
  List.filled(storm_ticks + 1, Stone { position: Vector { x, y }, velocity: Vector {} })
}

// A stone that rests in the middle of the scene, but for one tick.
fn darting_to(x: F64, y: F64, tick: Int) -> Flight {
  var flight = resting_at(480.0, 300.0)
  flight[tick].position = Vector { x, y }
  flight
}

test "the frame is 40 in from the top and from each side, and ends at the snow" {
  for (x, y) in [(40.0, 300.0), (920.0, 300.0), (480.0, 40.0), (480.0, 671.9)] {
    expect is_in_frame(Vector { x, y })
  }

  for (x, y) in [(39.9, 300.0), (920.1, 300.0), (480.0, 39.9), (480.0, 672.0)] {
    expect not is_in_frame(Vector { x, y })
  }
}

test "a cheat has to be in frame from 0.2 seconds before its start until 0.4 after" {
  for tick in 270..355 {
    expect stays_in_frame(darting_to(480.0, 0.0, tick), cheat) == not (276 <= tick <= 348)
  }
}

test "another stone has to keep two and a half stone widths away for that same time" {
  flight = resting_at(100.0, 100.0)
  for tick in 270..355 {
    expect stays_clear_of(darting_to(127.0, 136.0, tick), flight, cheat)
    expect stays_clear_of(darting_to(127.0, 135.9, tick), flight, cheat) == not (276 <= tick <= 348)
  }
}

test "a gap counts only if it opens within 0.4 seconds of the start" {
  honest = resting_at(480.0, 300.0)
  expect widest_tick(honest, darting_to(500.0, 300.0, 348), cheat) == 348
  expect widest_tick(honest, darting_to(500.0, 300.0, 349), cheat) == 300
}

test "no violation can start in the first or the last of the storm's 6.5 seconds" {
  expect Start.of(119) is none and Start.of(120) is not none
  expect Start.of(660) is not none and Start.of(661) is none
}
