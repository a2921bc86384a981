// The figures here are README.md's, so none of them is taken from the referee's constants.
import ./physics { Knock, storm_ticks }
import ./storm { staged }
import ./violation { Start, Trick, falsify }

const cheat = Violation { trick: :boost(1.5), start: 300 }

fn resting_at(x: F64, y: F64) -> Flight {
  List.filled(storm_ticks + 1, Stone { position: Vector { x, y }, velocity: Vector {} })
}

// A stone that rests in the middle of the scene, but for one tick.
fn darting_to(x: F64, y: F64, tick: Int) -> Flight {
  var flight = resting_at(480.0, 300.0)
  flight[tick].position = Vector { x, y }
  flight
}

test "the frame is 40 in from the top and from each side, and ends at the snow" {
  for (x, y) in [(40.0, 300.0), (920.0, 300.0), (480.0, 40.0), (480.0, 671.9)] {
    expect is_in_frame(Vector { x, y })
  }

  for (x, y) in [(39.9, 300.0), (920.1, 300.0), (480.0, 39.9), (480.0, 672.0)] {
    expect not is_in_frame(Vector { x, y })
  }
}

test "a cheat has to be in frame from 0.2 seconds before its start until 0.4 after" {
  for tick in 270..355 {
    expect stays_in_frame(darting_to(480.0, 0.0, tick), cheat) == not (276 <= tick <= 348)
  }
}

test "another stone has to keep two and a half stone widths away for that same time" {
  flight = resting_at(100.0, 100.0)
  for tick in 270..355 {
    expect stays_clear_of(darting_to(127.0, 136.0, tick), flight, cheat)
    expect stays_clear_of(darting_to(127.0, 135.9, tick), flight, cheat) == not (276 <= tick <= 348)
  }
}

test "a gap counts only if it opens within 0.4 seconds of the start" {
  honest = resting_at(480.0, 300.0)
  expect widest_tick(honest, darting_to(500.0, 300.0, 348), cheat) == 348
  expect widest_tick(honest, darting_to(500.0, 300.0, 349), cheat) == 300
}

test "no violation can start in the first or the last of the storm's 6.5 seconds" {
  expect Start.of(119) is none and Start.of(120) is not none
  expect Start.of(660) is not none and Start.of(661) is none
}

// Whether the staged stone's violation is plain, once `change` has been made to its honest flight
// and its false one. It steps onto the ice from tick 220.
fn is_plain_after(trick: Trick, start: Start, change: fn(edit Flight, edit Flight)) -> Bool {
  (hail, cheating) = (staged(300.0, 100.0), Violation { trick, start })
  var honest: Flight = copy hail.flights[0]
  var flight: Flight = falsify(hail.citadel, hail.flights[0], cheating)
  change(edit honest, edit flight)
  is_plain(honest, flight, cheating)
}

const up = Vector { y: -1.0 }

const each_kind: List<(Trick, Start)> = [
  (:boost(1.4), 220),
  (:twist(0.2), 220),
  (:turn(up), 212),
  (:lift(190.0), 150),
]

test "another bounce on either path muddles a violation, if it's in the time that's judged" {
  (trick, start) = each(each_kind)
  knock = Knock { normal: up, speed: 300.0 }
  for ticks in [-25, -24, 0, 2, 48, 49] {
    is_outside = ticks == -25 or ticks == 49
    expect is_plain_after(trick, start, (_, edit fake) => fake[start + ticks].knock = knock)
      == is_outside
    if ticks > 0 {
      expect is_plain_after(trick, start, (edit real, _) => real[start + ticks].knock = knock)
        == is_outside
    }
  }
}

test "a bounce that's soft, or on a corner, is too hard to judge" {
  (trick, start) = each(each_kind[..3])
  for (speed, is_on_corner, is_fair) in [
    (140.0, false, true), (139.0, false, false), (500.0, true, false),
  ] {
    knock = Knock { normal: up, speed, is_on_corner }
    expect is_plain_after(trick, start, (edit real, _) => real[221].knock = knock) == is_fair
  }
}

test "a rebound can be too high only if it should rise at 30 degrees or more" {
  (degrees, is_fair) = each((31.0, true), (29.0, false))
  velocity = Vector { x: 200.0 }.rotated(-degrees.to_radians())
  expect is_fair
    == is_plain_after(:boost(1.4), 220, (edit real, _) => real[221].velocity = velocity)
}
