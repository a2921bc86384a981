// Where a replay draws the honest path. If that would lie along the false one, it's moved sideways.
// A path's marks are the same size on any screen, so that depends on `pixel`, which is the size of
// one of the screen's pixels in the scene's units.
import ./camera { Camera }
import ./physics { Flight, radius }
import ./referee
import ./round { Round }
import ./vector { Vector }
import ./violation { evidence_ticks }

// In pixels. Two marks that are this far apart don't touch.
const mark_room = 11.0

// The two paths begin at one point, and have until halfway to part.
const ticks_to_part = evidence_ticks / 2

// A path that doubles back gets the least of these that opens it out.
const drifts = [0.0, 0.8, 1.6]

// A path that's moved keeps this far from the false one, which clears any stone that's on that.
fn wide_room(pixel: F64) -> F64 { radius + mark_room * pixel }

// The honest path is drawn `shift` to the right, and a further `drift` for each tick along it.
pub data Parting { shift: F64 = 0.0, drift: F64 = 0.0 }
pub Parting is vector

pub fn Parting.is_moved(self) -> Bool { @shift != 0.0 }

// Where to draw a point that the honest stone reaches this many ticks after the cheating began.
pub fn Parting.place(self, point: Vector, ticks: F64) -> Vector {
  claim identical(result.y, point.y)

  Vector { x: point.x + @shift + @drift * ticks, y: point.y }
}

pub fn Parting.honest_path(self, round: Round) -> List<Vector> {
  path = judged_path(round, round.honest)
  List.filled_by(path.size, ticks => @place(path[ticks], F64(ticks)))
}

pub fn Parting.is_in_sight(self, round: Round, camera: Camera, pixel: F64) -> Bool {
  @honest_path(round).all(point => camera.sees(point, margin: mark_room * pixel))
}

pub fn choose(round: Round, camera: Camera, pixel: F64) -> Parting {
  if parts_clearly(round, pixel) { return Parting {} }

  (left, right) = (least_parting(round, -1.0, pixel), least_parting(round, 1.0, pixel))
  if faults(left, round, camera, pixel) < faults(right, round, camera, pixel) {
    left
  } else {
    right
  }
}

// The paths keep off each other once they've had time to part, and neither stone ends on the
// other's path. An early turn whose honest path doubles back has both paths on one line, end to
// end.
fn parts_clearly(round: Round, pixel: F64) -> Bool {
  (real, fake) = (judged_path(round, round.honest), judged_path(round, round.false_flight()))
  room = mark_room * pixel
  [(real, fake), (fake, real)].all(((path, other)) => {
    stays_off(path[ticks_to_part..], other, room)
      and stays_off(path[evidence_ticks..], other, radius + room / 2.0)
  }) and not (round.violation.kind() == :early_turn and doubles_back(real, pixel))
}

// The least move to this side that clears the false path. A path that
// doubles back is spread out in time too, but not a wrong angle's, whose direction is the evidence.
fn least_parting(round: Round, side: F64, pixel: F64) -> Parting {
  opening = drifts.first_where(drift => {
    not doubles_back(Parting { drift: side * drift }.honest_path(round), pixel)
  })

  drift = if round.violation.kind() == :wrong_angle { 0.0 } else { side * (opening else 0.0) }
  fake = judged_path(round, round.false_flight())
  room = wide_room(pixel)
  var parting = Parting { shift: side * room, drift }
  while not stays_off(parting.honest_path(round), fake, room) { parting.shift += side * room / 4.0 }
  parting
}

// What's wrong with a parting, from the worst down to how far it moves the path.
fn faults(parting: Parting, round: Round, camera: Camera, pixel: F64) -> (Bool, Bool, Bool, Int) {
  path = parting.honest_path(round)
  start = round.violation.start

  // It's worth going a little further to keep off the stone's way in, and the other stones.
  clutter = round.honest[start - referee.lead_ticks..start]
    + round.flights.map(flight => flight[round.violation.judged_until()])
  is_tidy = stays_off(clutter.map(stone => stone.position), path, wide_room(pixel))
  distance = (parting.shift + parting.drift * F64(evidence_ticks)).abs()
  (
    not parting.is_in_sight(round, Camera {}, pixel),
    doubles_back(path, pixel),
    not parting.is_in_sight(round, camera, pixel),
    (if is_tidy { distance } else { 1.5 * distance }).to_int_clamped(),
  )
}

fn judged_path(round: Round, flight: Flight) -> List<Vector> {
  flight[round.violation.start..=round.violation.judged_until()].map(stone => stone.position)
}

// Whether the path touches a part of itself that it has left well behind.
fn doubles_back(path: [Vector], pixel: F64) -> Bool {
  room = mark_room * pixel
  var behind = 0, length_between = 0.0
  for i in 1..path.size {
    length_between += path[i - 1].distance_to(path[i])
    while length_between > 4.0 * room {
      length_between -= path[behind].distance_to(path[behind + 1])
      behind += 1
    }

    if not stays_off([path[i]], path[..behind], room) { return true }
  }

  false
}

fn stays_off(points: [Vector], path: [Vector], room: F64) -> Bool {
  for i in 1..path.size {
    if points.any(point => point.distance_to_segment(path[i - 1], path[i]) < room) { return false }
  }

  true
}
