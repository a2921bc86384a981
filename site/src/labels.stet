// Finds places for a replay's labels. They're laid out for the replay's end, and before that each
// keeps the same distance from its subject, so that none jumps about.
import math { tau }
import ./physics { position_at, radius }
import ./replay { Framing }
import ./scene { Review }
import ./sheet { Label, Sheet, Topic }
import ./vector { Vector }

// A label is tried in each direction from its subject, this many pixels away.
const directions = 16
const distances = [7.0, 16.0, 28.0, 44.0, 64.0, 90.0, 130.0]

const gap_between = 3

// A disc that labels should keep off. One would go `cost` pixels out of its way to do so.
data Obstacle { center: Vector, reach: F64, cost: F64 }

// The labels at this moment. `resting` is where the camera is going, or already is.
pub fn at(review: Review, clock: F64, framing: Framing, resting: Framing) -> Sheet {
  end = F64(replay.last_tick(review.round))
  avoided = obstacles(review, resting)
  var at_end = blank(resting), now = blank(framing)
  for topic in Topic.all {
    present = subject_of(topic, review, clock, framing)
    last = (subject_of(topic, review, end, resting) else present) else continue
    best = candidates(at_end, topic, last, radius / resting.pixel())
        .filter(label => at_end.has_room_for(label, gap_between))
        .min_by(label => cost(label, liking(topic, review), avoided).ordered_bits())
      else continue
    at_end.add(best)
    if present is some(subject) {
      now.add(now.label_at(topic, best.middle() + subject - last, subject))
    }
  }

  now
}

fn blank(framing: Framing) -> Sheet { Sheet(framing.pixels_wide, framing.pixels_wide * 3 / 4) }

// Where on the screen the thing is that a label is about, if it's showing.
fn subject_of(topic: Topic, review: Review, clock: F64, framing: Framing) -> Vector? {
  round = review.round
  start = round.violation.start
  point = match topic {
    :cheat => position_at(round.false_flight(), clock)
    :honest if clock > F64(start + 12) => position_at(round.honest, clock)
    :began if clock > F64(start) => round.false_flight()[start + 1].position
    :contact if round.violation.kind() == :early_turn => try replay.contact(round, clock)
    :pick if not review.is_catch() => position_at(round.flights[(try review.answer).pick], clock)
    else => return none
  }

  if topic == :pick and not framing.camera.sees(point) { return none }
  framing.on_screen(point)
}

fn candidates(stage: Sheet, topic: Topic, subject: Vector, rim: F64) -> List<Label> {
  half = Vector { x: F64(topic.width()), y: F64(topic.height()) } / 2.0
  distances.flat_map(distance => {
    List.filled_by(directions, i => {
      way = Vector { x: 1.0 }.rotated(tau * F64(i) / F64(directions))

      // The label's nearest corner or side goes at the distance.
      beyond = Vector {
        x: half.x * (2.0 * way.x).clamp(-1.0, 1.0),
        y: half.y * (2.0 * way.y).clamp(-1.0, 1.0),
      }

      stage.label_at(topic, subject + way * (rim + distance) + beyond, subject)
    })
  })
}

// The side that a label would like to be on. The two paths' labels go on opposite sides.
fn liking(topic: Topic, review: Review) -> Vector {
  tick = replay.last_tick(review.round)
  offset = review.round.false_flight()[tick].position - review.round.honest[tick].position
  side = 1.0.copysign(offset.x)
  match topic {
    :cheat | :began | :contact => Vector { x: side }
    :honest => Vector { x: -side }
    :pick => Vector { y: -1.0 }
  }
}

fn cost(label: Label, liked: Vector, avoided: [Obstacle]) -> F64 {
  reach = label.nearest_to(label.subject) - label.subject
  covered = avoided.sum(it => {
    if label.nearest_to(it.center).distance_to(it.center) < it.reach { it.cost } else { 0.0 }
  })

  reach.length() + 6.0 * (1.0 - reach.dot(liked) / max(reach.length(), 1.0)) + covered
}

fn obstacles(review: Review, framing: Framing) -> List<Obstacle> {
  round = review.round
  (start, end) = (round.violation.start, replay.last_tick(round))
  run_up = round.honest[replay.first_tick(round)..start]
  paths = round.honest[start..=end] + round.false_flight()[start..=end]
  subjects = Topic.all.filter_map(topic => subject_of(topic, review, F64(end), framing))
  run_up.map(it => Obstacle { center: framing.on_screen(it.position), reach: 3.0, cost: 2.0 })
    + paths.map(it => Obstacle { center: framing.on_screen(it.position), reach: 8.0, cost: 60.0 })
    + subjects.map(center => {
      Obstacle { center, reach: radius / framing.pixel() + 4.0, cost: 500.0 }
    })
}
