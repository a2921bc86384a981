// Finds places for a replay's labels. They're laid out for the replay's end, and before that each
// keeps the same distance from its subject, so that none jumps about.
import math { tau }
import ./physics { position_at, radius }
import ./replay { Framing }
import ./scene { Review }
import ./sheet { Disc, Label, Sheet, Topic }
import ./vector { Vector }

// A label is tried in each direction from its subject, this many pixels away.
const directions = 24
const distances = [5.0, 15.0, 28.0, 44.0, 64.0, 90.0, 130.0, 190.0]

const gap_between = 3

// A disc that labels should keep off. One would go `cost` pixels out of its way to do so.
data Keepout { disc: Disc, cost: F64 }

// The labels when the replay has ended.
pub fn lay_out(review: Review, framing: Framing) -> Sheet {
  end = F64(replay.last_tick(review.round))
  avoided = keepouts(review, framing)
  var page = blank(framing)
  if framing.parting.is_moved() {
    places = places_for_note(page, if framing.parting.drift == 0.0 { :moved } else { :spread })
    if places.min_by(it => cost_of_covering(it, avoided).ordered_bits()) is some(best) {
      page.add(best)
    }
  }

  for topic in Topic.all {
    subject = subject_of(topic, review, end, framing) else continue
    places = places_around(page, topic, subject).filter(it => page.has_room_for(it, gap_between))
    liked = liking(topic, review, framing)
    if places.min_by(it => cost(it, subject, liked, avoided).ordered_bits()) is some(best) {
      page.add(best)
    }
  }

  page
}

// The labels at any moment, given where they'll be at the end.
pub fn at(review: Review, clock: F64, framing: Framing, at_end: Sheet) -> Sheet {
  var page = blank(framing)
  for label in at_end.labels {
    if label.subject is some(last) {
      now = subject_of(label.topic, review, clock, framing) else continue
      page.add(page.label_at(label.topic, label.middle() + now.center - last.center, now))
    } else if clock > F64(review.round.violation.start) {
      page.add(label)
    }
  }

  // The stone that was picked may be out of sight by the end.
  if subject_of(:pick, review, clock, framing) is some(picked)
      and not at_end.labels.any(label => label.topic == :pick) {
    page.add(page.label_at(:pick, picked.center - Vector { y: picked.radius + 16.0 }, picked))
  }

  page
}

fn blank(framing: Framing) -> Sheet { Sheet(framing.pixels_wide, framing.pixels_wide * 3 / 4) }

// Where on the screen the thing is that a label is about, if it's showing.
fn subject_of(topic: Topic, review: Review, clock: F64, framing: Framing) -> Disc? {
  round = review.round
  start = round.violation.start
  point = match topic {
    :cheat => position_at(round.false_flight(), clock)
    :honest if clock > F64(start + 12) => framing.on_honest_path(round, clock)
    :began if clock > F64(start) => round.false_flight()[start + 1].position
    :contact if round.violation.kind() == :early_turn =>
      round.honest[try replay.contact(round, clock)].position
    :pick if not review.is_catch() => position_at(round.flights[(try review.answer).pick], clock)
    else => return none
  }

  if topic == :pick and not framing.camera.sees(point) { return none }
  if topic == :honest and framing.parting.is_moved() { return mark_at(point, framing) }
  stone_at(point, framing)
}

fn stone_at(point: Vector, framing: Framing) -> Disc {
  Disc { center: framing.on_screen(point), radius: radius / framing.pixel() + 2.0 }
}

fn mark_at(point: Vector, framing: Framing) -> Disc {
  Disc { center: framing.on_screen(point), radius: 7.0 }
}

// A note goes in a corner, or failing that a little way along a side.
fn places_for_note(page: Sheet, topic: Topic) -> List<Label> {
  [0.0, 1.0, 0.2, 0.8].flat_map(down => {
    [0.0, 1.0].map(across => {
      page.label_at(topic, Vector { x: across * F64(page.width), y: down * F64(page.height) }, none)
    })
  })
}

fn places_around(page: Sheet, topic: Topic, subject: Disc) -> List<Label> {
  half = Vector { x: F64(topic.width()), y: F64(topic.height()) } / 2.0
  distances.flat_map(distance => {
    List.filled_by(directions, i => {
      way = Vector { x: 1.0 }.rotated(tau * F64(i) / F64(directions))

      // The label's nearest corner or side goes at the distance.
      beyond = Vector {
        x: half.x * (2.0 * way.x).clamp(-1.0, 1.0),
        y: half.y * (2.0 * way.y).clamp(-1.0, 1.0),
      }

      page.label_at(topic, subject.center + way * (subject.radius + distance) + beyond, subject)
    })
  })
}

// The side that a label would like to be on. The two paths' labels go on opposite sides.
fn liking(topic: Topic, review: Review, framing: Framing) -> Vector {
  end = F64(replay.last_tick(review.round))
  offset = position_at(review.round.false_flight(), end) - framing.on_honest_path(review.round, end)
  side = 1.0.copysign(offset.x)
  match topic {
    :cheat | :began | :contact => Vector { x: side }
    :honest => Vector { x: -side }
    else => Vector { y: -1.0 }
  }
}

// A label is best near its subject, on the side that it likes, with nothing under it or in between.
fn cost(label: Label, subject: Disc, liked: Vector, avoided: [Keepout]) -> F64 {
  end = label.nearest_to(subject.center)
  reach = end - subject.center
  dislike = 6.0 * (1.0 - reach.dot(liked) / max(reach.length(), 1.0))
  crossed = avoided.count(it => {
    it.disc.center.distance_to(subject.center) > subject.radius
      and it.disc.center.distance_to_segment(subject.center, end) < 4.0
  })

  reach.length() + dislike + 15.0 * F64(crossed) + cost_of_covering(label, avoided)
}

fn cost_of_covering(label: Label, avoided: [Keepout]) -> F64 {
  avoided.sum(it => if label.covers(it.disc) { it.cost } else { 0.0 })
}

fn keepouts(review: Review, framing: Framing) -> List<Keepout> {
  round = review.round
  (start, end) = (round.violation.start, replay.last_tick(round))
  run_up = round.honest[replay.first_tick(round)..start].map(stone => stone.position)
  paths = framing.parting.honest_path(round)
    + round.false_flight()[start..=end].map(stone => stone.position)
  subjects = Topic.all.filter_map(topic => subject_of(topic, review, F64(end), framing))
    + [stone_at(round.honest[end].position, framing)]
  run_up.map(point => Keepout { disc: mark_at(point, framing), cost: 2.0 })
    + paths.map(point => Keepout { disc: mark_at(point, framing), cost: 60.0 })
    + subjects.map(disc => Keepout { disc, cost: 2000.0 })
}
