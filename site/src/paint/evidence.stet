// The replay, which has the honest path beside the false one.
import browser
import ../citadel { height, width }
import ../physics { Flight, position_at, radius }
import ../replay { Framing }
import ../round { Round }
import ../scene { Review }
import ../sheet { Label, Sheet, Topic }
import ../vector { Vector }
import ./hail
import ./shapes { Pen, fill_disc, glow, stroke_line, stroke_ring }

const honest_color = "#6ff0c4"
const false_color = "#ff8a7a"
const pick_color = "#ffd98a"

// The marks along a path are this far apart in time, so they bunch up where a stone is slow.
const ticks_between_marks = 6

pub fn paint(pen: Pen, review: Review, clock: F64, framing: Framing) {
  (round, pixel) = (review.round, framing.pixel())
  pen.fill_style = "rgb(6 22 84 / 0.26)"
  pen.fill_rect(0, 0, width, height)
  bystanders(pen, round, clock)
  if review.answer is some(answer) and not review.is_catch() {
    stroke_ring(
      pen,
      position_at(round.flights[answer.pick], clock),
      radius,
      pick_color,
      2.0 * pixel,
    )
  }

  start = round.violation.start
  fake = position_at(round.false_flight(), clock)
  run_up = path(round.honest, replay.first_tick(round), min(clock, F64(start)))
  stroke_line(pen, run_up, "rgb(225 240 255 / 0.7)", 2.0 * pixel)

  if clock > F64(start) {
    glow(pen, fake, 3.0 * radius, "255 138 122", 0.6)
    if framing.parting.is_moved() { level_lines(pen, round, clock, framing) }
    lines(pen, round, clock, framing)
    if clock >= F64(round.widest_tick()) { ruler(pen, round, pixel) }

    // The marks go on top, unless the rings are so small that a mark would hide one.
    are_rings_small = radius < 6.0 * pixel
    if not are_rings_small { rings(pen, round, clock, pixel) }
    marks(pen, round, clock, framing)
    if are_rings_small { rings(pen, round, clock, pixel) }
  }

  hail.stone(pen, fake)
  stroke_ring(pen, fake, radius, false_color, 3.0 * pixel)
}

fn bystanders(pen: Pen, round: Round, clock: F64) {
  pen.global_alpha = 0.35
  for i, flight in round.flights {
    if i != round.culprit { hail.stone(pen, position_at(flight, clock)) }
  }

  pen.global_alpha = 1
}

fn path(flight: Flight, from: Int, clock: F64) -> List<Vector> {
  whole_ticks = flight[from..clock.to_int_clamped(from, flight.size - 1) + 1]
  whole_ticks.map(stone => stone.position) + [position_at(flight, clock)]
}

// These join a path that has been moved to the true places of the rings and the honest stone.
fn level_lines(pen: Pen, round: Round, clock: F64, framing: Framing) {
  var moments: List<F64> = [F64(round.violation.start + 1), clock]
  if replay.contact(round, clock) is some(tick) { moments.push(F64(tick)) }
  for moment in moments {
    ends = [position_at(round.honest, moment), framing.on_honest_path(round, moment)]
    stroke_line(pen, ends, "rgb(111 240 196 / 0.55)", framing.pixel())
  }
}

// The honest path is dashed and has hollow marks, so the two differ by more than their color.
fn lines(pen: Pen, round: Round, clock: F64, framing: Framing) {
  (start, pixel) = (round.violation.start, framing.pixel())
  stroke_line(pen, path(round.false_flight(), start, clock), false_color, 3.0 * pixel)
  so_far = framing.parting.honest_path(round)[..=clock.to_int_clamped(start) - start]
    + [framing.on_honest_path(round, clock)]
  pen.set_line_dash([5.0 * pixel, 7.0 * pixel])
  stroke_line(pen, so_far, honest_color, 2.5 * pixel)
  pen.set_line_dash(List<F64>())
}

fn marks(pen: Pen, round: Round, clock: F64, framing: Framing) {
  (start, pixel) = (round.violation.start, framing.pixel())
  for tick in start + ticks_between_marks..=clock.to_int_clamped() by ticks_between_marks {
    real = framing.on_honest_path(round, F64(tick))
    fill_disc(pen, real, 4.5 * pixel, "#0a1634")
    stroke_ring(pen, real, 4.5 * pixel, honest_color, 2.0 * pixel)
    fill_disc(pen, round.false_flight()[tick].position, 4.5 * pixel, false_color)
  }
}

fn rings(pen: Pen, round: Round, clock: F64, pixel: F64) {
  // An outline shows where the honest stone meets the ice, which an early turn never does.
  if replay.contact(round, clock) is some(tick) {
    stroke_ring(pen, round.honest[tick].position, radius, honest_color, 1.5 * pixel)
  }

  // This is the stone's outline at the moment that it began to cheat.
  began = round.false_flight()[round.violation.start + 1].position
  stroke_ring(pen, began, radius, "#ffffff", 1.5 * pixel)

  // The honest stone is a ghost.
  real = position_at(round.honest, clock)
  fill_disc(pen, real, radius, "rgb(111 240 196 / 0.25)")
  stroke_ring(pen, real, radius, honest_color, 2.0 * pixel)
}

// A line across the gap that the verdict speaks of.
fn ruler(pen: Pen, round: Round, pixel: F64) {
  tick = round.widest_tick()
  pen.set_line_dash([0.5 * pixel, 5.0 * pixel])
  ends = [round.honest[tick].position, round.false_flight()[tick].position]
  stroke_line(pen, ends, "#ffffff", 2.0 * pixel)
  pen.set_line_dash(List<F64>())
}

table ink(topic: Topic) -> Str {
  :cheat              => false_color
  :honest or :contact => honest_color
  :began              => "#ffffff"
  :moved or :spread   => "#c9d8f2"
  :pick               => pick_color
}

pub fn paint_labels(pen: Pen, sheet: Sheet, framing: Framing) {
  pen.save()
  pen.translate(framing.camera.corner.x, framing.camera.corner.y)
  pen.scale(framing.pixel(), framing.pixel())
  for label in sheet.labels { leader(pen, label) }
  for label in sheet.labels { write(pen, label) }
  pen.restore()
}

// A line from a label to the rim of what it's about.
fn leader(pen: Pen, label: Label) {
  subject = label.subject else return
  if label.covers(subject) { return }
  end = label.nearest_to(subject.center)
  rim = subject.center.toward(end, subject.radius / subject.center.distance_to(end))
  stroke_line(pen, [rim, end], ink(label.topic), 1.0)
}

fn write(pen: Pen, label: Label) {
  pen.begin_path()
  pen.round_rect(label.left, label.top, label.width, label.height, 7)
  pen.fill_style = "rgb(6 12 31 / 0.82)"
  pen.fill()
  pen.font = "600 {label.topic.font_size}px system-ui, sans-serif"
  pen.text_align = :center
  pen.text_baseline = :middle
  pen.fill_style = ink(label.topic)

  // A wide font is squeezed to fit.
  for i, line in label.topic.text.lines() {
    y = F64(label.top) + 3.5 + F64(label.topic.line_height()) * (F64(i) + 0.5)
    pen.fill_text(line, label.middle().x, y, label.width - 8)
  }
}
