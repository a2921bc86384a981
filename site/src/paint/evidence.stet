// The replay, which has the honest path beside the false one.
import browser
import ../citadel { height, width }
import ../physics { Flight, position_at, radius }
import ../replay { Framing }
import ../round { Round }
import ../scene { Review }
import ../sheet { Label, Sheet, Topic }
import ../vector { Vector }
import ./hail
import ./shapes { Pen, fill_disc, glow, stroke_line, stroke_ring }

const honest_color = "#6ff0c4"
const false_color = "#ff8a7a"
const pick_color = "#ffd98a"

// The marks along a path are this far apart in time, so they bunch up where a stone is slow.
const ticks_between_marks = 6

pub fn paint(pen: Pen, review: Review, clock: F64, framing: Framing) {
  (round, pixel) = (review.round, framing.pixel())
  pen.fill_style = "rgb(6 22 84 / 0.26)"
  pen.fill_rect(0, 0, width, height)
  bystanders(pen, round, clock)

  start = round.violation.start
  (real, fake) = (position_at(round.honest, clock), position_at(round.false_flight(), clock))
  has_cheated = clock > F64(start)
  run_up = path(round.honest, replay.first_tick(round), min(clock, F64(start)))
  stroke_line(pen, run_up, "rgb(225 240 255 / 0.7)", 2.0 * pixel)
  if has_cheated { parted_paths(pen, round, clock, pixel) }
  if clock >= F64(round.widest_tick()) { ruler(pen, round, pixel) }

  if has_cheated {
    fill_disc(pen, real, radius, "rgb(111 240 196 / 0.25)")
    stroke_ring(pen, real, radius, honest_color, 2.0 * pixel)
    glow(pen, fake, 3.0 * radius, "255 138 122", 0.6)
  }

  hail.stone(pen, fake)
  stroke_ring(pen, fake, radius, false_color, 3.0 * pixel)
  if review.answer is some(answer) and not review.is_catch() {
    stroke_ring(pen, position_at(round.flights[answer.pick], clock), radius, pick_color, 2.0 * pixel)
  }
}

fn bystanders(pen: Pen, round: Round, clock: F64) {
  pen.global_alpha = 0.35
  for i, flight in round.flights {
    if i != round.culprit { hail.stone(pen, position_at(flight, clock)) }
  }

  pen.global_alpha = 1
}

fn path(flight: Flight, from: Int, clock: F64) -> List<Vector> {
  whole_ticks = flight[from..clock.to_int_clamped(from, flight.size - 1) + 1]
  whole_ticks.map(stone => stone.position) + [position_at(flight, clock)]
}

// The honest path is dashed and has hollow marks, so the two differ by more than their color.
fn parted_paths(pen: Pen, round: Round, clock: F64, pixel: F64) {
  start = round.violation.start
  stroke_line(pen, path(round.false_flight(), start, clock), false_color, 3.0 * pixel)
  pen.set_line_dash([5.0 * pixel, 7.0 * pixel])
  stroke_line(pen, path(round.honest, start, clock), honest_color, 2.5 * pixel)
  pen.set_line_dash(List<F64>())

  for tick in start + ticks_between_marks..=clock.to_int_clamped() by ticks_between_marks {
    fill_disc(pen, round.honest[tick].position, 4.5 * pixel, "#0a1634")
    stroke_ring(pen, round.honest[tick].position, 4.5 * pixel, honest_color, 2.0 * pixel)
    fill_disc(pen, round.false_flight()[tick].position, 4.5 * pixel, false_color)
  }

  // An outline shows where the honest stone meets the ice, which an early turn never does.
  if replay.contact(round, clock) is some(point) {
    stroke_ring(pen, point, radius, honest_color, 1.5 * pixel)
  }

  // This is the stone's outline at the moment that it began to cheat.
  stroke_ring(pen, round.false_flight()[start + 1].position, radius, "#ffffff", 1.5 * pixel)
}

// A line across the gap that the verdict speaks of.
fn ruler(pen: Pen, round: Round, pixel: F64) {
  tick = round.widest_tick()
  pen.set_line_dash([0.5 * pixel, 5.0 * pixel])
  ends = [round.honest[tick].position, round.false_flight()[tick].position]
  stroke_line(pen, ends, "#ffffff", 2.0 * pixel)
  pen.set_line_dash(List<F64>())
}

table ink(topic: Topic) -> Str {
  :cheat              => false_color
  :honest or :contact => honest_color
  :began              => "#ffffff"
  :pick               => pick_color
}

pub fn paint_labels(pen: Pen, sheet: Sheet, framing: Framing) {
  pen.save()
  pen.translate(framing.camera.corner.x, framing.camera.corner.y)
  pen.scale(framing.pixel(), framing.pixel())
  for label in sheet.labels { leader(pen, label, radius / framing.pixel()) }
  for label in sheet.labels { write(pen, label) }
  pen.restore()
}

// A line from a label to the rim of what it's about.
fn leader(pen: Pen, label: Label, rim: F64) {
  length = label.nearest_to(label.subject).distance_to(label.subject)
  if length <= rim { return }
  end = label.nearest_to(label.subject)
  stroke_line(pen, [label.subject.toward(end, rim / length), end], ink(label.topic), 1.0)
}

fn write(pen: Pen, label: Label) {
  pen.begin_path()
  pen.round_rect(label.left, label.top, label.width, label.height, 7)
  pen.fill_style = "rgb(6 12 31 / 0.82)"
  pen.fill()
  pen.font = "600 {label.topic.font_size}px system-ui, sans-serif"
  pen.text_align = :center
  pen.text_baseline = :middle
  pen.fill_style = ink(label.topic)

  // A wide font is squeezed to fit.
  pen.fill_text(label.topic.text, label.middle().x, label.middle().y + 0.5, label.width - 8)
}
