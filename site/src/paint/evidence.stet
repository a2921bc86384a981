// The replay, which has the honest path beside the false one.
import browser
import ../camera { Camera }
import ../citadel { height, width }
import ../physics { Flight, position_at, radius }
import ../replay
import ../round { Round }
import ../scene { Review }
import ../vector { Vector }
import ./hail
import ./shapes { Pen, at, fill_disc, glow, stroke_line, stroke_ring }

const honest_color = "#6ff0c4"
const false_color = "#ff8a7a"
const pick_color = "#ffd98a"

// The marks along a path are this far apart in time, so they bunch up where a stone is slow.
const ticks_between_marks = 6

// `pixel` is the size of one of the screen's pixels in the scene's units.
pub fn paint(pen: Pen, review: Review, clock: F64, camera: Camera, pixel: F64) {
  round = review.round
  pen.fill_style = "rgb(6 22 84 / 0.26)"
  pen.fill_rect(0, 0, width, height)
  bystanders(pen, round, clock)

  start = round.violation.start
  (real, fake) = (position_at(round.honest, clock), position_at(round.false_flight(), clock))
  has_cheated = clock > F64(start)
  run_up = path(round.honest, replay.first_tick(round), min(clock, F64(start)))
  stroke_line(pen, run_up, "rgb(225 240 255 / 0.7)", 2.0 * pixel)
  if has_cheated { parted_paths(pen, round, clock, pixel) }
  if clock >= F64(round.widest_tick()) { ruler(pen, round, pixel) }

  if has_cheated {
    fill_disc(pen, real, radius, "rgb(111 240 196 / 0.25)")
    stroke_ring(pen, real, radius, honest_color, 2.0 * pixel)
    glow(pen, fake, 3.0 * radius, "255 138 122", 0.6)
  }

  hail.stone(pen, fake)
  stroke_ring(pen, fake, radius, false_color, 3.0 * pixel)
  labels(pen, review, clock, camera, pixel)
}

fn bystanders(pen: Pen, round: Round, clock: F64) {
  pen.global_alpha = 0.35
  for i, flight in round.flights {
    if i != round.culprit { hail.stone(pen, position_at(flight, clock)) }
  }

  pen.global_alpha = 1
}

fn path(flight: Flight, from: Int, clock: F64) -> List<Vector> {
  whole_ticks = flight[from..clock.to_int_clamped(from, flight.size - 1) + 1]
  whole_ticks.map(stone => stone.position) + [position_at(flight, clock)]
}

// The honest path is dashed and has hollow marks, so the two differ by more than their color.
fn parted_paths(pen: Pen, round: Round, clock: F64, pixel: F64) {
  start = round.violation.start
  stroke_line(pen, path(round.false_flight(), start, clock), false_color, 3.0 * pixel)
  pen.set_line_dash([5.0 * pixel, 7.0 * pixel])
  stroke_line(pen, path(round.honest, start, clock), honest_color, 2.5 * pixel)
  pen.set_line_dash(List<F64>())

  for tick in start + ticks_between_marks..=clock.to_int_clamped() by ticks_between_marks {
    fill_disc(pen, round.honest[tick].position, 4.5 * pixel, "#0a1634")
    stroke_ring(pen, round.honest[tick].position, 4.5 * pixel, honest_color, 2.0 * pixel)
    fill_disc(pen, round.false_flight()[tick].position, 4.5 * pixel, false_color)
  }

  // An outline shows where the honest stone meets the ice, which an early turn never does.
  for stone in round.honest[start + 1..clock.to_int_clamped(start) + 1] {
    if stone.knock is not none {
      stroke_ring(pen, stone.position, radius, honest_color, 1.5 * pixel)
    }
  }

  // This is the stone's outline at the moment that it began to cheat.
  stroke_ring(pen, round.false_flight()[start + 1].position, radius, "#ffffff", 1.5 * pixel)
}

// A line across the gap that the verdict speaks of.
fn ruler(pen: Pen, round: Round, pixel: F64) {
  tick = round.widest_tick()
  pen.set_line_dash([0.5 * pixel, 5.0 * pixel])
  ends = [round.honest[tick].position, round.false_flight()[tick].position]
  stroke_line(pen, ends, "#ffffff", 2.0 * pixel)
  pen.set_line_dash(List<F64>())
}

fn labels(pen: Pen, review: Review, clock: F64, camera: Camera, pixel: F64) {
  round = review.round
  if review.answer is some(answer) and not review.is_catch() {
    picked = position_at(round.flights[answer.pick], clock)
    stroke_ring(pen, picked, radius, pick_color, 2.0 * pixel)
    if camera.sees(picked) {
      label(pen, "your pick", picked, at(0.0, -1.0), pick_color, camera, pixel)
    }
  }

  // The two labels go on opposite sides, where they cover neither each other nor a steep path.
  tick = replay.last_tick(round)
  offset = round.false_flight()[tick].position - round.honest[tick].position
  apart = at(0.95.copysign(offset.x), 0.3.copysign(offset.y))
  label(
    pen,
    "the cheat",
    position_at(round.false_flight(), clock),
    apart,
    false_color,
    camera,
    pixel,
  )
  if clock > F64(round.violation.start + 12) {
    label(pen, "honest path", position_at(round.honest, clock), -apart, honest_color, camera, pixel)
  }
}

// Writes the text beside a stone, on the side that `direction` points to.
fn label(
  pen: Pen,
  text: Str,
  stone: Vector,
  direction: Vector,
  color: Str,
  camera: Camera,
  pixel: F64,
) {
  half = at(3.9 * F64(text.size) + 9.0, 11.0) * pixel
  beyond = min(half.x / direction.x.abs(), half.y / direction.y.abs())
  center = camera.kept_inside(stone + direction * (radius + 10.0 * pixel + beyond), half)

  pen.save()
  pen.translate(center.x, center.y)
  pen.scale(pixel, pixel)
  pen.begin_path()
  pen.round_rect(-half.x / pixel, -11, 2.0 * half.x / pixel, 22, 11)
  pen.fill_style = "rgb(6 12 31 / 0.82)"
  pen.fill()
  pen.font = "600 13px system-ui, sans-serif"
  pen.text_align = :center
  pen.text_baseline = :middle
  pen.fill_style = color
  pen.fill_text(text, 0, 0.5)
  pen.restore()
}
