// The stones. Nothing here is told which one is the cheat, so it can't be drawn any differently.
import browser
import ../physics { Flight, position_at, radius, storm_ticks }
import ../vector { Vector }
import ./shapes { Pen, at, fill_disc, glow, stroke_line, stroke_ring }

const trail_ticks = 20
const glint_ticks = 26
const least_glinting_knock = 60.0

pub fn paint(pen: Pen, flights: [Flight], clock: F64) {
  for flight in flights {
    trail(pen, flight, clock)
    glints(pen, flight, clock)
    stone(pen, position_at(flight, clock))
  }
}

pub fn stone(pen: Pen, center: Vector) {
  glow(pen, center, 2.8 * radius, "170 220 255", 0.55)
  fill_disc(pen, center, radius, "#bfe2fa")
  fill_disc(pen, center - at(0.1, 0.1) * radius, 0.82 * radius, "#f0f9ff")
  fill_disc(pen, center - at(0.3, 0.32) * radius, 0.3 * radius, "#ffffff")
}

// Strokes of several lengths lie on top of each other, so the trail tapers and fades.
fn trail(pen: Pen, flight: Flight, clock: F64) {
  points = List.filled_by(trail_ticks + 1, age => position_at(flight, clock - F64(age)))
  for layer in 1..=5 {
    length = trail_ticks * layer / 5
    stroke_line(
      pen,
      points[..length + 1],
      "rgb(170 220 255 / 0.09)",
      radius * (1.9 - 0.32 * F64(layer)),
    )
  }
}

// A ring spreads from each recent knock. It's centered on the stone and not on the ice, so an early
// turn has just the same one.
fn glints(pen: Pen, flight: Flight, clock: F64) {
  now = clock.to_int_clamped(0, storm_ticks)
  for tick in max(0, now - glint_ticks + 1)..=now {
    knock = flight[tick].knock else continue
    if knock.speed < least_glinting_knock { continue }
    age = (clock - F64(tick)) / F64(glint_ticks)
    strength = min(knock.speed / 500.0, 1.0) * 0.6 * (1.0 - age)
    stroke_ring(
      pen,
      flight[tick].position,
      radius * (1.0 + 1.3 * age),
      "rgb(215 240 255 / {strength})",
      1.5,
    )
  }
}
