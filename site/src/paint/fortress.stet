// The citadel. Every ornament stays inside the outline, so nothing is drawn that hail could pass
// through.
import browser
import math { pi }
import random { Rng }
import ../citadel { Building, Citadel, height, snow_line, width }
import ../dice { roll }
import ../vector { Vector }
import ./shapes { Pen, at, fade_down, fill_shape, glow, stroke_line, trace }

const course_height = 19.0
const lowest_sill = 596.0
const lamplight = "255 196 110"

pub fn paint(pen: Pen, citadel: Citadel, edit rng: Rng) {
  for building in citadel.buildings { paint_building(pen, building, "#f2fbff", edit rng) }

  keep = citadel.buildings.min_by(building => building.peak()) else return
  for building in outworks(citadel, keep) { paint_building(pen, building, "#a5d2f2", edit rng) }
  gate(pen, keep)
  snow(pen, edit rng)
}

// A curtain wall and a gatehouse stand in front, lower than any roof that the hail can reach.
fn outworks(citadel: Citadel, keep: Building) -> List<Building> {
  (left, right) = (citadel.buildings[0].right, citadel.buildings[citadel.buildings.size - 1].left)
  middle = keep.middle()
  [
    Building { left, right, eaves: 622.0, roof: :battlement, rise: 10.0 },
    Building { left: middle - 50.0, right: middle + 50.0, eaves: 540.0, roof: :gable, rise: 36.0 },
    Building { left: middle - 90.0, right: middle - 50.0, eaves: 520.0, roof: :spire, rise: 62.0 },
    Building { left: middle + 50.0, right: middle + 90.0, eaves: 520.0, roof: :spire, rise: 62.0 },
  ]
}

fn paint_building(pen: Pen, building: Building, rim: Str, edit rng: Rng) {
  pen.save()
  trace(pen, building.outline())
  pen.clip()
  walls(pen, building, edit rng)
  windows(pen, building, edit rng)
  icicles(pen, building, edit rng)
  roof(pen, building)
  stroke_line(pen, building.roofline(), rim, 4.5)
  pen.restore()
}

fn walls(pen: Pen, building: Building, edit rng: Rng) {
  (left, top) = (building.left, building.peak())
  colors: [Str; 3] = if building.roof == :spire {
    ["#bfe9fb", "#6db2df", "#254f92"]
  } else {
    ["#8fcbee", "#4b8cc6", "#1d3f7c"]
  }

  pen.fill_style =
    fade_down(pen, building.eaves, max(snow_line - 50.0, building.eaves + 130.0), colors)
  pen.fill_rect(left, top, building.span(), height - top)
  blocks(pen, building, edit rng)

  // The light comes from the left.
  shade = pen.create_linear_gradient(left, 0, building.right, 0)
  shade.add_color_stop(0, "rgb(255 255 255 / 0.22)")
  shade.add_color_stop(0.3, "rgb(120 170 230 / 0)")
  shade.add_color_stop(1, "rgb(12 30 90 / 0.42)")
  pen.fill_style = shade
  pen.fill_rect(left, top, building.span(), height - top)
}

// Blocks of ice are laid like bricks, and some are clearer than others.
fn blocks(pen: Pen, building: Building, edit rng: Rng) {
  across = (building.span() / 32.0).to_int_clamped(2, 10)
  length = building.span() / F64(across)
  for course in 0..((snow_line - building.eaves) / course_height).to_int_clamped(0, 50) + 1 {
    for block in 0..=across {
      x = building.left + length * (F64(block) - F64(course % 2) / 2.0)
      y = building.eaves + course_height * F64(course)
      pen.fill_style = "rgb(235 250 255 / {0.04 + 0.2 * rng.float().powi(3)})"
      pen.fill_rect(x + 0.6, y + 0.6, length - 1.2, course_height - 1.2)
    }
  }
}

fn windows(pen: Pen, building: Building, edit rng: Rng) {
  across = (building.span() / 44.0).to_int_clamped(1, 4)
  for floor in 0..2 {
    sill = building.eaves + 57.0 + 76.0 * F64(floor)
    if sill > lowest_sill { return }
    for column in 0..across {
      x = building.left + building.span() * (F64(column) + 1.0) / (F64(across) + 1.0)
      window_at(pen, at(x, sill), rng.chance(0.5))
    }
  }
}

fn window_at(pen: Pen, sill: Vector, is_lit: Bool) {
  if is_lit { glow(pen, sill - at(0.0, 11.0), 32.0, lamplight, 0.5) }
  arch(pen, sill, 5.5, 25.0)
  pen.fill_style = if is_lit { "#ffdf9e" } else { "#1a3a72" }
  pen.fill()
  stroke_line(pen, [sill - at(7.5, -1.0), sill + at(7.5, 1.0)], "rgb(240 250 255 / 0.75)", 2.0)
}

// Begins the path of a pointed arch, whose base has its middle at `foot`.
fn arch(pen: Pen, foot: Vector, half: F64, tall: F64) {
  (spring, tip) = (foot.y - tall + 1.8 * half, foot.y - tall)
  trace(pen, [at(foot.x - half, foot.y), at(foot.x - half, spring)])
  pen.quadratic_curve_to(foot.x - half, tip + 0.6 * half, foot.x, tip)
  pen.quadratic_curve_to(foot.x + half, tip + 0.6 * half, foot.x + half, spring)
  pen.line_to(foot.x + half, foot.y)
}

fn icicles(pen: Pen, building: Building, edit rng: Rng) {
  top = building.eaves + (if building.roof == :battlement { 9.0 } else { 0.0 })
  pen.fill_style = "rgb(20 50 110 / 0.28)"
  pen.fill_rect(building.left, top, building.span(), 9)
  var fringe: List<Vector> = [at(building.left, top - 1.0)], x = building.left
  while x < building.right {
    thickness = roll(edit rng, 3.5, 7.0)
    fringe.push(at(x, top + 2.5))
    fringe.push(at(x + thickness / 2.0, top + 4.0 + 19.0 * rng.float().powi(2)))
    x += thickness
  }

  fringe.extend([at(x, top + 2.5), at(x, top - 1.0)])
  fill_shape(pen, fringe, "rgb(236 250 255 / 0.92)")
}

// A roof is cut like a crystal, in facets that fan out from its peak.
fn roof(pen: Pen, building: Building) {
  if building.roof == :battlement { return }

  corners = building.roofline()
  peak = corners.min_by(corner => corner.y) else return
  (left, right) = (building.left - 6.0, building.right + 6.0)
  facets = ["#a9c8ff", "#7f9ff0", "#5f7ad8", "#4a5cb8", "#39469a"]
  for i, color in facets {
    from = left + (right - left) * F64(i) / F64(facets.size)
    fill_shape(pen, [peak, at(from, building.eaves), at(right, building.eaves)], color)
  }
}

fn gate(pen: Pen, keep: Building) {
  foot = at(keep.middle(), snow_line + 6.0)
  arch(pen, foot, 33.0, 112.0)
  pen.fill_style = "#cdeeff"
  pen.fill()
  glow(pen, foot - at(0.0, 30.0), 130.0, lamplight, 0.45)
  arch(pen, foot, 26.0, 100.0)
  pen.fill_style = fade_down(pen, foot.y - 100.0, foot.y, ["#e0863a", "#ffe9b8"])
  pen.fill()

  // The portcullis is half raised.
  pen.save()
  pen.clip()
  pen.fill_style = "#23407c"
  for bar in -2..=2 {
    pen.fill_rect(foot.x + 10.0 * F64(bar) - 1.0, foot.y - 100.0, 2, 56)
  }

  for bar in 0..4 {
    pen.fill_rect(foot.x - 26.0, foot.y - 86.0 + 11.0 * F64(bar), 52, 2)
  }

  pen.restore()
}

// The snow's surface is a little below the snow line, so a stone that lands there is half buried.
fn snow(pen: Pen, edit rng: Rng) {
  top = snow_line + 3.0
  pen.fill_style = fade_down(pen, top, height, ["#a9cdee", "#5c86bf"])
  pen.fill_rect(0, top, width, height - top)
  for _ in 0..26 {
    pen.begin_path()
    (x, y) = (roll(edit rng, 0.0, width), roll(edit rng, top + 14.0, height))
    pen.ellipse(x, y, roll(edit rng, 40.0, 110.0), roll(edit rng, 3.0, 8.0), 0, pi, 2.0 * pi)
    pen.fill_style = "rgb(230 244 255 / 0.14)"
    pen.fill()
  }
}
