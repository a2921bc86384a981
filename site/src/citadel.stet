// The ice fortress. The outline that's painted is the very one that the hail bounces off.
import random { Rng }
import ./dice { roll }
import ./vector { Vector }

// The size of the scene, in the units that all of the rules use.
pub const width = 960.0
pub const height = 720.0
pub const snow_line = 672.0

// How far a spire or a gable juts out over its walls.
const overhang = 6.0
const merlon_height = 9.0
const merlon_width = 26.0
const lowest_eaves = 560.0

pub type Roof = spire | gable | slope_left | slope_right | battlement

// The walls end at the height `eaves`, and the roof's highest point is `rise` above that.
pub data Building { left: F64, right: F64, eaves: F64, roof: Roof, rise: F64 }

pub fn Building.middle(self) -> F64 { (@left + @right) / 2.0 }
pub fn Building.span(self) -> F64 { @right - @left }
pub fn Building.peak(self) -> F64 { @eaves - @rise }

// The corners of the roof, from left to right.
pub fn Building.roofline(self) -> List<Vector> {
  (left, right) = (Vector { x: @left, y: @eaves }, Vector { x: @right, y: @eaves })
  jut = Vector { x: overhang }
  match @roof {
    :spire | :gable => [left, left - jut, Vector { x: @middle(), y: @peak() }, right + jut, right]
    :slope_left => [left, Vector { x: @right, y: @peak() }, right]
    :slope_right => [left, Vector { x: @left, y: @peak() }, right]
    :battlement => @merlons()
  }
}

// A battlement is cut into an odd number of parts, so that it has a merlon at each end.
fn Building.merlons(self) -> List<Vector> {
  parts = 2 * (@span() / merlon_width / 2.0).to_int_clamped(1, 10) + 1
  var corners = List<Vector>()
  for part in 0..parts {
    y = if part % 2 == 0 { @peak() } else { @eaves }
    corners.push(Vector { x: @left + @span() * F64(part) / F64(parts), y })
    corners.push(Vector { x: @left + @span() * F64(part + 1) / F64(parts), y })
  }

  corners
}

// Up the left wall, over the roof and down the right wall.
pub fn Building.outline(self) -> List<Vector> {
  var corners: List<Vector> = [Vector { x: @left, y: height }]
  corners.append(@roofline())
  corners.push(Vector { x: @right, y: height })
  corners
}

data Edge { from: Vector, to: Vector }

// A point on the ice, and how far it is from the point that was asked about.
pub data Surface { point: Vector, distance: F64, is_corner: Bool }

fn Edge.nearest_to(self, point: Vector) -> Surface {
  along = @to - @from
  share = (point - @from).dot(along) / along.dot(along)
  nearest = @from.toward(@to, share.clamp(0.0, 1.0))
  Surface {
    point: nearest,
    distance: nearest.distance_to(point),
    is_corner: not (0.0 < share < 1.0),
  }
}

fn Edge.may_be_within(self, reach: F64, point: Vector) -> Bool {
  min(@from.x, @to.x) - reach <= point.x <= max(@from.x, @to.x) + reach
    and point.y >= min(@from.y, @to.y) - reach
}

// A building's edges, and a box round them that rules most buildings out at a glance.
data Shell { left: F64, right: F64, top: F64, edges: List<Edge> }

fn Building.shell(self) -> Shell {
  corners = @outline()
  Shell {
    left: @left - overhang,
    right: @right + overhang,
    top: @peak(),
    edges: List.filled_by(corners.size - 1, i => Edge { from: corners[i], to: corners[i + 1] }),
  }
}

fn Shell.may_be_within(self, reach: F64, point: Vector) -> Bool {
  @left - reach <= point.x <= @right + reach and point.y >= @top - reach
}

pub type Citadel { pub readonly buildings: List<Building>, shells: List<Shell> }

pub fn Citadel.new(take buildings: List<Building>) -> Citadel {
  shells = buildings.map(building => building.shell())
  Citadel { buildings, shells }
}

// The nearest ice, if there's any closer than `reach`.
pub fn Citadel.surface_near(self, point: Vector, reach: F64) -> Surface? {
  var nearest: Surface? = none
  for shell in @shells {
    if not shell.may_be_within(reach, point) { continue }
    for edge in shell.edges {
      if not edge.may_be_within(reach, point) { continue }
      surface = edge.nearest_to(point)
      if surface.distance < (nearest?.distance else reach) { nearest = surface }
    }
  }

  nearest
}

// A keep stands near the middle, and a wing steps down to the snow on each side of it.
pub fn generate(edit rng: Rng) -> Citadel {
  middle = width / 2.0 + roll(edit rng, -50.0, 50.0)
  half = roll(edit rng, 52.0, 68.0)
  keep = Building {
    left: middle - half,
    right: middle + half,
    eaves: roll(edit rng, 235.0, 275.0),
    roof: :spire,
    rise: roll(edit rng, 90.0, 115.0),
  }

  west = wing(edit rng, keep.left, keep.eaves, -1.0)
  east = wing(edit rng, keep.right, keep.eaves, 1.0)
  Citadel(west.reversed() + [keep] + east)
}

type Part = hall | tower | wall

// The parts of a wing, from the keep outward. Hail tumbles down it as if down a staircase, and a
// tower at the end throws some of it back.
const wing_plans: List<List<Part>> = [
  [:hall, :hall, :wall, :tower],
  [:tower, :hall, :wall, :tower],
  [:tower, :hall, :hall, :tower],
  [:hall, :wall, :hall, :tower],
  [:tower, :hall, :hall, :wall],
  [:hall, :tower, :wall, :tower],
]

const tower_span = 54.0

// The wing starts at x = `start`, and runs to the left if `outward` is -1, or the right if it's 1.
fn wing(edit rng: Rng, start: F64, keep_eaves: F64, outward: F64) -> List<Building> {
  plan = wing_plans[rng.below(wing_plans.size)]
  length = (if outward < 0.0 { start } else { width - start }) - roll(edit rng, 34.0, 60.0)
  towers = plan.count(part => part == :tower)
  hall_span = (length - tower_span * F64(towers)) / F64(plan.size - towers)
  drop = (lowest_eaves - keep_eaves) / F64(plan.size)

  var buildings = List<Building>(), inner = start
  for i, part in plan {
    outer = inner + outward * (if part == :tower { tower_span } else { hall_span })
    eaves = keep_eaves + drop * F64(i + 1) - roll(edit rng, 0.0, 22.0)
    buildings.push(match part {
      :hall => hall(edit rng, inner, outer, eaves + 20.0)
      :wall => rampart(inner, outer, eaves + 20.0)
      :tower => tower(edit rng, inner, outer, eaves - (if i == 0 { 0.0 } else { 75.0 }))
    })

    inner = outer
  }

  buildings
}

// `inner` is the side that's nearer the keep. A roof with one slope sheds its hail outward.
fn hall(edit rng: Rng, inner: F64, outer: F64, eaves: F64) -> Building {
  plain = rampart(inner, outer, eaves)
  lean_to: Roof = if outer < inner { :slope_left } else { :slope_right }
  roof = if rng.chance(0.4) { Roof.gable } else { lean_to }
  Building { ..plain, roof, rise: plain.span() * roll(edit rng, 0.24, 0.36) }
}

fn tower(edit rng: Rng, inner: F64, outer: F64, eaves: F64) -> Building {
  Building { ..rampart(inner, outer, eaves), roof: :spire, rise: roll(edit rng, 58.0, 82.0) }
}

fn rampart(inner: F64, outer: F64, eaves: F64) -> Building {
  Building {
    left: min(inner, outer),
    right: max(inner, outer),
    eaves,
    roof: :battlement,
    rise: merlon_height,
  }
}
