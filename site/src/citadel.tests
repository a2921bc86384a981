import random

fn generated(seed: u32) -> Citadel {
  var rng = random.new(seed)
  generate(edit rng)
}

test "the buildings stand wall to wall, with sky above and snow on both sides" (seed: u32) {
  buildings = generated(seed).buildings
  for i in 1..buildings.size { expect buildings[i - 1].right == buildings[i].left }
  for building in buildings {
    expect building.span() > 30.0
    expect 100.0 < building.peak() < building.eaves < snow_line
    expect 30.0 < building.left and building.right < width - 30.0
  }
}

test "a seed always gives the same citadel, and another seed gives another" {
  expect generated(1) == generated(1)
  expect generated(1) != generated(2)
}

test "the nearest ice is on a face, at a corner or out of reach" {
  // This roof runs from (100, 400) up to (180, 340), so its upward normal is (-0.6, -0.8).
  shed =
    Citadel([Building { left: 100.0, right: 180.0, eaves: 400.0, roof: :slope_left, rise: 60.0 }])
  expect shed.surface_near(Vector { x: 137.0, y: 366.0 }, 9.0)
    == Surface { point: Vector { x: 140.0, y: 370.0 }, distance: 5.0, is_corner: false }
  expect shed.surface_near(Vector { x: 183.0, y: 336.0 }, 9.0)
    == Surface { point: Vector { x: 180.0, y: 340.0 }, distance: 5.0, is_corner: true }
  expect shed.surface_near(Vector { x: 137.0, y: 366.0 }, 4.0) is none
}

test "skipping far edges never misses the nearest one" (seed: u32) {
  citadel = generated(seed)
  var rng = random.new(seed)
  edges = citadel.shells.flat_map(shell => copy shell.edges)
  for _ in 0..200 {
    point = Vector { x: roll(edit rng, 0.0, width), y: roll(edit rng, 0.0, height) }
    distances = edges.map(edge => edge.nearest_to(point).distance)

    // The physics looks 9 from a stone's center, and the referee as far as 45.
    for reach in [9.0, 20.0, 45.0] {
      expect citadel.surface_near(point, reach)?.distance
        == distances.filter(it => it < reach).min()
    }
  }
}
