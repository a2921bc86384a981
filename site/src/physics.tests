import ./citadel { Building }

// A roof at 45 degrees on the left, and a flat merlon at y = 400 from x = 600 to 630 on the right.
const yard = Citadel([
  Building { left: 100.0, right: 300.0, eaves: 500.0, roof: :slope_left, rise: 200.0 },
  Building { left: 600.0, right: 690.0, eaves: 411.0, roof: :battlement, rise: 11.0 },
])

fn dropped(x: F64, y: F64) -> Flight {
  fly(yard, Stone { position: Vector { x, y }, velocity: Vector {} })
}

test "a stone in the open follows the schoolbook parabola" {
  flight = fly(yard, Stone { position: Vector { x: 400.0 }, velocity: Vector { x: 30.0, y: 40.0 } })
  expect flight[120].position.distance_to(Vector { x: 430.0, y: 40.0 + 520.0 / 2.0 }) < 1e-6
}

test "a stone that drops 200 onto flat ice rises by 0.55 squared of that, and ends at rest" {
  flight = dropped(615.0, 191.0)
  bounce = flight.find_where(stone => stone.knock is not none) else panic("it never landed")
  top = flight[bounce..].map(stone => stone.position.y).min() else panic("no ticks")
  expect (391.0 - top).is_near(60.5, 1.5)
  expect flight[storm_ticks].position.distance_to(Vector { x: 615.0, y: 391.0 }) < 0.1
}

test "a bounce gives back 0.55 of the speed into the ice, and friction takes a little of the rest" {
  stone = Stone { position: Vector {}, velocity: Vector { x: 100.0, y: 200.0 } }
  expect stone.bounced(Vector { y: -1.0 }).velocity.distance_to(Vector { x: 81.4, y: -110.0 })
    < 1e-9
}

test "a slope throws a stone downhill, and the snow keeps it" {
  flight = dropped(150.0, 300.0)
  landing = flight.find_where(stone => stone.is_in_snow()) else panic("it never landed")
  expect flight[landing].position.x < 100.0
  expect flight[landing..].all(stone => stone.position == flight[landing].position)
}

test "a stone that's wedged in a gutter lies quite still" {
  gutter = Citadel([
    Building { left: 100.0, right: 200.0, eaves: 400.0, roof: :slope_right, rise: 40.0 },
    Building { left: 200.0, right: 300.0, eaves: 400.0, roof: :slope_left, rise: 30.0 },
  ])
  flight = fly(gutter, Stone { position: Vector { x: 195.0, y: 380.0 }, velocity: Vector {} })
  expect flight[storm_ticks - 60..].all(stone => stone.position == flight[storm_ticks].position)
}

test "a stone waits in the cloud for its turn" {
  flight = fly(yard, Stone { position: Vector {}, velocity: Vector { y: 90.0 }, ticks_in_cloud: 5 })
  expect flight[5].position.y == 0.0 and flight[6].position.y > 0.0
}

test "a bounce never adds speed, or leaves a stone moving into the ice" (x: i8, y: i8, turn: u8) {
  stone = Stone { position: Vector {}, velocity: Vector { x: F64(x), y: F64(y) } * 7.0 }
  normal = Vector { y: -1.0 }.rotated(F64(turn))
  after = stone.bounced(normal).velocity
  expect after.length() <= stone.velocity.length() + 1e-9
  expect after.dot(normal) >= -1e-9
}

test "between ticks a stone is part of the way along, and outside the storm it's at an end" {
  flight = dropped(400.0, 0.0)
  halfway = (flight[10].position + flight[11].position) / 2.0
  expect position_at(flight, 10.5).distance_to(halfway) < 1e-9
  expect position_at(flight, -3.0) == flight[0].position
  expect position_at(flight, 9999.0) == flight[storm_ticks].position
}
