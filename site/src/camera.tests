import ./helpers { project }

test "a close-up has its points in it, and nothing from beyond the scene" (spots: List<(u8, u8)>) {
  points = spots.map(((x, y)) => Vector { x: F64(x) * 3.75, y: F64(y) * 2.8 })
  for closeness in [0.0, 0.3, 1.0] {
    camera = framing(points, 30.0).approached(closeness)
    (near, far) = (project(camera, Vector {}), project(camera, Vector { x: width, y: height }))
    expect near.x <= 0.0 and near.y <= 0.0 and far.x > width - 1e-6 and far.y > height - 1e-6
    for point in points {
      seen = project(camera, point)
      expect -1e-6 < seen.x < width and -1e-6 < seen.y < height
    }
  }
}

expect framing([Vector { x: 400.0, y: 300.0 }, Vector { x: 500.0, y: 540.0 }], 30.0)
  == Camera { corner: Vector { x: 250.0, y: 270.0 }, span: 400.0 }
