// A position or a velocity in the plane, with y pointing down.
pub data Vector { x: F64 = 0.0, y: F64 = 0.0 }
pub Vector is vector

pub fn Vector.dot(self, other: Vector) -> F64 { @x * other.x + @y * other.y }
pub fn Vector.length(self) -> F64 { @dot(self).sqrt() }
pub fn Vector.distance_to(self, other: Vector) -> F64 { (other - self).length() }

// Unlike `!=`, this is false if the only difference is a NaN.
pub fn Vector.differs_from(self, other: Vector) -> Bool {
  @x < other.x or @x > other.x or @y < other.y or @y > other.y
}

// The point that lies this share of the way to `other`.
pub fn Vector.toward(self, other: Vector, share: F64) -> Vector { self + (other - self) * share }

pub fn Vector.distance_to_segment(self, from: Vector, to: Vector) -> F64 {
  along = to - from
  share = (self - from).dot(along) / max(along.dot(along), 1e-9)
  @distance_to(from.toward(to, share.clamp(0.0, 1.0)))
}

// A positive angle turns clockwise on the screen.
pub fn Vector.rotated(self, radians: F64) -> Vector {
  (sin, cos) = (radians.sin(), radians.cos())
  Vector { x: @x * cos - @y * sin, y: @x * sin + @y * cos }
}

expect Vector { x: 1.0, y: 1.0 }.distance_to(Vector { x: 4.0, y: 5.0 }) == 5.0
expect Vector { x: 2.0 }.toward(Vector { x: 6.0, y: 8.0 }, 0.25) == Vector { x: 3.0, y: 2.0 }
expect Vector { x: 2.0 }.rotated(90.0.to_radians()).distance_to(Vector { y: 2.0 }) < 1e-9
expect Vector { x: 1.0, y: 3.0 }.distance_to_segment(Vector {}, Vector { x: 4.0 }) == 3.0
expect Vector { x: 8.0, y: 3.0 }.distance_to_segment(Vector {}, Vector { x: 4.0 }) == 5.0
