// Which part of the scene is on the stage.
import ./citadel { height, width }
import ./vector { Vector }

const aspect = height / width

// The camera comes no closer than this, so that there's always some of the citadel to go by.
const least_span = 300.0

// `corner` is the top left of what's seen, and `span` is how wide that is.
pub data Camera { corner: Vector = Vector {}, span: F64 = width }

// The closest camera that has all of the points, with `margin` around them where the scene allows.
pub fn framing(points: [Vector], margin: F64) -> Camera {
  var low = Vector { x: width, y: height }, high = Vector {}
  for point in points {
    low = Vector { x: min(low.x, point.x), y: min(low.y, point.y) }
    high = Vector { x: max(high.x, point.x), y: max(high.y, point.y) }
  }

  size = high - low + Vector { x: margin, y: margin } * 2.0
  span = max(size.x, size.y / aspect).clamp(least_span, width)
  middle = low.toward(high, 0.5)
  Camera {
    corner: Vector {
      x: (middle.x - span / 2.0).clamp(0.0, width - span),
      y: (middle.y - span * aspect / 2.0).clamp(0.0, (width - span) * aspect),
    },
    span,
  }
}

// The camera part of the way from the whole scene to this one. It starts and stops gently.
pub fn Camera.approached(self, closeness: F64) -> Camera {
  share = closeness * closeness * (3.0 - 2.0 * closeness)
  Camera { corner: @corner * share, span: width + (@span - width) * share }
}

pub fn Camera.sees(self, point: Vector, margin: F64 = 0.0) -> Bool {
  margin <= point.x - @corner.x <= @span - margin
    and margin <= point.y - @corner.y <= @span * aspect - margin
}
