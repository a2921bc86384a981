// Small helpers for a canvas's pen, which take their points as Vectors.
import browser
import math { tau }
import ../vector { Vector }

pub type Pen = CanvasRenderingContext2D

// Begins a path through the points.
pub fn trace(pen: Pen, points: [Vector]) {
  pen.begin_path()
  for point in points { pen.line_to(point.x, point.y) }
}

pub fn fill_shape(pen: Pen, corners: [Vector], color: Str) {
  trace(pen, corners)
  pen.fill_style = color
  pen.fill()
}

pub fn stroke_line(pen: Pen, points: [Vector], color: Str, thickness: F64) {
  trace(pen, points)
  pen.stroke_style = color
  pen.line_width = thickness
  pen.stroke()
}

pub fn fill_disc(pen: Pen, center: Vector, radius: F64, color: Str) {
  pen.begin_path()
  pen.arc(center.x, center.y, radius, 0, tau)
  pen.fill_style = color
  pen.fill()
}

pub fn stroke_ring(pen: Pen, center: Vector, radius: F64, color: Str, thickness: F64) {
  pen.begin_path()
  pen.arc(center.x, center.y, radius, 0, tau)
  pen.stroke_style = color
  pen.line_width = thickness
  pen.stroke()
}

// `rgb` is three numbers, such as "255 200 120".
pub fn glow(pen: Pen, center: Vector, radius: F64, rgb: Str, strength: F64) {
  light = pen.create_radial_gradient(center.x, center.y, 0, center.x, center.y, radius)
  light.add_color_stop(0, "rgb({rgb} / {strength})")
  light.add_color_stop(0.4, "rgb({rgb} / {strength * 0.35})")
  light.add_color_stop(1, "rgb({rgb} / 0)")
  pen.fill_style = light
  pen.fill_rect(center.x - radius, center.y - radius, 2.0 * radius, 2.0 * radius)
}

// The colors are spread evenly from one height down to another.
pub fn fade_down(pen: Pen, top: F64, bottom: F64, colors: [Str]) -> CanvasGradient {
  gradient = pen.create_linear_gradient(0, top, 0, bottom)
  for i, color in colors {
    gradient.add_color_stop(F64(i) / F64(colors.size - 1), color)
  }

  gradient
}

pub fn at(x: F64, y: F64) -> Vector { Vector { x, y } }
