// Shorthand for the shapes that the pictures are made of.
import browser
import math { tau }
import vectors { vec2 }
import ../rules/geometry { Vector }

pub type Pen = CanvasRenderingContext2D

// Every outline is in this color.
pub const ink = "#33203a"

pub fn heading(angle: F64) -> Vector { vec2(angle.cos(), angle.sin()) }

// Draws with the origin moved, turned and scaled, and then puts the pen back as it was.
pub fn placed(pen: Pen, at: Vector, angle: F64, scale: F64, draw: fn()) {
  pen.save()
  pen.translate(at.x, at.y)
  pen.rotate(angle)
  pen.scale(scale, scale)
  draw()
  pen.restore()
}

pub fn disc(pen: Pen, x: F64, y: F64, radius: F64, color: Str) {
  oval(pen, x, y, radius, radius, color)
}

pub fn oval(pen: Pen, x: F64, y: F64, radius_x: F64, radius_y: F64, color: Str) {
  pen.fill_style = color
  pen.begin_path()
  pen.ellipse(x, y, radius_x, radius_y, 0, 0, tau)
  pen.fill()
}

// A disc that fades to nothing at its edge. Its color is three numbers, such as "255 0 0".
pub fn glow(pen: Pen, at: Vector, radius: F64, rgb: Str, strength: F64) {
  fade = pen.create_radial_gradient(at.x, at.y, 0, at.x, at.y, radius)
  fade.add_color_stop(0, "rgb({rgb} / {strength})")
  fade.add_color_stop(1, "rgb({rgb} / 0)")
  pen.fill_style = fade
  pen.fill_rect(at.x - radius, at.y - radius, radius * 2.0, radius * 2.0)
}

// A shape is written as an SVG path.
pub fn fill(pen: Pen, shape: Str, color: Str) {
  pen.fill_style = color
  pen.fill(Path2D(shape))
}

pub fn stroke(pen: Pen, shape: Str, width: F64, color: Str) {
  stroke_path(pen, Path2D(shape), width, color)
}

pub fn stroke_path(pen: Pen, path: Path2D, width: F64, color: Str) {
  pen.stroke_style = color
  pen.line_width = width
  pen.stroke(path)
}

pub fn path_through(points: [Vector]) -> Path2D {
  path = Path2D()
  for point in points { path.line_to(point.x, point.y) }
  path
}

pub fn sparkle(pen: Pen, at: Vector, radius: F64, color: Str) {
  star = "M0-1 Q.15-.15 1 0 Q.15 .15 0 1 Q-.15 .15-1 0 Q-.15-.15 0-1Z"
  placed(pen, at, 0.0, radius, () => fill(pen, star, color))
}
