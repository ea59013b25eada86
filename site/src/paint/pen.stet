// Short ways to draw the few kinds of shape that the picture is made of.
import browser
import math { tau }
import ../vector { Vector }

pub type Pen = CanvasRenderingContext2D

// The color of every outline.
pub const ink = "#1b1420"

pub fn fill_disc(pen: Pen, center: Vector, radius: F64, color: Str) {
  pen.fill_style = color
  pen.begin_path()
  pen.arc(center.x, center.y, radius, 0, tau)
  pen.fill()
}

pub fn stroke_ring(pen: Pen, center: Vector, radius: F64, width: F64, color: Str) {
  pen.begin_path()
  pen.arc(center.x, center.y, radius, 0, tau)
  stroke(pen, width, color)
}

pub fn stroke_line(pen: Pen, from: Vector, to: Vector, width: F64, color: Str) {
  stroke_through(pen, [from, to], width, color)
}

pub fn stroke_through(pen: Pen, points: [Vector], width: F64, color: Str) {
  pen.begin_path()
  for point in points { pen.line_to(point.x, point.y) }
  stroke(pen, width, color)
}

pub fn stroke(pen: Pen, width: F64, color: Str) {
  pen.line_width = width
  pen.stroke_style = color
  pen.stroke()
}

// These take an outline that's written as an SVG path.
pub fn fill_path(pen: Pen, outline: Str, color: Str) {
  pen.fill_style = color
  pen.fill(Path2D(outline))
}

pub fn stroke_path(pen: Pen, outline: Str, width: F64, color: Str) {
  pen.line_width = width
  pen.stroke_style = color
  pen.stroke(Path2D(outline))
}

pub fn ink_path(pen: Pen, outline: Str, color: Str) {
  fill_path(pen, outline, color)
  stroke_path(pen, outline, 4, ink)
}

// Draws with the origin moved and the axes turned, and then puts the pen back as it was.
pub fn placed(pen: Pen, origin: Vector, angle: F64, draw: fn()) {
  pen.save()
  pen.translate(origin.x, origin.y)
  pen.rotate(angle)
  draw()
  pen.restore()
}

// How far a value has got from one bound to the other, from 0 to 1.
pub fn progress(value: F64, from: F64, to: F64) -> F64 {
  ((value - from) / (to - from)).clamp(0.0, 1.0)
}

pub fn eased(share: F64) -> F64 { share * share * (3.0 - 2.0 * share) }
