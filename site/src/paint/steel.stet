// The needle and its eye, drawn with the middle of the eye at the origin.
import browser
import math { tau }
import ../eye { Eye }
import ../vector { Vector, at }
import ./pen { Pen, fill_path, ink, placed, stroke_path }

const body = "M0-300C130-300 204-170 204-20C204 130 118 330 92 520L30 1700H-30L-92 520C-118 330-204 130-204-20C-204-170-130-300 0-300Z"

// `draw_beyond` draws what can be seen through the eye.
pub fn draw_needle(pen: Pen, eye: Eye, tilt: F64, draw_beyond: fn()) {
  placed(pen, Vector {}, tilt, () => draw_body(pen))

  // A bevel catches the light below the eye, and is in shade above it.
  fill_holes(pen, eye, at(2, 3), 7, "#dbe7ee")
  fill_holes(pen, eye, at(-1, -2), 6, "#566880")
  pen.save()
  trace_holes(pen, eye, Vector {}, 0)
  pen.clip()
  draw_beyond()
  pen.restore()
}

fn draw_body(pen: Pen) {
  sheen = pen.create_linear_gradient(-204, 0, 204, 0)
  sheen.add_color_stop(0, "#64788e")
  sheen.add_color_stop(0.2, "#b4c5d2")
  sheen.add_color_stop(0.46, "#93a7ba")
  sheen.add_color_stop(0.62, "#74889f")
  sheen.add_color_stop(1, "#4a5a72")
  pen.fill_style = sheen
  pen.fill(Path2D(body))
  stroke_path(pen, body, 5, ink)

  // The glints, and the groove that a thread lies in below the eye.
  stroke_path(pen, "M-170-120C-148-214-90-274-22-281", 8, "#eef5f8")
  stroke_path(pen, "M-184-46L-181-80", 8, "#eef5f8")
  stroke_path(pen, "M-150 150C-116 270-84 400-68 520L-18 1600", 6, "#c9d8e2")
  fill_path(pen, "M-14 215Q0 195 14 215L0 430Z", "#64788e")
}

fn fill_holes(pen: Pen, eye: Eye, shift: Vector, extra_radius: Int, color: Str) {
  trace_holes(pen, eye, shift, extra_radius)
  pen.fill_style = color
  pen.fill()
}

fn trace_holes(pen: Pen, eye: Eye, shift: Vector, extra_radius: Int) {
  pen.begin_path()
  for hole in eye.holes {
    center = at(F64(hole.x), F64(hole.y)) + shift
    radius = F64(hole.radius + extra_radius)
    pen.move_to(center.x + radius, center.y)
    pen.arc(center.x, center.y, radius, 0, tau)
  }
}
