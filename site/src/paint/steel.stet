// The needle and its eye, drawn with the middle of the eye at the origin.
import browser
import math { tau }
import ../eye { Eye }
import ../vector { Vector, at }
import ./pen { Pen, ink, placed, stroke_path }

const body = "M0-292C128-292 204-160 204-10C204 170 84 280 66 470L30 1500H-30L-66 470C-84 280-204 170-204-10C-204-160-128-292 0-292Z"

pub fn draw_needle(pen: Pen, eye: Eye, tilt: F64) {
  placed(pen, Vector {}, tilt, () => draw_body(pen))

  // A bevel catches the light below the eye, and is in shade above it.
  fill_holes(pen, eye, at(2, 3), 7, "#dbe7ee")
  fill_holes(pen, eye, at(-1, -2), 6, "#46566b")
  fill_holes(pen, eye, Vector {}, 0, "#0b0d18")
}

fn draw_body(pen: Pen) {
  sheen = pen.create_linear_gradient(-204, 0, 204, 0)
  sheen.add_color_stop(0, "#64788e")
  sheen.add_color_stop(0.2, "#b4c5d2")
  sheen.add_color_stop(0.46, "#93a7ba")
  sheen.add_color_stop(0.62, "#74889f")
  sheen.add_color_stop(1, "#4a5a72")
  pen.fill_style = sheen
  pen.fill(Path2D(body))
  stroke_path(pen, body, 5, ink)

  // The glints, and the groove that a thread lies in below the eye.
  stroke_path(pen, "M-168-112C-146-206-88-266-22-273", 8, "#eef5f8")
  stroke_path(pen, "M-182-40L-179-72", 8, "#eef5f8")
  stroke_path(pen, "M-104 236C-74 310-54 380-47 470L-20 1400", 6, "#c9d8e2")
  stroke_path(pen, "M-14 215Q0 195 14 215L0 430Z", 3, "#64788e")
  pen.fill_style = "#64788e"
  pen.fill(Path2D("M-14 215Q0 195 14 215L0 430Z"))
}

fn fill_holes(pen: Pen, eye: Eye, shift: Vector, extra_radius: Int, color: Str) {
  trace_holes(pen, eye, shift, extra_radius)
  pen.fill_style = color
  pen.fill()
}

fn trace_holes(pen: Pen, eye: Eye, shift: Vector, extra_radius: Int) {
  pen.begin_path()
  for hole in eye.holes {
    center = at(F64(hole.x), F64(hole.y)) + shift
    radius = F64(hole.radius + extra_radius)
    pen.move_to(center.x + radius, center.y)
    pen.arc(center.x, center.y, radius, 0, tau)
  }
}
