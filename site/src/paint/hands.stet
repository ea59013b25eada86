// The giant's fists. Each is drawn around something that points along the x axis, and that leaves
// the fist at the origin.
import ../vector { at }
import ./pen { Pen, ink, ink_path, stroke_line, stroke_path }

const skin = "#dc9a72"
const shade = "#b9765a"

// The sleeve, the wrist and the palm, which go behind what's held.
pub fn draw_arm(pen: Pen) {
  ink_path(
    pen,
    "M-190-50C-170-100-60-104-20-60L0 60C-30 130-90 150-150 196L-286 70C-230 30-206-10-190-50Z",
    shade,
  )
  ink_path(pen, "M-316 70L-150 236L-900 1100L-1300 760Z", "#27545a")
  ink_path(pen, "M-290 34Q-190 100-112 206L-170 272Q-250 160-352 92Z", "#35707a")
  stroke_path(
    pen,
    "M-266 56L-322 110M-232 84L-286 140M-200 112L-252 172M-170 142L-222 204M-140 174L-194 238",
    3,
    "#27545a",
  )
}

// The fingers and the thumb, which go in front.
pub fn draw_fingers(pen: Pen) {
  for (x, reach) in [(-160.0, 36.0), (-114.0, 52.0), (-66.0, 60.0), (-18.0, 54.0)] {
    (knuckle, end) = (at(x - 6.0, reach + 14.0), at(x + 2.0, -reach + 16.0))
    stroke_line(pen, knuckle, end, 55, ink)
    stroke_line(pen, knuckle, end, 47, skin)
    stroke_line(pen, knuckle + at(-16, 0), end + at(-16, 0), 9, "#cb8864")
    stroke_path(pen, "M{x - 14.0} 26q11 6 22 1M{x - 11.0} 37q7 4 14 1", 2.5, shade)
  }

  ink_path(
    pen,
    "M-168-72C-130-128-40-122 22-82C50-62 32-24 0-32C-40-42-70-62-104-56C-130-52-156-52-168-72Z",
    skin,
  )
  stroke_path(pen, "M-66-100q-8 12-4 24", 2.5, shade)
  ink_path(pen, "M-14-90L18-73Q30-60 18-52L-22-66Q-26-82-14-90Z", "#f3cdb0")
}

// The rest of the rope, which hangs from the back of the fist.
pub fn draw_rope_end(pen: Pen) {
  for i in reverse 0..34 {
    center = at(-170.0 - 30.0 * F64(i), 0.9 * F64(i * i))
    slant = at(15, 19).turned(-(0.06 * F64(i)).atan())
    stroke_line(pen, center - slant, center + slant, 31, ink)
    stroke_line(
      pen,
      center - slant,
      center + slant,
      25,
      if i % 3 == 0 { "#c98f4c" } else { "#dcb268" },
    )
  }
}
