// The giant, drawn with the bridge of his nose at the origin. His face tells how the work is going.
import browser
import ../vector { Vector, at }
import ./pen { Pen, fill_disc, fill_path, ink, ink_path, placed, stroke_path }

// Each runs from 0 to 1, except that a `smile` below 0 is a grimace, and a `frown` below 0 is
// dismay.
pub data Mood {
  squint: F64 = 0.0,
  frown: F64 = 0.0,
  smile: F64 = 0.0,
  gape: F64 = 0.0,
  flush: F64 = 0.0,
}

pub Mood is vector

const skin = "#b87c62"
const shade = "#935c4c"
const hair = "#4b4763"
const pale_hair = "#6d6888"

// His eyes look along `gaze`, which is at most 1 long.
pub fn draw_giant(pen: Pen, mood: Mood, gaze: Vector, seconds: F64) {
  draw_coat(pen)
  breath = 3.0 * (seconds * 1.4).sin()
  placed(pen, at(0, breath + 14.0 * mood.squint), 0.05 * mood.squint - 0.04 * mood.smile, () => {
    draw_head(pen, mood)
    is_blinking = mood.squint < 0.1 and seconds.floor_mod(4.3) > 4.16
    draw_eye(pen, at(-72, -8), if is_blinking { 1.0 } else { mood.squint }, gaze)
    draw_eye(pen, at(72, -8), if is_blinking { 1.0 } else { 0.0 }, gaze)
    draw_brow(pen, -1, mood.frown + 0.5 * mood.squint)
    draw_brow(pen, 1, mood.frown - 0.6 * mood.squint)
    draw_mouth(pen, mood)
    draw_nose(pen, mood)
  })
}

fn draw_coat(pen: Pen) {
  ink_path(
    pen,
    "M-150 130C-300 160-370 250-390 420L-470 1600H470L390 420C370 250 300 160 150 130Z",
    "#1b3a44",
  )
  stroke_path(pen, "M-290 330L-300 900M290 330L300 900M0 420V1600", 4, "#132a34")
}

fn draw_head(pen: Pen, mood: Mood) {
  for side in [-1.0, 1.0] {
    mirrored(pen, side, () => {
      ink_path(pen, "M160-20C190-70 236-40 222 16C214 52 190 74 164 66Z", skin)
      stroke_path(pen, "M184 0q18-22 20 6q-2 20-16 30", 4, shade)
    })
  }

  stroke_path(pen, "M-198 56a17 19 0 1 0 10 6", 6, "#d9a842")
  ink_path(pen, "M-172-120H172V150H-172Z", skin)
  for x in [-108.0, 108.0] { fill_disc(pen, at(x, 56), 42, blush(mood)) }

  draw_beard(pen)
  draw_cap(pen)
}

fn draw_beard(pen: Pen) {
  ink_path(
    pen,
    "M-174-10Q-160 96-70 98H70Q160 96 174-10Q222 70 204 130Q246 200 196 256Q212 330 142 358Q132 430 58 432Q0 500-58 432Q-132 430-142 358Q-212 330-196 256Q-246 200-204 130Q-222 70-174-10Z",
    "#37344e",
  )
  for side in [-1.0, 1.0] {
    mirrored(pen, side, () => {
      stroke_path(
        pen,
        "M176 120q22 50-6 96M140 220q20 50-14 96M84 260q18 60-18 116M24 290q12 70-14 136",
        5,
        hair,
      )
    })
  }
}

fn draw_cap(pen: Pen) {
  ink_path(pen, "M-174-130C-160-290 160-290 174-130Z", "#7d3440")
  ink_path(pen, "M-186-70Q0-122 186-70Q200-104 184-142Q0-192-184-142Q-200-104-186-70Z", "#96414a")
  for rib in -7..=7 {
    x = F64(rib) * 23.0
    stroke_path(pen, "M{x} {x * x / 1380.0 - 106.0}v-50", 4, "#7d3440")
  }
}

fn draw_eye(pen: Pen, center: Vector, shut: F64, gaze: Vector) {
  placed(pen, center, 0, () => {
    stroke_path(pen, "M-26 34q26 14 52 0", 3, shade)
    lids = "M-34 4Q0 {-50.0 + 44.0 * shut} 34 4Q0 {42.0 - 46.0 * shut}-34 4Z"
    fill_path(pen, lids, "#e9dfd2")
    pen.save()
    pen.clip(Path2D(lids), :nonzero)
    fill_disc(pen, gaze * 15.0, 16, "#4f8f8b")
    fill_disc(pen, gaze * 16.0, 9, ink)
    fill_disc(pen, gaze * 15.0 + at(5, -6), 4, "#ffffff")
    pen.restore()
    stroke_path(pen, lids, 4, ink)
  })
}

fn draw_brow(pen: Pen, side: F64, frown: F64) {
  mirrored(pen, side, () => {
    placed(pen, at(74, -52.0 + 11.0 * frown), -0.3 * frown, () => {
      ink_path(pen, "M-52 10Q-60-14-34-16Q10-30 46-14L66-16L56-4L72 8Q10-4-52 10Z", pale_hair)
    })
  })
}

fn draw_mouth(pen: Pen, mood: Mood) {
  (half_width, corner) = (54.0 + 26.0 * mood.smile, 170.0 - 24.0 * mood.smile)
  upper_lip = 156.0 - 14.0 * mood.gape
  lower_lip = 180.0 + 14.0 * mood.smile + 84.0 * mood.gape
  mouth = "M{-half_width} {corner}Q0 {upper_lip} {half_width} {corner}Q0 {lower_lip} {-half_width} {corner}Z"
  stroke_path(pen, mouth, 16, skin)
  ink_path(pen, mouth, "#2a1420")

  // The tip of his tongue comes out as he concentrates.
  if mood.squint > 0.3 and mood.gape < 0.2 {
    ink_path(
      pen,
      "M14 160q{6.0 * mood.squint} {44.0 * mood.squint} 30 {30.0 * mood.squint}q12-12 2-32Z",
      "#c9606a",
    )
  }

  for side in [-1.0, 1.0] {
    mirrored(pen, side, () => {
      placed(pen, at(0, 100), -0.2 * mood.smile, () => {
        ink_path(pen, "M-4-8C40-24 80 0 104 20Q128 36 150 18C140 76 50 70-4 36Z", pale_hair)
        stroke_path(pen, "M24 18q36 26 84 28", 3, hair)
      })
    })
  }
}

fn draw_nose(pen: Pen, mood: Mood) {
  nose = "M-18-4C-20 30-34 40-44 54C-70 66-62 104-32 102C-16 122 16 122 32 102C62 104 70 66 44 54C34 40 20 30 18-4"
  fill_path(pen, nose, skin)
  fill_disc(pen, at(0, 80), 34, blush(mood))
  stroke_path(pen, nose, 4, ink)
  stroke_path(pen, "M10 56q14 6 16 20", 7, "#d8a088")
}

fn blush(mood: Mood) -> Text { "rgb(214 66 58 / {(0.18 + 0.5 * mood.flush).to_fixed(2)})" }

// Draws the right side of the face as it is, or the left side if `side` is -1.
fn mirrored(pen: Pen, side: F64, draw: fn()) {
  pen.save()
  pen.scale(side, 1)
  draw()
  pen.restore()
}
