// The finished patch in its hoop. It has a side for each seam, going clockwise from the top, and
// each stitch is as many strands thick as passed that seam's needle.
import browser
import math { pi, tau }
import ../mending { Mending, Seam, perfect_score }
import ../smithy { needle_count }
import ../vector { Vector, at, polar }
import ./dyes { yarn_color }
import ./hands
import ./pen {
  Pen, fill_disc, fill_path, ink, ink_path, placed, progress, stroke_line, stroke_path, stroke_ring,
}
import ./stage { Stage, hoop_radius }

const yarn_width = 3.0
const stitch_places = [-61.5, -20.5, 20.5, 61.5]

// Each side is this far from the middle of the patch.
const side_distance = 173.0
const hexagon = "M-100-173H100L200 0L100 173H-100L-200 0Z"

const rise_ms = 450.0
const stitch_ms = 70.0
const cream = "#f8ecd2"

pub fn draw_patch(pen: Pen, stage: Stage, mending: Mending, ms: F64) {
  // The cloth gets the real score, and each of the six sides gets its own seam.
  claim before draw_cloth(_, score) { score == mending.score() }
  claim before draw_side(_, side, seam, _) { seam == mending.seams.get(side) }
  claim draw_cloth called and every side in 0..6 { draw_side(side: side) called }

  dip = progress(ms, rise_ms, 0).powi(2) * stage.size.y
  placed(pen, stage.patch + at(0, dip), 0, () => {
    pen.scale(stage.patch_scale, stage.patch_scale)
    at_hoop_grip(pen, () => hands.draw_arm(pen))
    draw_hoop(pen)
    draw_cloth(pen, mending.score())
    for side in 0..needle_count {
      stitches_done = (ms - rise_ms) / stitch_ms - F64(side * stitch_places.size)
      draw_side(pen, side, mending.seams.get(side), stitches_done)
    }

    at_hoop_grip(pen, () => hands.draw_fingers(pen))
  })
}

fn at_hoop_grip(pen: Pen, draw: fn()) {
  placed(pen, polar(1.05, hoop_radius - 8.0), -pi / 2.0 - 0.52, draw)
}

fn draw_hoop(pen: Pen) {
  fill_disc(pen, Vector {}, hoop_radius, "#34497c")
  for row in -19..=19 {
    across = F64(row) * 15.0
    along = (hoop_radius * hoop_radius - across * across).sqrt()
    stroke_line(pen, at(-along, across).turned(-0.6), at(along, across).turned(-0.6), 4, "#3c5389")
  }

  ink_path(pen, "M-44-320h84v-9h13v27h-13v-9h-84Z", "#b98a2f")
  ink_path(pen, "M-30-298v-30h20v30ZM10-298v-30h20v30Z", "#d9a842")
  stroke_ring(pen, Vector {}, hoop_radius, 32, ink)
  stroke_ring(pen, Vector {}, hoop_radius, 24, "#b98450")
  stroke_ring(pen, Vector {}, hoop_radius, 2.5, "#7c5232")
}

// The patch is a scrap of tartan, with the score worked into the middle of it.
fn draw_cloth(pen: Pen, score: Int) {
  claim write(text: "{score}") called

  fill_path(pen, hexagon, "#6d2c44")
  pen.save()
  pen.clip(Path2D(hexagon), :nonzero)
  for offset in [-126, -42, 42, 126] {
    stroke_path(pen, "M{offset}-200v400M-200 {offset}h400", 30, "rgb(30 14 40 / 0.3)")
    stroke_path(pen, "M{offset + 42}-200v400M-200 {offset + 42}h400", 2, "rgb(233 180 76 / 0.22)")
  }

  pen.restore()
  stroke_path(pen, hexagon, 4, ink)
  write(pen, "{score}", at(0, -10), 112, cream)
  write(pen, "of {perfect_score}", at(0, 62), 30, cream)
}

fn draw_side(pen: Pen, side: Int, seam: read Seam?, stitches_done: F64) {
  // The count and the stitches are this seam's, and the count shows once the stitching gets here.
  claim before write(_, text, _, _, _) { text == "{seam?.yarns.size else 0}" }
  claim before draw_stitch(_, stitched, _) { seam == stitched }
  claim if stitches_done > 0.0 { write called }

  angle = F64(side) * tau / F64(needle_count)
  placed(pen, at(0, -side_distance).turned(angle), angle, () => {
    if seam is some(sewn) and not sewn.yarns.is_empty() {
      for i, x in stitch_places {
        if stitches_done > F64(i) { draw_stitch(pen, sewn, x) }
      }
    } else {
      draw_gap(pen)
      if seam is some(spoiled) and spoiled.is_kinked { draw_snarl(pen) }
    }
  })

  if stitches_done > 0.0 {
    label = "{seam?.yarns.size else 0}"
    write(pen, label, at(0, -side_distance - 66.0).turned(angle), 36, cream)
  }
}

// The yarns lie side by side across the edge of the patch.
fn draw_stitch(pen: Pen, seam: Seam, x: F64) {
  claim stroke_line.calls.size == seam.yarns.size

  half_width = F64(seam.yarns.size) * yarn_width / 2.0
  pen.fill_style = ink
  pen.begin_path()
  pen.round_rect(x - half_width - 2.0, -31, 2.0 * half_width + 4.0, 62, min(half_width + 2.0, 8.0))
  pen.fill()
  for i, yarn in seam.yarns {
    offset = (F64(i) + 0.5) * yarn_width - half_width
    reach = 27.0 - offset * offset / 70.0
    stroke_line(pen, at(x + offset, -reach), at(x + offset, reach), yarn_width, yarn_color(yarn))
  }
}

// Where nothing holds it, the patch curls back from the tear.
fn draw_gap(pen: Pen) {
  ink_path(pen, "M-98 0L-70-12L-52-8L-30-22L-8-14L16-24L40-12L62-16L98 0Q0 40-98 0Z", "#0d0b16")
  ink_path(pen, "M-98 0Q0 34 98 0Q0 76-98 0Z", "#94506a")
}

fn draw_snarl(pen: Pen) {
  snarl =
    "M-58 6C-20 20 30 4 22-20C14-40-24-30-16-6C-8 22 34 20 36-2C36-20 4-16 12 6C18 22 44 16 60 4"
  stroke_path(pen, snarl, 13, ink)
  stroke_path(pen, snarl, 8, yarn_color(1))
}

fn write(pen: Pen, text: Str, center: Vector, size: Int, color: Str) {
  pen.font = "bold {size}px 'Iowan Old Style', Palatino, 'Liberation Serif', serif"
  pen.text_align = :center
  pen.text_baseline = :middle
  pen.fill_style = color
  pen.fill_text(text, center.x, center.y)
}
