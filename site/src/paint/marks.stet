// What shows on the needle to aim by, drawn with the middle of the eye at the origin.
import browser
import ../disc { Disc }
import ../needle { Threading, landing }
import ../rope { Release, Twist, strand_count, tip_radius }
import ../smithy { Challenge }
import ../vector { Vector, at }
import ./dyes { yarn_color }
import ./pen { Pen, fill_disc, ink, progress, stroke_line, stroke_ring, stroke_through }

const radius = F64(tip_radius)
const solid_line: List<Int> = []
const chalk = "#ffffff"
const success = "#7dffa8"
const failure = "#d92f3c"

// How many strands have chalk rings, and whether the spots are on show to be studied, in which case
// they neither fade nor lie under the rings.
pub data Aids { ring_count: Int, is_for_study: Bool }

pub fn center_of(tip: Disc) -> Vector { at(F64(tip.x), F64(tip.y)) }

// A spot where each tip points just now. While the rope is slack, a sight line joins the two.
pub fn draw_spots(pen: Pen, challenge: Challenge, aids: Aids, twist: Twist, to_tips: Vector) {
  pen.global_alpha = 0.3 * progress(F64(twist), 900, 0)
  pen.set_line_dash([1, 9])
  for strand in challenge.needle.bundle {
    center = center_of(strand.tip_at(twist))
    stroke_line(pen, center + to_tips, center, 3, chalk)
  }

  pen.set_line_dash(solid_line)

  // The spots fade where there's a full set of chalk rings to watch in their place.
  fades = aids.ring_count == strand_count and not aids.is_for_study
  fading = if fades { progress(F64(twist), 300, 900) } else { 0.0 }
  pen.global_alpha = 1.0 - 0.65 * fading
  for strand in challenge.needle.bundle {
    center = center_of(strand.tip_at(twist))
    fill_disc(pen, center, radius, ink)
    fill_disc(pen, center, radius - 2.0, yarn_color(strand.yarn))
  }

  pen.global_alpha = 1
}

// A ring where a tip would land after this release. If it would pass, the ring turns green, and
// gains a tick for those who can't tell that from white.
pub fn draw_chalk(pen: Pen, challenge: Challenge, aids: Aids, release: Release) {
  for i, strand in challenge.needle.bundle {
    if i == aids.ring_count { break }
    tip = landing(strand, release)
    would_pass = challenge.needle.eye.admits(tip)
    if would_pass { fill_disc(pen, center_of(tip), radius, "#1f8f56") }
    stroke_ring(pen, center_of(tip), radius - 1.5, 3, if would_pass { success } else { chalk })
    if would_pass { draw_tick(pen, center_of(tip)) }
  }
}

// It reaches just past the ring, so that it can be made out on a phone and hides no neighbor.
fn draw_tick(pen: Pen, center: Vector) {
  points = [center + at(-8, 4), center + at(-2, 10), center + at(12, -6)]
  stroke_through(pen, points, 6, ink)
  stroke_through(pen, points, 3.5, chalk)
}

// A cross where each strand struck the steel.
pub fn draw_misses(pen: Pen, threading: Threading) {
  for strand in threading.peeled {
    center = center_of(landing(strand, threading.release))
    fill_disc(pen, center, radius + 2.0, ink)
    fill_disc(pen, center, radius, failure)
    for arm in [at(5, 5), at(5, -5)] { stroke_line(pen, center - arm, center + arm, 3, chalk) }
  }
}
