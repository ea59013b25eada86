// Draws the rope. It points away from us and to the side, and its tips lie in a plane that faces
// us, so they keep the very pattern that the rules give them.
import browser
import math { pi, tau }
import ../rope { Strand, Twist, Yarn, latest_kink, tip_radius }
import ../vector { Vector, at, blend, polar }
import ./dyes { yarn_color }
import ./marks { center_of }
import ./pen { Pen, eased, fill_disc, ink, progress, stroke, stroke_line }

const pieces_per_strand = 24
const tip_width = F64(2 * tip_radius)

// How the rope is held. `shiver` pushes its middle sideways, and `loop_radius` throws a kink in it.
pub data Pose {
  grip: Vector,
  tips: Vector,
  twist: Twist,
  shiver: F64 = 0.0,
  loop_radius: F64 = 0.0,
}

// A point along a strand, and how near to us that is.
data Bead { place: Vector, nearness: F64, width: F64, light: F64 }
pub data Piece { yarn: Yarn, from: Vector, middle: Bead, to: Vector, is_tip: Bool }

// A strand as short pieces, from the grip to the tip. `moved` can bend it, given the share of the
// way along.
pub fn pieces_of(strand: Strand, pose: Pose, moved: fn(F64) -> Vector) -> List<Piece> {
  beads = List.filled_by(2 * pieces_per_strand + 1, i => {
    share = F64(i) / F64(2 * pieces_per_strand)
    bead = bead_at(strand, pose, share)
    Bead { ..bead, place: bead.place + moved(share) }
  })

  List.filled_by(pieces_per_strand, i => Piece {
    yarn: strand.yarn,
    from: beads[2 * i].place,
    middle: beads[2 * i + 1],
    to: beads[2 * i + 2].place,
    is_tip: i == pieces_per_strand - 1,
  })
}

// Near the grip a strand is laid up with the others, and toward its tip it splays out by itself.
fn bead_at(strand: Strand, pose: Pose, share: F64) -> Bead {
  // A thin rope kinks sooner, but at the same twist it looks no tighter than a whole one.
  tightness = F64(pose.twist) / F64(latest_kink)
  frayed = progress(share, blend(0.2, 0.55, tightness), 1.0)
  splay = frayed * frayed * (2.0 - frayed)
  heading = (pose.tips - pose.grip).angle()

  // Three plies of four yarns each wind round the axis, more tightly as the twist grows.
  ply_angle = F64(strand.yarn % 3) * tau / 3.0 + F64(strand.yarn / 3) * 0.47
  winding = polar(ply_angle + tightness * 5.0 + share * blend(9.0, 14.0, tightness), 1.0)
  laid = (at(winding.x * 0.15, winding.y) * blend(31.0, 28.0, tightness)).turned(heading)
  free = center_of(strand.tip_at(pose.twist)).turned((frayed - 1.0) * blend(0.7, 1.8, tightness))

  Bead {
    place: axis_at(pose, share) + laid.toward(free, splay),
    nearness: blend(winding.x * 25.0, free.turned(-heading).x, splay) - share * 60.0,
    width: blend(10.0, tip_width, frayed),
    light: blend(winding.x - 0.4 * winding.y, 0.5, splay),
  }
}

fn axis_at(pose: Pose, share: F64) -> Vector {
  round_the_loop = eased(progress(share, 0.16, 0.72)) * tau
  kink = at(round_the_loop.sin(), round_the_loop.cos() - 1.0) * pose.loop_radius
  shiver = at(0, (share * tau).sin() * (share * pi).sin() * pose.shiver)
  pose.grip.toward(pose.tips, share) + (kink + shiver).turned((pose.tips - pose.grip).angle())
}

// The furthest pieces are drawn first, so that the strands cross over and under each other.
pub fn draw_pieces(pen: Pen, pieces: [Piece]) {
  for piece in pieces.sorted_by(piece => piece.middle.nearness) {
    draw_piece(pen, piece)
    if piece.is_tip { draw_tip(pen, piece.to, piece.yarn) }
  }
}

fn draw_piece(pen: Pen, piece: Piece) {
  Piece { yarn, from, middle, to, .. } = piece
  light = (middle.light * 11.0 - 7.0).to_int_clamped(-30, 10)
  bend = middle.place * 2.0 - from.toward(to, 0.5)
  pen.begin_path()
  pen.move_to(from.x, from.y)
  pen.quadratic_curve_to(bend.x, bend.y, to.x, to.y)

  // An outline with round ends would cut across the piece next to it.
  pen.line_cap = :butt
  stroke(pen, middle.width + 2.5, ink)
  pen.line_cap = :round
  stroke(pen, middle.width - 1.5, yarn_color(yarn, light: light))

  // Only the loose part of a strand is wide enough to show its fibers.
  if middle.width > 13.0 {
    fiber = polar((to - from).angle() + 0.9, middle.width * 0.42)
    color = yarn_color(yarn, light: light - 16)
    stroke_line(pen, middle.place - fiber, middle.place + fiber, 1.8, color)
  }
}

fn draw_tip(pen: Pen, center: Vector, yarn: Yarn) {
  fill_disc(pen, center, tip_width / 2.0, ink)
  fill_disc(pen, center, tip_width / 2.0 - 2.0, yarn_color(yarn, light: 8))
}
