// The needle and the rope in the giant's hands, through each phase of a turn.
import browser
import math { pi }
import ../needle { landing }
import ../play { Play, flight_ms, verdict_ms }
import ../rope { Release, Strand, full_strain }
import ../smithy { Challenge }
import ../vector { Vector, at, polar }
import ./dyes { yarn_color }
import ./hands
import ./marks { Aids, center_of }
import ./pen { Pen, eased, fill_disc, ink, placed, progress, stroke_through }
import ./stage { Stage }
import ./steel
import ./strands { Piece, Pose }

// The rope rests against the needle for this long, so that the player can see how it landed.
const pause_ms = 450.0

// It takes this long for the giant to lower his hands to sew, or to raise them with a new needle.
const dip_ms = 380.0

// `draw_backdrop` draws what's behind the work again, to be seen through the eye.
pub fn draw_work(
  pen: Pen,
  stage: Stage,
  play: Play,
  challenge: Challenge,
  aids: Aids,
  draw_backdrop: fn(),
) {
  pose = pose_of(stage, play)
  placed(pen, at(0, dip(play) * stage.size.y), 0, () => {
    placed(pen, stage.eye, 0, () => draw_needle_in_hand(pen, stage, play, challenge, draw_backdrop))
    draw_rope_in_hand(pen, pose, rope_pieces(play, challenge, pose))
    placed(pen, stage.eye, 0, () => draw_marks(pen, play, challenge, aids, pose.tips - stage.eye))
  })
}

// How far down out of the picture the work is, from 0 to 1.
fn dip(play: Play) -> F64 {
  share = if play.phase is :landed(_, _) | :kinked(_) {
    progress(F64(play.phase_ms), F64(verdict_ms) - dip_ms, F64(verdict_ms))
  } else {
    progress(F64(play.needle_ms), dip_ms, 0.0)
  }

  share * share
}

fn draw_needle_in_hand(
  pen: Pen,
  stage: Stage,
  play: Play,
  challenge: Challenge,
  draw_backdrop: fn(),
) {
  draw_threaded(pen, stage, play)
  at_needle_grip(pen, stage, () => hands.draw_arm(pen))
  steel.draw_needle(pen, challenge.needle.eye, stage.needle_tilt, () => {
    placed(pen, Vector {}, 0, draw_backdrop)

    // The view is dimmed, so that the marks stand out against it.
    fill_disc(pen, Vector {}, 220, "rgb(8 9 22 / 0.4)")
    draw_threaded(pen, stage, play)
  })

  at_needle_grip(pen, stage, () => hands.draw_fingers(pen))
}

// `to_tips` is the step from the needle's eye to the middle of the rope's tips.
fn draw_marks(pen: Pen, play: Play, challenge: Challenge, aids: Aids, to_tips: Vector) {
  if aids.is_for_study { draw_any_chalk(pen, play, challenge, aids) }
  match play.phase {
    :slack(_) | :twisting(_) | :flying(_) =>
      marks.draw_spots(pen, challenge, aids, play.twist(), to_tips)
    :landed(_, threading) => marks.draw_misses(pen, threading)
    :kinked(_) | :finished => return
  }

  if not aids.is_for_study { draw_any_chalk(pen, play, challenge, aids) }
}

fn draw_any_chalk(pen: Pen, play: Play, challenge: Challenge, aids: Aids) {
  if play.phase is :twisting(twist) and Release.of(twist) is some(release) {
    marks.draw_chalk(pen, challenge, aids, release)
  }
}

// The fist round the needle is nearer to us than the other, and so is larger.
fn at_needle_grip(pen: Pen, stage: Stage, draw: fn()) {
  placed(pen, at(10, 350).turned(stage.needle_tilt), stage.needle_tilt - pi / 2.0, () => {
    pen.scale(1.3, 1.55)
    draw()
  })
}

fn draw_rope_in_hand(pen: Pen, pose: Pose, pieces: [Piece]) {
  heading = (pose.tips - pose.grip).angle()
  placed(pen, pose.grip, heading, () => {
    hands.draw_arm(pen)
    hands.draw_rope_end(pen)
  })

  strands.draw_pieces(pen, pieces)
  placed(pen, pose.grip, heading, () => hands.draw_fingers(pen))
}

// The strands that passed run on behind the needle, and gather into a thread.
fn draw_threaded(pen: Pen, stage: Stage, play: Play) {
  claim before draw_thread(_, strand, release, _, _) {
    play.phase is :landed(_, threading)
      and release == threading.release
      and any passed in threading.passed { identical(passed, strand) }
  }

  claim if play.phase is :landed(_, threading) { draw_thread.calls.size == threading.passed.size }

  :landed(_, threading) = play.phase else return
  length = 620.0 * eased(progress(F64(play.phase_ms), pause_ms * 0.5, 1500.0))
  heading = (stage.eye - stage.tips).angle()
  for strand in threading.passed { draw_thread(pen, strand, threading.release, heading, length) }
}

fn draw_thread(pen: Pen, strand: Strand, release: Release, heading: F64, length: F64) {
  start = center_of(landing(strand, release))
  points = List.filled_by(25, i => {
    distance = length * F64(i) / 24.0
    gathered = eased(progress(distance, 0.0, 420.0))
    polar(heading, distance) + start.turned(distance / 260.0) * (1.0 - 0.8 * gathered)
  })

  stroke_through(pen, points, 22, ink)
  stroke_through(pen, points, 18, yarn_color(strand.yarn, light: -3))
}

fn pose_of(stage: Stage, play: Play) -> Pose {
  ms = F64(play.phase_ms)
  flown = match play.phase {
    :flying(_) => (ms / F64(flight_ms)).pow(1.6)
    :landed(_, _) => 1.0
    else => 0.0
  }

  thrust = (stage.eye - stage.tips) * flown
  pose = Pose { grip: stage.grip + thrust, tips: stage.tips + thrust, twist: play.twist() }
  match play.phase {
    :twisting(twist) => {
      danger = progress(F64(play.strain_at(twist)), F64(full_strain) * 0.55, F64(full_strain))
      Pose { ..pose, shiver: danger * danger * (26.0 + 9.0 * (ms / 22.0).sin()) }
    }
    :kinked(_) => {
      spring = 1.0 - (-ms / 170.0).exp() * (ms / 55.0).cos()
      Pose { ..pose, loop_radius: 78.0 * spring, tips: pose.tips + at(-20, 70) * spring }
    }
    else => pose
  }
}

fn rope_pieces(play: Play, challenge: Challenge, pose: Pose) -> List<Piece> {
  // Only a strand that peeled is moved away from the rope.
  claim before peeling(strand, _, _, _) {
    play.phase is :landed(_, threading) and threading.peeled.has(strand)
  }

  challenge.needle.bundle.flat_map(strand => {
    if play.phase is :landed(_, threading) and threading.peeled.has(strand) {
      strands.pieces_of(strand, pose, share => peeling(strand, pose, share, F64(play.phase_ms)))
    } else {
      strands.pieces_of(strand, pose, _ => Vector {})
    }
  })
}

// A strand that missed curls outward and back, tip first, and then falls.
fn peeling(strand: Strand, pose: Pose, share: F64, ms: F64) -> Vector {
  seconds = max(0.0, ms - pause_ms - F64(strand.yarn) * 14.0 - (1.0 - share) * 620.0) / 1000.0
  outward = polar(strand.angle_at(pose.twist), 330.0)
  (outward + at(-420, -260)) * seconds + at(0, 1700) * seconds * seconds
}
