// Puts the whole picture together, once for each frame.
import browser
import ../play { Play }
import ../smithy { Challenge }
import ../vector { polar }
import ../visit { Visit }
import ./giant { draw_giant }
import ./harbor { draw_harbor }
import ./marks { Aids }
import ./moods { mood_of }
import ./patch { draw_patch }
import ./pen { Pen, placed }
import ./stage { Framing, Stage, Subject }
import ./work { draw_work }

// The canvas has `sharpness` pixels of its own to each CSS pixel. `seconds` moves only the scenery.
pub fn draw(pen: Pen, visit: Visit, framing: Framing, sharpness: F64, seconds: F64) {
  play = visit.shown()
  (stage, scale, corner) = (framing.stage, framing.scale * sharpness, framing.corner * sharpness)
  pen.set_transform(scale, 0, 0, scale, corner.x, corner.y)
  pen.line_cap = :round
  pen.line_join = :round
  draw_backdrop(pen, stage, play, seconds)
  if play.challenge() is some(challenge) {
    draw_work(pen, stage, play, challenge, aids_of(visit, challenge), () => {
      pen.set_transform(scale, 0, 0, scale, corner.x, corner.y)
      draw_backdrop(pen, stage, play, seconds)
    })
  } else {
    draw_patch(pen, stage, play.mending, F64(play.phase_ms))
  }
}

// The bench makes the plaque tall enough to hide the rope.
pub fn subject_of(visit: Visit) -> Subject {
  if visit.bench is not none {
    :eye_and_rope
  } else if visit.game.phase is :finished {
    :patch
  } else {
    :eye
  }
}

fn aids_of(visit: Visit, challenge: Challenge) -> Aids {
  bench = visit.bench else return Aids { ring_count: challenge.chalked, is_for_study: false }
  Aids { ring_count: bench.chalked(), is_for_study: bench.hand != :player }
}

fn draw_backdrop(pen: Pen, stage: Stage, play: Play, seconds: F64) {
  draw_harbor(pen, stage, seconds)
  placed(pen, stage.face, 0, () => {
    pen.scale(stage.giant_scale, stage.giant_scale)
    draw_giant(pen, mood_of(play), polar((stage.eye - stage.face).angle(), 1), seconds)
  })
}
