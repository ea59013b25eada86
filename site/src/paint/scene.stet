// Puts the whole picture together, once for each frame.
import browser
import ../play { Play }
import ../rope { Release }
import ../smithy { Challenge }
import ../vector { Vector, at }
import ./marks
import ./pen { Pen, placed }
import ./stage { Stage }
import ./steel

// The window's size is in CSS pixels, and the canvas has `sharpness` of its own to each of those.
pub fn draw(pen: Pen, game: Play, window_size: Vector, sharpness: F64) {
  stage = Stage.for_window(window_size)
  scale = stage.scale_in(window_size) * sharpness
  corner = stage.corner_in(window_size) * sharpness
  pen.reset_transform()
  pen.fill_style = "#171526"
  pen.fill_rect(0, 0, window_size.x * sharpness, window_size.y * sharpness)
  pen.set_transform(scale, 0, 0, scale, corner.x, corner.y)
  pen.line_cap = :round
  pen.line_join = :round
  if game.challenge() is some(challenge) { draw_work(pen, stage, game, challenge) }
}

fn draw_work(pen: Pen, stage: Stage, game: Play, challenge: Challenge) {
  placed(pen, stage.eye, 0, () => {
    steel.draw_needle(pen, challenge.needle.eye, stage.needle_tilt)
    marks.draw_spots(pen, challenge, game.twist())
    if game.phase is :twisting(twist) and Release.of(twist) is some(release) {
      marks.draw_chalk(pen, challenge, release)
    }
  })
}
