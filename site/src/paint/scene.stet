// Puts the whole picture together, once for each frame.
import browser
import ../play { Play }
import ../vector { Vector }
import ./pen { Pen }
import ./stage { Stage }
import ./work { draw_work }

// The window's size is in CSS pixels, and the canvas has `sharpness` of its own to each of those.
pub fn draw(pen: Pen, game: Play, window_size: Vector, sharpness: F64) {
  stage = Stage.for_window(window_size)
  scale = stage.scale_in(window_size) * sharpness
  corner = stage.corner_in(window_size) * sharpness
  pen.reset_transform()
  pen.fill_style = "#171526"
  pen.fill_rect(0, 0, window_size.x * sharpness, window_size.y * sharpness)
  pen.set_transform(scale, 0, 0, scale, corner.x, corner.y)
  pen.line_cap = :round
  pen.line_join = :round
  if game.challenge() is some(challenge) { draw_work(pen, stage, game, challenge) }
}
