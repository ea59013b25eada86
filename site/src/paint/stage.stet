// Where things stand in the picture. One unit of it is one step of the grid that the rules use.
import ../vector { Vector, at }

// The rope runs from `grip` to `tips`, and a thrust carries the middle of its tips to `eye`.
pub data Stage {
  size: Vector,
  eye: Vector,
  needle_tilt: F64,
  tips: Vector,
  grip: Vector,
  patch: Vector,
  patch_scale: F64,
  face: Vector,
  giant_scale: F64,
  moon: Vector,
  horizon: F64,
  lighthouse_x: F64,
  ship_x: F64,
}

const wide = Stage {
  size: at(1280, 800),
  eye: at(935, 335),
  needle_tilt: -0.2,
  tips: at(545, 480),
  grip: at(195, 625),
  patch: at(960, 400),
  patch_scale: 1,
  face: at(510, 165),
  giant_scale: 1,
  moon: at(1205, 170),
  horizon: 440,
  lighthouse_x: 58,
  ship_x: 1208,
}

const tall = Stage {
  size: at(660, 1350),
  eye: at(435, 610),
  needle_tilt: -0.14,
  tips: at(285, 875),
  grip: at(35, 1075),
  patch: at(365, 640),
  patch_scale: 0.88,
  face: at(190, 275),
  giant_scale: 0.74,
  moon: at(480, 240),
  horizon: 340,
  lighthouse_x: -110,
  ship_x: 600,
}

// Whichever stage can be drawn larger in a window of this size.
pub fn Stage.for_window(window: Vector) -> Stage {
  if wide.scale_in(window) >= tall.scale_in(window) { wide } else { tall }
}

pub fn Stage.scale_in(self, window: Vector) -> F64 { min(window.x / @size.x, window.y / @size.y) }

// Where the stage's top left corner is in the window. It stands on the bottom edge, in the middle.
pub fn Stage.corner_in(self, window: Vector) -> Vector {
  spare = window - @size * @scale_in(window)
  at(spare.x / 2.0, spare.y)
}
