// Where things stand in the picture. One unit of it is one step of the grid that the rules use.
import page { Rect }
import ../vector { Vector, at }

pub const hoop_radius = 290.0

// No eye reaches further than this from its middle.
const eye_reach = 190.0

// Half the thickness of the rope, where its strands are laid up together.
const rope_reach = 36.0

// The rope runs from `grip` to `tips`, and a thrust carries the middle of its tips to `eye`.
pub data Stage {
  size: Vector,
  eye: Vector,
  needle_tilt: F64,
  tips: Vector,
  grip: Vector,
  patch: Vector,
  patch_scale: F64,
  face: Vector,
  giant_scale: F64,
  moon: Vector,
  horizon: F64,
  lighthouse_x: F64,
  ship_x: F64,
}

const wide = Stage {
  size: at(1280, 800),
  eye: at(935, 335),
  needle_tilt: -0.2,
  tips: at(545, 480),
  grip: at(195, 625),
  patch: at(960, 400),
  patch_scale: 1,
  face: at(510, 165),
  giant_scale: 1,
  moon: at(1205, 170),
  horizon: 440,
  lighthouse_x: 58,
  ship_x: 1208,
}

const tall = Stage {
  size: at(660, 1350),
  eye: at(435, 610),
  needle_tilt: -0.14,
  tips: at(285, 875),
  grip: at(35, 1075),
  patch: at(365, 640),
  patch_scale: 0.88,
  face: at(190, 275),
  giant_scale: 0.74,
  moon: at(480, 240),
  horizon: 340,
  lighthouse_x: -110,
  ship_x: 600,
}

// How a stage is shown in a window. `corner` is where its top left corner is, in CSS pixels.
pub data Framing { stage: Stage, scale: F64, corner: Vector }

// What the plaque of words mustn't hide.
pub type Subject = eye | eye_and_rope | patch

// The stage is as large as fits, and stands on the middle of the window's bottom edge. But if the
// plaque would then hide the subject, the stage is raised clear of it.
pub fn framing(window: Vector, plaque: Rect?, subject: Subject) -> Framing {
  // The style sheets change their layout at this same shape.
  stage = if window.x > window.y { wide } else { tall }
  scale = min(window.x / stage.size.x, window.y / stage.size.y)
  corner = at(stage.left_in(window, scale), window.y - stage.size.y * scale)
  standing = Framing { stage, scale, corner }
  if plaque is some(box) and standing.hidden_foot(subject, box) is some(foot) {
    stage.raised(window, scale, foot, box)
  } else {
    standing
  }
}

// How far down the stage the subject reaches, if the plaque hides any of it.
fn Framing.hidden_foot(self, subject: Subject, plaque: Rect) -> F64? {
  match subject {
    :eye => @hidden_foot_around(@stage.eye, eye_reach, plaque)
    :eye_and_rope => @hidden_foot_of_rope(plaque) else @hidden_foot(:eye, plaque)
    :patch => @hidden_foot_around(@stage.patch, hoop_radius * @stage.patch_scale, plaque)
  }
}

fn Framing.hidden_foot_around(self, middle: Vector, reach: F64, plaque: Rect) -> F64? {
  is_hidden = plaque.overlaps(square_around(@corner + middle * @scale, reach * @scale))
  if is_hidden { middle.y + reach } else { none }
}

// The rope is shown as far as the fist, and only in an upright window. The eye matters more, so the
// rope stays hidden where showing it would shrink the eye by over a fifth.
fn Framing.hidden_foot_of_rope(self, plaque: Rect) -> F64? {
  foot = @stage.grip.y + rope_reach
  is_hidden = plaque.y < @corner.y + foot * @scale
  has_room = 0.8 * foot * @scale <= plaque.y
  if @stage == tall and is_hidden and has_room { foot } else { none }
}

// Puts all of the stage that's above `foot` above the plaque. It shrinks to keep its top in the
// window, though never so far that the game can't be played.
fn Stage.raised(self, window: Vector, scale: F64, foot: F64, plaque: Rect) -> Framing {
  smaller = (plaque.y / foot).clamp(scale / 2.0, scale)
  corner = at(@left_in(window, smaller), plaque.y - foot * smaller)
  Framing { stage: self, scale: smaller, corner }
}

fn Stage.left_in(self, window: Vector, scale: F64) -> F64 { (window.x - @size.x * scale) / 2.0 }

fn square_around(middle: Vector, reach: F64) -> Rect {
  Rect { x: middle.x - reach, y: middle.y - reach, width: 2.0 * reach, height: 2.0 * reach }
}
