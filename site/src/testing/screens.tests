// The screens on which page tests look at the picture.
import test_tabs { BrowserTab, wait }
import ../vector { Vector, at }

// A device, and where the picture should be on it, in CSS pixels. The places of the eye and the
// patch, and the length of a step of the grid, are worked out by hand and not by the page's code.
pub data Screen { width: Int, height: Int, density: F64, eye: Vector, patch: Vector, step: F64 }

pub const desktop = Screen {
  width: 1280,
  height: 800,
  density: 1,
  eye: at(935, 335),
  patch: at(960, 400),
  step: 1,
}

pub const laptop = Screen {
  width: 1536,
  height: 864,
  density: 1.25,
  eye: at(1086.6, 361.8),
  patch: at(1113.6, 432),
  step: 1.08,
}

pub const upright_phone = Screen {
  width: 390,
  height: 844,
  density: 3,
  eye: at(257.05, 406.73),
  patch: at(215.68, 424.45),
  step: 0.5909,
}

pub const sideways_phone = Screen {
  width: 844,
  height: 390,
  density: 2,
  eye: at(565.81, 163.31),
  patch: at(578, 195),
  step: 0.4875,
}

// This takes one frame.
pub fn move_to(tab: BrowserTab, screen: Screen) {
  tab.resize(screen.width, screen.height, pixel_ratio: screen.density)
  wait(50ms)
}

// Painting is quickest in a small window.
pub fn shrink(tab: BrowserTab) { tab.resize(320, 480) }
