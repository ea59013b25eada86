// A needle's eye, and the rule for what passes through it.
import ./disc { Area, Disc }

// An eye is all that a smith's drill has taken out of the steel. Its holes overlap, so it can have
// any shape.
pub data Eye { holes: List<Disc> }

spec fn is_open_at(eye: Eye, x: Int, y: Int) -> Bool {
  any hole in eye.holes { hole.covers(x, y) }
}

// This is the rule as the brief words it: no point of the tip is on the steel.
pub spec fn lies_inside(tip: Disc, eye: Eye) -> Bool {
  every x: Int {
    every y: Int {
      if tip.covers(x, y) { is_open_at(eye, x, y) }
    }
  }
}

pub fn Eye.admits(self, tip: Disc) -> Bool {
  claim result == lies_inside(tip, self)
  claim terminates

  // A tip that no one hole encloses may still lie across several.
  @holes.any(hole => hole.encloses(tip)) or @admits_part(tip, tip.bounds())
}

// Whether as much of the tip as is in this area is in the open. There are too many points to try
// each, so an area is halved only for as long as it's in doubt.
fn Eye.admits_part(self, tip: Disc, area: Area) -> Bool {
  claim result == every x: Int {
    every y: Int {
      if area.has(x, y) and tip.covers(x, y) { is_open_at(self, x, y) }
    }
  }

  decreases area.right - area.left + area.bottom - area.top

  if not tip.covers_some_of(area) or @holes.any(hole => hole.covers_all_of(area)) { return true }
  if area.left == area.right and area.top == area.bottom { return false }
  (first, second) = area.halves()
  @admits_part(tip, first) and @admits_part(tip, second)
}
