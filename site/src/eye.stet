// A needle's eye, and the rule for what passes through it.
import ./disc { Disc }

// An eye is all that a smith's drill has taken out of the steel. Its holes overlap, so it can have
// any shape.
pub data Eye { holes: List<Disc> }

pub fn Eye.is_open_at(self, x: Int, y: Int) -> Bool { @holes.any(hole => hole.covers_step(x, y)) }

// This is the rule as the brief words it: no point of the tip is on the steel.
pub spec fn lies_inside(tip: Disc, eye: Eye) -> Bool {
  every x: Int {
    every y: Int {
      if tip.covers(x, y) {
        any hole in eye.holes { hole.covers(x, y) }
      }
    }
  }
}

pub fn Eye.admits(self, tip: Disc) -> Bool {
  claim result == lies_inside(tip, self)

  if @holes.any(hole => hole.encloses(tip)) { return true }

  // A tip that no one hole encloses may still lie across several.
  for y in tip.y - tip.radius..=tip.y + tip.radius {
    for x in tip.x - tip.radius..=tip.x + tip.radius {
      if tip.covers_step(x, y) and not @is_open_at(x, y) { return false }
    }
  }

  true
}
