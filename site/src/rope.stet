// How the rope's strands move as it's twisted, and how it unwinds once it's let go.
import ./disc { Disc }

pub const strand_count = 12
pub const tip_radius = 11

pub type StrandCount = Int where 0 <= it <= strand_count

// Twist is counted in milliseconds of holding, and no rope bears more of it than a whole one.
pub const latest_kink = 5000
pub type Twist = Int where 0 <= it <= latest_kink

// The twist at which a rope of this many strands kinks.
pub fn kink_twist(strands: StrandCount) -> Twist { latest_kink - 100 * (strand_count - strands) }

// How near a rope is to its own kink. For a whole rope, it's the same number as the twist.
pub const full_strain = latest_kink
pub type Strain = Int where 0 <= it <= full_strain

// Anything less than this is a tap, which would only throw the whole rope away.
pub const least_release = 300

// A twist at which a whole rope can be let go and thrust.
pub type Release = Int where least_release <= it < latest_kink

// This says which of the rope's strands one is, and so what color it has.
pub type Yarn = Int where 0 <= it < strand_count

// The angle and reach say where the tip is when the rope is slack. The whirl is in radians for each
// unit of twist, and differs a little between strands.
pub data Strand { yarn: Yarn, angle: F64, reach: F64, whirl: F64 }

// The share of their slack reach that the strands have left.
pub fn spread_at(twist: Twist) -> F64 { 1.0 - 0.55 * F64(twist) / F64(latest_kink) }

pub fn Strand.angle_at(self, twist: Twist) -> F64 { @angle + @whirl * F64(twist) }
pub fn Strand.reach_at(self, twist: Twist) -> F64 { @reach * spread_at(twist) }

pub fn Strand.tip_at(self, twist: Twist) -> Disc {
  claim result.radius == tip_radius

  (angle, reach) = (@angle_at(twist), @reach_at(twist))
  Disc {
    x: (reach * angle.cos()).round().to_int_clamped(-500, 500),
    y: (reach * angle.sin()).round().to_int_clamped(-500, 500),
    radius: tip_radius,
  }
}

// The strand whose tip is at (x, y) when the rope has this twist.
pub fn Strand.through(x: F64, y: F64, twist: Twist, yarn: Yarn, whirl: F64) -> Strand {
  Strand {
    yarn,
    whirl,
    angle: y.atan2(x) - whirl * F64(twist),
    reach: x.hypot(y) / spread_at(twist),
  }
}

// The twist that's left when the rope reaches the needle. A tighter rope unwinds further.
pub fn on_arrival(release: Release) -> Twist {
  claim 0 < result < release

  release - 150 - release / 25
}
