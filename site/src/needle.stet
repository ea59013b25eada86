// Forging a needle for a bundle of strands, and thrusting that bundle at it.
import ./disc { Disc }
import ./eye { Eye, lies_inside }
import ./rope { Release, Strand, latest_kink, least_release, on_arrival }

// A release this many milliseconds early or late still threads every strand.
pub const leeway = 30

// The release that an eye is shaped for. All of its leeway comes after a tap, and before a whole
// rope's kink.
pub type SweetSpot = Int where least_release + leeway <= it < latest_kink - leeway

// How much wider than its tip a strand's seat is drilled, at the least.
pub type Clearance = Int where 0 <= it <= 40

pub fn landing(strand: Strand, release: Release) -> Disc { strand.tip_at(on_arrival(release)) }

// This doesn't call `landing`, so that a slip there can't change the rule along with the code.
spec fn passes(strand: Strand, release: Release, eye: Eye) -> Bool {
  lies_inside(strand.tip_at(on_arrival(release)), eye)
}

pub type Needle {
  pub readonly bundle: List<Strand>,
  pub readonly eye: Eye,
  pub readonly sweet_spot: SweetSpot,
}
  // The eye admits the whole bundle, at every release near the sweet spot.
  claim every release in @sweet_spot - leeway..=@sweet_spot + leeway {
    every strand in @bundle { passes(strand, release, @eye) }
  }

// The eye has the outline that's given, and a seat for each strand as well. So it admits the bundle
// whatever that outline is.
pub fn Needle.forge(
  bundle: [Strand],
  outline: [Disc],
  sweet_spot: SweetSpot,
  clearance: Clearance,
) -> Needle {
  claim identical(result.bundle, bundle) and result.sweet_spot == sweet_spot

  seats = bundle.map(strand => seat_for(strand, sweet_spot, clearance))
  Needle { bundle, sweet_spot, eye: Eye { holes: seats + outline } }
}

// A hole where the strand lands, widened until it takes the tip throughout the leeway.
fn seat_for(strand: Strand, sweet_spot: SweetSpot, clearance: Clearance) -> Disc {
  claim every release in sweet_spot - leeway..=sweet_spot + leeway {
    result.encloses(landing(strand, release))
  }

  tip = landing(strand, sweet_spot)
  var seat = Disc { ..tip, radius: tip.radius + clearance }
  for release in sweet_spot - leeway..=sweet_spot + leeway {
    invariant every earlier in sweet_spot - leeway..release {
      seat.encloses(landing(strand, earlier))
    }

    seat = seat.widened_for(landing(strand, release))
  }

  seat
}

pub data Threading { release: Release, passed: List<Strand>, peeled: List<Strand> }

pub fn Needle.thread(self, release: Release) -> Threading {
  // A strand passes if its whole tip lies inside the eye on arrival, and otherwise it peels off.
  claim identical(result.passed, @bundle.filter(strand => passes(strand, release, @eye)))
  claim identical(result.peeled, @bundle.filter(strand => not passes(strand, release, @eye)))
  claim result.passed.size + result.peeled.size == @bundle.size
  claim result.release == release

  // Nobody who lets go at the right time loses a strand.
  claim if (release - @sweet_spot).abs() <= 30 { result.peeled.is_empty() }

  var passed = List<Strand>(), peeled = List<Strand>()
  for strand in @bundle {
    if @eye.admits(landing(strand, release)) { passed.push(strand) } else { peeled.push(strand) }
  }

  Threading { release, passed, peeled }
}

// How a release went. `late_ms` is below 0 for one that came before the sweet spot.
pub data Timing { late_ms: Int, is_clean: Bool }

pub fn Needle.timing(self, threading: Threading) -> Timing {
  claim @sweet_spot + result.late_ms == threading.release
  claim result.is_clean == (threading.peeled.size == 0)

  Timing { late_ms: threading.release - @sweet_spot, is_clean: threading.peeled.is_empty() }
}
