// Makes the six needles of a mending from a seed, each harder than the last.
import math { tau }
import random { Rng }
import ./disc { Disc }
import ./motif { Motif, Stroke }
import ./needle { Clearance, Needle, SweetSpot, leeway }
import ./rope { Strand, StrandCount, Twist, Yarn, kink_twist, latest_kink, on_arrival }
import ./vector { Vector, at }

pub const needle_count = 6
pub type NeedleIndex = Int where 0 <= it < needle_count

// The same seed always gives the same needles, so friends can try the same rope.
pub type Seed = Int where 1 <= it <= 99_999

// How hard a needle is. A turn of the rope takes `turn_ms`, and the sweet spot comes a little after
// `earliest`. `chalk` is how many strands have their landing places marked.
data Level { motifs: (Motif, Motif), turn_ms: F64, earliest: Int, clearance: Clearance, chalk: Int }

const levels = [
  Level { motifs: (:keyhole, :toadstool), turn_ms: 3600, earliest: 2800, clearance: 20, chalk: 12 },
  Level { motifs: (:crescent, :fish), turn_ms: 3400, earliest: 3000, clearance: 19, chalk: 12 },
  Level { motifs: (:anchor, :trident), turn_ms: 3200, earliest: 3200, clearance: 18, chalk: 6 },
  Level { motifs: (:hook, :serpent), turn_ms: 3000, earliest: 3500, clearance: 17, chalk: 3 },
  Level { motifs: (:seedling, :lightning), turn_ms: 2900, earliest: 3800, clearance: 17, chalk: 1 },
  Level { motifs: (:whelk, :coral), turn_ms: 2700, earliest: 4200, clearance: 16, chalk: 0 },
]

pub data Challenge { motif: Motif, needle: Needle, chalked: Int }

// The rope frays afresh for each needle, in a way that comes together as the motif at one twist.
pub fn challenge(seed: Seed, index: Int, yarns: [Yarn]) -> Challenge {
  require 0 <= index < needle_count and yarns.size <= rope.strand_count
  claim result.needle.bundle.map(strand => strand.yarn) == yarns
  claim result.needle.sweet_spot + leeway < kink_twist(yarns.size)

  level = levels[index]
  var rng = random.stream(seed, index)
  motif = if rng.chance(0.5) { level.motifs.0 } else { level.motifs.1 }
  sweet_spot = within_reach(level.earliest + rng.below(500), yarns.size)
  strokes = askew(motif.strokes(), edit rng)
  whole_rope = fray(strokes, on_arrival(sweet_spot), tau / level.turn_ms, edit rng)
  bundle = yarns.map(yarn => Strand { ..whole_rope[yarn], yarn })
  needle = Needle.forge(bundle, strokes.flat_map(drill), sweet_spot, level.clearance)
  Challenge { motif, needle, chalked: level.chalk }
}

// A thin rope may kink too soon for a whole rope's sweet spot. That then comes as much sooner as
// the kink does, which leaves the player as long between the two as a whole rope has.
fn within_reach(sweet_spot: SweetSpot, strands: StrandCount) -> SweetSpot {
  claim result + leeway < kink_twist(strands)
  claim if strands == 12 or sweet_spot + 30 < 3800 + 100 * strands { result == sweet_spot }

  kink = kink_twist(strands)
  if sweet_spot + leeway < kink { sweet_spot } else { sweet_spot - (latest_kink - kink) }
}

// Tilts a motif a little, and mirrors it half of the time.
fn askew(strokes: [Stroke], edit rng: Rng) -> List<Stroke> {
  tilt = wobble(0.3, edit rng)
  mirror = if rng.chance(0.5) { -1.0 } else { 1.0 }
  strokes.map(stroke => Stroke {
    ..stroke,
    from: tilted(stroke.from, tilt, mirror),
    via: tilted(stroke.via, tilt, mirror),
    to: tilted(stroke.to, tilt, mirror),
  })
}

fn tilted(point: Vector, tilt: F64, mirror: F64) -> Vector {
  at(point.x * mirror, point.y).turned(tilt)
}

// A strand for each yarn. They whirl at different rates, so they lie along the strokes at this
// twist, and are scattered a turn earlier.
fn fray(strokes: [Stroke], twist: Twist, whirl: F64, edit rng: Rng) -> List<Strand> {
  var places = List<Vector>()
  for stroke in strokes {
    for i in 0..stroke.strands {
      places.push(stroke.point_at((F64(i) + 0.5) / F64(stroke.strands)))
    }
  }

  rng.shuffle(edit places)
  var strands = List<Strand>()
  for yarn, place in places {
    own_whirl = whirl * (1.0 + wobble(0.13, edit rng))
    strands.push(Strand.through(place.x, place.y, twist, yarn, own_whirl))
  }

  strands
}

// Holes along a stroke, close enough together to leave a smooth edge.
fn drill(stroke: Stroke) -> List<Disc> {
  length = (stroke.via - stroke.from).length() + (stroke.to - stroke.via).length()
  steps = (length / 5.0).to_int_clamped(1, 100)
  List.filled_by(steps + 1, step => {
    share = F64(step) / F64(steps)
    center = stroke.point_at(share)
    Disc { x: whole(center.x), y: whole(center.y), radius: whole(stroke.radius_at(share)) }
  })
}

fn whole(number: F64) -> Int {
  number.round().to_int() else panic("a motif has no NaN in it")
}

fn wobble(size: F64, edit rng: Rng) -> F64 { (rng.float() * 2.0 - 1.0) * size }
