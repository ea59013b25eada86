import ./needle { landing }
import ./rope { latest_kink, least_release, strand_count, tip_radius }
import ./testing/rules { whole_rope }
import ./vector { polar }

test "every motif has a place for each strand" {
  for motif in Motif.all {
    expect motif.strokes().sum(stroke => stroke.strands) == strand_count
  }
}

test "a seed always gives the same needle, and another seed gives another" {
  expect challenge(7, 2, whole_rope()) == challenge(7, 2, whole_rope())
  expect challenge(7, 2, whole_rope()) != challenge(8, 2, whole_rope())
}

test "an eye has seats only for the strands that are left" {
  (full, thin) = (challenge(7, 2, whole_rope()).needle, challenge(7, 2, [3, 8]).needle)
  expect thin.bundle == [full.bundle[3], full.bundle[8]]
  expect thin.eye.holes.size == full.eye.holes.size - 10
}

// A whole rope's coral is at 4472. Seven strands kink at 4500, which is within its leeway.
test "a sweet spot comes sooner only for a rope that would kink too soon for it" {
  sweet_spots =
    [12, 8, 7, 4, 1].map(strands => challenge(7, 5, whole_rope()[..strands]).needle.sweet_spot)
  expect sweet_spots == [4472, 4472, 3972, 3672, 3372]
}

test "a sweet spot stays if the last of its leeway is 1 ms before the kink" {
  expect within_reach(3869, 1) == 3869 and within_reach(3870, 1) == 2770
}

test "a thinned rope meets the same motif, and its tips land in the same places" (
  seed: Seed,
  index: NeedleIndex,
  last: Yarn,
) {
  (full, thin) =
    (challenge(seed, index, whole_rope()), challenge(seed, index, whole_rope()[..last + 1]))
  expect thin.motif == full.motif
  for i, strand in thin.needle.bundle {
    expect landing(strand, thin.needle.sweet_spot)
      == landing(full.needle.bundle[i], full.needle.sweet_spot)
  }
}

// A tight rope can slip through a roomy eye a second time, near the kink, and the brief allows
// that.
test "no eye is so wide that timing doesn't matter" (seed: Seed, index: NeedleIndex) {
  needle = challenge(seed, index, whole_rope()).needle
  var clean_releases = 0
  for release in least_release..latest_kink by 100 {
    if needle.thread(release).peeled.is_empty() { clean_releases += 1 }
  }

  // That's out of 47.
  expect clean_releases <= 7
}

// Whether the tip is on the steel anywhere that's this far from its middle. It's measured in
// floating point, and owes nothing to the rule's own arithmetic.
fn is_on_steel(needle: Needle, tip: Disc, reach: F64) -> Bool {
  List.filled_by(360, degrees => F64(degrees).to_radians()).any(angle => {
    point = at(F64(tip.x), F64(tip.y)) + polar(angle, reach)
    needle.eye.holes.all(hole => (point - at(F64(hole.x), F64(hole.y))).length() > F64(hole.radius))
  })
}

test "a strand peels off if a thin spur of steel reaches over a step into its tip" {
  (seed, release): (Seed, Int) = each((57, 3186), (79, 3358))
  needle = challenge(seed, 2, whole_rope()).needle
  struck = needle.bundle.filter(strand => is_on_steel(needle, landing(strand, release), 10))
  expect not struck.is_empty()
  expect struck.all(strand => needle.thread(release).peeled.has(strand))
}

// Few releases leave a tip just on the edge, so each case tries a run of them.
test "a tip that passes is clear of the steel, to within a quarter of a step" (
  seed: Seed,
  index: NeedleIndex,
  error: i8,
) {
  needle = challenge(seed, index, whole_rope()).needle
  for offset in -128..=128 by 32 {
    release = needle.sweet_spot + Int(error) + offset
    for strand in needle.thread(release).passed {
      expect not is_on_steel(needle, landing(strand, release), F64(tip_radius) - 0.25)
    }
  }
}

test "no eye breaks out of the needle's head, which reaches 200 from its middle" (
  seed: Seed,
  index: NeedleIndex,
  last: Yarn,
) {
  ropes = [whole_rope(), whole_rope().filter(yarn => yarn <= last)]
  for hole in ropes.flat_map(yarns => challenge(seed, index, yarns).needle.eye.holes) {
    expect F64(hole.x).hypot(F64(hole.y)) + F64(hole.radius) <= 190.0
  }
}
