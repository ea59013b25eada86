// The gauge that practice measures a release on, and the band of it that loses no strand.
import ./needle { Needle }
import ./rope { Release, latest_kink, least_release }

// The gauge runs this many milliseconds to each side of the sweet spot.
pub const reach_ms = 500

// How far along the gauge a release is, in milliseconds from its early end.
pub fn place_of(late_ms: Int) -> Int {
  claim result == if late_ms < -500 { 0 } else if late_ms > 500 { 1000 } else { late_ms + 500 }

  late_ms.clamp(-reach_ms, reach_ms) + reach_ms
}

// Both ends are included.
pub data Band { first: Release, last: Release }

// The band is round the sweet spot, has no gap, and can't be made longer at either end.
pub spec fn is_band_of(band: Band, needle: Needle) -> Bool {
  band.first <= needle.sweet_spot <= band.last and every release: Release {
    if band.first <= release <= band.last {
      needle.thread(release).passed.size == needle.bundle.size
    } else if release == band.first - 1 or release == band.last + 1 {
      needle.thread(release).passed.size < needle.bundle.size
    }
  }
}

pub fn band_of(needle: Needle) -> Band {
  claim is_band_of(result, needle)

  var first: Release = needle.sweet_spot
  while first > least_release and is_clean(needle, first - 1) { first -= 1 }

  var last: Release = needle.sweet_spot
  while last + 1 < latest_kink and is_clean(needle, last + 1) { last += 1 }

  Band { first, last }
}

fn is_clean(needle: Needle, release: Release) -> Bool { needle.thread(release).peeled.is_empty() }
