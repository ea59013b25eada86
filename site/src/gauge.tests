import ./rope { Strand }
import ./smithy { NeedleIndex, Seed }
import ./testing/rules { needle_at }

test place_of {
  -1472 => 0
  -500  => 0
  -22   => 478
  0     => 500
  500   => 1000
  527   => 1000
}

test "the bands of rope 7's lightning and coral" {
  expect band_of(needle_at(4)) == Band { first: 3938, last: 4042 }
  expect band_of(needle_at(5)) == Band { first: 4414, last: 4530 }
}

test "a needle that can't be missed has a band from the end of a tap to the kink" {
  on_the_axis = Strand { yarn: 0, angle: 0.0, reach: 0.0, whirl: 0.002 }
  expect band_of(Needle.forge([on_the_axis], [], 3000, 0)) == Band { first: 300, last: 4999 }
}

// This strand turns once a second, and so comes back to its seat.
test "a second run of clean releases isn't part of the band" {
  needle = Needle.forge([Strand { yarn: 0, angle: 0.0, reach: 60.0, whirl: 0.00654 }], [], 3000, 15)
  expect is_clean(needle, 4000) and band_of(needle).last < 3200
}

test "a whole rope's band fits on the gauge" (seed: Seed, index: NeedleIndex) {
  needle = needle_at(index, seed: seed)
  band = band_of(needle)
  expect needle.sweet_spot - reach_ms < band.first and band.last < needle.sweet_spot + reach_ms
}
