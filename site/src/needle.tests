import math { pi }

// Each makes a quarter turn a second, so the outer tip moves four times as fast as the inner.
const inner = Strand { yarn: 0, angle: 0.0, reach: 50.0, whirl: pi / 2000.0 }
const outer = Strand { yarn: 1, angle: pi, reach: 200.0, whirl: pi / 2000.0 }

fn plain_needle() -> Needle { Needle.forge([inner, outer], [], 3000, 10) }

test "a release at the sweet spot threads every strand" {
  expect plain_needle().thread(3000)
    == Threading { release: 3000, passed: [inner, outer], peeled: [] }
}

test "a near miss peels off the outer strand, and a wide one peels off both" {
  for release in [2900, 3100] {
    expect plain_needle().thread(release) == Threading { release, passed: [inner], peeled: [outer] }
  }

  expect plain_needle().thread(2000).peeled == [inner, outer]
}

test "it's where the tips arrive that counts, and not where they were let go" {
  needle = plain_needle()
  lined_up = on_arrival(3000)
  expect needle.eye.admits(outer.tip_at(lined_up))
  expect needle.thread(lined_up).peeled.has(outer)
}

test "a strand that misses its seat can still pass through the outline" {
  needle = Needle.forge([inner, outer], [Disc { x: 0, y: 0, radius: 80 }], 3000, 10)
  expect needle.thread(2000).passed == [inner]
}

test "a seat with no clearance is widened just enough for the leeway" {
  needle = Needle.forge([outer], [], 3000, 0)
  expect needle.thread(2970).passed == [outer] and needle.thread(3030).passed == [outer]
  expect needle.thread(2950).passed == [] and needle.thread(3050).passed == []
}
