fn sweet_spot(mending: Mending) -> Release {
  (mending.next else panic("the patch is finished")).needle.sweet_spot
}

fn thicknesses(mending: Mending) -> List<Int> { mending.seams.map(seam => seam.yarns.size) }

test "any rope can be sewn perfectly" (seed: Seed) {
  var mending = Mending(seed)
  while mending.next is not none { _ = mending.thrust(sweet_spot(mending)) }
  expect thicknesses(mending) == [12, 12, 12, 12, 12, 12] and mending.score() == 72
}

test "only the survivors of a miss go on, and they can all get through" {
  var mending = Mending(7)
  missed = mending.thrust(sweet_spot(mending) + 250)
  left = missed.passed.size
  expect 0 < left < 12 and mending.peeled_count == 12 - left
  expect mending.thrust(sweet_spot(mending)).passed.size == left
  expect thicknesses(mending) == [left, left] and mending.score() == 2 * left
}

test "a kink spoils one seam and keeps the strands" {
  var mending = Mending(7)
  mending.kink()
  _ = mending.thrust(sweet_spot(mending))
  expect thicknesses(mending) == [0, 12]
  expect mending.seams.map(seam => seam.is_kinked) == [true, false]
}

test "the work stops when the last strand peels off" {
  var mending = Mending(7)
  while mending.next is not none { _ = mending.thrust(300) }
  expect mending.seams.size < 6 and mending.survivors == [] and mending.peeled_count == 12
}

test "a strand that has peeled off is in no later seam" (seed: Seed, errors: [i8]) {
  var mending = Mending(seed)
  for error in errors {
    if mending.next is none { break }
    before = copy mending.survivors
    threading = mending.thrust(sweet_spot(mending) + error)
    expect (threading.passed + threading.peeled).map(strand => strand.yarn).sorted() == before
  }
}
