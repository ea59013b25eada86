import ../testing/rules { game_holding }

// On rope 4, a hold of 400 leaves one strand, which kinks at 3900.
test "the giant strains over a lone strand as he does over a whole rope whose bar is as full" {
  (lone_ms, whole_ms, frown) = each((1950, 2500, 0.5), (3510, 4500, 0.9), (3900, 5000, 1.0))
  var lone = game_holding([400, lone_ms], seed: 4), whole = game_holding([whole_ms], seed: 4)
  expect mood_of(lone) == mood_of(whole) and mood_of(lone).frown == frown

  // He keeps that look through a flight, and until he sees how it landed.
  lone.release()
  while lone.phase is :flying(_) {
    lone.advance(10)
    expect mood_of(lone) == mood_of(whole)
  }
}
