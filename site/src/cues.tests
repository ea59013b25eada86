import ./testing/rules { game_holding }

// How many times the cue changes in the next second.
fn cues_in_a_second(edit game: Play) -> Int {
  var count = 0
  for _ in 0..100 {
    before = cue_of(game)
    game.advance(10)
    if cue_of(game) != before { count += 1 }
  }

  count
}

test "the rope is silent until it's twisted, and then creaks faster each second" {
  var game = Play(7)
  expect cues_in_a_second(edit game) == 0
  game.press()
  expect List.filled_by(4, _ => cues_in_a_second(edit game)) == [6, 10, 14, 18]
}

// On rope 4, a hold of 400 leaves one strand, which kinks at 3900.
test "a lone strand creaks as a whole rope does when its bar is as full" {
  for (lone_ms, whole_ms, number) in [(390, 500, 2), (1950, 2500, 22), (3890, 4990, 69)] {
    expect cue_of(game_holding([400, lone_ms], seed: 4)) == :creak(number)
    expect cue_of(game_holding([whole_ms], seed: 4)) == :creak(number)
  }
}

test "a landing has a clear note for each strand that passed, and a rough one for each that peeled" {
  notes = Cue.landing(8, 3).notes()
  expect notes.count(note => not note.is_rough) == 8 and notes.count(note => note.is_rough) == 3
}

test "a thicker seam has a higher note in the finale" {
  expect Cue.finale([10, 5, 0]).notes().map(note => note.hertz) == [880.0, 440.0, 220.0]
}
