// Holds that several tests play on rope 7, in milliseconds, one for each needle. The test below
// gives the seams that they sew. test/support/holds.mjs has the same for the scripts.
import ../play { Play, flight_ms, verdict_ms }
import ./rules { pass, release_after }

// Each is within a frame of its sweet spot: 2939, 3286, 3335, 3802, 3991 and 4472.
pub const perfect_game = [2950, 3300, 3350, 3800, 4000, 4450]

// No two seams are alike, and the third is a kink. It scores 33.
pub const ragged_game = [2950, 3400, 5100, 3950, 4100, 3550]

// Both are far too early, so every strand is soon lost. It's a quick way to a summary, and
// scores 2.
pub const short_game = [400, 400]

// Two clean seams, and then the rope runs out.
pub const ruined_game = [2950, 3300, 400, 400]

// These leave the game under way, with a thinner rope.
pub const down_to_eleven = [3150]
pub const down_to_nine = [2950, 3400]
pub const down_to_eight = [3500]

fn seams_of(holds: [Int]) -> List<Int> {
  var game = Play(7)
  for ms in holds {
    release_after(edit game, ms)
    pass(edit game, flight_ms + verdict_ms)
  }

  game.mending.seams.map(seam => seam.yarns.size)
}

test "each list of holds sews the seams that its name says" {
  expect seams_of(perfect_game) == [12, 12, 12, 12, 12, 12]
  expect seams_of(ragged_game) == [12, 9, 0, 5, 4, 3]
  expect seams_of(short_game) == [2, 0]
  expect seams_of(ruined_game) == [12, 12, 2, 0]
  expect seams_of(down_to_eleven) == [11]
  expect seams_of(down_to_nine) == [12, 9]
  expect seams_of(down_to_eight) == [8]
}
