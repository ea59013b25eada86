// Ways for tests to work the rules, with no page.
import ../eye { Eye }
import ../needle { Needle }
import ../play { Play }
import ../rope { Yarn }
import ../smithy { Seed }

// One of a rope's needles, as it is for a player who has lost no strands.
pub fn needle_at(index: Int, seed: Seed = 7) -> Needle {
  yarns: List<Yarn> = List.filled_by(12, yarn => yarn)
  smithy.challenge(seed, index, yarns).needle
}

// A game that has had these holds, the last of which is still going on.
pub fn game_holding(holds: [Int], seed: Seed = 7) -> Play {
  var game = Play(seed)
  for ms in holds {
    game.release()
    while game.phase is not :slack(_) { game.advance(10) }
    game.press()
    for _ in 0..ms / 10 { game.advance(10) }
  }

  game
}

// Whether a point of the rules' grid is in one of the eye's holes.
pub fn is_in_eye(eye: Eye, x: Int, y: Int) -> Bool {
  eye.holes.any(hole => (x - hole.x).pow(2) + (y - hole.y).pow(2) <= hole.radius.pow(2))
}
