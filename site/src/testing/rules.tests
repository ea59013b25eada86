// Ways for tests to work the rules, with no page.
import ../bench { Bench }
import ../eye { Eye }
import ../needle { Needle }
import ../play { Play }
import ../rope { Yarn }
import ../smithy { Seed }

// A game or the bench. Stet won't let these members share the names of `press` and `advance`.
pub trait Playable {
  set_button(edit self, is_down: Bool)
  run_frame(edit self, ms: Size)
}

pub Play is Playable {
  fn set_button(edit self, is_down: Bool) {
    if is_down { @press() } else { @release() }
  }

  fn run_frame(edit self, ms: Size) { @advance(ms) }
}

pub Bench is Playable {
  fn set_button(edit self, is_down: Bool) {
    if is_down { @press() } else { @release() }
  }

  fn run_frame(edit self, ms: Size) { @advance(ms) }
}

pub fn pass<T: Playable>(edit played: T, ms: Size) {
  for _ in 0..ms / 10 { played.run_frame(10) }
}

// The button is still down after this.
pub fn press_for<T: Playable>(edit played: T, ms: Size) {
  played.set_button(true)
  pass(edit played, ms)
}

pub fn release_after<T: Playable>(edit played: T, ms: Size) {
  press_for(edit played, ms)
  played.set_button(false)
}

pub fn whole_rope() -> List<Yarn> { List.filled_by(12, yarn => yarn) }

// One of a rope's needles, as it is for a player who has lost no strands.
pub fn needle_at(index: Int, seed: Seed = 7) -> Needle {
  smithy.challenge(seed, index, whole_rope()).needle
}

// A game that has had these holds, the last of which is still going on.
pub fn game_holding(holds: [Int], seed: Seed = 7) -> Play {
  var game = Play(seed)
  for ms in holds {
    game.release()
    while game.phase is not :slack(_) { game.advance(10) }
    press_for(edit game, ms)
  }

  game
}

// Whether a point of the rules' grid is in one of the eye's holes.
pub fn is_in_eye(eye: Eye, x: Int, y: Int) -> Bool {
  eye.holes.any(hole => (x - hole.x).pow(2) + (y - hole.y).pow(2) <= hole.radius.pow(2))
}

// A pixel on the eye's edge is a blend of steel and of what's beyond, so it says nothing.
pub fn is_off_the_edge(eye: Eye, x: Int, y: Int) -> Bool {
  [(2, 0), (-2, 0), (0, 2), (0, -2)].all(((right, down)) => {
    is_in_eye(eye, x + right, y + down) == is_in_eye(eye, x, y)
  })
}
