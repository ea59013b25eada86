// A game, and the practice that may be open in front of it. While it is, the button and the clock
// go to the bench alone.
import ./bench { Bench, is_counted_once }
import ./play { Play, advanced, interrupted, pressed, released }
import ./smithy { NeedleIndex, Seed }

pub type Visit { pub readonly game: Play, pub readonly bench: Bench? = none }
  claim @game.mending.first_needle == 0
  // Practice is on the game's own rope, and never while that game is under way.
  claim if @bench is some(bench) {
    bench.seed() == @game.mending.seed
      and (@game.phase is :finished or identical(@game, Play(bench.seed())))
  }
  // Nothing that's done in practice changes the game, and nor does going in or out.
  claim every pub method {
    if old @bench is not none or @bench is not none { identical(@game, old @game) }
  }
  claim every pub method except [open_practice, leave_practice] {
    (@bench is none) == (old @bench is none)
  }
  // The bench keeps its counts for as long as it's open, and isn't left during a flight.
  claim every pub method {
    if old @bench is some(before) {
      if @bench is some(after) { is_counted_once(before, after) } else { not before.is_in_flight() }
    }
  }

pub fn Visit.new(seed: Seed, practice: NeedleIndex? = none) -> Visit {
  claim identical(result.game, Play(seed))
  claim identical(result.bench, practice.map(index => Bench(seed, index)))

  Visit { game: Play(seed), bench: practice.map(index => Bench(seed, index)) }
}

// The game or the try that's on show.
pub fn Visit.shown(self) -> read Play {
  if @bench is some(bench) { bench.turn } else { @game }
}

pub fn Visit.press(edit self) {
  claim if old @bench is none {
    identical(@game, pressed(old @game))
  } else {
    Bench.press.calls.size == 1
  }

  if edit @bench is some(bench) { bench.press() } else { @game.press() }
}

pub fn Visit.release(edit self) {
  claim if old @bench is none {
    identical(@game, released(old @game))
  } else {
    Bench.release.calls.size == 1
  }

  if edit @bench is some(bench) { bench.release() } else { @game.release() }
}

pub fn Visit.interrupt(edit self) {
  claim if old @bench is none {
    identical(@game, interrupted(old @game))
  } else {
    Bench.interrupt.calls.size == 1
  }

  if edit @bench is some(bench) { bench.interrupt() } else { @game.interrupt() }
}

// Gives the game's score, if this frame sewed its last seam.
pub fn Visit.advance(edit self, frame_ms: Size) -> Int? {
  claim if old @bench is none {
    identical(@game, advanced(old @game, frame_ms))
  } else {
    Bench.advance.calls.size == 1 and Bench.advance(frame_ms: frame_ms) called
  }

  claim if old @bench is not none { result is none }
  claim result
    == if old @game.mending.next is not none and @game.mending.next is none {
      some(@game.mending.score())
    } else {
      none
    }

  had_needle = @game.mending.next is not none
  if edit @bench is some(bench) { bench.advance(frame_ms) } else { @game.advance(frame_ms) }
  if had_needle and @game.mending.next is none { @game.mending.score() } else { none }
}

pub fn Visit.open_practice(edit self, index: NeedleIndex) {
  claim if old @bench is none {
    if @game.phase is :finished {
      identical(@bench, some(Bench(@game.mending.seed, index)))
    } else {
      @bench is none
    }
  }

  if @bench is none and @game.phase is :finished { @bench = Bench(@game.mending.seed, index) }
}

pub fn Visit.switch_needle(edit self, index: NeedleIndex) {
  if edit @bench is some(bench) { bench.switch_to(index) }
}

pub fn Visit.show_me(edit self) {
  if edit @bench is some(bench) { bench.show_me() }
}

pub fn Visit.toggle_chalk(edit self) {
  if edit @bench is some(bench) { bench.toggle_chalk() }
}

// This goes back to the finished patch, or on to a game that has yet to begin.
pub fn Visit.leave_practice(edit self) {
  claim if old @has_try_in_flight() { identical(self, old self) } else { @bench is none }

  if not @has_try_in_flight() { @bench = none }
}

pub fn Visit.has_try_in_flight(self) -> Bool { @bench is some(bench) and bench.is_in_flight() }
