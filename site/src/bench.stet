// The practice bench. Each try is a game of its own, which sets out at the chosen needle and is
// thrown away after its verdict. So the button works by the game's very rules.
import ./gauge { Band, band_of, is_band_of }
import ./mending { Mending }
import ./play { Play }
import ./rope { strand_count }
import ./smithy { Challenge, NeedleIndex, Seed, needle_count }
import ./tries { Tries }

pub type Bench {
  pub readonly turn: Play,
  pub readonly challenge: Challenge,
  pub readonly band: Band,
  pub readonly tries_by_needle: List<Tries>,
  pub readonly has_full_chalk: Bool = false,
}
  claim @tries_by_needle.size == needle_count
  // The needle is the one that a whole rope meets there, and no other ever comes up.
  claim is_met_by_whole_rope(@challenge, @turn.mending.seed, @turn.mending.first_needle)
  claim @turn.challenge() is some(shown) and identical(shown, @challenge)
  claim is_band_of(@band, @challenge.needle)
  claim every tries in @tries_by_needle { 0 <= tries.run <= tries.clean <= tries.count }
  claim every pub method { is_counted_once(old self, self) }
  claim every pub method { @seed() == old @seed() }
  claim every pub method except [switch_to] { @index() == old @index() }
  claim every pub method except [toggle_chalk] { @has_full_chalk == old @has_full_chalk }

spec fn is_met_by_whole_rope(challenge: Challenge, seed: Seed, index: NeedleIndex) -> Bool {
  challenge.needle.bundle.size == 12
    and Mending(seed, first_needle: index).next is some(met)
    and identical(challenge, met)
}

// Whatever happens, a needle's counts and marks change only as a verdict on it comes up. And a rope
// in flight is judged at the twist where it was let go, against the needle that it was aimed at.
spec fn is_counted_once(before: Bench, after: Bench) -> Bool {
  own_tries = match (before.turn.phase, after.turn.phase) {
    (:flying(_), :landed(_, threading)) =>
      before.tries().with_landing(before.challenge.needle.timing(threading))
    (:twisting(_), :kinked(_)) => before.tries().with_kink()
    else => before.tries()
  }

  is_judged_fairly = match (before.turn.phase, after.turn.phase) {
    (:flying(release), :flying(still)) => still == release and after.index() == before.index()
    (:flying(release), :landed(_, threading)) =>
      identical(threading, before.challenge.needle.thread(release))
    (:flying(_), _) => false
    else => true
  }

  is_judged_fairly and every index in 0..needle_count {
    after.tries_by_needle[index]
      == if index == before.index() { own_tries } else { before.tries_by_needle[index] }
  }
}

pub fn Bench.new(seed: Seed, index: NeedleIndex) -> Bench {
  claim result.seed() == seed and result.index() == index and result.turn.phase == :slack(0)
  claim every tries in result.tries_by_needle { tries == Tries {} }

  turn = Play(seed, first_needle: index)
  challenge = turn.mending.next else panic("a whole rope has a needle")
  band = band_of(challenge.needle)
  Bench { turn, challenge, band, tries_by_needle: List.filled(needle_count, Tries {}) }
}

pub fn Bench.seed(self) -> Seed { @turn.mending.seed }
pub fn Bench.index(self) -> NeedleIndex { @turn.mending.first_needle }
pub fn Bench.tries(self) -> read Tries { @tries_by_needle[@index()] }
pub fn Bench.is_in_flight(self) -> Bool { @turn.phase is :flying(_) }

pub fn Bench.press(edit self) {
  claim if old @turn.shows_verdict() {
    @turn.phase == :twisting(0) and @turn.is_held
  } else {
    identical(@turn, pressed(old @turn))
  }

  if @turn.shows_verdict() { @turn = @turn.afresh() }
  @turn.press()
}

pub fn Bench.release(edit self) {
  claim identical(@turn, released(old @turn))

  @turn.release()
}

pub fn Bench.interrupt(edit self) {
  claim identical(@turn, interrupted(old @turn))

  @turn.interrupt()
}

pub fn Bench.advance(edit self, frame_ms: Size) {
  // Time passes as it does in a game, but where that would move on, the same needle comes back.
  spec in_a_game = advanced(old @turn, frame_ms)
  claim if old @turn.shows_verdict() and not in_a_game.shows_verdict() {
    @turn.phase == if old @turn.is_held { :twisting(0) } else { :slack(0) }
  } else {
    identical(@turn, in_a_game)
  }

  had_verdict = @turn.shows_verdict()
  @turn.advance(frame_ms)
  edit tries = @tries_by_needle[@turn.mending.first_needle]
  match (had_verdict, @turn.phase) {
    (false, :landed(challenge, threading)) =>
      tries = tries.with_landing(challenge.needle.timing(threading))
    (false, :kinked(_)) => tries = tries.with_kink()
    (true, :slack(_) | :twisting(_) | :finished) => {
      is_held = @turn.is_held
      @turn = @turn.afresh()
      if is_held { @turn.press() }
    }
    else => {}
  }
}

pub fn Bench.switch_to(edit self, index: NeedleIndex) {
  claim if old @is_in_flight() {
    identical(self, old self)
  } else {
    @index() == index and @turn.phase == :slack(0) and not @turn.is_held
  }

  if @is_in_flight() { return }
  self = Bench {
    ..Bench(@seed(), index),
    tries_by_needle: @tries_by_needle,
    has_full_chalk: @has_full_chalk,
  }
}

pub fn Bench.toggle_chalk(edit self) {
  claim identical(self, Bench { ..old self, has_full_chalk: not old @has_full_chalk })

  @has_full_chalk = not @has_full_chalk
}

// How many strands have chalk rings.
pub fn Bench.chalked(self) -> Int {
  if @has_full_chalk { strand_count } else { @challenge.chalked }
}

// These are what a game would do, for the claims above to compare with.
spec fn pressed(turn: Play) -> Play {
  var after = copy turn
  after.press()
  after
}

spec fn released(turn: Play) -> Play {
  var after = copy turn
  after.release()
  after
}

spec fn interrupted(turn: Play) -> Play {
  var after = copy turn
  after.interrupt()
  after
}

spec fn advanced(turn: Play, frame_ms: Size) -> Play {
  var after = copy turn
  after.advance(frame_ms)
  after
}
