// The practice bench. Each try is a game of its own, which sets out at the chosen needle and is
// thrown away after its verdict. So the button works by the game's very rules.
import ./gauge { Band, band_of, is_band_of }
import ./mending { Mending }
import ./play { Phase, Play, advanced, interrupted, longest_frame_ms, pressed, released }
import ./rope { Release, strand_count }
import ./smithy { Challenge, NeedleIndex, Seed, needle_count }
import ./tries { Tries }

const stillness_ms = 1000

// Whose turn it is. The giant's runs from "Show me" to the end of his verdict, and counts how long
// he has held still at the sweet spot.
pub type Hand = player | giant(still_ms: Int)

pub type Bench {
  pub readonly turn: Play,
  pub readonly hand: Hand = :player,
  pub readonly challenge: Challenge,
  pub readonly band: Band,
  pub readonly tries_by_needle: List<Tries>,
  pub readonly has_full_chalk: Bool = false,
}
  claim @tries_by_needle.size == needle_count
  // The needle is the one that a whole rope meets there, and no other ever comes up.
  claim is_met_by_whole_rope(@challenge, @turn.mending.seed, @turn.mending.first_needle)
  claim @turn.challenge() is some(shown) and identical(shown, @challenge)
  claim is_band_of(@band, @challenge.needle)
  claim if @hand is :giant(still_ms) {
    is_flawless(@turn.phase, still_ms, @challenge.needle.sweet_spot)
  }
  claim every tries in @tries_by_needle { 0 <= tries.run <= tries.clean <= tries.count }
  claim every pub method { is_counted_once(old self, self) }
  claim every pub method { @seed() == old @seed() }
  claim every pub method except [switch_to] { @index() == old @index() }
  claim every pub method except [toggle_chalk] { @has_full_chalk == old @has_full_chalk }

spec fn is_met_by_whole_rope(challenge: Challenge, seed: Seed, index: NeedleIndex) -> Bool {
  challenge.needle.bundle.size == 12
    and Mending(seed, first_needle: index).next is some(met)
    and identical(challenge, met)
}

// The giant never twists past the sweet spot, lets go anywhere else, kinks or loses a strand.
spec fn is_flawless(phase: Phase, still_ms: Int, sweet_spot: Int) -> Bool {
  match phase {
    :twisting(twist) if twist < sweet_spot => still_ms == 0
    :twisting(twist) => twist == sweet_spot and 0 <= still_ms < 1000
    :flying(release) => release == sweet_spot
    :landed(_, threading) => threading.release == sweet_spot and threading.passed.size == 12
    :slack(_) | :kinked(_) | :finished => false
  }
}

// Whatever happens, a needle's counts and marks change only as the player's own verdict on it comes
// up. And a rope in flight is judged at the twist where it was let go, against the needle that it
// was aimed at.
pub spec fn is_counted_once(before: Bench, after: Bench) -> Bool {
  own_tries = match (before.turn.phase, after.turn.phase) {
    _ if before.hand != :player => before.tries()
    (:flying(_), :landed(_, threading)) =>
      before.tries().with_landing(before.challenge.needle.timing(threading))
    (:twisting(_), :kinked(_)) => before.tries().with_kink()
    else => before.tries()
  }

  is_judged_fairly = match (before.turn.phase, after.turn.phase) {
    (:flying(release), :flying(still)) => still == release and after.index() == before.index()
    (:flying(release), :landed(_, threading)) =>
      identical(threading, before.challenge.needle.thread(release))
    (:flying(_), _) => false
    else => true
  }

  is_judged_fairly and every index in 0..needle_count {
    after.tries_by_needle[index]
      == if index == before.index() { own_tries } else { before.tries_by_needle[index] }
  }
}

pub fn Bench.new(seed: Seed, index: NeedleIndex) -> Bench {
  claim result.seed() == seed and result.index() == index and result.turn.phase == :slack(0)
  claim every tries in result.tries_by_needle { tries == Tries {} }

  turn = Play(seed, first_needle: index)
  challenge = turn.mending.next else panic("a whole rope has a needle")
  band = band_of(challenge.needle)
  Bench { turn, challenge, band, tries_by_needle: List.filled(needle_count, Tries {}) }
}

pub fn Bench.seed(self) -> Seed { @turn.mending.seed }
pub fn Bench.index(self) -> NeedleIndex { @turn.mending.first_needle }
pub fn Bench.tries(self) -> read Tries { @tries_by_needle[@index()] }
pub fn Bench.is_in_flight(self) -> Bool { @turn.phase is :flying(_) }

pub fn Bench.is_giant_twisting(self) -> Bool { @hand != :player and @turn.phase is :twisting(_) }

pub fn Bench.press(edit self) {
  claim if old @turn.shows_verdict() or old @is_giant_twisting() {
    @turn.phase == :twisting(0) and @turn.is_held and @hand == :player
  } else {
    identical(@turn, pressed(old @turn)) and @hand == old @hand
  }

  if @turn.shows_verdict() or @is_giant_twisting() {
    @turn = @turn.afresh()
    @hand = :player
  }

  @turn.press()
}

pub fn Bench.release(edit self) {
  claim @hand == old @hand
  claim identical(@turn, if old @is_giant_twisting() { old @turn } else { released(old @turn) })

  if not @is_giant_twisting() { @turn.release() }
}

pub fn Bench.interrupt(edit self) {
  claim identical(@turn, interrupted(old @turn))
  claim @hand == if old @is_giant_twisting() { :player } else { old @hand }

  if @is_giant_twisting() { @hand = :player }
  @turn.interrupt()
}

pub fn Bench.show_me(edit self) {
  claim if old @is_in_flight() {
    identical(self, old self)
  } else {
    @turn.phase == :twisting(0) and @hand == :giant(0)
  }

  if @is_in_flight() { return }
  @turn = @turn.afresh()
  @turn.press()
  @hand = :giant(0)
}

pub fn Bench.advance(edit self, frame_ms: Size) {
  // The giant twists as fast as anyone, stops at the sweet spot, and lets go a second later.
  spec ms = min(frame_ms, 50)
  spec sweet_spot = old @challenge.needle.sweet_spot
  claim if old @hand is :giant(still_ms) and old @turn.phase is :twisting(twist) {
    if twist < sweet_spot {
      @turn.phase is :twisting(now) and now == min(twist + ms, sweet_spot) and @hand == :giant(0)
    } else if still_ms + ms < 1000 {
      @turn.phase == :twisting(twist) and @hand is :giant(now) and now == still_ms + ms
    } else {
      @is_in_flight() and @hand != :player
    }
  }

  // Otherwise time passes as it does in a game, but where that would move on, the same needle comes
  // back.
  spec in_a_game = advanced(old @turn, frame_ms)
  claim if old @turn.shows_verdict() and not in_a_game.shows_verdict() {
    @hand == :player and @turn.phase == if old @turn.is_held { :twisting(0) } else { :slack(0) }
  } else if not old @is_giant_twisting() {
    identical(@turn, in_a_game) and @hand == old @hand
  }

  if @hand is :giant(still_ms) and @turn.phase is :twisting(twist) {
    return @demonstrate(twist, still_ms, min(frame_ms, longest_frame_ms))
  }

  had_verdict = @turn.shows_verdict()
  @turn.advance(frame_ms)
  if had_verdict and not @turn.shows_verdict() {
    is_held = @turn.is_held
    @turn = @turn.afresh()
    @hand = :player
    if is_held { @turn.press() }
  } else if not had_verdict and @hand == :player {
    edit tries = @tries_by_needle[@turn.mending.first_needle]
    match @turn.phase {
      :landed(challenge, threading) =>
        tries = tries.with_landing(challenge.needle.timing(threading))
      :kinked(_) => tries = tries.with_kink()
      else => {}
    }
  }
}

fn Bench.demonstrate(edit self, twist: Int, still_ms: Int, ms: Size) {
  proved require @hand == :giant(still_ms) and @turn.phase is :twisting(now) and now == twist

  to_go = @challenge.needle.sweet_spot - twist
  if to_go > 0 {
    @turn.advance(min(ms, to_go))
  } else if still_ms + ms < stillness_ms {
    @hand = :giant(still_ms + ms)
  } else {
    @turn.release()
  }
}

pub fn Bench.switch_to(edit self, index: NeedleIndex) {
  claim if old @is_in_flight() {
    identical(self, old self)
  } else {
    @index() == index and @turn.phase == :slack(0) and not @turn.is_held and @hand == :player
  }

  if @is_in_flight() { return }
  self = Bench {
    ..Bench(@seed(), index),
    tries_by_needle: @tries_by_needle,
    has_full_chalk: @has_full_chalk,
  }
}

pub fn Bench.toggle_chalk(edit self) {
  claim identical(self, Bench { ..old self, has_full_chalk: not old @has_full_chalk })

  @has_full_chalk = not @has_full_chalk
}

// How many strands have chalk rings.
pub fn Bench.chalked(self) -> Int {
  if @has_full_chalk { strand_count } else { @challenge.chalked }
}

// However a game came to this needle with all twelve strands, and whatever has been done at the
// bench, a release gets the same verdict in both.
pub proof fn is_judged_as_in_a_game(bench: Bench, game: Mending, release: Release) {
  require game.seed == bench.seed() and game.first_needle == 0
  require game.seams.size == bench.index() and game.survivors.size == 12
  claim if Mending.new(bench.seed(), first_needle: bench.index()) returns _ {
    game.next is some(met)
      and identical(bench.challenge.needle.thread(release), met.needle.thread(release))
  }
}

pub proof fn band_passes_all_twelve(bench: Bench, release: Release) {
  require bench.band.first <= release <= bench.band.last
  claim bench.challenge.needle.thread(release).passed.size == 12
}
