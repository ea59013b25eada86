// What the one button does, and what happens as time passes.
import ./mending { Mending, Seam }
import ./needle { Threading, leeway }
import ./rope { Release, Strain, Twist, full_strain, kink_twist, least_release }
import ./smithy { Challenge, NeedleIndex, Seed }

pub const flight_ms = 380
pub const verdict_ms = 2600

// A slow frame counts as no longer than this, so that it can't jump over a sweet spot.
pub const longest_frame_ms = 50

// A rope that's dropped unwinds this many times as fast as it was twisted.
const slackening_rate = 6

// The mending has moved on by the time of a verdict, so those phases keep the needle that they
// show.
pub type Phase =
  | slack(Twist)
  | twisting(Twist)
  | flying(Release)
  | landed(Challenge, Threading)
  | kinked(Challenge)
  | finished

pub type Play {
  pub readonly mending: Mending,
  pub readonly phase: Phase = :slack(0),
  pub readonly phase_ms: Int = 0,
  pub readonly needle_ms: Int = 0,
  pub readonly is_held: Bool = false,
  pub readonly was_tapped: Bool = false,
}
  claim is_possible(@phase, @mending, @is_held)
  claim is_on_time(@phase, @phase_ms)
  claim shows_what_was_sewn(@phase, @mending)
  claim every pub method { is_judged_once(old self, self) }

// The rope is only in hand while there's a needle to thread, and never twists by itself or past the
// kink. The patch is only shown once there's no needle left to thread.
spec fn is_possible(phase: Phase, mending: Mending, is_held: Bool) -> Bool {
  kink = kink_twist(mending.survivors.size)
  match phase {
    :slack(twist) => mending.next is not none and twist < kink
    :twisting(twist) => mending.next is not none and twist < kink and is_held
    :flying(release) => mending.next is not none and release < kink
    :landed(_, _) | :kinked(_) => true
    :finished => mending.next is none
  }
}

// The twist is the time that this hold has lasted, and no flight or verdict outstays its time.
spec fn is_on_time(phase: Phase, phase_ms: Int) -> Bool {
  match phase {
    :twisting(twist) => twist == phase_ms
    :flying(_) => 0 <= phase_ms < flight_ms
    :landed(_, _) | :kinked(_) => 0 <= phase_ms < verdict_ms
    :slack(_) | :finished => phase_ms >= 0
  }
}

// A verdict is what the rule says of the needle on show, and is the patch's newest seam.
spec fn shows_what_was_sewn(phase: Phase, mending: Mending) -> Bool {
  match phase {
    :landed(challenge, threading) => {
      identical(threading, challenge.needle.thread(threading.release))
        and challenge.needle.bundle.size <= 12
        and threading.release < kink_twist(challenge.needle.bundle.size)
        and mending.survivors == threading.passed.map(strand => strand.yarn)
        and mending.seams.last() == Seam {
          motif: challenge.motif,
          yarns: mending.survivors,
          timing: challenge.needle.timing(threading),
        }
    }
    :kinked(challenge) => {
      challenge.needle.bundle.size == mending.survivors.size
        and mending.seams.last() == Seam { motif: challenge.motif, yarns: [], is_kinked: true }
    }
    else => true
  }
}

// Whatever happens, a rope in flight keeps the twist that it was let go at until it lands. The
// patch gains one seam as a verdict comes up, and doesn't change at any other time.
spec fn is_judged_once(before: Play, after: Play) -> Bool {
  is_same_patch = identical(after.mending, before.mending)
  match (before.phase, after.phase) {
    (:twisting(twist), :flying(release)) => release == twist and is_same_patch
    (:flying(release), :flying(still)) => still == release and is_same_patch
    (:flying(release), :landed(challenge, threading)) => {
      threading.release == release
        and gains_a_seam(before.mending, after.mending, challenge, threading.passed.size)
    }
    (:twisting(_), :kinked(challenge)) => {
      after.mending.survivors == before.mending.survivors
        and gains_a_seam(before.mending, after.mending, challenge, 0)
    }
    (:flying(_), _) | (_, :flying(_)) => false
    (_, :landed(_, _) | :kinked(_)) => identical(after.phase, before.phase) and is_same_patch
    else => is_same_patch
  }
}

// The seam is for the needle that was being aimed at, and the earlier seams stay as they were.
spec fn gains_a_seam(before: Mending, after: Mending, challenge: Challenge, points: Int) -> Bool {
  before.next is some(aimed_at)
    and identical(challenge, aimed_at)
    and after.seams.size == before.seams.size + 1
    and after.seams[..before.seams.size] == before.seams
    and after.score() == before.score() + points
}

pub fn Play.new(seed: Seed, first_needle: NeedleIndex = 0) -> Play {
  claim identical(result.mending, Mending(seed, first_needle: first_needle))
    and result.phase == :slack(0)
  claim not result.is_held

  Play { mending: Mending(seed, first_needle: first_needle) }
}

// A whole, slack rope at the needle that this began with. That needle stays where it's held, and
// isn't brought up anew.
pub fn Play.afresh(self) -> Play {
  Play { ..Play(@mending.seed, first_needle: @mending.first_needle), needle_ms: @needle_ms }
}

// A press during a verdict is remembered, and starts the twist as soon as the next needle is up.
pub fn Play.press(edit self) {
  claim identical(@mending, old @mending)
  claim @is_held
  claim if old @phase is :slack(_) { @phase == :twisting(0) } else { is_unmoved(old self, self) }

  @is_held = true
  if @phase is :slack(_) {
    @was_tapped = false

    // Twist that's left from an earlier hold would make a tap thrust, or bring the kink early.
    @enter(:twisting(0))
  }
}

pub fn Play.release(edit self) {
  claim identical(@mending, old @mending)
  claim if old @phase is :twisting(twist) and twist >= least_release { @phase == :flying(twist) }
  claim not @is_held
  claim if old @phase is not :twisting(_) { is_unmoved(old self, self) }

  // A hold of under 0.3 seconds thrusts nothing, and any longer one sets out on a whole flight.
  claim if old @phase is :twisting(_) {
    if old @phase_ms < 300 { @phase is :slack(_) } else { @phase is :flying(_) and @phase_ms == 0 }
  }

  if @phase is :twisting(twist) {
    @was_tapped = twist < least_release
    @enter(if twist < least_release { :slack(twist) } else { :flying(twist) })
  }

  @is_held = false
}

// The hold was broken by something other than the player, such as a phone call. That costs nothing.
pub fn Play.interrupt(edit self) {
  claim identical(@mending, old @mending)
  claim if old @phase is :twisting(twist) { @phase == :slack(twist) }
  claim not @is_held
  claim if old @phase is not :twisting(_) { is_unmoved(old self, self) }

  if @phase is :twisting(twist) { @enter(:slack(twist)) }
  @is_held = false
}

spec fn is_unmoved(before: Play, after: Play) -> Bool {
  identical(after.phase, before.phase) and after.phase_ms == before.phase_ms
}

pub fn Play.advance(edit self, frame_ms: Size) {
  // However slow the frames are, the twist stops at least once within the sweet spot's leeway.
  claim if old @phase is :twisting(before) and old @mending.next is some(next) {
    if before < next.needle.sweet_spot - leeway {
      @phase is :twisting(after) and after <= next.needle.sweet_spot + leeway
    }
  }

  // Only a kink or a landing changes the patch.
  claim identical(@mending, old @mending)
    or (old @phase is :twisting(_) and @phase is :kinked(_))
    or (old @phase is :flying(_) and @phase is :landed(_, _))

  // Each phase runs by the frames' clock, on which no frame counts as over 50 ms. A hold kinks at
  // five seconds, less a tenth for each strand that has peeled off, and no sooner. It then has to
  // be pressed afresh. Time alone never thrusts or twists.
  spec kink_ms = 5000 - 100 * old @mending.peeled_count
  spec elapsed = old @phase_ms + min(frame_ms, 50)
  claim match old @phase {
    :slack(_) => @phase is :slack(_)
    :twisting(_) if elapsed < kink_ms => @phase is :twisting(twist) and twist == elapsed
    :twisting(_) => @phase is :kinked(_) and @phase_ms == 0 and not @is_held
    :flying(_) if elapsed < flight_ms => @phase is :flying(_) and @phase_ms == elapsed
    :flying(_) => @phase is :landed(_, _) and @phase_ms == 0
    :landed(_, _) | :kinked(_) if elapsed < verdict_ms =>
      identical(@phase, old @phase) and @phase_ms == elapsed
    :landed(_, _) | :kinked(_) if @mending.next is none => @phase is :finished
    :landed(_, _) | :kinked(_) => @phase == if old @is_held { :twisting(0) } else { :slack(0) }
    :finished => @phase is :finished
  }

  claim @is_held == old @is_held or (old @phase is :twisting(_) and @phase is :kinked(_))

  ms = min(frame_ms, longest_frame_ms)
  @needle_ms += ms
  match @phase {
    :slack(twist) => @phase = :slack(max(0, twist - ms * slackening_rate))
    :twisting(twist) if twist + ms < @kink_twist() => @phase = :twisting(twist + ms)
    :twisting(_) => return @throw_kink()
    :flying(release) => if @phase_ms + ms >= flight_ms { return @land(release) }
    :landed(_, _) | :kinked(_) => if @phase_ms + ms >= verdict_ms { return @take_next_needle() }
    :finished => {}
  }

  @phase_ms += ms
}

// The button has to be pressed afresh after this, or one long hold would kink every seam.
fn Play.throw_kink(edit self) {
  @phase = :kinked(@mending.next else panic("there's no needle"))
  @phase_ms = 0
  @is_held = false
  @mending.kink()
}

fn Play.land(edit self, release: Release) {
  proved require release < kink_twist(@mending.survivors.size)

  challenge = @mending.next else panic("there's no needle")
  @phase = :landed(challenge, @mending.thrust(release))
  @phase_ms = 0
}

fn Play.take_next_needle(edit self) {
  @needle_ms = 0
  @enter(
    if @mending.next is none { :finished } else if @is_held { :twisting(0) } else { :slack(0) }
  )
}

fn Play.enter(edit self, take phase: Phase) {
  proved require is_possible(phase, @mending, @is_held) and is_on_time(phase, 0)
  proved require shows_what_was_sewn(phase, @mending)

  @phase = phase
  @phase_ms = 0
}

// The needle that's on show, which is none once the patch is finished.
pub fn Play.challenge(self) -> read Challenge? {
  claim (result is none) == (@phase is :finished)
  claim if result is some(shown) {
    if @phase is :landed(judged, _) | :kinked(judged) {
      identical(shown, judged)
    } else {
      @mending.next is some(aimed_at) and identical(shown, aimed_at)
    }
  }

  match @phase {
    :landed(challenge, _) | :kinked(challenge) => challenge
    else => @mending.next
  }
}

pub fn Play.shows_verdict(self) -> Bool { @phase is :landed(_, _) | :kinked(_) }

// It counts from 1.
pub fn Play.needle_number(self) -> Int {
  @mending.first_needle
    + @mending.seams.size
    + if @phase is :slack(_) | :twisting(_) | :flying(_) { 1 } else { 0 }
}

// The twist at which the rope on show kinks. Through a verdict, that's still the rope that set out.
fn Play.kink_twist(self) -> Twist {
  shown = @challenge() else panic("there's no needle")
  kink_twist(shown.needle.bundle.size)
}

// The twist that the rope has just now. In flight it runs down to what it will have on arrival.
pub fn Play.twist(self) -> Twist {
  claim if @phase is :twisting(_) { result == @phase_ms }
  claim if @phase is :flying(release) { rope.on_arrival(release) <= result <= release }

  match @phase {
    :slack(twist) | :twisting(twist) => twist
    :flying(release) => release - (release - rope.on_arrival(release)) * @phase_ms / flight_ms
    :landed(_, threading) => rope.on_arrival(threading.release)
    :kinked(_) => @kink_twist()
    :finished => 0
  }
}

// The strain that this twist puts on the rope on show.
pub fn Play.strain_at(self, twist: Twist) -> Strain { twist * full_strain / @kink_twist() }

// How full the strain bar is.
pub fn Play.strain_percent(self) -> Int {
  // It measures the strands that are in hand, or those that set out. It's full just at a kink.
  spec peeled = @mending.peeled_count
    - if @phase is :landed(_, threading) { threading.peeled.size } else { 0 }
  claim result == @twist() * 100 / (5000 - 100 * peeled)
  claim (result == 100) == (@phase is :kinked(_)) and 0 <= result <= 100

  if @phase is :finished { 0 } else { @strain_at(@twist()) * 100 / full_strain }
}

// What each event does to a game, for claims that something else does the same.
pub spec fn pressed(play: Play) -> Play {
  var after = copy play
  after.press()
  after
}

pub spec fn released(play: Play) -> Play {
  var after = copy play
  after.release()
  after
}

pub spec fn interrupted(play: Play) -> Play {
  var after = copy play
  after.interrupt()
  after
}

pub spec fn advanced(play: Play, frame_ms: Size) -> Play {
  var after = copy play
  after.advance(frame_ms)
  after
}
