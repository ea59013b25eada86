// What the one button does, and what happens as time passes.
import ./mending { Mending }
import ./needle { Threading, leeway }
import ./rope { Release, Twist, kink_twist, least_release }
import ./smithy { Challenge, Seed }

pub const flight_ms = 380
pub const verdict_ms = 2600

// A slow frame counts as no longer than this, so that it can't jump over a sweet spot.
const longest_frame_ms = 50

// A rope that's dropped unwinds this many times as fast as it was twisted.
const slackening_rate = 6

// The mending has moved on by the time of a verdict, so those phases keep the needle that they
// show.
pub type Phase =
  | slack(Twist)
  | twisting(Twist)
  | flying(Release)
  | landed(Challenge, Threading)
  | kinked(Challenge)
  | finished

pub type Play {
  pub readonly mending: Mending,
  pub readonly phase: Phase = :slack(0),
  pub readonly phase_ms: Int = 0,
  pub readonly needle_ms: Int = 0,
  pub readonly is_held: Bool = false,
  pub readonly was_tapped: Bool = false,
}
  claim is_possible(@phase, @mending, @is_held)

// The rope is only in hand while there's a needle to thread, and never twists by itself or past the
// kink. The patch is only shown once there's no needle left to thread.
spec fn is_possible(phase: Phase, mending: Mending, is_held: Bool) -> Bool {
  match phase {
    :slack(twist) => mending.next is not none and twist < kink_twist
    :twisting(twist) => mending.next is not none and twist < kink_twist and is_held
    :flying(_) => mending.next is not none
    :landed(_, _) | :kinked(_) => true
    :finished => mending.next is none
  }
}

pub fn Play.new(seed: Seed) -> Play { Play { mending: Mending(seed) } }

// A press during a verdict is remembered, and starts the twist as soon as the next needle is up.
pub fn Play.press(edit self) {
  claim identical(@mending, old @mending)

  @is_held = true
  if @phase is :slack(_) {
    @was_tapped = false

    // Twist that's left from an earlier hold would make a tap thrust, or bring the kink early.
    @enter(:twisting(0))
  }
}

pub fn Play.release(edit self) {
  claim identical(@mending, old @mending)
  claim if old @phase is :twisting(twist) and twist >= least_release { @phase == :flying(twist) }

  if @phase is :twisting(twist) {
    @was_tapped = twist < least_release
    @enter(if twist < least_release { :slack(twist) } else { :flying(twist) })
  }

  @is_held = false
}

// The hold was broken by something other than the player, such as a phone call. That costs nothing.
pub fn Play.interrupt(edit self) {
  claim identical(@mending, old @mending)
  claim if old @phase is :twisting(twist) { @phase == :slack(twist) }

  if @phase is :twisting(twist) { @enter(:slack(twist)) }
  @is_held = false
}

pub fn Play.advance(edit self, frame_ms: Size) {
  // However slow the frames are, the twist stops at least once within the sweet spot's leeway.
  claim if old @phase is :twisting(before) and old @mending.next is some(next) {
    if before < next.needle.sweet_spot - leeway {
      @phase is :twisting(after) and after <= next.needle.sweet_spot + leeway
    }
  }

  // Only a kink or a landing changes the patch.
  claim identical(@mending, old @mending)
    or (old @phase is :twisting(_) and @phase is :kinked(_))
    or (old @phase is :flying(_) and @phase is :landed(_, _))

  ms = min(frame_ms, longest_frame_ms)
  @phase_ms += ms
  @needle_ms += ms
  match @phase {
    :slack(twist) => @phase = :slack(max(0, twist - ms * slackening_rate))
    :twisting(twist) if twist + ms < kink_twist => @phase = :twisting(twist + ms)
    :twisting(_) => @throw_kink()
    :flying(release) => if @phase_ms >= flight_ms { @land(release) }
    :landed(_, _) | :kinked(_) => if @phase_ms >= verdict_ms { @take_next_needle() }
    :finished => return
  }
}

// The button has to be pressed afresh after this, or one long hold would kink every seam.
fn Play.throw_kink(edit self) {
  @enter(:kinked(@mending.next else panic("there's no needle")))
  @is_held = false
  @mending.kink()
}

fn Play.land(edit self, release: Release) {
  challenge = @mending.next else panic("there's no needle")
  @phase = :landed(challenge, @mending.thrust(release))
  @phase_ms = 0
}

fn Play.take_next_needle(edit self) {
  @needle_ms = 0
  @enter(
    if @mending.next is none { :finished } else if @is_held { :twisting(0) } else { :slack(0) }
  )
}

fn Play.enter(edit self, take phase: Phase) {
  proved require is_possible(phase, @mending, @is_held)

  @phase = phase
  @phase_ms = 0
}

// The needle that's on show, which is none once the patch is finished.
pub fn Play.challenge(self) -> read Challenge? {
  match @phase {
    :landed(challenge, _) | :kinked(challenge) => challenge
    else => @mending.next
  }
}

// It counts from 1.
pub fn Play.needle_number(self) -> Int {
  @mending.seams.size + if @phase is :slack(_) | :twisting(_) | :flying(_) { 1 } else { 0 }
}

// The twist that the rope has just now. In flight it runs down to what it will have on arrival.
pub fn Play.twist(self) -> Twist {
  match @phase {
    :slack(twist) | :twisting(twist) => twist
    :flying(release) => release - (release - rope.on_arrival(release)) * @phase_ms / flight_ms
    :landed(_, threading) => rope.on_arrival(threading.release)
    :kinked(_) => kink_twist
    :finished => 0
  }
}
