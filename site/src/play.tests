import ./testing/rules { pass, press_for, release_after, whole_rope }

test "a release thrusts the rope, which unwinds on the way and is judged on arrival" {
  var play = Play(7)
  release_after(edit play, 3000)
  expect play.twist() == 3000
  pass(edit play, 190)
  expect play.twist() == 2865 and play.mending.seams.is_empty()
  pass(edit play, 190)
  expect play.twist() == 2730 and play.mending.seams.size == 1
  expect play.phase is :landed(_, threading) and threading.release == 3000
  expect play.needle_number() == 1
  pass(edit play, verdict_ms)
  expect play.phase == :slack(0) and play.needle_number() == 2
}

test "a tap thrusts nothing" {
  var play = Play(7)
  release_after(edit play, 290)
  pass(edit play, 1000)
  expect play.phase == :slack(0) and play.was_tapped and play.mending.seams.is_empty()
}

test "the rope kinks after five seconds, and holding on doesn't kink the next seam" {
  var play = Play(7)
  press_for(edit play, 4990)
  expect play.phase == :twisting(4990)
  pass(edit play, 10)
  expect play.phase is :kinked(_)
  pass(edit play, 20_000)
  play.release()
  expect play.phase == :slack(0) and play.mending.seams.size == 1
}

test "an interrupted hold lets the rope go slack" {
  var play = Play(7)
  press_for(edit play, 3000)
  play.interrupt()
  play.release()
  pass(edit play, 500)
  expect play.phase == :slack(0) and play.mending.seams.is_empty()
}

test "two quick taps don't add up to a thrust" {
  var play = Play(7)
  for _ in 0..2 {
    release_after(edit play, 290)
    pass(edit play, 20)
  }

  pass(edit play, 1000)
  expect play.phase == :slack(0) and play.mending.seams.is_empty()
}

test "a hold that follows a broken one has its full five seconds" {
  var play = Play(7)
  press_for(edit play, 4900)
  play.interrupt()
  press_for(edit play, 4990)
  expect play.phase == :twisting(4990)
}

test "a press during the verdict starts the next twist, if it's still held" {
  var play = Play(7)
  press_for(edit play, 5000)
  press_for(edit play, verdict_ms + 100)
  expect play.phase == :twisting(100)
}

fn sew(edit play: Play, ms: Size) {
  release_after(edit play, ms)
  pass(edit play, flight_ms + verdict_ms)
}

test "a thin rope thrusts until 1 ms before its own kink, which brings the next one no sooner" {
  (seed, first_hold, strands, kink_ms): (Seed, Size, Int, Size) =
    each((7, 3300, 9, 4700), (7, 4950, 6, 4400), (4, 400, 1, 3900))

  var play = Play(seed)
  sew(edit play, first_hold)
  for _ in 0..2 {
    press_for(edit play, kink_ms - 10)
    play.advance(9)
    var let_go = copy play
    let_go.release()
    expect let_go.phase == :flying(kink_ms - 1)

    play.advance(1)
    expect play.phase is :kinked(_) and play.twist() == kink_ms
    expect play.mending.survivors.size == strands
    pass(edit play, verdict_ms)
  }
}

// Lets go at every sweet spot that's left, with frames that take a second.
fn finish_slowly(edit play: Play) {
  while play.phase is not :finished {
    if play.phase is :slack(_) { play.press() }
    if play.phase is :twisting(twist) and play.mending.next is some(next) {
      if (twist - next.needle.sweet_spot).abs() <= leeway { play.release() }
    }

    play.advance(1000)
  }
}

test "a player whose frames take a second can still sew a perfect patch" (seed: Seed) {
  var play = Play(seed)
  finish_slowly(edit play)
  expect play.mending.score() == 72
}

test "however few strands a first hold leaves, they can all sew every seam" (
  seed: Seed,
  first_hold: Release,
) {
  var play = Play(seed)
  sew(edit play, first_hold)
  left = play.mending.survivors.size
  finish_slowly(edit play)
  expect play.mending.score() == 6 * left
}

type Step = press | release | interrupt | wait(u8)

test "the button can be worked in any order" (steps: [Step]) {
  var play = Play(7)
  for step in steps {
    match step {
      :press => play.press()
      :release => play.release()
      :interrupt => play.interrupt()
      :wait(time) => pass(edit play, Int(time) * 30)
    }

    expect (play.challenge() is none) == (play.phase is :finished)
    expect 1 <= play.needle_number() <= 6 and play.twist() <= rope.latest_kink
  }
}

test "a tap ends and a thrust begins at 0.3 seconds, and the last thrust is 1 ms before the kink" {
  for (ms, phase) in [(299, Phase.slack(299)), (300, :flying(300)), (4999, :flying(4999))] {
    var play = Play(7)
    play.press()
    for _ in 0..ms { play.advance(1) }
    play.release()
    expect play.phase == phase
  }
}

// A hold lasts for some frames of one length. While a rope that it thrust is in flight, the player
// may go on working the button.
type FrameCount = Int where 0 <= it <= 150
type FrameLength = Int where 1 <= it <= 80
type Fidget = press | release | interrupt
data Hold { frames: FrameCount, frame_ms: FrameLength, is_broken: Bool, fidgets: List<Fidget> }

fn play_out(edit play: Play, turn: Hold) {
  play.press()
  for _ in 0..turn.frames { play.advance(turn.frame_ms) }
  if turn.is_broken { play.interrupt() } else { play.release() }
  while play.phase is :flying(_) {
    for fidget in turn.fidgets {
      match fidget {
        :press => play.press()
        :release => play.release()
        :interrupt => play.interrupt()
      }
    }

    play.advance(turn.frame_ms)
  }

  play.release()
  while play.phase is :landed(_, _) | :kinked(_) { play.advance(50) }
}

test "a game agrees with a plain account of its holds" (seed: Seed, turns: [Hold]) {
  var play = Play(seed)
  var yarns = whole_rope()
  var seams = List<List<rope.Yarn>>()
  for turn in turns {
    if seams.size == 6 or yarns.is_empty() { break }
    held_ms = turn.frames * min(turn.frame_ms, 50)
    if held_ms >= 3800 + 100 * yarns.size {
      seams.push([])
    } else if held_ms >= 300 and not turn.is_broken {
      aimed_at = smithy.challenge(seed, seams.size, yarns).needle
      yarns = aimed_at.thread(held_ms).passed.map(strand => strand.yarn)
      seams.push(yarns)
    }

    play_out(edit play, turn)
    expect play.mending.seams.map(seam => seam.yarns) == seams
    expect play.mending.score() == seams.sum(seam => seam.size)
    expect (play.phase is :finished) == (seams.size == 6 or yarns.is_empty())
  }
}
