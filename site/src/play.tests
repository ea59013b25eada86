fn pass(edit play: Play, ms: Size) {
  for _ in 0..ms / 10 { play.advance(10) }
}

fn hold(edit play: Play, ms: Size) {
  play.press()
  pass(edit play, ms)
}

test "a release thrusts the rope, which unwinds on the way and is judged on arrival" {
  var play = Play(7)
  hold(edit play, 3000)
  play.release()
  expect play.twist() == 3000
  pass(edit play, 190)
  expect play.twist() == 2865 and play.mending.seams.is_empty()
  pass(edit play, 190)
  expect play.twist() == 2730 and play.mending.seams.size == 1
  expect play.needle_number() == 1
  pass(edit play, verdict_ms)
  expect play.phase == :slack(0) and play.needle_number() == 2
}

test "a tap thrusts nothing" {
  var play = Play(7)
  hold(edit play, 290)
  play.release()
  pass(edit play, 1000)
  expect play.phase == :slack(0) and play.was_tapped and play.mending.seams.is_empty()
}

test "the rope kinks after five seconds, and holding on doesn't kink the next seam" {
  var play = Play(7)
  hold(edit play, 4990)
  expect play.phase == :twisting(4990)
  pass(edit play, 10)
  expect play.phase is :kinked(_)
  pass(edit play, 20_000)
  play.release()
  expect play.phase == :slack(0) and play.mending.seams.size == 1
}

test "an interrupted hold lets the rope go slack" {
  var play = Play(7)
  hold(edit play, 3000)
  play.interrupt()
  play.release()
  pass(edit play, 500)
  expect play.phase == :slack(0) and play.mending.seams.is_empty()
}

test "two quick taps don't add up to a thrust" {
  var play = Play(7)
  for _ in 0..2 {
    hold(edit play, 290)
    play.release()
    pass(edit play, 20)
  }

  pass(edit play, 1000)
  expect play.phase == :slack(0) and play.mending.seams.is_empty()
}

test "a hold that follows a broken one has its full five seconds" {
  var play = Play(7)
  hold(edit play, 4900)
  play.interrupt()
  hold(edit play, 4990)
  expect play.phase == :twisting(4990)
}

test "a press during the verdict starts the next twist, if it's still held" {
  var play = Play(7)
  hold(edit play, 5000)
  hold(edit play, verdict_ms + 100)
  expect play.phase == :twisting(100)
}

test "a player whose frames take a second can still sew a perfect patch" (seed: Seed) {
  var play = Play(seed)
  while play.phase is not :finished {
    if play.phase is :slack(_) { play.press() }
    if play.phase is :twisting(twist) and play.mending.next is some(next) {
      if (twist - next.needle.sweet_spot).abs() <= leeway { play.release() }
    }

    play.advance(1000)
  }

  expect play.mending.score() == 72
}

type Step = press | release | interrupt | wait(u8)

test "the button can be worked in any order" (steps: [Step]) {
  var play = Play(7)
  for step in steps {
    match step {
      :press => play.press()
      :release => play.release()
      :interrupt => play.interrupt()
      :wait(time) => pass(edit play, Int(time) * 30)
    }

    expect (play.challenge() is none) == (play.phase is :finished)
    expect 1 <= play.needle_number() <= 6 and play.twist() <= kink_twist
  }
}
