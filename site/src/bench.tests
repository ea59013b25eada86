import ./needle { Timing }
import ./play { flight_ms, verdict_ms }
import ./rope { Release }
import ./testing/rules { needle_at, pass, press_for, release_after }

// On rope 7, this is the coral, whose sweet spot is 4472.
fn coral() -> Bench { Bench(7, 5) }

fn passed_count(bench: Bench) -> Int? {
  if bench.turn.phase is :landed(_, threading) { threading.passed.size } else { none }
}

// Gives how many strands passed, which is none after a kink or a tap.
fn try_hold(edit bench: Bench, ms: Size) -> Int? {
  release_after(edit bench, ms)
  pass(edit bench, flight_ms)
  passed_count(bench)
}

test "each landing or kink is a try, and the last five landings are marked" {
  var bench = coral()
  for (ms, passed, run) in [
    (4450, some(12), 1),
    (4500, 12, 2),
    (4550, 8, 0),
    (5100, none, 0),
    (3000, 3, 0),
    (4450, 12, 1),
    (4600, 5, 0),
  ] {
    expect try_hold(edit bench, ms) == passed and bench.tries().run == run
    pass(edit bench, verdict_ms)
    expect bench.turn.phase == :slack(0) and bench.challenge == coral().challenge
  }

  tries = copy bench.tries()
  expect tries.count == 7 and tries.clean == 3
  expect tries.marks.map(mark => (4472 + mark.late_ms, mark.is_clean))
    == [(4500, true), (4550, false), (3000, false), (4450, true), (4600, false)]

  expect try_hold(edit bench, 200) == none
  press_for(edit bench, 4450)
  bench.interrupt()
  pass(edit bench, 1000)
  expect bench.tries() == tries
}

test "a kink ends a run of clean tries, and holding on doesn't kink again" {
  var bench = coral()
  expect try_hold(edit bench, 4450) == 12
  press_for(edit bench, 20_000)
  expect bench.tries()
    == Tries { count: 2, clean: 1, run: 0, marks: [Timing { late_ms: -22, is_clean: true }] }
}

test "a press that's held from the flight waits out the verdict, and a fresh one ends it" {
  var bench = coral()
  release_after(edit bench, 4450)
  press_for(edit bench, flight_ms + verdict_ms - 10)
  expect passed_count(bench) == 12
  pass(edit bench, 10)
  expect bench.turn.phase == :twisting(0)

  pass(edit bench, 5200)
  expect bench.turn.phase is :kinked(_)
  bench.press()
  expect bench.turn.phase == :twisting(0) and bench.tries().count == 2
}

test "a switch breaks a hold, does nothing in flight, and keeps each needle's counts" {
  var bench = coral()
  expect try_hold(edit bench, 4550) == 8
  press_for(edit bench, 1000)
  bench.switch_to(4)
  bench.release()
  expect bench.turn.phase == :slack(0) and bench.tries() == Tries {}
  expect bench.band == Band { first: 3938, last: 4042 }

  release_after(edit bench, 4100)
  bench.switch_to(5)
  pass(edit bench, flight_ms)
  expect bench.index() == 4 and passed_count(bench) == 8
  bench.switch_to(5)
  expect bench.tries() == Tries { count: 1, marks: [Timing { late_ms: 78, is_clean: false }] }
}

test "the giant holds still at the sweet spot for a second, and his thrust isn't a try" {
  var bench = coral()
  bench.show_me()
  pass(edit bench, 4470)
  expect bench.turn.phase == :twisting(4470)
  bench.release()
  for _ in 0..100 {
    pass(edit bench, 10)
    expect bench.turn.phase == :twisting(4472)
  }

  pass(edit bench, 10)
  expect bench.turn.phase == :flying(4472)
  pass(edit bench, flight_ms)
  expect passed_count(bench) == 12
  pass(edit bench, verdict_ms)
  expect bench.turn.phase == :slack(0) and bench.tries() == Tries {}
  expect try_hold(edit bench, 4400) == 7 and bench.tries().count == 1
}

test "until the giant lets go, a press takes over and an interruption ends his turn" {
  var bench = coral()
  bench.show_me()
  pass(edit bench, each(2000, 5400))
  var broken = copy bench
  broken.interrupt()
  pass(edit broken, 5000)
  expect broken.turn.phase == :slack(0) and broken.tries() == Tries {}
  expect try_hold(edit bench, 4400) == 7 and bench.tries().count == 1
}

test "once the giant has let go, his rope lands whatever is done, and still isn't a try" {
  var bench = coral()
  bench.show_me()
  pass(edit bench, 5500)
  bench.interrupt()
  bench.show_me()
  bench.switch_to(0)
  press_for(edit bench, flight_ms)
  expect passed_count(bench) == 12 and bench.tries() == Tries {}
  pass(edit bench, verdict_ms + 5000)
  expect bench.tries() == Tries { count: 1 }
}

test "a try gets the verdict that a perfect game would get there, whatever the chalk" (
  seed: Seed,
  index: NeedleIndex,
  error: i8,
  has_full_chalk: Bool,
) {
  var game = Mending(seed), bench = Bench(seed, index)
  for earlier in 0..index { _ = game.thrust(needle_at(earlier, seed: seed).sweet_spot) }
  if has_full_chalk { bench.toggle_chalk() }
  release: Release = (needle_at(index, seed: seed).sweet_spot + error) / 10 * 10
  _ = try_hold(edit bench, release)
  in_the_game = game.thrust(release)
  expect bench.turn.phase is :landed(_, threading) and threading == in_the_game
}

// Each hold is near its needle's sweet spot, unless it's a tap or a kink, or is broken.
type Attempt = tap | kink | broken | off_by(i8)
type Side = first | last

test "the counts and marks agree with a plain account of the holds" (
  seed: Seed,
  steps: [(Side, Attempt, Bool)],
) {
  var bench = Bench(seed, 0)
  var history = List<(Side, Timing?)>()
  for (side, attempt, waits) in steps {
    index: NeedleIndex = if side == :first { 0 } else { 5 }
    needle = needle_at(index, seed: seed)
    if index != bench.index() { bench.switch_to(index) }
    bench.press()
    match attempt {
      :tap => pass(edit bench, 290)
      :kink => {
        pass(edit bench, 5000)
        history.push((side, none))
      }
      :broken => {
        pass(edit bench, needle.sweet_spot)
        bench.interrupt()
      }
      :off_by(error) => {
        release: Release = (needle.sweet_spot + error) / 10 * 10
        pass(edit bench, release)
        is_clean = needle.thread(release).passed.size == 12
        history.push((side, Timing { late_ms: release - needle.sweet_spot, is_clean }))
      }
    }

    bench.release()
    pass(edit bench, if waits { 3000 } else { 400 })

    newest_first = history.filter(entry => entry.0 == side).map(entry => entry.1).reversed()
    landings = newest_first.filter_map(timing => timing)
    expect bench.tries() == Tries {
      count: newest_first.size,
      clean: landings.count(timing => timing.is_clean),
      run: newest_first.find_where(timing => timing?.is_clean != true) else newest_first.size,
      marks: landings[..min(5, landings.size)].reversed(),
    }
  }
}
