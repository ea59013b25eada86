import test_tabs { css, wait }
import ./testing/holds { down_to_nine }
import ./testing/playing {
  caption, hold_for, open_game, open_link, play_holds, strain, tally, thrust_after,
  wait_for_next_needle,
}

with test_tabs

const first_advice = "Chalk rings appear as you twist. Let go when each has a green tick."

test "a well-timed hold of Space threads the whole rope, and brings up the next needle" {
  set_time_limit(2m)
  tab = open_game()
  expect caption(tab) == ["Needle 1 of 6: the toadstool", first_advice]
  thrust_after(tab, 2950)
  expect caption(tab) == ["All 12 strands are through!", "Not one touched the steel."]
  wait_for_next_needle()
  expect caption(tab) == ["Needle 2 of 6: the fish", first_advice]
  expect tab.texts(css("li.sewn")) == ["12"] and strain(tab) == "0"
}

test "a miss says how late or early it was, and only the survivors go on" {
  set_time_limit(2m)
  tab = open_game()
  thrust_after(tab, 3500)
  expect caption(tab) == ["8 passed, 4 peeled off", "You let go 0.56 seconds late."]
  expect tally(tab) == "8 strands left, kinks at 4.6 seconds"
  wait_for_next_needle()
  thrust_after(tab, 3100)
  expect caption(tab) == ["4 passed, 4 peeled off", "You let go 0.19 seconds early."]
  expect tab.texts(css("li.sewn")) == ["8", "4"]
  expect tally(tab) == "4 strands left, kinks at 4.2 seconds"
}

test "the rope kinks when the strain bar fills, and letting go afterward does nothing" {
  set_time_limit(2m)
  tab = open_game()
  tab.key_down("space")
  wait(2500ms)
  expect strain(tab) == "50"
  wait(2500ms)
  expect strain(tab) == "100" and caption(tab)[0] == "Kinked!"
  tab.key_repeat("space")
  wait(3s)
  tab.key_repeat("space")
  wait(500ms)
  tab.key_up("space")
  wait(500ms)
  expect caption(tab)[0] == "Needle 2 of 6: the fish" and strain(tab) == "0"
  expect tab.texts(css("li.sewn")) == ["×"] and tab.is_visible("12 strands left")
}

test "a whole rope kinks at five seconds, and still thrusts just short of that afterward" {
  set_time_limit(2m)
  tab = open_game()
  hold_for(tab, 5000)
  expect caption(tab)[0] == "Kinked!" and tally(tab) == "12 strands left"
  wait_for_next_needle()
  thrust_after(tab, 4950)
  expect caption(tab)[0].ends_with(" peeled off") and tab.count(css("li.sewn")) == 2
}

test "nine strands half fill the bar at 2.35 seconds, and still thrust at 4.65" {
  set_time_limit(2m)
  tab = open_game()
  play_holds(tab, down_to_nine)
  expect caption(tab)[0] == "Needle 3 of 6: the trident"
  expect tally(tab) == "9 strands left, kinks at 4.7 seconds"
  tab.key_down("space")
  wait(2350ms)
  expect strain(tab) == "50"
  wait(2300ms)
  tab.key_up("space")
  wait(500ms)
  expect caption(tab)[0] == "2 passed, 7 peeled off"
}

test "in a narrow window, the strain bar is at least 50 pixels long, in a game and in practice" {
  set_time_limit(2m)
  is_practice = each(false, true)
  tab = open_link(if is_practice { "/?rope=7&practice=3" } else { "/?rope=7" })
  if not is_practice { play_holds(tab, down_to_nine) }
  tab.key_down("space")
  wait(if is_practice { 2500ms } else { 2350ms })
  for (width, height) in [(375, 320), (400, 320), (481, 400), (500, 480)] {
    tab.resize(width, height)
    expect strain(tab) == "50" and tab.is_visible(css("progress"))
    expect tab.bounding_box(css("progress")).width >= 50.0
  }
}

test "nine strands kink at 4.7 seconds with the bar full, and all go on to the next needle" {
  set_time_limit(2m)
  tab = open_game()
  play_holds(tab, down_to_nine)
  hold_for(tab, 4700)
  expect caption(tab)[0] == "Kinked!" and strain(tab) == "100"
  wait_for_next_needle()
  expect caption(tab)[0] == "Needle 4 of 6: the serpent"
  expect tally(tab) == "9 strands left, kinks at 4.7 seconds"
  thrust_after(tab, 3800)
  expect caption(tab)[0] == "All 9 strands are through!"
}

test "through a verdict, the bar measures the rope that set out, and then the six that are left" {
  set_time_limit(2m)
  (ms, headline) = each((4350, "4 passed, 2 peeled off"), (4400, "Kinked!"))
  tab = open_game()
  hold_for(tab, 4950)
  expect strain(tab) == "99"
  for pause in [400ms, 2550ms] {
    wait(pause)
    expect caption(tab)[0] == "6 passed, 6 peeled off" and strain(tab) == "92"
  }

  wait(50ms)
  expect caption(tab)[0] == "Needle 2 of 6: the fish"
  expect tally(tab) == "6 strands left, kinks at 4.4 seconds"
  thrust_after(tab, ms)
  expect caption(tab)[0] == headline
}

test "a lone strand kinks at 3.9 seconds, and a hold that's broken short of that costs nothing" {
  set_time_limit(2m)
  (ms, headline) = each((3850, "The last strand is through!"), (3900, "Kinked!"))
  tab = open_game(seed: 4)
  play_holds(tab, [400])
  expect tally(tab) == "1 strand left, kinks at 3.9 seconds"
  tab.focus("How to play")
  tab.key_down("space")
  wait(3850ms)
  expect strain(tab) == "98"

  // This leaves the window, for the browser's own controls.
  tab.press("tab")
  wait(1s)
  tab.key_up("space")
  expect caption(tab)[0] == "Needle 2 of 6: the crescent" and strain(tab) == "0"
  expect tab.texts(css("li.sewn")) == ["1"]

  tab.focus("Hold to twist")
  thrust_after(tab, ms)
  expect caption(tab)[0] == headline
}

test "a click costs nothing, and says to keep holding" {
  set_time_limit(2m)
  tab = open_game()
  tab.click("Hold to twist")
  wait(1s)
  expect caption(tab)[1] == "Keep holding. A tap won't twist a ship's rope."
  expect tab.count(css("li.sewn")) == 0
}

// The other tests all have 20 frames a second, so they'd pass if the rope twisted by the frame.
test "a hold kinks at five seconds on a quicker screen too" {
  set_time_limit(3m)
  tab = open_game()
  tab.set_frame_rate(each(60, 144))
  wait(100ms)
  tab.key_down("space")
  wait(4970ms)
  expect strain(tab) == "99" and caption(tab)[0] == "Needle 1 of 6: the toadstool"
  wait(60ms)
  expect caption(tab)[0] == "Kinked!"
}

test "in a game, a fresh press during a verdict still waits for the next needle" {
  set_time_limit(2m)
  tab = open_link("/?rope=7")
  hold_for(tab, 2950)
  wait(600ms)
  tab.key_down("space")
  wait(2350ms)
  expect caption(tab)[0] == "All 12 strands are through!"
  wait(1050ms)
  expect caption(tab)[0] == "Needle 2 of 6: the fish" and strain(tab) == "20"
}
