import test_tabs { BrowserTab, TestColor, css, role, wait }
import ./needle { landing }
import ./rope { Release }
import ./testing/holds { ragged_game, short_game }
import ./testing/pixels { color_on_needle, is_green }
import ./testing/playing {
  caption, hold_for, open_link, play_holds, strain, thrust_after, wait_for_next_needle,
}
import ./testing/rules { needle_at }
import ./testing/screens { desktop, move_to, shrink }

with test_tabs

// Its sweet spot is 4472.
const coral = "/?rope=7&practice=6"

// The tries, the clean ones and the run.
fn counts(tab: BrowserTab) -> Text { tab.texts(css(".counts dd")).join(" ") }

fn marks(tab: BrowserTab) -> List<Text> {
  List.filled_by(tab.count(css(".gauge li")), i => tab.name_of(css(".gauge li:nth-child({i + 1})")))
}

// Where something is drawn on the gauge, as a hold time at the coral.
fn time_at(tab: BrowserTab, x: F64) -> F64 {
  track = tab.bounding_box(css(".track"))
  (3972.0 + 1000.0 * (x - track.x) / track.width).round()
}

fn switch_to(tab: BrowserTab, number: Int) { tab.click(role(:tab, "Needle {number}")) }

test "each try has a whole rope and the same needle, and is counted and marked" {
  set_time_limit(5m)
  tab = open_link(coral)
  expect tab.texts(css(".counts dt")) == ["Tries", "Clean", "Clean in a row"]
  for (ms, headline, after) in [
    (4450, "All 12 strands are through!", "1 1 1"),
    (4500, "All 12 strands are through!", "2 2 2"),
    (4550, "8 passed, 4 peeled off", "3 2 0"),
    (5100, "Kinked!", "4 2 0"),
    (3000, "3 passed, 9 peeled off", "5 2 0"),
    (4450, "All 12 strands are through!", "6 3 1"),
    (4600, "5 passed, 7 peeled off", "7 3 0"),
  ] {
    expect caption(tab)[0] == "Practice: the coral"
    thrust_after(tab, ms)
    expect caption(tab)[0] == headline and counts(tab) == after
    expect tab.is_visible(role(:heading, "Practice"))
    wait_for_next_needle()
  }

  thrust_after(tab, 200)
  expect caption(tab)[1] == "Keep holding. A tap won't twist a ship's rope."
  tab.key_down("space")
  wait(1s)
  tab.hide()
  tab.show()
  tab.key_up("space")
  wait(1s)
  expect counts(tab) == "7 3 0" and tab.address() == coral
  expect marks(tab) == [
    "Held 4.50 seconds: clean",
    "Held 4.55 seconds: 0.08 seconds late",
    "Held 3.00 seconds: 1.47 seconds early",
    "Held 4.45 seconds: clean",
    "Held 4.60 seconds: 0.13 seconds late",
  ]

  drawn = tab.bounding_boxes(css(".gauge li"))
  expect drawn.map(box => time_at(tab, box.x + box.width / 2.0))
    == [4500.0, 4550.0, 3972.0, 4450.0, 4600.0]
  expect drawn[..4].all(box => box.width < drawn[4].width)
  expect tab.bounding_boxes(css(".gauge .dot")) == [drawn[0], drawn[3]]
  expect tab.bounding_boxes(css(".gauge .cross")) == [drawn[1], drawn[2], drawn[4]]

  tab.reload()
  expect counts(tab) == "0 0 0" and marks(tab) == []
}

test "the gauge shows each needle's band, and gives its ends as hold times" {
  set_time_limit(2m)
  tab = open_link(coral)
  band = tab.bounding_box(css(".band"))
  expect time_at(tab, band.x) == 4414.0 and time_at(tab, band.x + band.width) == 4530.0
  expect tab.texts(css(".gauge figcaption")) == ["Clean from 4.41 to 4.53 seconds"]
  switch_to(tab, 5)
  expect tab.texts(css(".gauge figcaption")) == ["Clean from 3.94 to 4.04 seconds"]
}

// Holds until the needle's sweet spot, where every ring is green, and counts the rings.
fn rings_at(tab: BrowserTab, index: Int, release: Release) -> Int {
  tab.key_down("space")
  wait(Duration.from_ms(release - 50))
  move_to(tab, desktop)
  tips = needle_at(index).bundle.map(strand => landing(strand, release))
  count = tips.count(tip => is_green(color_on_needle(tab, tip.x, tip.y)))
  shrink(tab)
  tab.key_up("space")
  wait(400ms)
  count
}

test "a needle has its usual chalk until the switch rings all twelve, which changes no verdict" {
  set_time_limit(3m)
  tab = open_link(coral)
  expect not tab.is_checked("Full chalk") and rings_at(tab, 5, 4450) == 0
  tab.click("Full chalk")
  expect tab.is_checked("Full chalk") and rings_at(tab, 5, 4450) == 12
  thrust_after(tab, 4550)
  expect caption(tab)[0] == "8 passed, 4 peeled off" and tab.is_checked("Full chalk")

  switch_to(tab, 4)
  expect caption(tab)[1].ends_with("Let go when each has a green tick.")
  tab.press_in("Full chalk", "enter")
  expect not tab.is_checked("Full chalk") and rings_at(tab, 3, 3800) == 3
}

test "Show me stops at the sweet spot and isn't a try, and a press takes over from it" {
  set_time_limit(3m)
  tab = open_link(coral)
  tab.click("Show me")
  wait(4450ms)
  expect caption(tab)[0] == "Watch the giant"
  for ms in [50ms, 950ms] {
    wait(ms)
    expect caption(tab)[0] == "Let go at 4.47 seconds" and strain(tab) == "89"
  }

  wait(450ms)
  expect caption(tab)
    == ["All 12 strands are through!", "That was the giant’s thrust, so it isn’t a try."]
  expect counts(tab) == "0 0 0" and marks(tab) == []

  tab.click("Show me")
  wait(2s)
  thrust_after(tab, 4400)
  expect caption(tab)[0] == "7 passed, 5 peeled off" and counts(tab) == "1 0 0"
}

test "Show me breaks a hold, shows the spots over the chalk, and is ended by the instructions" {
  set_time_limit(3m)
  tab = open_link("/?rope=7&practice=1")
  tab.key_down("space")
  wait(1s)
  tab.click("Show me")
  wait(1s)
  tab.key_up("space")
  wait(2s)
  move_to(tab, desktop)
  bundle = needle_at(0).bundle
  (red, teal) = (bundle[7].tip_at(2939), bundle[4].tip_at(2939))
  expect color_on_needle(tab, red.x, red.y) == TestColor { r: 225, g: 91, b: 71, a: 255 }
  expect color_on_needle(tab, teal.x, teal.y) == TestColor { r: 74, g: 181, b: 177, a: 255 }

  shrink(tab)
  tab.click("How to play")
  wait(1s)
  tab.click("Back to the mending")
  expect caption(tab)[0] == "Practice: the toadstool" and strain(tab) == "0"
  expect counts(tab) == "0 0 0"
}

test "a press that's held from the flight waits out the verdict, and a fresh one ends it" {
  set_time_limit(3m)
  tab = open_link(coral)
  hold_for(tab, 4550)
  wait(100ms)
  tab.key_down("space")
  wait(250ms)
  expect caption(tab)[0] == "Practice: the coral"
  wait(50ms)
  expect caption(tab)[0] == "8 passed, 4 peeled off"
  tab.key_repeat("space")
  wait(2550ms)
  expect caption(tab)[0] == "8 passed, 4 peeled off"
  wait(1050ms)
  expect strain(tab) == "20"

  tab.key_up("space")
  wait(600ms)
  tab.key_down("space")
  expect caption(tab)[0] == "Practice: the coral" and strain(tab) == "0"
  wait(4450ms)
  tab.key_up("space")
  wait(400ms)
  expect caption(tab)[0] == "All 12 strands are through!" and counts(tab) == "3 1 1"
}

test "switching or leaving breaks a hold, and does nothing during a flight" {
  set_time_limit(3m)
  tab = open_link(coral)
  thrust_after(tab, 4550)
  tab.key_down("space")
  wait(1s)
  switch_to(tab, 5)
  tab.key_up("space")
  wait(500ms)
  expect caption(tab)[0] == "Practice: the lightning" and counts(tab) == "0 0 0"

  hold_for(tab, 4100)
  switch_to(tab, 6)
  tab.click("Sew this rope")
  wait(400ms)
  expect caption(tab)[0] == "8 passed, 4 peeled off" and tab.address() == "/?rope=7&practice=5"

  // Nor does it lose track of a key that has taken hold again.
  hold_for(tab, 400)
  tab.key_down("space")
  switch_to(tab, 6)
  tab.key_up("space")
  wait(3500ms)
  expect strain(tab) == "0" and counts(tab) == "2 0 0"

  switch_to(tab, 6)
  expect counts(tab) == "1 0 0" and tab.address() == coral
  expect marks(tab) == ["Held 4.55 seconds: 0.08 seconds late"]
  tab.key_down("space")
  wait(1s)
  tab.click("Sew this rope")
  wait(500ms)
  tab.key_up("space")
  wait(500ms)
  expect caption(tab)[0] == "Needle 1 of 6: the toadstool" and strain(tab) == "0"
}

test "the arrow keys switch needles, and a press on the bench doesn't twist the rope" {
  set_time_limit(2m)
  tab = open_link(coral)
  tab.hover(role(:tab, "Needle 4"))
  tab.pointer_down()
  wait(500ms)
  expect strain(tab) == "0"
  tab.pointer_up()
  tab.press("left")
  tab.press("left")
  expect caption(tab)[0] == "Practice: the fish" and tab.is_focused(role(:tab, "Needle 2"))
  tab.tap(role(:tab, "Needle 1"))
  expect caption(tab)[0] == "Practice: the toadstool"
}

test "a finger's tap on the bench doesn't let go for the mouse" {
  set_time_limit(2m)
  tab = open_link(coral)
  tab.hover("Hold to twist")
  tab.pointer_down()
  wait(1s)
  tab.tap("Full chalk")
  wait(1s)
  expect strain(tab) == "40" and tab.is_checked("Full chalk")

  // The mouse itself can let go over the bench.
  tab.point_at(css(".track"), 5, 5)
  tab.pointer_up()
  wait(500ms)
  expect counts(tab) == "1 0 0"
}

test "six clean tries set no best score, and the rope can then be sewn from the start" {
  set_time_limit(5m)
  tab = open_link("/?rope=7&practice=1")
  for _ in 0..6 { thrust_after(tab, 2950) }
  expect counts(tab) == "6 6 6" and tab.stored(:local, "records") is none
  tab.click("Sew this rope")
  expect tab.address() == "/?rope=7" and tab.is_focused("Hold to twist")
  expect caption(tab)[0] == "Needle 1 of 6: the toadstool" and tab.is_visible("12 strands left")
  expect tab.count(css("li.sewn")) == 0 and tab.count(css(".bench")) == 0
  play_holds(tab, ragged_game)
  expect tab.texts(css(".summary p")) == ["Rope No. 7 scored 33 of 72. That’s your best yet!"]
}

test "a row of the summary opens its needle, and the patch is the same on coming back" {
  set_time_limit(5m)
  tab = open_link("/?rope=7")
  play_holds(tab, ragged_game)
  summary = tab.texts(css(".summary p, .summary li"))
  expect summary[0] == "Rope No. 7 scored 33 of 72. That’s your best yet!"

  tab.click(css(".summary li:nth-child(6) button"))
  expect tab.address() == coral and tab.is_focused("Hold to twist")
  expect caption(tab)[0] == "Practice: the coral" and caption(tab)[1].starts_with("No chalk")
  thrust_after(tab, 4350)
  expect caption(tab) == ["5 passed, 7 peeled off", "You let go 0.12 seconds early."]
  thrust_after(tab, 4450)
  expect caption(tab)[0] == "All 12 strands are through!" and counts(tab) == "2 1 1"

  tab.click("Back to the patch")
  expect tab.texts(css(".summary p, .summary li")) == summary and tab.address() == "/?rope=7"
  expect tab.stored(:local, "records") == `{"best":33}`
  tab.press_in(css(".summary li:nth-child(6) button"), "enter")
  expect counts(tab) == "0 0 0" and marks(tab) == []
}

test "an unsewn row opens its needle too, with a whole rope" {
  set_time_limit(2m)
  tab = open_link("/?rope=6")
  play_holds(tab, [400])
  expect tab.texts(css(".summary li"))[0].ends_with(" 0 strands 2.87 seconds early")

  // Tab goes from the summary to its rows in order, and Space presses one without twisting.
  for _ in 0..4 { tab.press("tab") }
  tab.press("space")
  expect caption(tab) == [
    "Practice: the serpent",
    "The chalk is running out, and marks only 3 strands. Watch the spots too.",
  ]

  thrust_after(tab, 3850)
  expect caption(tab)[0] == "All 12 strands are through!"
  tab.click("Back to the patch")
  expect tab.texts(css(".summary p")) == ["Rope No. 6 scored 0 of 72."]
}

test "a rope that was thinned in a game is whole again in practice, and in the next game" {
  set_time_limit(3m)
  tab = open_link("/?rope=7")
  play_holds(tab, short_game)
  expect tab.is_visible("Rope No. 7 scored 2 of 72.")
  tab.click(css(".summary li:nth-child(6) button"))
  expect caption(tab)[0] == "Practice: the coral"
  expect tab.texts(css(".gauge figcaption")) == ["Clean from 4.41 to 4.53 seconds"]
  thrust_after(tab, 4950)
  expect marks(tab) == ["Held 4.95 seconds: 0.48 seconds late"]
  hold_for(tab, 5000)
  expect caption(tab)[0] == "Kinked!" and counts(tab) == "2 0 0"

  tab.click("Back to the patch")
  tab.click("Same rope again")
  expect tab.is_visible("12 strands left")
  thrust_after(tab, 4950)
  expect caption(tab)[0] == "6 passed, 6 peeled off"
}

test "an arrow or a click during a flight doesn't throw off the next arrow" {
  set_time_limit(2m)
  (is_click, arrow, next) = each((false, "right", 4), (true, "left", 2))
  tab = open_link(coral)
  switch_to(tab, 3)
  hold_for(tab, 3300)
  if is_click { switch_to(tab, 6) } else { tab.press("right") }
  wait(500ms)
  expect tab.address() == "/?rope=7&practice=3" and counts(tab) == "1 1 1"
  tab.press(arrow)
  expect tab.address() == "/?rope=7&practice={next}"
}

// These are all the ways to reach for another needle. Some of them never choose it.
type Reach = key(Text) | click | tap | press_and_hold | press_and_slide_off | focus

fn reach_for(tab: BrowserTab, reach: Reach, number: Int) {
  needle = role(:tab, "Needle {number}")
  match reach {
    :key(name) => tab.press(name)
    :click => tab.click(needle)
    :tap => tab.tap(needle)
    :focus => tab.focus(needle)
    :press_and_hold | :press_and_slide_off => {
      tab.hover(needle)
      tab.pointer_down()
      if reach == :press_and_slide_off {
        tab.point_at(css(".track"), 5, 5)
        tab.pointer_up()
      }
    }
  }
}

fn needle_up(tab: BrowserTab) -> Int {
  tab.address().strip_prefix("/?rope=7&practice=")?.to_int() else panic("practice is open")
}

test "whatever came before, an arrow goes from the needle that's up, and the focus goes with it" {
  set_time_limit(5m)
  is_in_flight = each(true, false)
  keys: List<Reach> = ["left", "right", "home", "end"].map(name => Reach.key(name))
  tab = open_link(coral)
  for reach in keys + [:click, :tap, :focus, :press_and_slide_off, :press_and_hold] {
    switch_to(tab, 3)
    if is_in_flight { hold_for(tab, 300) }
    reach_for(tab, reach, 5)
    wait(400ms)
    for (arrow, step) in [("right", 1), ("left", -1)] {
      next = (needle_up(tab) - 1 + step).floor_mod(6) + 1
      tab.press(arrow)
      expect needle_up(tab) == next and tab.is_focused(role(:tab, "Needle {next}"))
    }
  }
}

test "the arrows wrap round, Home and End go to the ends, and Ctrl leaves the needle alone" {
  set_time_limit(2m)
  tab = open_link(coral)
  tab.focus(role(:tab, "Needle 6"))
  for (key, number) in [("right", 1), ("left", 6), ("home", 1), ("end", 6), ("ctrl+left", 6)] {
    tab.press(key)
    expect needle_up(tab) == number
  }
}

test "a click on the needle that's up leaves a hold alone, but End there breaks it" {
  set_time_limit(2m)
  (is_click, headline, after) =
    each((true, "All 12 strands are through!", "1 1 1"), (false, "Practice: the coral", "0 0 0"))

  tab = open_link(coral)
  tab.focus(role(:tab, "Needle 6"))
  tab.key_down("space")
  wait(1s)
  if is_click { switch_to(tab, 6) } else { tab.press("end") }
  wait(3450ms)
  tab.key_up("space")
  wait(500ms)
  expect caption(tab)[0] == headline and counts(tab) == after
}

test "a kink's caption says that the seam is lost in a game, and not in practice" {
  set_time_limit(2m)
  (link, detail) = each(
    ("/?rope=7", "That seam is lost. Let go before the strain bar fills."),
    (coral, "Let go before the strain bar fills."),
  )

  tab = open_link(link)
  hold_for(tab, 5000)
  expect caption(tab) == ["Kinked!", detail]
}

test "the advice on chalk goes by whether it marks every strand that's left" {
  set_time_limit(2m)
  tab = open_link("/?rope=7")
  play_holds(tab, [4950, 5100])
  expect tab.is_visible("6 strands left, kinks at 4.4 seconds")
  expect caption(tab) == [
    "Needle 3 of 6: the trident",
    "Chalk rings appear as you twist. Let go when each has a green tick.",
  ]

  tab.visit("/?rope=7&practice=5")
  expect caption(tab)[1]
    == "The chalk is running out, and marks only 1 strand. Watch the spots too."
}

test "on a phone, the bench's buttons stay where they are as the caption changes" {
  set_time_limit(2m)
  tab = open_link("/?rope=7&practice=4")
  for (width, height) in [(320, 480), (390, 844), (568, 320)] {
    tab.resize(width, height)
    expect caption(tab)[0] == "Practice: the serpent"
    before = tab.bounding_boxes(css(".bench button"))
    thrust_after(tab, 400)
    expect caption(tab)[1] == "You let go 3.40 seconds early."
    expect tab.bounding_boxes(css(".bench button")) == before
    wait_for_next_needle()
  }
}
