import test_tabs { TestColor, css, wait }
import ../smithy
import ../testing/holds { down_to_eight, perfect_game }
import ../testing/pixels { color_on_needle, is_green, is_red }
import ../testing/playing { hold_for, open_game, play_holds }
import ../testing/rules { needle_at }
import ../testing/screens { move_to, upright_phone }

with test_tabs

test "the chalk rings turn green where the tips would land, and only at the right twist" {
  set_time_limit(2m)
  tab = open_game(is_full_size: true)
  needle = needle_at(0)

  // This is the first frame after the sweet spot, which is at 2939.
  tips = needle.bundle.map(strand => landing(strand, 2950))
  expect not tips.any(tip => is_green(color_on_needle(tab, tip.x, tip.y)))
  tab.key_down("space")
  wait(2950ms)
  expect tips.all(tip => is_green(color_on_needle(tab, tip.x, tip.y)))

  // At a twist of 3500, four strands would miss.
  wait(550ms)
  late_tips = needle.bundle.map(strand => landing(strand, 3500))
  expect late_tips.count(tip => is_green(color_on_needle(tab, tip.x, tip.y))) == 8
}

test "a ring that would pass has a white tick, which one that would miss hasn't" {
  set_time_limit(2m)
  tab = open_game(is_full_size: true)
  tab.key_down("space")
  wait(3300ms)
  needle = needle_at(0)
  passed = needle.thread(3300).passed
  expect passed.size == 9
  for strand in needle.bundle {
    tip = landing(strand, 3300)
    is_ticked = color_on_needle(tab, tip.x + 11, tip.y - 6)
      == TestColor { r: 255, g: 255, b: 255, a: 255 }
    expect is_ticked == passed.has(strand)
  }
}

test "after a late release, a cross marks each strand that struck the steel, and no other" {
  set_time_limit(2m)
  tab = open_game(is_full_size: true)
  hold_for(tab, 3500)
  wait(600ms)
  needle = needle_at(0)
  threading = needle.thread(3500)
  expect threading.peeled.size > 0 and threading.passed.size > 0
  for strand in needle.bundle {
    tip = landing(strand, 3500)
    expect is_red(color_on_needle(tab, tip.x + 7, tip.y)) == threading.peeled.has(strand)
  }
}

test "a strand's tip and its spot on the needle move together as the rope twists" {
  set_time_limit(2m)
  tab = open_game(is_full_size: true)
  bundle = needle_at(0).bundle
  tab.key_down("space")
  wait(250ms)
  (red, teal) = (bundle[7].tip_at(250), bundle[4].tip_at(250))
  expect color_on_needle(tab, red.x, red.y) == TestColor { r: 225, g: 91, b: 71, a: 255 }
  expect color_on_needle(tab, teal.x, teal.y) == TestColor { r: 74, g: 181, b: 177, a: 255 }

  // The rope's own tips are around (545, 480). This looks just below the sight line.
  on_rope = tab.color_at(css("canvas"), F64(545 + red.x), F64(485 + red.y))
  expect on_rope == TestColor { r: 231, g: 123, b: 106, a: 255 }
}

test "the third needle has chalk rings for only six strands" {
  set_time_limit(3m)
  tab = open_game()
  play_holds(tab, perfect_game[..2])
  tab.key_down("space")
  wait(3300ms)
  tab.resize(1280, 800)
  wait(50ms)
  tips = needle_at(2).bundle.map(strand => landing(strand, 3350))
  expect tips.count(tip => is_green(color_on_needle(tab, tip.x, tip.y))) == 6
}

test "on an upright phone, a thinned rope's rings and crosses are where its tips land" {
  set_time_limit(3m)
  tab = open_game()
  play_holds(tab, down_to_eight)
  needle =
    smithy.challenge(7, 1, needle_at(0).thread(3500).passed.map(strand => strand.yarn)).needle
  passed = needle.thread(3100).passed
  expect needle.bundle.size == 8 and passed.size == 4

  tab.key_down("space")
  wait(3050ms)
  move_to(tab, upright_phone)
  for strand in needle.bundle {
    tip = landing(strand, 3100)
    expect is_green(color_on_needle(tab, tip.x, tip.y, screen: upright_phone)) == passed.has(strand)
  }

  tab.key_up("space")
  wait(500ms)
  for strand in needle.bundle {
    tip = landing(strand, 3100)
    expect is_red(color_on_needle(tab, tip.x + 7, tip.y, screen: upright_phone))
      != passed.has(strand)
  }
}
