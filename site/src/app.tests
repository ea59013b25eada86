import test_tabs { wait }
import ./helpers { color_on_needle, hold_for, is_green, is_red, needle_at, open_game }
import ./needle { landing }

with test_tabs

test "the chalk rings turn green where the tips would land, and only at the right twist" {
  tab = open_game(is_full_size: true)
  needle = needle_at(0)
  tips = needle.bundle.map(strand => landing(strand, needle.sweet_spot))
  expect not tips.any(tip => is_green(color_on_needle(tab, tip.x, tip.y)))
  tab.key_down("space")
  wait(Duration.from_ms(needle.sweet_spot + 25))
  expect tips.all(tip => is_green(color_on_needle(tab, tip.x, tip.y)))
}

test "after a late release, a cross marks each strand that struck the steel, and no other" {
  tab = open_game(is_full_size: true)
  hold_for(tab, 3500)
  wait(600ms)
  needle = needle_at(0)
  threading = needle.thread(3500)
  expect threading.peeled.size > 0 and threading.passed.size > 0
  for strand in needle.bundle {
    tip = landing(strand, 3500)
    expect is_red(color_on_needle(tab, tip.x + 7, tip.y)) == threading.peeled.has(strand)
  }
}
