import test_tabs { wait }
import ./helpers { color_on_needle, is_green, needle_at, open_game }
import ./needle { landing }

with test_tabs

test "the chalk rings turn green where the tips would land, and only at the right twist" {
  tab = open_game()
  needle = needle_at(0)
  tips = needle.bundle.map(strand => landing(strand, needle.sweet_spot))
  expect not tips.any(tip => is_green(color_on_needle(tab, tip.x, tip.y)))
  tab.key_down("space")
  wait(Duration.from_ms(needle.sweet_spot + 25))
  expect tips.all(tip => is_green(color_on_needle(tab, tip.x, tip.y)))
}
