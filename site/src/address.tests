import test_tabs { css }
import ./testing/playing { caption, open_game, open_link }

with test_tabs

test "a link that's been mangled still gives a rope" {
  set_time_limit(2m)
  tab = open_game()
  for rope in ["0", "100000", "seven", ""] {
    tab.visit("/?rope={rope}")
    expect caption(tab)[0].starts_with("Needle 1 of 6")
  }
}

test "a link to practice is dealt a rope if it needs one, and is ignored if it names no needle" {
  set_time_limit(2m)
  tab = open_link("/")
  for link in ["/?practice=3", "/?rope=0&practice=3"] {
    tab.visit(link)
    rope = tab.address().strip_prefix("/?rope=")?.strip_suffix("&practice=3") else ""
    expect 1 <= (rope.to_int() else 0) <= 99_999 and caption(tab)[0].starts_with("Practice: ")
  }

  for practice in ["0", "7", "x", "", "1.5", "-9223372036854775808"] {
    tab.visit("/?rope=7&practice={practice}")
    expect caption(tab)[0] == "Needle 1 of 6: the toadstool" and tab.count(css(".bench")) == 0
  }
}
