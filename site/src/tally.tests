import test_tabs { css }
import ./testing/holds { down_to_eleven, perfect_game }
import ./testing/playing { open_game, play_holds, tally, thrust_after, wait_for_next_needle }

with test_tabs

test "the tally names each seam, and marks the one that's being aimed at" {
  set_time_limit(2m)
  tab = open_game()
  play_holds(tab, [3500, 5100])
  names = List.filled_by(6, i => tab.name_of(css(".tally li:nth-child({i + 1})")))
  expect names == ["8 strands", "kinked", "not sewn", "not sewn", "not sewn", "not sewn"]
  expect tab.count(css("li[aria-current=true]")) == 1
  expect tab.attribute(css(".tally li:nth-child(3)"), "aria-current") == "true"
}

test "the tally gives no time for a whole rope, all through a perfect game" {
  set_time_limit(3m)
  tab = open_game()
  for ms in perfect_game {
    expect tally(tab) == "12 strands left"
    thrust_after(tab, ms)
    expect tally(tab) == "12 strands left"
    wait_for_next_needle()
  }

  expect tab.is_visible("Rope No. 7 scored 72 of 72.")
}

test "on an upright phone, the plaque stays where it is as the tally gains the kink's time" {
  set_time_limit(2m)
  tab = open_game()
  tab.resize(each(320, 360, 390), 640)
  before = tab.bounding_box(css(".controls"))
  play_holds(tab, down_to_eleven)
  expect tab.bounding_box(css(".controls")) == before
}
