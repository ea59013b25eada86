import test_tabs { BoundingBox, BrowserTab, TestColor, css, wait }
import ./testing/pixels { color_at }
import ./testing/playing { caption, open_game, open_link, thrust_after }
import ./testing/screens { desktop, laptop, move_to, sideways_phone, upright_phone }
import ./vector { at }

with test_tabs

test "the canvas has a pixel for each of the screen's, up to two across each CSS pixel" {
  set_time_limit(2m)
  tab = open_game()
  for (screen, size) in [
    (desktop, "1280x800"),
    (laptop, "1920x1080"),
    (sideways_phone, "1688x780"),
    (upright_phone, "780x1688"),
  ] {
    move_to(tab, screen)
    (width, height) =
      (tab.attribute(css("canvas"), "width"), tab.attribute(css("canvas"), "height"))
    expect "{width else ""}x{height else ""}" == size
    expect tab.bounding_box(css("canvas"))
      == BoundingBox { x: 0, y: 0, width: F64(screen.width), height: F64(screen.height) }
  }
}

// Every eighth pixel, each way, of the small window that a game opens in.
fn picture(tab: BrowserTab) -> List<TestColor> {
  List.filled_by(40 * 60, i => color_at(tab, at(F64(i % 40), F64(i / 40)) * 8.0))
}

test "the scenery stands still for those who ask for less motion, and the game plays the same" {
  set_time_limit(3m)
  is_reduced = each(true, false)
  tab = open_game()
  tab.set_reduced_motion(is_reduced)
  wait(500ms)
  before = picture(tab)
  wait(1s)
  expect (picture(tab) == before) == is_reduced
  thrust_after(tab, 2950)
  expect caption(tab)[0] == "All 12 strands are through!"
}

test "README.md's first needle goes as it says" {
  set_time_limit(2m)
  tab = open_link("/?rope=7")
  expect caption(tab)[0] == "Needle 1 of 6: the toadstool"
  thrust_after(tab, 3000)
  expect caption(tab)[0] == "All 12 strands are through!"
}

test "random clicks and keys don't break the page" {
  set_time_limit(5m)
  open_game().run_random_steps(25)
}

test "random clicks and keys don't break the bench" {
  set_time_limit(5m)
  open_link("/?rope=7&practice=6").run_random_steps(25)
}
