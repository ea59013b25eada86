import test_tabs { BoundingBox, BrowserTab, TestColor, css, wait }
import ./needle { landing }
import ./paint/stage
import ./smithy
import ./testing/pixels { color_at, color_on_needle, is_green, is_open, is_red }
import ./testing/playing { caption, hold_for, open_game, open_link, play_holds, thrust_after }
import ./testing/rules { is_in_eye, is_off_the_edge, needle_at }
import ./testing/screens { desktop, laptop, move_to, sideways_phone, upright_phone }
import ./vector { at }

with test_tabs

test "the chalk rings turn green where the tips would land, and only at the right twist" {
  set_time_limit(2m)
  tab = open_game(is_full_size: true)
  needle = needle_at(0)

  // This is the first frame after the sweet spot, which is at 2939.
  tips = needle.bundle.map(strand => landing(strand, 2950))
  expect not tips.any(tip => is_green(color_on_needle(tab, tip.x, tip.y)))
  tab.key_down("space")
  wait(2950ms)
  expect tips.all(tip => is_green(color_on_needle(tab, tip.x, tip.y)))

  // At a twist of 3500, four strands would miss.
  wait(550ms)
  late_tips = needle.bundle.map(strand => landing(strand, 3500))
  expect late_tips.count(tip => is_green(color_on_needle(tab, tip.x, tip.y))) == 8
}

test "a ring that would pass has a white tick, which one that would miss hasn't" {
  set_time_limit(2m)
  tab = open_game(is_full_size: true)
  tab.key_down("space")
  wait(3300ms)
  needle = needle_at(0)
  passed = needle.thread(3300).passed
  expect passed.size == 9
  for strand in needle.bundle {
    tip = landing(strand, 3300)
    is_ticked = color_on_needle(tab, tip.x + 11, tip.y - 6)
      == TestColor { r: 255, g: 255, b: 255, a: 255 }
    expect is_ticked == passed.has(strand)
  }
}

test "after a late release, a cross marks each strand that struck the steel, and no other" {
  set_time_limit(2m)
  tab = open_game(is_full_size: true)
  hold_for(tab, 3500)
  wait(600ms)
  needle = needle_at(0)
  threading = needle.thread(3500)
  expect threading.peeled.size > 0 and threading.passed.size > 0
  for strand in needle.bundle {
    tip = landing(strand, 3500)
    expect is_red(color_on_needle(tab, tip.x + 7, tip.y)) == threading.peeled.has(strand)
  }
}

test "the eye that's drawn is the eye that the rules use" {
  set_time_limit(2m)
  tab = open_game(is_full_size: true)

  // A kink clears the marks from the needle.
  hold_for(tab, 5100)
  eye = needle_at(0).eye
  for y in -150..=150 by 25 {
    for x in -125..=125 by 25 {
      if is_off_the_edge(eye, x, y) {
        expect is_open(color_on_needle(tab, x, y)) == is_in_eye(eye, x, y)
      }
    }
  }
}

test "a strand's tip and its spot on the needle move together as the rope twists" {
  set_time_limit(2m)
  tab = open_game(is_full_size: true)
  bundle = needle_at(0).bundle
  tab.key_down("space")
  wait(250ms)
  (red, teal) = (bundle[7].tip_at(250), bundle[4].tip_at(250))
  expect color_on_needle(tab, red.x, red.y) == TestColor { r: 225, g: 91, b: 71, a: 255 }
  expect color_on_needle(tab, teal.x, teal.y) == TestColor { r: 74, g: 181, b: 177, a: 255 }

  // The rope's own tips are around (545, 480). This looks just below the sight line.
  on_rope = tab.color_at(css("canvas"), F64(545 + red.x), F64(485 + red.y))
  expect on_rope == TestColor { r: 231, g: 123, b: 106, a: 255 }
}

test "the third needle has chalk rings for only six strands" {
  set_time_limit(3m)
  tab = open_game()
  play_holds(tab, [2950, 3300])
  tab.key_down("space")
  wait(3300ms)
  tab.resize(1280, 800)
  wait(50ms)
  tips = needle_at(2).bundle.map(strand => landing(strand, 3350))
  expect tips.count(tip => is_green(color_on_needle(tab, tip.x, tip.y))) == 6
}

test "the canvas has a pixel for each of the screen's, up to two across each CSS pixel" {
  set_time_limit(2m)
  tab = open_game()
  for (screen, size) in [
    (desktop, "1280x800"),
    (laptop, "1920x1080"),
    (sideways_phone, "1688x780"),
    (upright_phone, "780x1688"),
  ] {
    move_to(tab, screen)
    (width, height) =
      (tab.attribute(css("canvas"), "width"), tab.attribute(css("canvas"), "height"))
    expect "{width else ""}x{height else ""}" == size
    expect tab.bounding_box(css("canvas"))
      == BoundingBox { x: 0, y: 0, width: F64(screen.width), height: F64(screen.height) }
  }
}

test "on an upright phone, a thinned rope's rings and crosses are where its tips land" {
  set_time_limit(3m)
  tab = open_game()
  play_holds(tab, [3500])
  needle =
    smithy.challenge(7, 1, needle_at(0).thread(3500).passed.map(strand => strand.yarn)).needle
  passed = needle.thread(3100).passed
  expect needle.bundle.size == 8 and passed.size == 4

  tab.key_down("space")
  wait(3050ms)
  move_to(tab, upright_phone)
  for strand in needle.bundle {
    tip = landing(strand, 3100)
    expect is_green(color_on_needle(tab, tip.x, tip.y, screen: upright_phone)) == passed.has(strand)
  }

  tab.key_up("space")
  wait(500ms)
  for strand in needle.bundle {
    tip = landing(strand, 3100)
    expect is_red(color_on_needle(tab, tip.x + 7, tip.y, screen: upright_phone))
      != passed.has(strand)
  }
}

test "on a phone, held either way, the controls fit and leave the eye clear" {
  set_time_limit(2m)
  tab = open_game()
  for (width, height) in [(360, 640), (390, 844), (844, 390)] {
    tab.resize(width, height)
    wait(100ms)
    window = at(F64(width), F64(height))

    // There's no plaque here, since on these phones the picture shouldn't have to make way for it.
    framing = stage.framing(window, none, :eye)
    corner = framing.corner + (framing.stage.eye - at(190, 190)) * framing.scale
    side = 380.0 * framing.scale
    controls = tab.bounding_box(css(".controls"))
    expect not controls.overlaps(BoundingBox {
      x: corner.x,
      y: corner.y,
      width: side,
      height: side,
    })

    expect controls.x >= 0.0 and controls.x + controls.width <= window.x
    expect not tab.overflows_horizontally(css(".controls"))
  }
}

// Every eighth pixel, each way, of the small window that a game opens in.
fn picture(tab: BrowserTab) -> List<TestColor> {
  List.filled_by(40 * 60, i => color_at(tab, at(F64(i % 40), F64(i / 40)) * 8.0))
}

test "the scenery stands still for those who ask for less motion, and the game plays the same" {
  set_time_limit(3m)
  is_reduced = each(true, false)
  tab = open_game()
  tab.set_reduced_motion(is_reduced)
  wait(500ms)
  before = picture(tab)
  wait(1s)
  expect (picture(tab) == before) == is_reduced
  thrust_after(tab, 2950)
  expect caption(tab)[0] == "All 12 strands are through!"
}

test "random clicks and keys don't break the page" {
  set_time_limit(5m)
  open_game().run_random_steps(25)
}

test "random clicks and keys don't break the bench" {
  set_time_limit(5m)
  open_link("/?rope=7&practice=6").run_random_steps(25)
}
