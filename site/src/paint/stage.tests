// That the picture is drawn where its framing says. That nothing then lies over it, and the rest of
// what the layout promises in every window, is in test/support/promises.mjs.
import json { Json }
import test_tabs { BoundingBox, BrowserTab, TestColor, css, wait }
import ../needle { Needle }
import ../smithy
import ../testing/holds { down_to_eleven, perfect_game, short_game }
import ../testing/pixels { color_at, is_open }
import ../testing/playing { open_game, open_link, play_holds, thrust_after }
import ../testing/rules { needle_at }

with test_tabs

data Windows { widths: List<Int>, heights: List<Int> }
Windows is Json

const windows_file: Str = embed "../../../test/support/windows.json"

fn windows_that_fail(passes: fn(Int, Int) -> Bool) -> List<(Int, Int)> {
  windows = json.decode<Windows>(windows_file)
  var failures = List<(Int, Int)>()
  for width in windows.widths {
    for height in windows.heights {
      if not passes(width, height) { failures.push((width, height)) }
    }
  }

  failures
}

// A point of the stage in the window, and the length of a step there.
data Place { center: Vector, step: F64 }

fn show_in(tab: BrowserTab, width: Int, height: Int, subject: Subject) -> Place {
  tab.resize(width, height)
  wait(50ms)
  box = tab.bounding_box(css(".controls, .summary"))
  plaque = Rect { x: box.x, y: box.y, width: box.width, height: box.height }
  Framing { stage, scale, corner } = framing(at(F64(width), F64(height)), plaque, subject)
  if subject == :patch {
    Place { center: corner + stage.patch * scale, step: scale * stage.patch_scale }
  } else {
    Place { center: corner + stage.eye * scale, step: scale }
  }
}

fn draws_eye_in_place(tab: BrowserTab, needle: Needle, width: Int, height: Int) -> Bool {
  has_bench = tab.count(css(".bench")) == 1
  place = show_in(tab, width, height, if has_bench { :eye_and_rope } else { :eye })
  top_hole = needle.eye.holes.min_by(hole => hole.y - hole.radius) else panic("an eye has holes")
  rim = at(F64(top_hole.x), F64(top_hole.y - top_hole.radius))
  is_open(color_at(tab, place.center + (rim + at(0, 8)) * place.step))
    and not is_open(color_at(tab, place.center + (rim - at(0, 8)) * place.step))
}

fn draws_patch_in_place(tab: BrowserTab, width: Int, height: Int) -> Bool {
  place = show_in(tab, width, height, :patch)
  on_hoop = [at(0, -290), at(-290, 0), at(290, 0)].map(point => place.center + point * place.step)
  on_hoop.all(point => color_at(tab, point).r > color_at(tab, point).b + 50)
}

test "in a small window, the eye is drawn where it was raised to" {
  set_time_limit(2m)
  expect draws_eye_in_place(open_game(), needle_at(0), 600, 550)
}

// The hat reaches from 250 above the bridge of his nose to 70 above it, and 195 to each side.
test "on an upright phone, the tally is clear of the giant's hat" {
  set_time_limit(2m)
  tab = open_game()
  for (width, height) in [(320, 480), (360, 640), (375, 553), (375, 667), (390, 844)] {
    eye = show_in(tab, width, height, :eye)
    (nose, step) = (eye.center + (tall.face - tall.eye) * eye.step, eye.step * tall.giant_scale)
    corner = nose - at(195, 250) * step
    hat = BoundingBox { x: corner.x, y: corner.y, width: 390.0 * step, height: 180.0 * step }
    expect color_at(tab, nose - at(0, 210) * step) == TestColor { r: 125, g: 52, b: 64, a: 255 }
    expect tab.is_visible("12 strands left") and not tab.bounding_box(css(".tally")).overlaps(hat)
  }
}

test "on half of a monitor, and on a short phone, the patch is drawn where it was raised to" {
  set_time_limit(2m)
  tab = open_game()
  play_holds(tab, short_game)
  wait(500ms)
  expect [(960, 970), (375, 553)].filter(((x, y)) => not draws_patch_in_place(tab, x, y)) == []
}

// The last needle has the longest caption.
test "in every window, the eye is drawn where the controls leave room" {
  set_time_limit(5m)
  tab = open_game()
  play_holds(tab, perfect_game[..5])
  wait(500ms)
  needle = needle_at(5)
  expect windows_that_fail((width, height) => draws_eye_in_place(tab, needle, width, height)) == []
}

// Eleven strands have the longest tally.
test "in every window, the eye is drawn where a thin rope's tally leaves room" {
  set_time_limit(5m)
  tab = open_game()
  play_holds(tab, down_to_eleven)
  wait(500ms)
  expect tab.is_visible("11 strands left, kinks at 4.9 seconds")
  yarns = needle_at(0).thread(3150).passed.map(strand => strand.yarn)
  needle = smithy.challenge(7, 1, yarns).needle
  expect windows_that_fail((width, height) => draws_eye_in_place(tab, needle, width, height)) == []
}

// A perfect patch has the widest summary.
test "in every window, the patch is drawn where the summary leaves room" {
  set_time_limit(5m)
  tab = open_game()
  play_holds(tab, perfect_game)
  wait(500ms)
  expect windows_that_fail((width, height) => draws_patch_in_place(tab, width, height)) == []
}

// "Back to the patch" is the longer way out, and the serpent has the longest caption.
test "in every window, the eye is drawn where the bench leaves room" {
  set_time_limit(5m)
  tab = open_game()
  play_holds(tab, short_game)
  tab.click(css(".summary li:nth-child(4) button"))

  // A miss and a clean try put both kinds of mark on the gauge.
  for ms in [400, 3800] { thrust_after(tab, ms) }
  wait(3s)
  needle = needle_at(3)
  expect windows_that_fail((width, height) => draws_eye_in_place(tab, needle, width, height)) == []
}

// The rows of a column that have rope in them, and not the giant's dark coat, down to the bench.
fn rows_of_rope(tab: BrowserTab, x: F64) -> List<F64> {
  bench_top = tab.bounding_box(css(".controls")).y
  rows = List.filled_by(60, i => bench_top - 2.0 * F64(60 - i))
  rows.filter(y => color_at(tab, at(x, y)).r > 100)
}

// Just past his fist, the laid rope is some 45 pixels from top to bottom.
test "on a tall phone, the strands join above the bench, whether slack or twisted" {
  set_time_limit(2m)
  tab = open_link("/?rope=7&practice=6")
  if each(false, true) { tab.key_down("space") }
  wait(4400ms)
  _ = show_in(tab, 390, 844, :eye_and_rope)
  rows = rows_of_rope(tab, 64)
  expect rows.size >= 12 and rows[rows.size - 1] - rows[0] <= 50.0
  expect rows[rows.size - 1] < tab.bounding_box(css(".controls")).y - 4.0
}

test "on a short phone, the eye isn't shrunk to show the rope above the bench" {
  (window, plaque) = (at(360, 640), Rect { x: 12, y: 370, width: 336, height: 258 })
  expect framing(window, plaque, :eye_and_rope) == framing(window, plaque, :eye)
}

test "on a phone, held either way, the controls fit and leave the eye clear" {
  set_time_limit(2m)
  tab = open_game()
  for (width, height) in [(360, 640), (390, 844), (844, 390)] {
    tab.resize(width, height)
    wait(100ms)
    window = at(F64(width), F64(height))

    // There's no plaque here, since on these phones the picture shouldn't have to make way for it.
    standing = framing(window, none, :eye)
    corner = standing.corner + (standing.stage.eye - at(190, 190)) * standing.scale
    side = 380.0 * standing.scale
    controls = tab.bounding_box(css(".controls"))
    expect not controls.overlaps(BoundingBox {
      x: corner.x,
      y: corner.y,
      width: side,
      height: side,
    })

    expect controls.x >= 0.0 and controls.x + controls.width <= window.x
    expect not tab.overflows_horizontally(css(".controls"))
  }
}
