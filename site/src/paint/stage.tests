import test_tabs { BoundingBox, BrowserTab, TestColor, css, wait }
import ../helpers {
  color_at, is_open, is_uncut, needle_at, open_game, open_link, play_holds, thrust_after,
  windows_that_fail,
}
import ../needle { Needle }
import ../smithy

with test_tabs

// A point of the stage in the window, and the length of a step there.
data Place { center: Vector, step: F64 }

fn show_in(tab: BrowserTab, width: Int, height: Int, subject: Subject) -> Place {
  tab.resize(width, height)
  wait(50ms)
  box = tab.bounding_box(css(".controls, .summary"))
  plaque = Rect { x: box.x, y: box.y, width: box.width, height: box.height }
  Framing { stage, scale, corner } = framing(at(F64(width), F64(height)), plaque, subject)
  if subject == :patch {
    Place { center: corner + stage.patch * scale, step: scale * stage.patch_scale }
  } else {
    Place { center: corner + stage.eye * scale, step: scale }
  }
}

// Whether everything within this many steps is in the window, with no words or buttons over it.
fn is_in_sight(tab: BrowserTab, place: Place, steps: F64) -> Bool {
  (center, reach) = (place.center, steps * place.step)
  window = tab.bounding_box(css("canvas"))
  covers = tab.bounding_boxes(css(".controls, .bench, .summary, h1, .tally > *, .toolbar"))
  reach <= center.x <= window.width - reach
    and reach <= center.y <= window.height - reach
    and covers.all(cover => (nearest_in(cover, center) - center).length() >= reach)
}

fn nearest_in(box: BoundingBox, point: Vector) -> Vector {
  at(point.x.clamp(box.x, box.x + box.width), point.y.clamp(box.y, box.y + box.height))
}

// These two read the pixels as well, to be sure that the thing is drawn where it's looked for.
fn shows_whole_eye(tab: BrowserTab, needle: Needle, width: Int, height: Int) -> Bool {
  has_bench = tab.count(css(".bench")) == 1
  place = show_in(tab, width, height, if has_bench { :eye_and_rope } else { :eye })
  top_hole = needle.eye.holes.min_by(hole => hole.y - hole.radius) else panic("an eye has holes")
  rim = at(F64(top_hole.x), F64(top_hole.y - top_hole.radius))
  is_open(color_at(tab, place.center + (rim + at(0, 8)) * place.step))
    and not is_open(color_at(tab, place.center + (rim - at(0, 8)) * place.step))
    and is_in_sight(tab, place, 175)
}

fn shows_whole_patch(tab: BrowserTab, width: Int, height: Int) -> Bool {
  place = show_in(tab, width, height, :patch)
  on_hoop = [at(0, -290), at(-290, 0), at(290, 0)].map(point => place.center + point * place.step)
  on_hoop.all(point => color_at(tab, point).r > color_at(tab, point).b + 50)
    and is_in_sight(tab, place, 275)
}

test "in a small window, the controls leave the eye in sight" {
  set_time_limit(2m)
  expect shows_whole_eye(open_game(), needle_at(0), 600, 550)
}

// The hat reaches from 250 above the bridge of his nose to 70 above it, and 195 to each side.
test "on an upright phone, the tally is clear of the giant's hat" {
  set_time_limit(2m)
  tab = open_game()
  for (width, height) in [(320, 480), (360, 640), (375, 553), (375, 667), (390, 844)] {
    eye = show_in(tab, width, height, :eye)
    (nose, step) = (eye.center + (tall.face - tall.eye) * eye.step, eye.step * tall.giant_scale)
    corner = nose - at(195, 250) * step
    hat = BoundingBox { x: corner.x, y: corner.y, width: 390.0 * step, height: 180.0 * step }
    expect color_at(tab, nose - at(0, 210) * step) == TestColor { r: 125, g: 52, b: 64, a: 255 }
    expect tab.is_visible("12 strands left") and not tab.bounding_box(css(".tally")).overlaps(hat)
  }
}

test "on half of a monitor, and on a short phone, the summary leaves the patch in sight" {
  set_time_limit(2m)
  tab = open_game()
  play_holds(tab, [400, 400])
  wait(500ms)
  expect [(960, 970), (375, 553)].filter(((x, y)) => not shows_whole_patch(tab, x, y)) == []
}

// The last needle has the longest caption.
test "the eye and the controls are wholly in sight, in windows of every shape" {
  set_time_limit(5m)
  tab = open_game()
  play_holds(tab, [2950, 3300, 3350, 3800, 4000])
  wait(500ms)
  needle = needle_at(5)
  expect windows_that_fail((width, height) => {
    shows_whole_eye(tab, needle, width, height) and is_uncut(tab, ".controls")
  }) == []
}

// Whether the tally's words take two lines at most, in the window and clear of all the others.
fn has_room_for_the_tally(tab: BrowserTab) -> Bool {
  (words, window) = (tab.bounding_box(css(".tally p")), tab.bounding_box(css("canvas")))
  others = tab.bounding_boxes(css("h1, .toolbar, .tally li, .controls [role=status]"))
  0.0 <= words.x <= window.width - words.width
    and words.height < 3.0 * tab.bounding_box(css(".tally span")).height
    and not others.any(other => other.overlaps(words))
    and tab.bounding_boxes(css(".tally li")).all(seam => seam.width == seam.height)
    and not tab.overflows_horizontally(css(".tally"))
}

// Eleven strands have the longest tally.
test "the eye and a thin rope's tally are wholly in sight, in windows of every shape" {
  set_time_limit(5m)
  tab = open_game()
  play_holds(tab, [3150])
  wait(500ms)
  expect tab.is_visible("11 strands left, kinks at 4.9 seconds")
  yarns = needle_at(0).thread(3150).passed.map(strand => strand.yarn)
  needle = smithy.challenge(7, 1, yarns).needle
  expect windows_that_fail((width, height) => {
    shows_whole_eye(tab, needle, width, height)
      and is_uncut(tab, ".controls")
      and has_room_for_the_tally(tab)
  }) == []
}

test "on an upright phone, the plaque stays where it is as the tally gains the kink's time" {
  set_time_limit(2m)
  tab = open_game()
  tab.resize(each(320, 360, 390), 640)
  before = tab.bounding_box(css(".controls"))
  play_holds(tab, [3150])
  expect tab.bounding_box(css(".controls")) == before
}

// A perfect patch has the widest summary.
test "the patch and the summary are wholly in sight, in windows of every shape" {
  set_time_limit(5m)
  tab = open_game()
  play_holds(tab, [2950, 3300, 3350, 3800, 4000, 4450])
  wait(500ms)
  expect windows_that_fail((width, height) => {
    shows_whole_patch(tab, width, height) and is_uncut(tab, ".summary")
  }) == []
}

// Whether each part of the bench and the plaque is in the window, and clear of all the others.
fn has_room_for_the_bench(tab: BrowserTab) -> Bool {
  window = tab.bounding_box(css("canvas"))
  parts = tab.bounding_boxes(
    css(
      "h1, .toolbar, .bench h3, [role=tab], .counts div, .track, .gauge span, figcaption, .tools > *, .controls [role=status], progress, #twist"
    )
  )
  parts.size == 22
    and parts.all(
      part => 0.0 <= part.x <= window.width - part.width
        and 0.0 <= part.y <= window.height - part.height
    )
    and parts.all(part => parts.count(other => other.overlaps(part)) == 1)
    and not tab.overflows_horizontally(css(".bench"))
}

// "Back to the patch" is the longer way out, and the serpent has the longest caption.
test "the eye and the bench are wholly in sight, in windows of every shape" {
  set_time_limit(5m)
  tab = open_game()
  play_holds(tab, [400, 400])
  tab.click(css(".summary li:nth-child(4) button"))
  for ms in [400, 3800] { thrust_after(tab, ms) }
  wait(3s)
  needle = needle_at(3)
  expect windows_that_fail((width, height) => {
    shows_whole_eye(tab, needle, width, height)
      and is_uncut(tab, ".controls")
      and has_room_for_the_bench(tab)
  }) == []
}

test "on a phone, the bench's buttons stay where they are as the caption changes" {
  set_time_limit(2m)
  tab = open_link("/?rope=7&practice=4")
  for (width, height) in [(320, 480), (390, 844), (568, 320)] {
    tab.resize(width, height)
    tab.click(css("[role=tab]:nth-child(4)"))
    before = tab.bounding_box("Show me")
    thrust_after(tab, 400)
    expect tab.bounding_box("Show me") == before
  }
}

// The rows of a column that have rope in them, and not the giant's dark coat, down to the bench.
fn rows_of_rope(tab: BrowserTab, x: F64) -> List<F64> {
  bench_top = tab.bounding_box(css(".controls")).y
  rows = List.filled_by(60, i => bench_top - 2.0 * F64(60 - i))
  rows.filter(y => color_at(tab, at(x, y)).r > 100)
}

// Just past his fist, the laid rope is some 45 pixels from top to bottom.
test "on a tall phone, the strands join above the bench, whether slack or twisted" {
  set_time_limit(2m)
  tab = open_link("/?rope=7&practice=6")
  if each(false, true) { tab.key_down("space") }
  wait(4400ms)
  _ = show_in(tab, 390, 844, :eye_and_rope)
  rows = rows_of_rope(tab, 64)
  expect rows.size >= 12 and rows[rows.size - 1] - rows[0] <= 50.0
  expect rows[rows.size - 1] < tab.bounding_box(css(".controls")).y - 4.0
}

test "on a short phone, the eye isn't shrunk to show the rope above the bench" {
  (window, plaque) = (at(360, 640), Rect { x: 12, y: 370, width: 336, height: 258 })
  expect framing(window, plaque, :eye_and_rope) == framing(window, plaque, :eye)
}
