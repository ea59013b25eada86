import test_tabs { BrowserTab, TestColor, wait }
import ../testing/pixels { color_on_needle }
import ../testing/playing { hold_for, open_game }
import ../testing/rules { game_holding, needle_at }

with test_tabs

// The color of each dye, on a strand's tip and on a thread that has gone through the eye.
table Dye | tip: (Int, Int, Int) | thread: (Int, Int, Int) {
  red     | (231, 123, 106)      | (223, 80, 58)
  teal    | (103, 193, 190)      | (70, 170, 167)
  pale    | (245, 234, 204)      | (236, 215, 156)
  tan     | (217, 172, 120)      | (205, 145, 76)
  hemp    | (233, 205, 149)      | (224, 183, 103)
}

const dye_of_yarn: List<Dye> = [
  :red, :hemp, :pale, :tan, :teal, :hemp, :pale, :red, :tan, :hemp, :pale, :tan,
]

fn rgb(color: TestColor) -> (Int, Int, Int) { (color.r, color.g, color.b) }

fn column(tab: BrowserTab, x: Int, top: Int, bottom: Int) -> List<TestColor> {
  List.filled_by((bottom - top) / 3, i => color_on_needle(tab, x, top + 3 * i))
}

// One thread can hide another as they wind, so this looks in two places.
fn dyes_beyond_the_needle(tab: BrowserTab) -> List<Dye> {
  colors = (column(tab, 230, -200, 30) + column(tab, 330, -200, 0)).map(rgb)
  Dye.all.filter(dye => colors.has(dye.thread))
}

// The rope is shaded between the fist and the needle, so only red and teal stand out there.
fn bright_dyes_in_hand(tab: BrowserTab) -> List<Dye> {
  colors = [-290, -270, -250].flat_map(x => column(tab, x, 40, 160))
  var dyes = List<Dye>()
  if colors.any(color => color.r - color.g > 110) { dyes.push(:red) }
  if colors.any(color => color.g - color.r > 70) { dyes.push(:teal) }
  dyes
}

// The strands that pass these thrusts have different dyes, and nothing hides their tips.
test "the strands that passed run on through the eye, and the rest fall away" {
  set_time_limit(3m)
  (seed, release, threads, left_in_hand): (Int, Release, List<Dye>, List<Dye>) =
    each((7, 800, [:pale, :tan, :hemp], []), (160, 2000, [:red, :teal], [:red, :teal]))

  tab = open_game(is_full_size: true, seed: seed)
  hold_for(tab, release)
  wait(450ms)
  expect bright_dyes_in_hand(tab) == [:red, :teal] and dyes_beyond_the_needle(tab) == []

  wait(2100ms)
  expect dyes_beyond_the_needle(tab) == threads
  expect bright_dyes_in_hand(tab) == left_in_hand
  passed = needle_at(0, seed: seed).thread(release).passed
  expect passed.size == threads.size
  for strand in passed {
    tip = landing(strand, release)
    expect rgb(color_on_needle(tab, tip.x, tip.y)) == dye_of_yarn[strand.yarn].tip
  }
}

// On rope 4, a hold of 400 leaves one strand, which kinks at 3900.
test "a lone strand starts to shiver when its bar is 55 percent full, and twists no faster" {
  wide = stage.framing(at(1280, 800), none, :eye).stage
  expect pose_of(wide, game_holding([400, 2140], seed: 4)).shiver == 0.0
  pose = pose_of(wide, game_holding([400, 2150], seed: 4))
  expect pose.shiver > 0.0 and pose.twist == 2150
}
