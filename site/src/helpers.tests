// Ways for page tests to play, and to read the picture.
import test_tabs { BrowserTab, TestColor, css, open_blank_tab, wait }
import ./eye { Eye }
import ./needle { Needle }
import ./play { Play }
import ./rope { Yarn }
import ./smithy { Seed }
import ./vector { Vector, at }

// A small window with a frame every 50 ms makes a whole game quick to play.
pub fn open_game(is_full_size: Bool = false, seed: Seed = 7) -> BrowserTab {
  open_link("/?rope={seed}", is_full_size: is_full_size)
}

pub fn open_link(address: Str, is_full_size: Bool = false) -> BrowserTab {
  tab = open_blank_tab()
  if not is_full_size { shrink(tab) }
  tab.visit(address)
  tab.set_frame_rate(20)
  wait(500ms)
  tab
}

pub fn shrink(tab: BrowserTab) { tab.resize(320, 480) }

// A device, and where the picture should be on it, in CSS pixels. The places of the eye and the
// patch, and the length of a step of the grid, are worked out by hand and not by the page's code.
pub data Screen { width: Int, height: Int, density: F64, eye: Vector, patch: Vector, step: F64 }

pub const desktop = Screen {
  width: 1280,
  height: 800,
  density: 1,
  eye: at(935, 335),
  patch: at(960, 400),
  step: 1,
}

pub const laptop = Screen {
  width: 1536,
  height: 864,
  density: 1.25,
  eye: at(1086.6, 361.8),
  patch: at(1113.6, 432),
  step: 1.08,
}

pub const upright_phone = Screen {
  width: 390,
  height: 844,
  density: 3,
  eye: at(257.05, 406.73),
  patch: at(215.68, 424.45),
  step: 0.5909,
}

pub const sideways_phone = Screen {
  width: 844,
  height: 390,
  density: 2,
  eye: at(565.81, 163.31),
  patch: at(578, 195),
  step: 0.4875,
}

// This takes one frame.
pub fn move_to(tab: BrowserTab, screen: Screen) {
  tab.resize(screen.width, screen.height, pixel_ratio: screen.density)
  wait(50ms)
}

pub fn color_at(tab: BrowserTab, point: Vector) -> TestColor {
  tab.color_at(css("canvas"), point.x, point.y)
}

// One of a rope's needles, as it is for a player who has lost no strands.
pub fn needle_at(index: Int, seed: Seed = 7) -> Needle {
  yarns: List<Yarn> = List.filled_by(12, yarn => yarn)
  smithy.challenge(seed, index, yarns).needle
}

// A game that has had these holds, the last of which is still going on.
pub fn game_holding(holds: [Int], seed: Seed = 7) -> Play {
  var game = Play(seed)
  for ms in holds {
    game.release()
    while game.phase is not :slack(_) { game.advance(10) }
    game.press()
    for _ in 0..ms / 10 { game.advance(10) }
  }

  game
}

// Whether a point of the rules' grid is in one of the eye's holes.
pub fn is_in_eye(eye: Eye, x: Int, y: Int) -> Bool {
  eye.holes.any(hole => (x - hole.x).pow(2) + (y - hole.y).pow(2) <= hole.radius.pow(2))
}

// The color at a point of the rules' grid.
pub fn color_on_needle(tab: BrowserTab, x: Int, y: Int, screen: Screen = desktop) -> TestColor {
  color_at(tab, screen.eye + at(F64(x), F64(y)) * screen.step)
}

// Steel is paler than anything that shows through the eye.
pub fn is_open(color: TestColor) -> Bool { color.b < 100 }
pub fn is_green(color: TestColor) -> Bool { color == TestColor { r: 31, g: 143, b: 86, a: 255 } }
pub fn is_red(color: TestColor) -> Bool { color == TestColor { r: 217, g: 47, b: 60, a: 255 } }

pub fn hold_for(tab: BrowserTab, ms: Int) {
  tab.key_down("space")
  wait(Duration.from_ms(ms))
  tab.key_up("space")
}

// Holds for a time, and waits for the rope to land.
pub fn thrust_after(tab: BrowserTab, ms: Int) {
  hold_for(tab, ms)
  wait(500ms)
}

pub fn wait_for_next_needle() { wait(2600ms) }

pub fn caption(tab: BrowserTab) -> List<Text> { tab.texts(css(".controls [role=status] > *")) }
pub fn tally(tab: BrowserTab) -> Text { tab.texts(css(".tally p")).join("") }
pub fn strain(tab: BrowserTab) -> Text { tab.attribute(css("progress"), "value") else "none" }

// Plays a needle for each of these times.
pub fn play_holds(tab: BrowserTab, holds: [Int]) {
  for ms in holds {
    thrust_after(tab, ms)
    wait_for_next_needle()
  }
}
