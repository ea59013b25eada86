// Ways for page tests to play, and to read the picture.
import test_tabs { BrowserTab, TestColor, css, open_blank_tab, wait }
import ./needle { Needle }
import ./rope { Yarn }
import ./smithy

// Opens rope 7. A small window with a frame every 50 ms makes a
// whole game quick to play.
pub fn open_game(is_full_size: Bool = false) -> BrowserTab {
  tab = open_blank_tab()
  if not is_full_size { tab.resize(320, 480) }
  tab.visit("/?rope=7")
  tab.set_frame_rate(20)
  wait(500ms)
  tab
}

// One of rope 7's needles, as it is for a player who has lost no strands.
pub fn needle_at(index: Int) -> Needle {
  yarns: List<Yarn> = List.filled_by(12, yarn => yarn)
  smithy.challenge(7, index, yarns).needle
}

// The color at a point of the rules' grid. A test's window shows the wide stage at its own size.
pub fn color_on_needle(tab: BrowserTab, x: Int, y: Int) -> TestColor {
  tab.color_at(css("canvas"), F64(935 + x), F64(335 + y))
}

// Steel is paler than anything that shows through the eye.
pub fn is_open(color: TestColor) -> Bool { color.b < 100 }
pub fn is_green(color: TestColor) -> Bool { color == TestColor { r: 31, g: 143, b: 86, a: 255 } }
pub fn is_red(color: TestColor) -> Bool { color == TestColor { r: 217, g: 47, b: 60, a: 255 } }

pub fn hold_for(tab: BrowserTab, ms: Int) {
  tab.key_down("space")
  wait(Duration.from_ms(ms))
  tab.key_up("space")
}

// Holds for a time, and waits for the rope to land.
pub fn thrust_after(tab: BrowserTab, ms: Int) {
  hold_for(tab, ms)
  wait(500ms)
}

pub fn wait_for_next_needle() { wait(2600ms) }

pub fn caption(tab: BrowserTab) -> List<Text> { tab.texts(css(".controls [role=status] > *")) }
pub fn strain(tab: BrowserTab) -> Text { tab.attribute(css("progress"), "value") else "none" }

// Plays a needle for each of these times.
pub fn play_holds(tab: BrowserTab, holds: [Int]) {
  for ms in holds {
    thrust_after(tab, ms)
    wait_for_next_needle()
  }
}
