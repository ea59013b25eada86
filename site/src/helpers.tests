// Ways for page tests to play, and to read the picture.
import test_tabs { BrowserTab, TestColor, css, open_tab, wait }
import ./needle { Needle }
import ./rope { Yarn }
import ./smithy

// Opens rope 7, with a frame every 50 ms so that a whole game is quick to play.
pub fn open_game() -> BrowserTab {
  tab = open_tab("/?rope=7")
  tab.set_frame_rate(20)
  wait(1s)
  tab
}

// One of rope 7's needles, as it is for a player who has lost no strands.
pub fn needle_at(index: Int) -> Needle {
  yarns: List<Yarn> = List.filled_by(12, yarn => yarn)
  smithy.challenge(7, index, yarns).needle
}

// The color at a point of the rules' grid. A test's window shows the wide stage at its own size.
pub fn color_on_needle(tab: BrowserTab, x: Int, y: Int) -> TestColor {
  tab.color_at(css("canvas"), F64(935 + x), F64(335 + y))
}

pub fn is_open(color: TestColor) -> Bool { color == TestColor { r: 11, g: 13, b: 24, a: 255 } }
pub fn is_green(color: TestColor) -> Bool { color == TestColor { r: 31, g: 143, b: 86, a: 255 } }
pub fn is_red(color: TestColor) -> Bool { color == TestColor { r: 217, g: 47, b: 60, a: 255 } }

pub fn hold_for(tab: BrowserTab, ms: Int) {
  tab.key_down("space")
  wait(Duration.from_ms(ms))
  tab.key_up("space")
}
