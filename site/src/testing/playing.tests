// Ways for page tests to play, and to read what the page says.
import test_tabs { BrowserTab, css, open_blank_tab, wait }
import ../smithy { Seed }
import ./screens { shrink }

// A small window with a frame every 50 ms makes a whole game quick to play.
pub fn open_game(is_full_size: Bool = false, seed: Seed = 7) -> BrowserTab {
  open_link("/?rope={seed}", is_full_size: is_full_size)
}

pub fn open_link(address: Str, is_full_size: Bool = false) -> BrowserTab {
  tab = open_blank_tab()
  if not is_full_size { shrink(tab) }
  tab.visit(address)
  tab.set_frame_rate(20)
  wait(500ms)
  tab
}

pub fn hold_for(tab: BrowserTab, ms: Int) {
  tab.key_down("space")
  wait(Duration.from_ms(ms))
  tab.key_up("space")
}

// Holds for a time, and waits for the rope to land.
pub fn thrust_after(tab: BrowserTab, ms: Int) {
  hold_for(tab, ms)
  wait(500ms)
}

pub fn wait_for_next_needle() { wait(2600ms) }

pub fn caption(tab: BrowserTab) -> List<Text> { tab.texts(css(".controls [role=status] > *")) }
pub fn tally(tab: BrowserTab) -> Text { tab.texts(css(".tally p")).join("") }
pub fn strain(tab: BrowserTab) -> Text { tab.attribute(css("progress"), "value") else "none" }

// Plays a needle for each of these times.
pub fn play_holds(tab: BrowserTab, holds: [Int]) {
  for ms in holds {
    thrust_after(tab, ms)
    wait_for_next_needle()
  }
}
