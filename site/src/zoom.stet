// How a pinch has zoomed the page, as it may on the summary or the instructions.
import browser
import page { Rect }

// A browser's rounding can leave the normal size a hair over 1.
const least_zoom = 1.01

// The part of the page that's on the screen. It's none at normal size.
pub var close_up: Rect? = measure()

pub live is_zoomed = @close_up is not none

fn measure() -> Rect? {
  seen = try window.visual_viewport
  if seen.scale < least_zoom { return none }
  Rect { x: seen.offset_left, y: seen.offset_top, width: seen.width, height: seen.height }
}

task follow_the_screen {
  seen = window.visual_viewport else return
  seen.on_resize(_ => @close_up = measure())
  seen.on_scroll(_ => @close_up = measure())
}

// Whether the zoom has put any of an element off the screen.
pub fn hides(selector: Str) -> Bool {
  seen = @close_up else return false
  box = page.rect(selector) else return false
  box.x < seen.x
    or box.y < seen.y
    or box.x + box.width > seen.x + seen.width
    or box.y + box.height > seen.y + seen.height
}
