// Ways for page tests to read the canvas.
import test_tabs { BrowserTab, TestColor, css }
import ../vector { Vector, at }
import ./screens { Screen, desktop }

pub fn color_at(tab: BrowserTab, point: Vector) -> TestColor {
  tab.color_at(css("canvas"), point.x, point.y)
}

// The color at a point of the rules' grid.
pub fn color_on_needle(tab: BrowserTab, x: Int, y: Int, screen: Screen = desktop) -> TestColor {
  color_at(tab, screen.eye + at(F64(x), F64(y)) * screen.step)
}

// Steel is paler than anything that shows through the eye.
pub fn is_open(color: TestColor) -> Bool { color.b < 100 }
pub fn is_green(color: TestColor) -> Bool { color == TestColor { r: 31, g: 143, b: 86, a: 255 } }
pub fn is_red(color: TestColor) -> Bool { color == TestColor { r: 217, g: 47, b: 60, a: 255 } }
