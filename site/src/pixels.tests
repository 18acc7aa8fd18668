// What the page's tests share for reading its two canvases.
import test_tabs { BoundingBox, BrowserTab, css, wait }
import ./art/color { Color }
import ./rules/game { Step }
import ./visits { open_game }

// With reduced motion, the picture holds still.
pub fn open_still(
  seed: Int,
  steps: List<Step>,
  width: Int = 1280,
  browser: Str = "tab",
) -> BrowserTab {
  tab = open_game(seed, steps: steps, browser: browser)
  tab.resize(width, 1000)
  tab.set_reduced_motion(true)
  wait(500ms)
  tab
}

pub fn pixel(tab: BrowserTab, canvas: Str, x: F64, y: F64) -> Color {
  found = tab.color_at(css(canvas), x, y)
  Color { red: F64(found.r), green: F64(found.g), blue: F64(found.b) }
}

// A pixel's parts are rounded, so it seldom equals a mixed color.
pub fn looks_like(found: Color, wanted: Color) -> Bool {
  error = found - wanted
  error.red.abs() + error.green.abs() + error.blue.abs() < 6.0
}

// The picture's colors along a level line, in the valley's own units. Those count from the middle
// of its bottom edge, and it's 920 of them wide.
pub fn valley_colors(tab: BrowserTab, xs: [F64], y: F64) -> List<Color> {
  box = tab.bounding_box(css("#arena"))
  zoom = box.width / 920.0
  xs.map(x => pixel(tab, "#arena", box.width / 2.0 + x * zoom, box.height + y * zoom))
}

pub fn valley_shows(tab: BrowserTab, x: F64, y: F64, wanted: Color) -> Bool {
  looks_like(valley_colors(tab, [x], y)[0], wanted)
}

// Where a dot is in the family chart, which has 13 columns, and 36 rows of 6 pixels.
pub fn dot_position(chart: BoundingBox, column: Int, row: Int) -> (F64, F64) {
  (chart.width * (F64(column) + 0.5) / 13.0, 6.0 * F64(row) + 3.0)
}

pub fn point_at_dot(tab: BrowserTab, chart: BoundingBox, column: Int, row: Int) {
  (x, y) = dot_position(chart, column, row)
  tab.point_at(css("#chart"), x, y)
}
