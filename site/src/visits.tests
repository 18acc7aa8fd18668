// Ways to open the page at a known point in a known game, which the page tests share.
import json
import test_tabs { BrowserTab, css, open_blank_tab, wait }
import ./art/color { Color }
import ./rules/game { Step }
import ./rules/journal { Journal }

pub fn open_game(seed: Int, steps: List<Step> = [], browser: Str = "tab") -> BrowserTab {
  open_save(json.encode(Journal(seed, steps: steps)), browser: browser)
}

pub fn open_save(text: Str, browser: Str = "tab") -> BrowserTab {
  tab = open_blank_tab(browser: browser)
  tab.set_frame_rate(4)
  tab.store(:local, "game", text)
  tab.visit("/")
  tab
}

pub fn open_on_phone(
  seed: Int,
  steps: List<Step>,
  width: Int = 390,
  height: Int = 800,
) -> BrowserTab {
  tab = open_blank_tab()
  tab.add_touch_screen()
  tab.resize(width, height)
  tab.set_frame_rate(4)
  tab.store(:local, "game", json.encode(Journal(seed, steps: steps)))
  tab.visit("/")
  tab
}

// Clicks a button, and waits for the rival's answer and any payout.
pub fn choose(tab: BrowserTab, button: Str) {
  tab.click(button)
  wait(2100ms)
}

pub fn headline(tab: BrowserTab) -> Text { tab.texts(css(".controls strong")).join("") }

pub fn crossed_off(tab: BrowserTab, within: Str) -> List<Text> {
  expect tab.texts(css("{within} .pairs span")) == ["1–2", "3–4", "5–6", "7–8", "9–10"]
  tab.texts(css("{within} .crossed-off"))
}

pub fn open_record(tab: BrowserTab, name: Str) {
  tab.click(css("#standings li[data-tip^='{name}: ']"))
}

// The cells of each line of the record that's open.
pub fn record_lines(tab: BrowserTab) -> List<Text> {
  tab.texts(css("#record td")).chunks(5).map(cells => cells.join(" | "))
}

pub fn pixel(tab: BrowserTab, canvas: Str, x: F64, y: F64) -> Color {
  found = tab.color_at(css(canvas), x, y)
  Color { red: F64(found.r), green: F64(found.g), blue: F64(found.b) }
}

// A pixel's parts are rounded, so it seldom equals a mixed color.
pub fn looks_like(found: Color, wanted: Color) -> Bool {
  error = found - wanted
  error.red.abs() + error.green.abs() + error.blue.abs() < 6.0
}
