// What the page's tests share: ways to open it at a known point in a known game, to play, and to
// read what it shows.
import json
import test_tabs { BrowserTab, css, open_blank_tab, wait }
import ./rules/game { Step }
import ./rules/journal { Journal }

// Long enough for the player's move and the rival's answer to be acted out, and then any payout.
pub const until_payout = 2100ms

// Every frame has to be painted, even while a test waits, so these tabs have few.
pub fn blank_tab(browser: Str = "tab") -> BrowserTab {
  tab = open_blank_tab(browser: browser)
  tab.set_frame_rate(4)
  tab
}

fn visit_with_save(tab: BrowserTab, text: Str) -> BrowserTab {
  tab.store(:local, "game", text)
  tab.visit("/")
  tab
}

pub fn open_save(text: Str, browser: Str = "tab") -> BrowserTab {
  visit_with_save(blank_tab(browser: browser), text)
}

pub fn open_game(seed: Int, steps: List<Step> = [], browser: Str = "tab") -> BrowserTab {
  open_save(json.encode(Journal(seed, steps: steps)), browser: browser)
}

pub fn open_on_phone(
  seed: Int,
  steps: List<Step>,
  width: Int = 390,
  height: Int = 800,
) -> BrowserTab {
  tab = blank_tab()
  tab.add_touch_screen()
  tab.resize(width, height)
  visit_with_save(tab, json.encode(Journal(seed, steps: steps)))
}

// It shares the first tab's storage.
pub fn open_second_tab() -> BrowserTab {
  tab = blank_tab()
  tab.visit("/")
  tab
}

// Seed 0 as this edition wrote it, just after the morning's payout, and then any `more` steps.
pub fn morning_save(edition: Int, more: List<Str> = []) -> Text {
  steps = `{"play":"charge"},"go_on",{"play":"yield"}` + more.map(step => ",{step}").join("")
  `{"edition":` + "{edition}" + `,"seed":0,"steps":[` + steps + "]}"
}

// A tab misses the others' saves while it's frozen, or in the browser's back/forward cache.
pub fn save_unheard(tab: BrowserTab, text: Str) { tab.store(:local, "game", text, is_heard: false) }

pub fn choose(tab: BrowserTab, button: Str) {
  tab.click(button)
  wait(until_payout)
}

pub fn start_over(tab: BrowserTab, pause: Duration = until_payout) {
  tab.click("New herd")
  tab.click("Start over")
  wait(pause)
}

pub fn notices(tab: BrowserTab) -> List<Text> { tab.texts(css("main > .alert")) }

pub fn headline(tab: BrowserTab) -> Text { tab.texts(css(".controls strong")).join("") }

// The line under the headline, which has the prompt or the payout.
pub fn byline(tab: BrowserTab) -> Text { tab.texts(css(".controls p span")).join("") }

pub fn crossed_off(tab: BrowserTab, within: Str) -> List<Text> {
  expect tab.texts(css("{within} .pairs span")) == ["1–2", "3–4", "5–6", "7–8", "9–10"]
  tab.texts(css("{within} .crossed-off"))
}

pub fn open_record(tab: BrowserTab, name: Str) {
  tab.click(css("#standings li[data-tip^='{name}: ']"))
}

// The cells of each line of the record that's open.
pub fn record_lines(tab: BrowserTab) -> List<Text> {
  tab.texts(css("#record td")).chunks(5).map(cells => cells.join(" | "))
}
