// What the page's tests share for making a challenge, and reading back what came of it.
import test_tabs { BrowserTab, css, wait }
import ./rules/players { after_payout }
import ./rules/season { Hour }
import ./visits { choose, open_game, open_record, record_lines }

pub const unspent = "You still have this season's challenge."
pub const spent = "You've spent this season's challenge."
pub const under_way = "This contest is your challenge, so each loss includes the forfeit."

pub fn status(tab: BrowserTab) -> Text { tab.texts(css("#challenge")).join("") }
pub fn listed(tab: BrowserTab) -> List<Text> { tab.texts(css("#leaders .opens-record")) }
pub fn yield_cost(tab: BrowserTab) -> Text { tab.texts(css("#cost-yield")).join("") }
pub fn open_after(hour: Hour) -> BrowserTab { open_game(0, steps: after_payout(0, hour).1) }

pub fn challenge(tab: BrowserTab, name: Str) {
  tab.click("Challenge…")

  // A press that came at once might be ignored as half of a double click.
  wait(1s)
  choose(tab, "Challenge {name}")
}

pub fn expect_same_after_reload(tab: BrowserTab, told: Str) {
  open_record(tab, "You")
  before = (tab.texts(css("header, .contest")), record_lines(tab))
  tab.reload()
  open_record(tab, "You")
  expect (tab.texts(css("header, .contest")), record_lines(tab)) == before
  tab.click("Close")
  expect status(tab) == told
}

pub fn last_line(tab: BrowserTab, name: Str) -> Text {
  open_record(tab, name)
  lines = record_lines(tab)
  tab.click("Close")
  lines[lines.size - 1]
}
