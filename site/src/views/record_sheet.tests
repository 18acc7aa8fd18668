import test_tabs { BrowserTab, css, role, wait }
import ../rules/players { after_payout }
import ../visits { choose, crossed_off, headline, open_game, open_record, record_lines }

with test_tabs

fn expect_record(tab: BrowserTab, name: Str, lines: List<Text>, gone: List<Text>) {
  open_record(tab, name)
  expect record_lines(tab) == lines and crossed_off(tab, "#record") == gone
  tab.click("Close")
}

test "the records are empty at dawn, and each has a line after the payout" {
  set_time_limit(120s)
  tab = open_game(0)
  expect_record(tab, "You", [], ["5–6"])
  expect_record(tab, "Gorse", [], [])
  choose(tab, "Charge")
  expect_record(tab, "You", ["Dawn | Ginkgo | You charged, Ginkgo yielded | won 3 | 5"], ["5–6"])
  expect_record(tab, "Ginkgo", ["Dawn | You | You charged, Ginkgo yielded | lost 1 | 2"], ["1–2"])
  expect_record(tab, "Holly", ["Dawn | Umber | Holly pawed, Umber yielded | won 3 | not shown"], [])
  clash = "Gorse bellowed, Lichen locked horns"
  expect_record(tab, "Gorse", ["Dawn | Lichen | {clash} | won 5 | 10"], ["9–10"])
}

test "an open record gets its line when your contest is paid out, and no key plays on behind it" {
  tab = open_game(0)
  tab.click("Charge")
  open_record(tab, "Gorse")
  wait(1500ms)
  expect headline(tab) == "Ginkgo backs away." and record_lines(tab) == []
  wait(1s)
  expect record_lines(tab).size == 1
  tab.press("n")
  expect tab.is_visible("Contest 1 of 5")
}

test "in the night's contest only your own record opens" {
  set_time_limit(120s)
  tab = open_game(0, steps: after_payout(0, :dusk).1)
  open_record(tab, "Burdock")
  expect record_lines(tab).size == 4 and crossed_off(tab, "#record") == []
  tab.click("Close")
  choose(tab, "Next contest")
  expect tab.count(css("#standings button")) == 1
  tab.click(css("#place-0"))
  tab.press("enter")
  expect tab.count(css("dialog")) == 0
  open_record(tab, "You")
  expect record_lines(tab).size == 4 and crossed_off(tab, "#record").size == 5
  tab.click("Close")
  choose(tab, "Yield")
  open_record(tab, "Burdock")
  expect record_lines(tab).size == 5 and crossed_off(tab, "#record") == ["5–6"]
}

test "the results open the records of the season that has ended" {
  set_time_limit(120s)
  tab = open_game(0, steps: after_payout(0, :night).1 + [:go_on])
  tab.click("Burdock's record")
  expect tab.texts(css("#record h2")) == ["Burdock's record Bully"]
  expect record_lines(tab).size == 5 and crossed_off(tab, "#record") == ["5–6"]
  expect record_lines(tab)[1]
    == "Morning | Quartz | Quartz bellowed, Burdock yielded | lost 1 | not shown"
  tab.press("escape")
  tab.press("enter")
  expect tab.is_visible(role(:dialog, "Burdock's record"))
}

test "an empty record says why it has no lines" {
  tab = open_game(0)
  open_record(tab, "Gorse")
  expect tab.texts(css("#record p")) == ["No contest has been paid out yet this season."]
}
