// A payout or a hatching comes by itself, so it has to leave the player where they are.
import test_tabs { BrowserTab, css, role, wait }
import ./rules/players { after_payout }
import ./visits { open_game, open_on_phone }

with test_tabs

test "the focus stays in the standings through a payout, and Enter opens a record" {
  tab = open_game(0)
  tab.press_in(css("#place-4"), "c")
  wait(2100ms)
  expect tab.is_focused(css("#place-4"))
  tab.press("enter")
  expect tab.is_visible(role(:dialog, "Clay's record"))
  tab.click("Close")
  expect tab.is_enabled("Challenge…")
  tab.press("n")
  expect tab.is_visible("Contest 2 of 5")
}

test "a payout gives the focus to the button that goes on, if nothing else has a use for it" {
  tab = open_game(0)
  if each(true, false) { tab.click("Charge") } else { tab.press("c") }
  wait(2100ms)
  expect tab.is_focused("Next contest")
}

fn top_of(tab: BrowserTab, selector: Str) -> F64 { tab.bounding_box(css(selector)).y }

test "on a phone, the family chart stays in view through a payout or a hatching" {
  set_time_limit(120s)
  is_hatching = each(false, true)
  tab = open_on_phone(0, if is_hatching { after_payout(0, :night).1 } else { [] })
  tab.tap(if is_hatching { "Hatch the eggs" } else { "Charge" })
  tab.scroll_by(css(".controls"), 0.0, 2000.0)
  before = top_of(tab, "#chart")
  wait(2100ms)
  expect 0.0 < before < 800.0 and top_of(tab, "#chart") == before
  expect tab.is_focused(if is_hatching { "Next season" } else { "Next contest" })
}
