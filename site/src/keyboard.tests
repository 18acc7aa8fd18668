// Whatever a pointer can find out, a keyboard can too.
import test_tabs { BrowserTab, css }
import ./visits { open_game }

with test_tabs

fn tab_into(tab: BrowserTab, panel: Str) {
  for _ in 0..12 {
    tab.press("tab")
    if tab.count(css("{panel} :focus")) == 1 { break }
  }

  expect tab.count(css("{panel} :focus")) == 1
}

test "the standings and the family chart each take one press of Tab" {
  tab = open_game(5)
  tab_into(tab, "#standings")
  tab.press("tab")
  expect tab.is_focused(css("#chart"))
}
