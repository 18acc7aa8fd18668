import test_tabs { css, wait }
import ../rules/habits { Style }
import ../rules/players { play_until }
import ../visits { choose, crossed_off, headline, open_game }

with test_tabs

test "your pair is crossed off as you hold the card, and your rival's at the payout" {
  tab = open_game(0)
  expect crossed_off(tab, "#you") == ["5–6"] and crossed_off(tab, "#rival") == []
  expect tab.name_of(css("#rival .pairs")) == "Ginkgo's pairs, crossed off: none"
  tab.click("Charge")
  wait(1500ms)
  expect headline(tab) == "Ginkgo backs away." and crossed_off(tab, "#rival") == []
  wait(1s)
  expect crossed_off(tab, "#you") == ["5–6"] and crossed_off(tab, "#rival") == ["1–2"]
}

test "the stranger has no pairs until the payout" {
  tab = open_game(0, steps: play_until(0, Style.proud.founder, it => it.is_dark()).1)
  expect tab.count(css("#rival .pairs")) == 0
  expect tab.name_of(css("#you .pairs"))
    == "Your pairs, crossed off: 1 or 2, 3 or 4, 5 or 6, 7 or 8, 9 or 10"
  choose(tab, "Yield")
  expect crossed_off(tab, "#rival") == ["5–6"]
}
