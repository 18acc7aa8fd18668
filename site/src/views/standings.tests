import test_tabs { css }
import ../visits { open_game }

with test_tabs

test "winning the largest stake leads the standings" {
  tab = open_game(5, steps: [:play(:bellow), :play(:lock_horns)])
  expect tab.is_visible("You're 1st of 36")
    and tab.is_visible("Ending the season there earns 5 calves.")
  expect tab.attribute(css("#standings li:first-child"), "data-tip") == "You: 26 energy"
  expect tab.texts(css("#standings small")).join("") == "544333222211111"
  expect tab.texts(css("header dd")) == ["Spring", "Dawn", "2 energy", "0"]
}

test "losing everything earns nothing" {
  tab = open_game(2, steps: [:play(:charge)])
  expect tab.is_visible("Ending the season there earns no calves.")
  expect tab.attribute(css("#standings li:has(.yours)"), "data-tip") == "You: 0 energy"
  expect tab.attribute(css("#standings .yours"), "style") == "height: 0%;"
}

test "before the first payout, all are level" {
  expect open_game(0).texts(css("#standings h2")) == ["All 36 start level"]
}
