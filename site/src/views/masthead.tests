import test_tabs { css }
import ../visits { headline, open_game, start_over }

with test_tabs

test "declining a new herd keeps the game" {
  tab = open_game(5, steps: [:play(:bellow)])
  tab.click("New herd")
  tab.click("Keep playing")
  expect headline(tab) == "Yew charges, staking 12!"
}

test "a new herd in the middle of a move leaves nothing of the old contest" {
  tab = open_game(5)
  tab.click("Charge")
  start_over(tab, pause: 3s)
  expect headline(tab) == "You go first." and tab.is_enabled("Bellow")
  plates = tab.texts(css(".plate"))
  tab.reload()
  expect tab.texts(css(".plate")) == plates
}

test "muting outlasts a reload" {
  tab = open_game(5)
  tab.click("Mute")
  tab.reload()
  expect tab.attribute("Mute", "aria-pressed") == "true"
}
