import test_tabs { css }
import ../visits { open_game }

with test_tabs

test "the rules explain the records, the challenge and the forfeit" {
  tab = open_game(5)
  tab.click("How to play")
  expect tab.has_text(css("dialog"), "A card is shown if horns met, or if you were in that contest")
  expect tab.has_text(css("dialog"), "you may challenge any animal that's ahead of you")
  expect tab.has_text(css("dialog"), "a forfeit of 5 energy on top of your stake")
}
