import test_tabs { css, wait }
import ../visits { headline, open_game }

with test_tabs

test "keys play a contest, and do nothing out of turn" {
  tab = open_game(5)
  tab.press("l")
  tab.press("n")
  expect headline(tab) == "You go first."
  tab.press("b")
  wait(1500ms)

  // Yew's charge is still being acted out.
  tab.press("y")
  wait(600ms)
  tab.press("l")
  wait(1100ms)
  expect headline(tab) == "Your 9 beats Yew's 3!"
  tab.press("n")
  expect tab.is_visible("Contest 2 of 5")
}

test "a key makes no move while the rules are open" {
  tab = open_game(5)
  tab.click("How to play")
  expect tab.has_text(css("dialog"), "bellow (3), paw (6) or charge (12)")
  tab.press("c")
  tab.click("Back to the herd")
  expect headline(tab) == "You go first."
}

test "the rules explain the records, the challenge and the forfeit" {
  tab = open_game(5)
  tab.click("How to play")
  expect tab.has_text(css("dialog"), "A card is shown if horns met, or if you were in that contest")
  expect tab.has_text(css("dialog"), "you may challenge any animal that's ahead of you")
  expect tab.has_text(css("dialog"), "a forfeit of 5 energy on top of your stake")
}
