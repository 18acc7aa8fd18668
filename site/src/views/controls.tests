import test_tabs { css, wait }
import ../visits { choose, headline, open_game }

with test_tabs

// With seed 5, the player holds a 9, and Yew is a bully who holds a 3.
test "a bully's bluff is called, and only then is its card shown" {
  tab = open_game(5)
  expect tab.texts(css(".strength")) == ["Strength 9", "?"]
  expect tab.is_disabled("Lock horns")
  choose(tab, "Bellow")
  expect headline(tab) == "Yew charges, staking 12!"
  expect tab.texts(css(".stake")) == ["3 at stake", "12 at stake"]
  expect tab.texts(css(".strength")) == ["Strength 9", "?"]
  expect tab.is_disabled("Bellow") and tab.is_disabled("Paw") and tab.is_disabled("Charge")
  choose(tab, "Lock horns")
  expect tab.texts(css(".strength")) == ["Strength 9", "Strength 3"]
  expect tab.texts(css(".energy")) == ["26 energy", "0 energy"]
  expect tab.is_focused("Next contest")
}

test "a player who lost everything can stake only what they've grazed" {
  tab = open_game(3)
  choose(tab, "Charge")
  expect tab.texts(css("#you .energy")) == ["0 energy"]
  choose(tab, "Next contest")
  expect tab.texts(css("#you .energy")) == ["3 energy"]
  expect tab.texts(css(".move small"))
    == ["lose 1", "match 3", "too late", "limit is 3", "limit is 3"]
  expect tab.is_disabled("Paw") and tab.is_disabled("Charge")
}

test "a double click makes one move" {
  tab = open_game(5)
  tab.double_click("Yield")
  wait(3s)
  expect tab.texts(css(".energy")) == ["11 energy", "15 energy"]
}

test "a reload in the middle of a move doesn't take it back" {
  tab = open_game(2)
  tab.click("Charge")
  expect headline(tab) == "You charge, staking 12!"
  tab.reload()
  expect headline(tab) == "Ochre's 10 beats your 1."
}

test "two tabs play one game, even when one steps in while the other is busy" {
  first = open_game(5)
  second = test_tabs.open_tab("/")
  second.set_frame_rate(4)
  first.click("Bellow")
  choose(second, "Lock horns")
  expect headline(first) == "Your 9 beats Yew's 3!" and headline(second) == headline(first)
}

test "a reload doesn't deal a new first card" {
  tab = test_tabs.open_tab("/")
  before = tab.texts(css(".plate"))
  tab.reload()
  expect tab.texts(css(".plate")) == before
}
