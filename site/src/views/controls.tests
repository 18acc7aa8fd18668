import test_tabs { css, wait }
import ../rules/habits { Style }
import ../rules/players { play_until }
import ../visits { byline, choose, headline, open_game, until_payout }

with test_tabs

// With seed 5, the player holds a 9, and Yew is a bully who holds a 3.
test "a bully's bluff is called, and only then is its card shown" {
  tab = open_game(5)
  expect tab.texts(css(".strength")) == ["Strength 9", "?"]
  expect tab.is_disabled("Lock horns")
  choose(tab, "Bellow")
  expect headline(tab) == "Yew charges, staking 12!"
  expect tab.texts(css(".stake")) == ["3 at stake", "12 at stake"]
  expect tab.texts(css(".strength")) == ["Strength 9", "?"]
  expect tab.is_disabled("Bellow") and tab.is_disabled("Paw") and tab.is_disabled("Charge")
  choose(tab, "Lock horns")
  expect tab.texts(css(".strength")) == ["Strength 9", "Strength 3"]
  expect tab.texts(css(".energy")) == ["26 energy", "0 energy"]
  expect tab.is_focused("Next contest")
}

test "a double click makes one move" {
  tab = open_game(5)
  tab.double_click("Yield")
  wait(3s)
  expect tab.texts(css(".energy")) == ["11 energy", "15 energy"]
}

test "the prompt says what you can do, and there's none while you wait" {
  set_time_limit(120s)
  tab = open_game(0)
  expect byline(tab).starts_with("Cards run from 1 to 10")
  choose(tab, "Charge")
  tab.click("Next contest")
  expect headline(tab) == "Cairn sizes you up…" and byline(tab) == ""
  wait(until_payout)
  expect headline(tab) == "Cairn paws the ground, staking 6."
  expect byline(tab) == "Yield, lock horns to compare cards, or make a greater threat."
  choose(tab, "Yield")
  choose(tab, "Next contest")
  expect byline(tab) == "Make a threat, or yield."
}

test "after a charge, the prompt offers no greater threat" {
  tab = open_game(5)
  choose(tab, "Bellow")
  expect headline(tab) == "Yew charges, staking 12!"
  expect byline(tab) == "Yield, or lock horns to compare cards."
}

test "a winter's payout says nothing of ferns" {
  (seed, verdict, payout, yours, theirs) = each(
    (0, "Your 5 beats Clay's 3!", "You gain 6 energy.", 18, 6),
    (24, "A dead heat, at 10 each.", "You keep your stake.", 12, 12),
  )
  (_, steps) =
    play_until(seed, Style.proud.founder, it => it.season.number == 4 and it.phase == :settled)
  tab = open_game(seed, steps: steps)
  expect tab.texts(css("header dd"))[..3] == ["Winter", "Dawn", "0 energy"]
  expect headline(tab) == verdict and byline(tab) == payout
  expect tab.texts(css(".energy")) == ["{yours} energy", "{theirs} energy"]
}
