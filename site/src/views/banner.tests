import test_tabs { BrowserTab, css }
import ../rules/habits { Style }
import ../rules/players { play_until }
import ../visits { choose, headline, open_game }

with test_tabs

test "the last season leads to the ending, and then to a new game" {
  (game, steps) = play_until(5, Style.bully.founder, it => it.phase == :finished)
  calves = game.generations.sum(herd => herd.animals.count(animal => animal.parent == you))
  tab = open_game(5, steps: steps[..steps.size - 1])
  choose(tab, "See your legacy")
  expect calves == 22 and tab.texts(css(".banner h2")) == ["The Terror of the Ferns"]
  expect headline(tab) == "You had {calves} calves in twelve seasons."
  expect tab.texts(css(".litters b")) == game.your_litters.map(litter => "{litter}")
  choose(tab, "Play again")
  expect tab.is_visible("Season 1 of 12")
}

fn open_ending(seed: Int) -> BrowserTab {
  open_game(seed, steps: play_until(seed, Style.proud.founder, it => it.phase == :finished).1)
}

test "the ending's title changes at 6, 12, 18 and 24 calves" {
  set_time_limit(120s)
  (seed, calves, title) = each(
    (24, 5, "A Footnote in the Fossil Record"),
    (39, 6, "One of the Herd"),
    (10, 11, "One of the Herd"),
    (5, 12, "A Respected Elder"),
    (4, 17, "A Respected Elder"),
    (42, 18, "The Terror of the Ferns"),
    (44, 23, "The Terror of the Ferns"),
    (123, 24, "The Ancestor of Legends"),
  )
  tab = open_ending(seed)
  expect headline(tab) == "You had {calves} calves in twelve seasons."
  expect tab.texts(css(".banner h2")) == [title]
}

test "the ending counts your kin in the last generation" {
  expect open_ending(123).is_visible("The last generation has 16 of your kin.")
}
