import test_tabs { css }
import ../rules/players { find_game, play_until, true_rival }
import ../visits { choose, open_game }

with test_tabs

test "the notes show how the rival's kind plays each card" {
  tab = open_game(4)
  expect tab.texts(css("#notes h2")) == ["Umber Coward"]
  expect tab.texts(css(".playbook dd:first-of-type .paw")) == ["7", "8", "9", "10"]
  expect tab.texts(css(".playbook dd:last-of-type .lock_horns")) == ["8", "9", "10"]
}

test "at night nothing names the rival until the contest is over" {
  (game, steps) = play_until(4, Style.proud.founder, it => it.is_dark())
  tab = open_game(4, steps: steps)
  expect not tab.screen().contains(true_rival(game).name)
  expect tab.texts(css(".odds li")) == ["Bully 9", "Coward 9", "Proud 8", "Stubborn 9"]
  expect tab.count(css("#standings .unseen")) == 35
  choose(tab, "Yield")
  expect tab.screen().contains(true_rival(game).name)
  expect tab.count(css("#standings .unseen")) == 0
}

test "the notes don't give away how a rival has drifted from its kind" {
  found = find_game(game => {
    habits = game.rival()?.habits else return false
    habits.style() == :coward and habits.pride != 7 and game.contest().standoff().limit >= 12
  })

  tab = open_game(found.seed, steps: found.steps)
  expect tab.texts(css(".playbook dd:first-of-type .paw")) == ["7", "8", "9", "10"]
}

test "a calf that drew its parent's name is the second of that name" {
  tab = open_game(2, steps: play_until(2, Style.proud.founder, it => it.season.number == 4).1)
  expect tab.texts(css("#notes h2, #notes hgroup p")) == ["Holly II Stubborn", "Calf of Holly"]
}
