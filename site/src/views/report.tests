import test_tabs { css }
import ../rules/players { play_until }
import ../visits { choose, headline, open_game }

with test_tabs

test "a season's results give the player's place and calves, and the next season starts level" {
  (game, steps) = play_until(5, Style.bully.founder, it => it.phase == :hatching)
  energy = game.energy()
  expect energy.count(other => other > energy[you]) == 14
  tab = open_game(5, steps: steps)
  expect headline(tab) == "You came 15th, and have 1 calf."
  expect tab.texts(css("tr:has(.your-row) td")) == ["15", "You", "Bully", "{energy[you]}", "1"]
  most = energy.max() else 0
  winner = game.generations[0].animals[energy.find(most) else 0]
  expect tab.texts(css("tbody td"))[..5].join(" ").lower_ascii()
    == "1 {winner.name.lower_ascii()} {winner.habits.style().name} {most} 5"
  expect tab.is_visible(
    "Your moves mark you as one of the bullies, and those are the habits that you pass on."
  )
  expect tab.texts(css(".banner h2")) == ["The stubborn are on the rise"]
  tab.click("Next season")
  expect tab.texts(css("header dd")) == ["Summer", "Dawn", "6 energy", "1"]
  expect tab.texts(css(".energy")) == ["12 energy", "12 energy"]
}

test "the last season leads to the ending, and the best score outlasts a new game" {
  (game, steps) = play_until(5, Style.bully.founder, it => it.phase == :finished)
  calves = game.generations.sum(herd => herd.animals.count(animal => animal.parent == you))
  tab = open_game(5, steps: steps[..steps.size - 1])
  choose(tab, "See your legacy")
  expect calves == 22 and tab.texts(css(".banner h2")) == ["The Terror of the Ferns"]
  expect headline(tab) == "You had {calves} calves in twelve seasons."
  expect tab.texts(css(".litters b")) == game.your_litters.map(litter => "{litter}")
  choose(tab, "Play again")
  tab.reload()
  expect tab.is_visible("Season 1 of 12")
  expect tab.texts(css("header dd")) == ["Spring", "Dawn", "2 energy", "0 (best {calves})"]
}

test "a worse game doesn't replace the best score" {
  (_, steps) = play_until(5, Style.bully.founder, it => it.phase == :finished)
  tab = open_game(5, steps: steps[..steps.size - 1])
  tab.store(:local, "best", "40")
  choose(tab, "See your legacy")
  expect tab.has_text(css("#score"), "(best 40)")
}

test "a season played as the stubborn founder marks the player as stubborn" {
  (game, steps) = play_until(3, Style.stubborn.founder, it => it.phase == :hatching)
  tab = open_game(3, steps: steps)
  expect headline(tab) == "You came 9th, and have 2 calves."
  expect tab.has_text(css(".controls"), "Your moves mark you as one of the stubborn")
  expect game.youngest().animals[you].habits == Style.stubborn.founder
}
