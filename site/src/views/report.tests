import test_tabs { BrowserTab, css, wait }
import ../rules/players { after_payout, play_until }
import ../visits { choose, headline, open_game }

with test_tabs

test "a season's results give the player's place and calves, and the next season starts level" {
  (game, steps) = play_until(5, Style.bully.founder, it => it.phase == :hatching)
  energy = game.energy()
  expect energy.count(other => other > energy[you]) == 14
  tab = open_game(5, steps: steps)
  expect headline(tab) == "You came 15th, and have 1 calf."
  expect tab.texts(css("tr:has(.your-row) td")) == ["15", "You", "Bully", "{energy[you]}", "1"]
  most = energy.max() else 0
  winner = game.generations[0].animals[energy.find(most) else 0]
  expect tab.texts(css("tbody td"))[..5].join(" ").lower_ascii()
    == "1 {winner.name.lower_ascii()} {winner.habits.style().name} {most} 5"
  expect tab.is_visible(
    "Your moves mark you as one of the bullies, and those are the habits that you pass on."
  )
  expect tab.texts(css(".banner h2")) == ["The stubborn are on the rise"]
  tab.click("Next season")
  expect tab.texts(css("header dd")) == ["Summer", "Dawn", "6 energy", "1"]
  expect tab.texts(css(".energy")) == ["12 energy", "12 energy"]
}

test "a season played as the stubborn founder marks the player as stubborn" {
  (game, steps) = play_until(3, Style.stubborn.founder, it => it.phase == :hatching)
  tab = open_game(3, steps: steps)
  expect headline(tab) == "You came 9th, and have 2 calves."
  expect tab.has_text(css(".controls"), "Your moves mark you as one of the stubborn")
  expect game.youngest().animals[you].habits == Style.stubborn.founder
}

pub fn is_your_row_in_view(tab: BrowserTab) -> Bool {
  row = tab.bounding_box(css("tr:has(.your-row)"))
  (list, heading) =
    (tab.bounding_box(css("#results")), tab.bounding_box(css("#results th:first-child")))
  row.y >= heading.y + heading.height - 1.0 and row.y + row.height <= list.y + list.height + 1.0
}

test "your row of the results is in view, at the hatching and after a reload, and the page stays put" {
  set_time_limit(120s)
  (seed, place) = each((2, "34"), (0, "15"))
  (width, height) = each((1280, 800), (390, 640))
  tab = open_game(seed, steps: after_payout(seed, :night).1)
  tab.resize(width, height)
  choose(tab, "Hatch the eggs")
  expect tab.texts(css("tr:has(.your-row) td"))[0] == place
  expect is_your_row_in_view(tab) and tab.bounding_box(css("h1")).y >= 0.0
  tab.reload()
  wait(1s)
  expect is_your_row_in_view(tab) and tab.bounding_box(css("h1")).y >= 0.0
}

test "a player with no calves is told that their habits aren't passed on" {
  tab = open_game(2, steps: after_payout(2, :night).1 + [:go_on])
  expect headline(tab) == "You came 34th, and have no calves."
  expect tab.is_visible(
    "Your moves mark you as one of the proud, but only the top 15 pass their habits on."
  )
}
