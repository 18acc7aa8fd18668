import test_tabs { BrowserTab, css }
import ../rules/habits { Style }
import ../rules/players { play_until }
import ../visits { choose, open_game, start_over }

with test_tabs

// This game earns 22 calves. Its last two steps are "Hatch the eggs" and "See your legacy".
fn open_last_night() -> BrowserTab {
  steps = play_until(5, Style.bully.founder, game => game.phase == :finished).1
  open_game(5, steps: steps[..steps.size - 2])
}

test "twelve seasons count toward the best score, even if the legacy isn't looked at" {
  tab = open_last_night()
  choose(tab, "Hatch the eggs")
  start_over(tab, pause: 0s)
  expect tab.texts(css("#score")) == ["0 (best 22)"]
}

test "a game that's given up before its last eggs hatch sets no best score" {
  tab = open_last_night()
  start_over(tab, pause: 0s)
  expect tab.texts(css("#score")) == ["0"]
}

test "the best score outlasts a new game, and a reload" {
  (_, steps) = play_until(5, Style.bully.founder, it => it.phase == :finished)
  tab = open_game(5, steps: steps[..steps.size - 1])
  choose(tab, "See your legacy")
  choose(tab, "Play again")
  tab.reload()
  expect tab.is_visible("Season 1 of 12")
  expect tab.texts(css("header dd")) == ["Spring", "Dawn", "2 energy", "0 (best 22)"]
}

test "a worse game doesn't replace the best score" {
  (_, steps) = play_until(5, Style.bully.founder, it => it.phase == :finished)
  tab = open_game(5, steps: steps[..steps.size - 1])
  tab.store(:local, "best", "40")
  choose(tab, "See your legacy")
  expect tab.has_text(css("#score"), "(best 40)")
}

test "the best score is the greatest of any whole game, in any tab, once it can be saved" {
  set_time_limit(120s)
  (other_best, is_full) = each((10, false), (40, false), (10, true), (40, true))
  sees_legacy = each(false, true)
  tab = open_last_night()
  tab.store(:local, "best", "{other_best}", is_heard: false)
  tab.set_storage_full(is_full)
  choose(tab, "Hatch the eggs")
  if sees_legacy { tab.click("See your legacy") }
  tab.set_storage_full(false)
  start_over(tab, pause: 0s)
  tab.reload()
  expect tab.texts(css("#score")) == ["0 (best {max(other_best, 22)})"]
}

test "a best score that couldn't be saved is still saved after another tab has saved one" {
  set_time_limit(120s)
  other_best = each(10, 40)
  tab = open_last_night()
  tab.set_storage_full(true)
  choose(tab, "Hatch the eggs")
  tab.set_storage_full(false)
  tab.store(:local, "best", "{other_best}")
  tab.click("See your legacy")
  expect tab.stored(:local, "best") == "{max(other_best, 22)}"
}

test "a damaged best score counts as none, and the next whole game replaces it" {
  tab = open_last_night()
  tab.store(:local, "best", "lots")
  tab.reload()
  expect tab.texts(css("#score")) == ["19"]
  choose(tab, "Hatch the eggs")
  expect tab.texts(css("#score")) == ["22 (best 22)"] and tab.stored(:local, "best") == "22"
}
