// What's saved has to outlast a full disk, and a tab that has fallen behind. A tab misses the
// others' saves while it's frozen, or in the browser's back/forward cache.
import json
import test_tabs { BrowserTab, css }
import ./rules/game { Phase }
import ./rules/habits { Style }
import ./rules/journal { Journal }
import ./rules/players { play_until }
import ./visits { blank_tab, choose, headline, open_game, open_second_tab, start_over }

with test_tabs

const not_saved = "Your changes couldn't be saved on this device."

fn save_unheard(tab: BrowserTab, journal: Journal) {
  tab.store(:local, "game", json.encode(journal), is_heard: false)
}

// The player holds a 9 with seed 5, and a 1 with seed 2.
test "a charge in a tab that's behind isn't made with another game's card" {
  tab = open_game(5)
  save_unheard(tab, Journal(2))
  choose(tab, "Charge")
  tab.reload()
  expect headline(tab) == "You go first."
}

fn first_steps(seed: Int, count: Int) -> Journal {
  steps = play_until(seed, Style.bully.founder, game => game.phase == :finished).1
  Journal(seed, steps: steps[..min(count, steps.size)])
}

test "any button in a tab that's behind only brings it up to date" {
  set_time_limit(120s)
  phase = Phase.all[each(0..Phase.all.size)]
  shown = play_until(5, Style.bully.founder, game => game.phase == phase).1

  // Another tab has taken one step or many, or has started over, and may have got just as far.
  (seed, count) = each((5, shown.size + 1), (5, shown.size + 40), (6, 0), (6, shown.size))
  if seed == 5 and phase == :finished { return }
  newest = first_steps(seed, count)
  tab = open_game(5, steps: shown)
  save_unheard(tab, newest)
  choose(tab, css(".buttons button:first-child"))
  expect tab.stored(:local, "game") == json.encode(newest)
  caught_up = tab.texts(css("header, .contest"))
  tab.reload()
  expect tab.texts(css("header, .contest")) == caught_up
}

test "a game that can't be saved goes on, and so does a new herd" {
  set_time_limit(120s)
  tab = open_game(5)
  tab.set_storage_full(true)
  choose(tab, "Bellow")
  choose(tab, "Lock horns")
  expect headline(tab) == "Your 9 beats Yew's 3!"
  start_over(tab)
  choose(tab, "Yield")
  expect tab.texts(css("#you .energy")) == ["11 energy"]
}

fn your_energy(tab: BrowserTab) -> Text { tab.texts(css("#you .energy")).join("") }

fn open_with_unsaved_charge() -> BrowserTab {
  tab = open_game(0)
  tab.set_storage_full(true)
  choose(tab, "Charge")
  tab.click("Dismiss")
  tab.set_storage_full(false)
  tab
}

test "after a failed save, a tab falls behind another tab's save, and its later steps are saved" {
  set_time_limit(120s)
  tab = open_with_unsaved_charge()
  other = open_second_tab()
  choose(other, "Yield")
  other.close()
  tab.press("n")
  expect headline(tab) == "You let Ginkgo's 2 scare off your 5!" and your_energy(tab) == "11 energy"
  choose(tab, "Next contest")
  tab.reload()
  expect tab.texts(css("#rival strong")) == ["Cairn"] and your_energy(tab) == "14 energy"
  start_over(tab)
  dealt = tab.texts(css(".plate"))
  tab.reload()
  expect tab.texts(css(".plate")) == dealt and your_energy(tab) == "12 energy"
}

test "after a failed save, the next step saves both, even if the room was made by clearing the save" {
  set_time_limit(120s)
  tab = open_with_unsaved_charge()
  if each(false, true) { tab.store(:local, "game", none) }
  choose(tab, "Next contest")
  tab.reload()
  expect tab.texts(css("#rival strong")) == ["Cairn"] and your_energy(tab) == "18 energy"
}

// This game earns 22 calves. Its last two steps are "Hatch the eggs" and "See your legacy".
fn open_last_night() -> BrowserTab {
  steps = play_until(5, Style.bully.founder, game => game.phase == :finished).1
  open_game(5, steps: steps[..steps.size - 2])
}

test "twelve seasons count toward the best score, even if the legacy isn't looked at" {
  tab = open_last_night()
  choose(tab, "Hatch the eggs")
  start_over(tab, pause: 0s)
  expect tab.texts(css("#score")) == ["0 (best 22)"]
}

test "the best score is the greatest of any whole game, in any tab, once it can be saved" {
  set_time_limit(120s)
  (other_best, is_full) = each((10, false), (40, false), (10, true), (40, true))
  sees_legacy = each(false, true)
  tab = open_last_night()
  tab.store(:local, "best", "{other_best}", is_heard: false)
  tab.set_storage_full(is_full)
  choose(tab, "Hatch the eggs")
  if sees_legacy { tab.click("See your legacy") }
  tab.set_storage_full(false)
  start_over(tab, pause: 0s)
  tab.reload()
  expect tab.texts(css("#score")) == ["0 (best {max(other_best, 22)})"]
}

test "a best score that couldn't be saved is still saved after another tab has saved one" {
  set_time_limit(120s)
  other_best = each(10, 40)
  tab = open_last_night()
  tab.set_storage_full(true)
  choose(tab, "Hatch the eggs")
  tab.set_storage_full(false)
  tab.store(:local, "best", "{other_best}")
  tab.click("See your legacy")
  expect tab.stored(:local, "best") == "{max(other_best, 22)}"
}

test "a game that's given up before its last eggs hatch sets no best score" {
  tab = open_last_night()
  start_over(tab, pause: 0s)
  expect tab.texts(css("#score")) == ["0"]
}

test "a first visit with no room says so, and its game is saved with the next step" {
  tab = blank_tab()
  tab.set_storage_full(true)
  tab.visit("/")
  expect headline(tab) == "You go first." and tab.is_visible(not_saved)
  expect tab.stored_keys(:local) == []
  tab.set_storage_full(false)
  choose(tab, "Yield")
  expect not tab.is_visible(not_saved)
  cards = tab.texts(css(".strength"))
  tab.reload()
  expect cards.size == 2 and tab.texts(css(".strength")) == cards
  expect your_energy(tab) == "11 energy"
}

test "a damaged best score counts as none, and the next whole game replaces it" {
  tab = open_last_night()
  tab.store(:local, "best", "lots")
  tab.reload()
  expect tab.texts(css("#score")) == ["19"]
  choose(tab, "Hatch the eggs")
  expect tab.texts(css("#score")) == ["22 (best 22)"] and tab.stored(:local, "best") == "22"
}
