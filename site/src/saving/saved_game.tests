// The game has to outlast a reload and a full disk, and the page has to outlast a damaged save.
import test_tabs { BrowserTab, css, open_tab }
import ../visits {
  blank_tab, choose, headline, notices, open_game, open_save, open_second_tab, save_unheard,
  start_over,
}

with test_tabs

const not_saved = "Your changes couldn't be saved on this device."

test "a reload doesn't deal a new first card" {
  tab = open_tab("/")
  before = tab.texts(css(".plate"))
  tab.reload()
  expect tab.texts(css(".plate")) == before
}

test "a reload in the middle of a move doesn't take it back" {
  tab = open_game(2)
  tab.click("Charge")
  expect headline(tab) == "You charge, staking 12!"
  tab.reload()
  expect headline(tab) == "Ochre's 10 beats your 1."
}

test "a damaged save gives way to a new game" {
  tab = open_game(5)
  save_unheard(tab, "not a game")
  tab.reload()
  choose(tab, "Yield")
  tab.reload()
  expect tab.texts(css("#you .energy")) == ["11 energy"]
}

test "a damaged save gives way to a new game, with no notice" {
  damaged = each(`{}`, `{"edition":"two"}`, `{"seed":5,"steps":[{"play":"stomp"}]}`)
  tab = open_save(damaged)
  expect notices(tab) == [] and headline(tab) == "You go first."
}

test "steps that couldn't be saved are saved with the next one" {
  tab = open_game(5)
  tab.set_storage_full(true)
  choose(tab, "Bellow")
  tab.set_storage_full(false)
  choose(tab, "Lock horns")
  tab.reload()
  expect headline(tab) == "Your 9 beats Yew's 3!"
}

test "a game that can't be saved goes on, and so does a new herd" {
  set_time_limit(120s)
  tab = open_game(5)
  tab.set_storage_full(true)
  choose(tab, "Bellow")
  choose(tab, "Lock horns")
  expect headline(tab) == "Your 9 beats Yew's 3!"
  start_over(tab)
  choose(tab, "Yield")
  expect tab.texts(css("#you .energy")) == ["11 energy"]
}

fn your_energy(tab: BrowserTab) -> Text { tab.texts(css("#you .energy")).join("") }

fn open_with_unsaved_charge() -> BrowserTab {
  tab = open_game(0)
  tab.set_storage_full(true)
  choose(tab, "Charge")
  tab.click("Dismiss")
  tab.set_storage_full(false)
  tab
}

test "after a failed save, a tab falls behind another tab's save, and its later steps are saved" {
  set_time_limit(120s)
  tab = open_with_unsaved_charge()
  other = open_second_tab()
  choose(other, "Yield")
  other.close()
  tab.press("n")
  expect headline(tab) == "You let Ginkgo's 2 scare off your 5!" and your_energy(tab) == "11 energy"
  choose(tab, "Next contest")
  tab.reload()
  expect tab.texts(css("#rival strong")) == ["Cairn"] and your_energy(tab) == "14 energy"
  start_over(tab)
  dealt = tab.texts(css(".plate"))
  tab.reload()
  expect tab.texts(css(".plate")) == dealt and your_energy(tab) == "12 energy"
}

test "after a failed save, the next step saves both, even if the room was made by clearing the save" {
  set_time_limit(120s)
  tab = open_with_unsaved_charge()
  if each(false, true) { tab.store(:local, "game", none) }
  choose(tab, "Next contest")
  tab.reload()
  expect tab.texts(css("#rival strong")) == ["Cairn"] and your_energy(tab) == "18 energy"
}

test "a first visit with no room says so, and its game is saved with the next step" {
  tab = blank_tab()
  tab.set_storage_full(true)
  tab.visit("/")
  expect headline(tab) == "You go first." and tab.is_visible(not_saved)
  expect tab.stored_keys(:local) == []
  tab.set_storage_full(false)
  choose(tab, "Yield")
  expect not tab.is_visible(not_saved)
  cards = tab.texts(css(".strength"))
  tab.reload()
  expect cards.size == 2 and tab.texts(css(".strength")) == cards
  expect your_energy(tab) == "11 energy"
}
