// What's saved has to outlast a full disk, and a tab that has fallen behind. A tab misses the
// others' saves while it's frozen, or in the browser's back/forward cache.
import json
import test_tabs { BrowserTab, css }
import ./rules/game { Phase }
import ./rules/habits { Style }
import ./rules/journal { Journal }
import ./rules/players { play_until }
import ./visits { choose, headline, open_game }

with test_tabs

fn save_unheard(tab: BrowserTab, journal: Journal) {
  tab.store(:local, "game", json.encode(journal), is_heard: false)
}

// The player holds a 9 with seed 5, and a 1 with seed 2.
test "a charge in a tab that's behind isn't made with another game's card" {
  tab = open_game(5)
  save_unheard(tab, Journal { seed: 2 })
  choose(tab, "Charge")
  tab.reload()
  expect headline(tab) == "You go first."
}

// What was done in another tab.
type Meanwhile = played_on(steps: u8) | started_over(steps: u8)

fn first_steps(seed: Int, count: Int) -> Journal {
  steps = play_until(seed, Style.bully.founder, game => game.phase == :finished).1
  Journal { seed, steps: steps[..min(count, steps.size)] }
}

test "any button in a tab that's behind only brings it up to date" (
  seed: u16,
  phase: Phase,
  meanwhile: Meanwhile,
) {
  set_time_limit(120s)
  shown = play_until(seed, Style.bully.founder, game => game.phase == phase).1
  newest = match meanwhile {
    :played_on(count) if phase != :finished => first_steps(seed, shown.size + 1 + count)
    :played_on(count) | :started_over(count) => first_steps(Int(seed) + 1, count)
  }

  tab = open_game(seed, steps: shown)
  save_unheard(tab, newest)
  choose(tab, css(".buttons button:first-child"))
  expect tab.stored(:local, "game") == json.encode(newest)
  caught_up = tab.texts(css("header, .contest"))
  tab.reload()
  expect tab.texts(css("header, .contest")) == caught_up
}
