// What's saved has to outlast a full disk, and a tab that has fallen behind. A tab misses the
// others' saves while it's frozen, or in the browser's back/forward cache.
import json
import test_tabs { BrowserTab }
import ./rules/journal { Journal }
import ./visits { choose, headline, open_game }

with test_tabs

fn save_unheard(tab: BrowserTab, journal: Journal) {
  tab.store(:local, "game", json.encode(journal), is_heard: false)
}

// The player holds a 9 with seed 5, and a 1 with seed 2.
test "a charge in a tab that's behind isn't made with another game's card" {
  tab = open_game(5)
  save_unheard(tab, Journal { seed: 2 })
  choose(tab, "Charge")
  tab.reload()
  expect headline(tab) == "You go first."
}
