// What each move's button says that it stakes and may lose.
import test_tabs { BrowserTab, css }
import ../challenger { challenge, open_after, spent, status, under_way }
import ../rules/players { after_challenge }
import ../visits { byline, choose, open_game }

with test_tabs

fn costs(tab: BrowserTab) -> List<Text> { tab.texts(css(".move small")) }

test "a player who lost everything can stake only what they've grazed" {
  tab = open_game(3)
  choose(tab, "Charge")
  expect tab.texts(css("#you .energy")) == ["0 energy"]
  choose(tab, "Next contest")
  expect tab.texts(css("#you .energy")) == ["3 energy"]
  expect tab.texts(css(".move small"))
    == ["lose 1", "match 3", "too late", "limit is 3", "limit is 3"]
  expect tab.is_disabled("Paw") and tab.is_disabled("Charge")
}

test "in a challenge each move gives its whole loss, and in the next contest none has a forfeit" {
  set_time_limit(120s)
  tab = open_after(:morning)
  challenge(tab, "Moss")
  expect tab.texts(css(".energy")) == ["20 energy", "23 energy"]
  expect costs(tab)
    == ["lose 6", "no threat yet", "stake 3, lose 8", "stake 6, lose 11", "stake 12, lose 17"]
  expect status(tab) == under_way
  choose(tab, "Paw")
  expect costs(tab) == ["lose 11", "match 12, lose 17", "too late", "too late", "too late"]
  choose(tab, "Yield")
  expect tab.texts(css(".energy")) == ["9 energy", "36 energy"] and status(tab) == spent
  choose(tab, "Next contest")
  expect costs(tab)[0] == "lose 1" and costs(tab).count(it => it.contains("lose")) == 1
  expect not tab.has_text(css(".contest"), "forfeit")
}

test "a move's loss counts only as much of the forfeit as you could pay" {
  set_time_limit(120s)
  tab = open_game(11, steps: after_challenge(11, :morning, "Bracken").1)
  expect tab.texts(css(".energy")) == ["15 energy", "16 energy"]
  expect costs(tab)
    == ["lose 6", "no threat yet", "stake 3, lose 8", "stake 6, lose 11", "stake 12, lose 15"]
  choose(tab, "Charge")
  expect byline(tab).starts_with("You lose 15 energy")
  broke = open_game(14, steps: after_challenge(14, :dawn, "Dune").1, browser: "other")
  expect costs(broke)[..2] == ["lose 3", "match 3, lose 3"]
}
