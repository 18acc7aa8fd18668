// When a challenge is offered, the list to choose from, and the contest that follows.
import test_tabs { BrowserTab, css }
import ../challenger {
  challenge, expect_same_after_reload, last_line, listed, open_after, spent, status, under_way,
  unspent, yield_cost,
}
import ../rules/habits { Style }
import ../rules/players { after_challenge, after_payout, play_on }
import ../rules/season { Hour }
import ../visits {
  choose, crossed_off, headline, morning_save, open_game, open_record, open_save, record_lines,
}

with test_tabs

test "the list has those ahead of you, and you can read their records and back out" {
  set_time_limit(120s)
  tab = open_after(:dawn)
  expect tab.texts(css("#you .energy")) == ["15 energy"] and status(tab) == unspent
  expect tab.is_visible("Burdock: 15 energy")
  tab.click("Challenge…")
  expect listed(tab).join(" ") == "Teasel Fennel Onyx Laurel Clay Moss Sedge Ember Yew Cairn Gorse"
  tab.click("Gorse's record")
  expect record_lines(tab).size == 1
  tab.press("escape")
  expect tab.count(css("#record")) == 0 and tab.is_focused("Gorse's record")
  tab.click("Not now")
  choose(tab, "Next contest")
  expect status(tab) == unspent and not tab.is_visible("Challenge…")
  choose(tab, "Yield")
  expect tab.texts(css("#you .energy")) == ["17 energy"]
  tab.click("Challenge…")
  expect tab.has_text(css("#leaders"), "If you lose, you pay your rival a forfeit of 5 energy")
  row = "#leaders tr:has([aria-label='Challenge Gorse'])"
  expect tab.texts(css("{row} td"))[..3] == ["Gorse", "Stubborn", "31"]
  expect crossed_off(tab, row) == ["7–8", "9–10"]
}

test "a challenge of Gorse, from the second edition's save, is played, recorded and saved" {
  set_time_limit(120s)
  tab = open_save(morning_save(2))
  challenge(tab, "Gorse")
  expect headline(tab) == "You go first." and tab.texts(css("#rival strong")) == ["Gorse"]
  expect crossed_off(tab, "#rival") == ["7–8", "9–10"]
  expect tab.texts(css(".energy")) == ["20 energy", "34 energy"] and yield_cost(tab) == "lose 6"
  expect_same_after_reload(tab, under_way)
  choose(tab, "Charge")
  expect headline(tab) == "Your 7 beats Gorse's 4!" and tab.is_visible("You're 1st of 36")
  expect tab.texts(css(".energy")) == ["34 energy", "22 energy"]
  expect_same_after_reload(tab, spent)
  clash = "You charged, Gorse locked horns"
  expect last_line(tab, "You") == "Afternoon (challenge) | Gorse | {clash} | won 14 | 7"
  expect last_line(tab, "Gorse") == "Afternoon (challenge) | You | {clash} | lost 12 | 4"
  scare = "Sedge charged, Mica yielded"
  expect last_line(tab, "Sedge") == "Afternoon | Mica | {scare} | won 3 | not shown"
  expect last_line(tab, "Mica") == "Afternoon | Sedge | {scare} | lost 1 | not shown"
  expect tab.is_visible("Sedge: 32 energy") and tab.is_visible("Mica: 19 energy")
}

// The game at its first hatching, after a challenge.
fn open_hatching(hour: Hour, name: Str) -> BrowserTab {
  (game, steps) = after_challenge(0, hour, name)
  rest = play_on(game, Style.proud.founder, it => it.phase == :hatching).1
  open_game(0, steps: steps + rest)
}

test "the season that challenged Gorse ends in 4th place" {
  tab = open_hatching(:morning, "Gorse")
  expect tab.texts(css("tr:has(.your-row) td")) == ["4", "You", "Proud", "42", "3"]
}

test "a challenge of the rival that you'd have drawn is spent, until the next season" {
  set_time_limit(120s)
  tab = open_after(:dawn)
  challenge(tab, "Cairn")
  choose(tab, "Yield")
  expect status(tab) == spent and tab.texts(css(".buttons button")) == ["Next contest"]
  expect tab.texts(css(".energy")) == ["12 energy", "28 energy"]
  choose(tab, "Next contest")
  expect yield_cost(tab) == "lose 1"
  ended = open_hatching(:dawn, "Cairn")
  expect ended.texts(css("tr:has(.your-row) td")) == ["23", "You", "Proud", "26", "0"]
  choose(ended, "Next season")
  open_record(ended, "You")
  expect status(ended) == unspent and record_lines(ended) == []
}

test "a challenge is offered after the afternoon's payout, and no later" {
  hour = each(Hour.afternoon, Hour.dusk, Hour.night)
  tab = open_after(hour)
  expect tab.is_visible("Challenge…") == (hour == :afternoon)
  expect status(tab)
    == if hour == :afternoon { unspent } else { "It's too late to use this season's challenge." }
}

test "when you're first there's nobody to challenge, even if others have as much" {
  set_time_limit(120s)
  tab = open_game(6, steps: after_payout(6, :dawn).1)
  expect tab.name_of(css("#place-0")) == "You: 26 energy"
  expect tab.name_of(css("#place-1")).ends_with(": 26 energy")
  expect status(tab).ends_with("nobody to challenge.") and not tab.is_visible("Challenge…")
  later = open_game(6, steps: after_payout(6, :morning).1)
  expect later.is_visible("You're 17th of 36")
  later.click("Challenge…")
  expect listed(later).size == 16
}

test "a double click that opens the list doesn't choose from it" {
  set_time_limit(120s)
  tab = open_after(:morning)

  // At one of these widths, a row's button has to come up under the pointer.
  var near_misses = 0
  for width in 390..460 by 10 {
    tab.resize(width, 800)
    offer = tab.bounding_boxes(css(".offer"))[0]
    (x, y) = (offer.x + offer.width / 2.0, offer.y + offer.height / 2.0)
    tab.double_click("Challenge…")
    expect status(tab) == unspent
    if tab.is_visible(css("#record")) { tab.click("Close") }
    near_misses += tab.bounding_boxes(css("#leaders .primary"))
      .count(it => it.x < x < it.x + it.width and it.y < y < it.y + it.height)
    tab.click("Not now")
  }

  expect near_misses > 0
}
