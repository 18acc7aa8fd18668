import json
import test_tabs { BrowserTab, css, wait }
import ../rules/game { Step }
import ../rules/habits { Style }
import ../rules/journal { Journal }
import ../rules/players { after_challenge, after_payout, find_game, play_on, play_until }
import ../rules/season { Hour }
import ../visits { byline, choose, crossed_off, headline, morning_save, open_game, open_on_phone, open_record, open_save, open_second_tab, record_lines, save_unheard }

with test_tabs

const unspent = "You still have this season's challenge."
const spent = "You've spent this season's challenge."
const under_way = "This contest is your challenge, so each loss includes the forfeit."

fn status(tab: BrowserTab) -> Text { tab.texts(css("#challenge")).join("") }
fn listed(tab: BrowserTab) -> List<Text> { tab.texts(css("#leaders .opens-record")) }
fn yield_cost(tab: BrowserTab) -> Text { tab.texts(css("#cost-yield")).join("") }
fn open_after(hour: Hour) -> BrowserTab { open_game(0, steps: after_payout(0, hour).1) }

fn challenge(tab: BrowserTab, name: Str) {
  tab.click("Challenge…")

  // A press that came at once might be ignored as half of a double click.
  wait(1s)
  choose(tab, "Challenge {name}")
}

test "the list has those ahead of you, and you can read their records and back out" {
  set_time_limit(120s)
  tab = open_after(:dawn)
  expect tab.texts(css("#you .energy")) == ["15 energy"] and status(tab) == unspent
  expect tab.is_visible("Burdock: 15 energy")
  tab.click("Challenge…")
  expect listed(tab).join(" ") == "Teasel Fennel Onyx Laurel Clay Moss Sedge Ember Yew Cairn Gorse"
  tab.click("Gorse's record")
  expect record_lines(tab).size == 1
  tab.press("escape")
  expect tab.count(css("#record")) == 0 and tab.is_focused("Gorse's record")
  tab.click("Not now")
  choose(tab, "Next contest")
  expect status(tab) == unspent and not tab.is_visible("Challenge…")
  choose(tab, "Yield")
  expect tab.texts(css("#you .energy")) == ["17 energy"]
  tab.click("Challenge…")
  expect tab.has_text(css("#leaders"), "If you lose, you pay your rival a forfeit of 5 energy")
  row = "#leaders tr:has([aria-label='Challenge Gorse'])"
  expect tab.texts(css("{row} td"))[..3] == ["Gorse", "Stubborn", "31"]
  expect crossed_off(tab, row) == ["7–8", "9–10"]
}

fn expect_same_after_reload(tab: BrowserTab, told: Str) {
  open_record(tab, "You")
  before = (tab.texts(css("header, .contest")), record_lines(tab))
  tab.reload()
  open_record(tab, "You")
  expect (tab.texts(css("header, .contest")), record_lines(tab)) == before
  tab.click("Close")
  expect status(tab) == told
}

fn last_line(tab: BrowserTab, name: Str) -> Text {
  open_record(tab, name)
  lines = record_lines(tab)
  tab.click("Close")
  lines[lines.size - 1]
}

test "a challenge of Gorse, from the second edition's save, is played, recorded and saved" {
  set_time_limit(120s)
  tab = open_save(morning_save(2))
  challenge(tab, "Gorse")
  expect headline(tab) == "You go first." and tab.texts(css("#rival strong")) == ["Gorse"]
  expect crossed_off(tab, "#rival") == ["7–8", "9–10"]
  expect tab.texts(css(".energy")) == ["20 energy", "34 energy"] and yield_cost(tab) == "lose 6"
  expect_same_after_reload(tab, under_way)
  choose(tab, "Charge")
  expect headline(tab) == "Your 7 beats Gorse's 4!" and tab.is_visible("You're 1st of 36")
  expect tab.texts(css(".energy")) == ["34 energy", "22 energy"]
  expect_same_after_reload(tab, spent)
  clash = "You charged, Gorse locked horns"
  expect last_line(tab, "You") == "Afternoon (challenge) | Gorse | {clash} | won 14 | 7"
  expect last_line(tab, "Gorse") == "Afternoon (challenge) | You | {clash} | lost 12 | 4"
  scare = "Sedge charged, Mica yielded"
  expect last_line(tab, "Sedge") == "Afternoon | Mica | {scare} | won 3 | not shown"
  expect last_line(tab, "Mica") == "Afternoon | Sedge | {scare} | lost 1 | not shown"
  expect tab.is_visible("Sedge: 32 energy") and tab.is_visible("Mica: 19 energy")
}

test "yielding a challenge of Gorse, from the third edition's save, costs the forfeit" {
  set_time_limit(120s)
  tab = open_save(morning_save(3))
  challenge(tab, "Gorse")
  expect tab.stored(:local, "game") == morning_save(4, more: [`{"challenge":33}`])
  choose(tab, "Yield")
  expect byline(tab) == "You lose 6 energy, of which 5 is the forfeit."
  expect tab.texts(css(".energy")) == ["14 energy", "42 energy"]
  expect tab.is_visible("You're 29th of 36")
  expect last_line(tab, "You") == "Afternoon (challenge) | Gorse | You yielded | lost 6 | 7"
  expect last_line(tab, "Gorse") == "Afternoon (challenge) | You | You yielded | won 8 | 4"
}

test "a challenge of Sedge is lost when horns meet, and a reload brings back the forfeit" {
  set_time_limit(120s)
  tab = open_after(:morning)
  challenge(tab, "Sedge")
  expect tab.texts(css("#rival .energy")) == ["29 energy"]
  choose(tab, "Charge")
  expect byline(tab) == "You lose 17 energy, of which 5 is the forfeit."
  expect tab.texts(css(".energy")) == ["3 energy", "48 energy"]
  expect tab.is_visible("You're 35th of 36")
  expect_same_after_reload(tab, spent)
  clash = "You charged, Sedge locked horns"
  expect last_line(tab, "You") == "Afternoon (challenge) | Sedge | {clash} | lost 17 | 7"
  expect last_line(tab, "Sedge") == "Afternoon (challenge) | You | {clash} | won 19 | 8"
}

test "a challenge of Birch is drawn, with no forfeit" {
  set_time_limit(120s)
  tab = open_after(:morning)
  challenge(tab, "Birch")
  choose(tab, "Charge")
  expect headline(tab) == "A dead heat, at 7 each."
  expect byline(tab) == "You keep your stake, and gain 1 from the ferns."
  expect tab.texts(css(".energy")) == ["21 energy", "23 energy"]
}

test "in a winter with no ferns, the rival wins just your stake and the forfeit" {
  set_time_limit(120s)
  (_, steps) = play_until(2, Style.proud.founder, it => {
    it.season.number == 4 and it.season.hour == :morning and it.phase == :settled
  })

  tab = open_game(2, steps: steps)
  expect tab.texts(css("#you .energy")) == ["24 energy"]
  tab.click("Challenge…")
  row = "#leaders tr:has([aria-label='Challenge Sorrel'])"
  expect tab.texts(css("{row} td"))[..3] == ["Sorrel", "Bully", "30"]
  wait(1s)
  choose(tab, "Challenge Sorrel")
  expect tab.texts(css("#you .strength")) == ["Strength 2"]
  expect crossed_off(tab, "#you") == ["1–2", "3–4", "9–10"]
  expect crossed_off(tab, "#rival") == ["9–10"]
  choose(tab, "Yield")
  expect tab.texts(css(".energy")) == ["21 energy", "39 energy"]
  open_record(tab, "Sorrel")
  lines = record_lines(tab)
  expect lines.map(line => Text(line.split_text(" | ").list()[1])) == ["Pumice", "Quartz", "You"]
  expect lines[2].contains("| Sorrel charged, you yielded | won 6 |")
}

test "with too little for the whole forfeit, the page gives what you really lose" {
  set_time_limit(120s)
  (broke, steps) = after_payout(14, :dawn)
  tab = open_game(14, steps: steps + [Step.challenge(broke.challengeable()[0])])
  expect tab.texts(css("#you .energy")) == ["3 energy"] and yield_cost(tab) == "lose 3"
  (move, told) = each(
    ("Yield", "You lose 3 energy, of which 2 is the forfeit. That's all you had."),
    ("Lock horns", "You lose 3 energy, and have nothing left for the forfeit."),
  )
  choose(tab, move)
  expect byline(tab) == told and tab.texts(css("#you .energy")) == ["0 energy"]
  expect last_line(tab, "You").contains("| lost 3 |")
}

fn costs(tab: BrowserTab) -> List<Text> { tab.texts(css(".move small")) }

test "in a challenge each move gives its whole loss, and in the next contest none has a forfeit" {
  set_time_limit(120s)
  tab = open_after(:morning)
  challenge(tab, "Moss")
  expect tab.texts(css(".energy")) == ["20 energy", "23 energy"]
  expect costs(tab)
    == ["lose 6", "no threat yet", "stake 3, lose 8", "stake 6, lose 11", "stake 12, lose 17"]
  expect status(tab) == under_way
  choose(tab, "Paw")
  expect costs(tab) == ["lose 11", "match 12, lose 17", "too late", "too late", "too late"]
  choose(tab, "Yield")
  expect tab.texts(css(".energy")) == ["9 energy", "36 energy"] and status(tab) == spent
  choose(tab, "Next contest")
  expect costs(tab)[0] == "lose 1" and costs(tab).count(it => it.contains("lose")) == 1
  expect not tab.has_text(css(".contest"), "forfeit")
}

test "a move's loss counts only as much of the forfeit as you could pay" {
  set_time_limit(120s)
  tab = open_game(11, steps: after_challenge(11, :morning, "Bracken").1)
  expect tab.texts(css(".energy")) == ["15 energy", "16 energy"]
  expect costs(tab)
    == ["lose 6", "no threat yet", "stake 3, lose 8", "stake 6, lose 11", "stake 12, lose 15"]
  choose(tab, "Charge")
  expect byline(tab).starts_with("You lose 15 energy")
  broke = open_game(14, steps: after_challenge(14, :dawn, "Dune").1, browser: "other")
  expect costs(broke)[..2] == ["lose 3", "match 3, lose 3"]
}

test "on a phone, nothing on a challenge's buttons is cut off, and all are in view with the cards" {
  set_time_limit(120s)
  (width, height) = each((360, 740), (568, 320))
  steps = after_challenge(0, :morning, "Moss").1
    + (if each(false, true) { [Step.play(:paw)] } else { [] })
  tab = if each(true, false) { open_on_phone(0, steps) } else { open_game(0, steps: steps) }
  tab.resize(width, height)
  expect not tab.overflows_horizontally(css("html, .move, .move small"))
  buttons = tab.bounding_boxes(css(".move"))
  for i, cost in tab.bounding_boxes(css(".move small")) {
    // The move's name is centered with its cost, so it fits too if that leaves room below.
    expect cost.y + cost.height < buttons[i].y + buttons[i].height
  }

  boxes = tab.bounding_boxes(css(".strength, .move, #challenge"))
  expect boxes.size == 8 and boxes.all(box => box.y >= 0.0 and box.y + box.height <= F64(height))
}

// The game at its first hatching, after a challenge.
fn open_hatching(hour: Hour, name: Str) -> BrowserTab {
  (game, steps) = after_challenge(0, hour, name)
  rest = play_on(game, Style.proud.founder, it => it.phase == :hatching).1
  open_game(0, steps: steps + rest)
}

test "the season that challenged Gorse ends in 4th place" {
  tab = open_hatching(:morning, "Gorse")
  expect tab.texts(css("tr:has(.your-row) td")) == ["4", "You", "Proud", "42", "3"]
}

test "a challenge of the rival that you'd have drawn is spent, until the next season" {
  set_time_limit(120s)
  tab = open_after(:dawn)
  challenge(tab, "Cairn")
  choose(tab, "Yield")
  expect status(tab) == spent and tab.texts(css(".buttons button")) == ["Next contest"]
  expect tab.texts(css(".energy")) == ["12 energy", "28 energy"]
  choose(tab, "Next contest")
  expect yield_cost(tab) == "lose 1"
  ended = open_hatching(:dawn, "Cairn")
  expect ended.texts(css("tr:has(.your-row) td")) == ["23", "You", "Proud", "26", "0"]
  choose(ended, "Next season")
  open_record(ended, "You")
  expect status(ended) == unspent and record_lines(ended) == []
}

test "a challenge is offered after the afternoon's payout, and no later" {
  hour = each(Hour.afternoon, Hour.dusk, Hour.night)
  tab = open_after(hour)
  expect tab.is_visible("Challenge…") == (hour == :afternoon)
  expect status(tab)
    == if hour == :afternoon { unspent } else { "It's too late to use this season's challenge." }
}

test "when you're first there's nobody to challenge, even if others have as much" {
  set_time_limit(120s)
  tab = open_game(6, steps: after_payout(6, :dawn).1)
  expect tab.name_of(css("#place-0")) == "You: 26 energy"
  expect tab.name_of(css("#place-1")).ends_with(": 26 energy")
  expect status(tab).ends_with("nobody to challenge.") and not tab.is_visible("Challenge…")
  later = open_game(6, steps: after_payout(6, :morning).1)
  expect later.is_visible("You're 17th of 36")
  later.click("Challenge…")
  expect listed(later).size == 16
}

test "the keys alone can make a challenge, and play no move while the list is open" {
  tab = open_after(:dawn)
  expect tab.is_focused("Next contest")
  for key in ["tab", "enter", "n", "tab", "tab", "tab", "tab"] { tab.press(key) }
  expect tab.is_focused("Challenge Teasel")
  tab.press("enter")
  expect tab.texts(css("#rival strong")) == ["Teasel"] and tab.count(css("dialog")) == 0
}

test "from last place, a finger can reach all 35 on a small phone" {
  set_time_limit(120s)
  found = find_game(it => it.challengeable().size == 35)
  tab = open_on_phone(found.seed, found.steps, width: 320, height: 640)
  tab.tap("Challenge…")
  names = listed(tab)
  expect names.size == 35 and not tab.overflows_horizontally(css("#leaders .rows"))
  expect tab.bounding_boxes(css("#leaders button")).all(it => min(it.width, it.height) >= 44.0)
  tab.tap("Challenge {names[34]}")
  expect tab.texts(css("#rival strong")) == [names[34]]
}

test "a double click that opens the list doesn't choose from it" {
  set_time_limit(120s)
  tab = open_after(:morning)

  // At one of these widths, a row's button has to come up under the pointer.
  var near_misses = 0
  for width in 390..460 by 10 {
    tab.resize(width, 800)
    offer = tab.bounding_boxes(css(".offer"))[0]
    (x, y) = (offer.x + offer.width / 2.0, offer.y + offer.height / 2.0)
    tab.double_click("Challenge…")
    expect status(tab) == unspent
    if tab.is_visible(css("#record")) { tab.click("Close") }
    near_misses += tab.bounding_boxes(css("#leaders .primary"))
      .count(it => it.x < x < it.x + it.width and it.y < y < it.y + it.height)
    tab.click("Not now")
  }

  expect near_misses > 0
}

test "the list closes when another tab takes the challenge" {
  set_time_limit(120s)
  tab = open_after(:dawn)
  tab.click("Challenge…")
  other = open_second_tab()
  challenge(other, "Gorse")
  expect tab.count(css("dialog")) == 0 and status(tab) == under_way
  expect tab.texts(css(".plate")) == other.texts(css(".plate"))
}

test "a challenge in a tab that's behind only brings it up to date" {
  tab = open_after(:dawn)
  newest = json.encode(Journal(0, steps: after_payout(0, :morning).1))
  save_unheard(tab, newest)
  challenge(tab, "Gorse")
  expect tab.stored(:local, "game") == newest
  expect tab.is_visible("Contest 2 of 5") and status(tab) == unspent
}
