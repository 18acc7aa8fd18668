// A payout, a hatching or another tab's step comes by itself, so it has to leave the player where
// they are.
import json
import random
import test_tabs { BrowserTab, css, role, wait }
import ./rules/game { Game, Phase, Step }
import ./rules/habits { Style }
import ./rules/herd { herd_size, you }
import ./rules/journal { Journal }
import ./rules/players { after_payout, play_until }
import ./rules/season { Hour }
import ./visits { choose, open_game, open_on_phone, open_second_tab, until_payout }

with test_tabs

test "the focus stays in the standings through a payout, and Enter opens a record" {
  tab = open_game(0)
  tab.press_in(css("#place-4"), "c")
  wait(until_payout)
  expect tab.is_focused(css("#place-4"))
  tab.press("enter")
  expect tab.is_visible(role(:dialog, "Clay's record"))
  tab.click("Close")
  expect tab.is_enabled("Challenge…")
  tab.press("n")
  expect tab.is_visible("Contest 2 of 5")
}

test "a payout gives the focus to the button that goes on, if nothing else has a use for it" {
  tab = open_game(0)
  if each(true, false) { tab.click("Charge") } else { tab.press("c") }
  wait(until_payout)
  expect tab.is_focused("Next contest")
}

fn top_of(tab: BrowserTab, selector: Str) -> F64 { tab.bounding_box(css(selector)).y }

test "on a phone, the family chart stays in view through a payout or a hatching" {
  set_time_limit(120s)
  is_hatching = each(false, true)
  tab = open_on_phone(0, if is_hatching { after_payout(0, :night).1 } else { [] })
  tab.tap(if is_hatching { "Hatch the eggs" } else { "Charge" })
  tab.scroll_by(css(".controls"), 0.0, 2000.0)
  before = top_of(tab, "#chart")
  wait(until_payout)
  expect 0.0 < before < 800.0 and top_of(tab, "#chart") == before
  expect tab.is_focused(if is_hatching { "Next season" } else { "Next contest" })
}

type Turn = day_payout | night_payout | hatching

// Opens the game, and presses the key that brings this on a moment later.
fn bring_on(turn: Turn, width: Int, height: Int) -> BrowserTab {
  (steps, key) = match turn {
    :day_payout => (List<Step>(), "c")
    :night_payout => (after_payout(0, :dusk).1 + [Step.go_on], "y")
    :hatching => (after_payout(0, :night).1, "n")
  }

  tab = open_game(0, steps: steps)
  tab.set_frame_rate(1)
  tab.resize(width, height)
  tab.press(key)
  tab
}

// A bar is known by its place, since its animal and its label can change at a payout.
fn focused(tab: BrowserTab) -> Text {
  tab.attribute(css(":focus"), "id") else tab.name_of(css(":focus"))
}

test "whatever Tab can reach keeps the focus through any payout or hatching" {
  set_time_limit(120s)
  tab = bring_on(Turn.all[each(0..Turn.all.size)], 1280, 800)
  tab.focus("How to play")
  for _ in 0..each(0..5) { tab.press("tab") }
  before = focused(tab)
  wait(until_payout)
  expect tab.is_enabled(css(".buttons .primary")) and focused(tab) == before
}

test "wherever the page is scrolled to, no payout or hatching scrolls it" {
  set_time_limit(120s)
  (width, height) = each((390, 640), (1280, 540))
  tab = bring_on(Turn.all[each(0..Turn.all.size)], width, height)
  tab.scroll_by(css("h1"), 0.0, each(0.0, 700.0, 2000.0))
  before = tab.bounding_boxes(css("h1, aside, #standings, #chart"))
  wait(until_payout)
  after = tab.bounding_boxes(css("h1, aside, #standings, #chart"))

  // A panel may change its height. Then the browser holds still a part that's in view.
  expect tab.is_focused(css(".buttons .primary"))
  expect any i in 0..before.size { (after[i].y - before[i].y).abs() < 1.0 }
}

test "a hatching that takes away the focused bar doesn't scroll the page" {
  tab = open_game(0, steps: after_payout(0, :night).1)
  tab.resize(390, 640)
  tab.scroll_by(css("h1"), 0.0, 600.0)
  tab.focus(css("#place-4"))
  before = top_of(tab, "aside")
  tab.press("n")
  wait(1100ms)
  expect before < 0.0 and (top_of(tab, "aside") - before).abs() < 1.0
  expect tab.is_focused("Next season")
}

test "a stranger's bar keeps the focus at the night's payout, and then opens a record" {
  tab = open_game(0, steps: after_payout(0, :dusk).1 + [Step.go_on])
  tab.press_in(css("#place-0"), "y")
  wait(until_payout)
  tab.press("enter")
  expect tab.is_visible(css("#record"))
}

test "a bar keeps the focus as night falls, and Tab stops there" {
  tab = open_game(0, steps: after_payout(0, :dusk).1)
  tab.press_in(css("#place-4"), "n")
  expect tab.is_focused(css("#place-4")) and tab.name_of(css(":focus")).starts_with("Someone: ")
  expect tab.count(css("#standings [tabindex='0']")) == 1
  expect tab.attribute(css(":focus"), "tabindex") == "0"
}

test "the standings stay still as the night's payout names their bars" {
  tab = bring_on(:night_payout, 390, 640)
  tab.scroll_by(css("h1"), 0.0, 1100.0)
  before = top_of(tab, "#place-0")
  wait(until_payout)
  expect before < 0.0 and (top_of(tab, "#place-0") - before).abs() < 1.0
  expect tab.count(css("#standings button")) == 36
}

const until_dusk: List<Step> = [
  :play(:charge), :go_on, :play(:yield), :go_on, :play(:charge), :go_on,
]

fn open_after_dusk() -> BrowserTab { open_game(0, steps: until_dusk + [Step.play(:yield)]) }

fn go_on_in_second_tab() { choose(open_second_tab(), "Next contest") }

fn expect_on_bar(tab: BrowserTab, place: Int, label: Str) {
  expect tab.is_focused(css("#place-{place}")) and tab.name_of(css(":focus")) == label
}

fn enter_record(tab: BrowserTab, place: Int, label: Str) {
  tab.focus(css("#place-{place}"))
  expect_on_bar(tab, place, label)
  tab.press("enter")
  expect tab.is_visible(css("#record"))
}

test "a record that closes at nightfall gives the focus back to its place, and Tab goes on" {
  tab = open_after_dusk()
  enter_record(tab, 7, "Burdock: 34 energy")
  go_on_in_second_tab()
  expect tab.count(css("dialog")) == 0
  expect_on_bar(tab, 7, "Someone: 37 energy")
  tab.press("tab")
  expect tab.is_focused(css("#chart"))
}

test "after a record closes at nightfall, the arrows read the bars, and Enter opens a record" {
  tab = open_after_dusk()
  enter_record(tab, 7, "Burdock: 34 energy")
  go_on_in_second_tab()
  tab.press("right")
  expect_on_bar(tab, 8, "Someone: 36 energy")
  tab.press("c")
  wait(until_payout)
  expect_on_bar(tab, 8, "Basalt: 36 energy")
  tab.press("enter")
  expect tab.is_visible(role(:dialog, "Basalt's record"))
}

test "a record that was opened before the dusk payout gives the focus back to its place too" {
  tab = open_game(0, steps: until_dusk)
  enter_record(tab, 0, "Sedge: 46 energy")
  other = open_second_tab()
  for button in ["Yield", "Next contest"] { choose(other, button) }
  expect tab.count(css("dialog")) == 0
  expect_on_bar(tab, 0, "Someone: 54 energy")
}

test "in a narrow window, a record that closes at nightfall gives the focus back to its place" {
  tab = open_after_dusk()
  tab.resize(390, 800)
  enter_record(tab, 30, "Rowan: 14 energy")
  go_on_in_second_tab()
  expect_on_bar(tab, 30, "Someone: 17 energy")
  tab.press("left")
  expect_on_bar(tab, 29, "Someone: 18 energy")
}

test "your own record keeps the focus at nightfall, and gives it back when you close it" {
  tab = open_after_dusk()
  enter_record(tab, 17, "You: 25 energy")
  go_on_in_second_tab()
  expect tab.is_focused(css("#record h2"))
  tab.press("escape")
  expect_on_bar(tab, 17, "You: 28 energy")
}

test "your own record gives the focus back to its place, even if a stranger stands there now" {
  tab = open_game(0, steps: until_dusk)
  enter_record(tab, 14, "You: 26 energy")
  other = open_second_tab()
  for button in ["Yield", "Next contest"] { choose(other, button) }
  expect tab.is_focused(css("#record h2"))
  tab.press("escape")
  expect_on_bar(tab, 14, "Someone: 30 energy")
}

test "a record that wasn't opened from a bar gives no bar the focus at nightfall" {
  tab = open_game(0, steps: after_payout(0, :dawn).1)
  enter_record(tab, 1, "Fennel: 26 energy")
  tab.press("escape")
  tab.click("Challenge…")
  wait(1s)
  tab.click("Teasel's record")
  expect tab.is_focused(css("#record h2"))
  other_tab_saves(tab, saved_at(0, Stop { season: 1, hour: :night, phase: :dueling }))
  expect tab.count(css("dialog")) == 0 and tab.count(css("#standings :focus")) == 0
}

test "with no record open, another tab's nightfall leaves the focus on the chart or the bar" {
  tab = open_after_dusk()
  is_on_chart = each(true, false)
  tab.focus(css(if is_on_chart { "#chart" } else { "#place-7" }))
  go_on_in_second_tab()
  expect tab.is_visible("Contest 5 of 5")
  if is_on_chart {
    expect tab.is_focused(css("#chart"))
  } else {
    expect_on_bar(tab, 7, "Someone: 37 energy")
  }
}

test "the focused bar's tooltip loses its name at nightfall, whether or not its record was open" {
  tab = open_after_dusk()
  tab.press_in(css("#place-6"), "right")
  wait(1s)
  expect tab.texts(role(:tooltip)) == ["Burdock: 34 energy"]
  if each(true, false) { tab.press("enter") }
  go_on_in_second_tab()
  expect tab.texts(role(:tooltip)) == ["Someone: 37 energy"]
}

// The rest draws cases of the whole kind. However you came to a bar, and however far another tab
// plays on meanwhile, you're at the same place in the standings once no record is in the way.
type Approach = focus_only | enter | click

data Stop { season: Int, hour: Hour, phase: Phase }

// Between these points in a game, the places change, the dark comes and goes, and a herd hatches.
const stops: List<Stop> = [
  Stop { season: 1, hour: :dusk, phase: :dueling },
  Stop { season: 1, hour: :dusk, phase: :settled },
  Stop { season: 1, hour: :night, phase: :dueling },
  Stop { season: 1, hour: :night, phase: :settled },
  Stop { season: 2, hour: :night, phase: :dueling },
  Stop { season: 2, hour: :night, phase: :settled },
]

// A contest that the rival gives up at once has been paid out by then.
fn saved_at(seed: Int, stop: Stop) -> Journal {
  (_, steps) = play_until(seed, Style.proud.founder, it => {
    (it.season.number, it.season.hour) == (stop.season, stop.hour)
      and (it.phase == stop.phase or it.phase == :settled)
  })

  Journal(seed, steps: steps)
}

fn other_tab_saves(tab: BrowserTab, saved: Journal) {
  tab.store(:local, "game", json.encode(saved))
}

// The most energy comes first, and a tie goes to the elder. In the dark, only you have a name.
fn label_at(game: Game, place: Int) -> Text {
  energy = game.energy()
  seat = List.filled_by(herd_size, i => i).sorted_by(i => -energy[i])[place]
  name = if seat == you or not game.is_dark() {
    game.season.herd.animals[seat].name
  } else {
    "Someone"
  }

  "{name}: {energy[seat]} energy"
}

test "whatever another tab plays, you keep your place in the standings, or stay out of them" {
  set_time_limit(120s)
  var rng = random.new(each(0..4))
  tab = open_game(0)
  tab.set_frame_rate(1)
  for _ in 0..15 {
    seed = rng.below(1000)
    journals = stops.map(stop => saved_at(seed, stop))
    first = rng.below(3)
    later = journals[first + 1..=first + 1 + rng.below(3)]
    (before, after) = (journals[first].replay(), later[later.size - 1].replay())

    // Your bar is of its own kind in the dark, so the places that you leave and reach matter most.
    place = [before.your_place(), after.your_place(), rng.below(herd_size)][rng.below(3)]
    bar = css("#place-{place}")
    other_tab_saves(tab, journals[first])
    match Approach.all[rng.below(Approach.all.size)] {
      :focus_only => tab.focus(bar)
      :enter => tab.press_in(bar, "enter")
      :click => tab.click(bar)
    }

    moves_to_chart = rng.below(4) == 0
    if moves_to_chart {
      tab.press("escape")
      tab.focus(css("#chart"))
    }

    // A person who's playing in the other tab usually has this one hidden.
    if rng.below(2) == 0 { tab.hide() }
    for saved in later { other_tab_saves(tab, saved) }
    tab.show()
    if tab.is_visible(css("#record")) {
      expect tab.is_focused(css("#record h2"))
      tab.press("escape")
    }

    wait(1s)
    if moves_to_chart {
      expect tab.is_focused(css("#chart"))
    } else {
      expect_on_bar(tab, place, label_at(after, place))
      expect tab.attribute(bar, "tabindex") == "0"
    }
  }
}
