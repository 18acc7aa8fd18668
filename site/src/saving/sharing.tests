// All of a browser's tabs play one game, and none writes over a newer one.
import json
import random
import test_tabs { BrowserTab, css, role, wait }
import ../challenger { challenge, open_after, status, under_way, unspent }
import ../lore
import ../rules/game { Phase }
import ../rules/habits { Style }
import ../rules/herd { you }
import ../rules/journal { Journal }
import ../rules/players { after_payout, play_until, step_by }
import ../visits {
  choose, headline, open_game, open_record, open_second_tab, save_unheard, start_over, until_payout,
}
import ../words

with test_tabs

test "two tabs play one game, even when one steps in while the other is busy" {
  first = open_game(5)
  second = open_second_tab()
  first.click("Bellow")
  choose(second, "Lock horns")
  expect headline(first) == "Your 9 beats Yew's 3!" and headline(second) == headline(first)
}

// The player holds a 9 with seed 5, and a 1 with seed 2.
test "a charge in a tab that's behind isn't made with another game's card" {
  tab = open_game(5)
  save_unheard(tab, json.encode(Journal(2)))
  choose(tab, "Charge")
  tab.reload()
  expect headline(tab) == "You go first."
}

fn first_steps(seed: Int, count: Int) -> Journal {
  steps = play_until(seed, Style.bully.founder, game => game.phase == :finished).1
  Journal(seed, steps: steps[..min(count, steps.size)])
}

test "any button in a tab that's behind only brings it up to date" {
  set_time_limit(120s)
  phase = Phase.all[each(0..Phase.all.size)]
  shown = play_until(5, Style.bully.founder, game => game.phase == phase).1

  // Another tab has taken one step or many, or has started over, and may have got just as far.
  (seed, count) = each((5, shown.size + 1), (5, shown.size + 40), (6, 0), (6, shown.size))
  if seed == 5 and phase == :finished { return }
  newest = first_steps(seed, count)
  tab = open_game(5, steps: shown)
  save_unheard(tab, json.encode(newest))
  choose(tab, css(".buttons button:first-child"))
  expect tab.stored(:local, "game") == json.encode(newest)
  caught_up = tab.texts(css("header, .contest"))
  tab.reload()
  expect tab.texts(css("header, .contest")) == caught_up
}

test "a challenge in a tab that's behind only brings it up to date" {
  tab = open_after(:dawn)
  newest = json.encode(Journal(0, steps: after_payout(0, :morning).1))
  save_unheard(tab, newest)
  challenge(tab, "Gorse")
  expect tab.stored(:local, "game") == newest
  expect tab.is_visible("Contest 2 of 5") and status(tab) == unspent
}

test "the list closes when another tab takes the challenge" {
  set_time_limit(120s)
  tab = open_after(:dawn)
  tab.click("Challenge…")
  other = open_second_tab()
  challenge(other, "Gorse")
  expect tab.count(css("dialog")) == 0 and status(tab) == under_way
  expect tab.texts(css(".plate")) == other.texts(css(".plate"))
}

test "when another tab goes on to the night, any record but yours closes, and stays closed" {
  set_time_limit(120s)
  (name, is_yours) = each(("Burdock", false), ("You", true))
  tab = open_game(0, steps: after_payout(0, :dusk).1)
  open_record(tab, name)
  other = open_second_tab()
  for button in ["Next contest", "Yield"] {
    choose(other, button)
    expect tab.is_visible(css("#record")) == is_yours
  }
}

test "a record closes when another tab starts a new herd" {
  tab = open_game(0)
  open_record(tab, "Gorse")
  expect tab.is_visible(role(:dialog, "Gorse's record"))
  tab.store(:local, "game", json.encode(Journal(1)))
  expect tab.count(css("dialog")) == 0
}

// The rest holds one tab to a model of what it promises, as other tabs save and the storage fills
// up and is freed. Each step is saved unless the page has told of a refusal, and no newer game is
// written over.
type Event = step | start_over | fill_or_free | dismiss | other_saves(is_heard: Bool) | reload

data Model {
  stored: Journal,
  shown: Journal,
  is_full: Bool = false,
  is_behind: Bool = false,
  has_unsaved_steps: Bool = false,
  has_notice: Bool = false,
}

fn Model.show_what_is_stored(edit self) {
  self = Model { stored: @stored, shown: @stored, is_full: @is_full }
}

fn Model.take_step(edit self, tab: BrowserTab) {
  step = step_by(Style.proud.founder, @shown.replay())
  tab.press(if step is :play(move) { move.name[..1] } else { "n" })
  wait(until_payout)
  if @is_behind { return @show_what_is_stored() }
  @shown = @shown.with_step(step)
  if @is_full {
    if not @has_unsaved_steps { @has_notice = true }
    @has_unsaved_steps = true
  } else {
    @stored = @shown
    @show_what_is_stored()
  }
}

fn Model.start_over(edit self, tab: BrowserTab) {
  start_over(tab)
  if not @is_behind {
    fresh = json.decode<Journal>(tab.stored(:local, "game") else "")
    expect fresh.steps == [] and fresh.seed != @stored.seed
    @stored = fresh
  }

  @show_what_is_stored()
}

fn Model.act_out(edit self, tab: BrowserTab, event: Event, other_seed: Int) {
  match event {
    :step => @take_step(tab)
    // The model learns a new herd's seed from the storage, so there has to be room for it.
    :start_over => if @is_behind or not @is_full { @start_over(tab) }
    :fill_or_free => {
      @is_full = not @is_full
      tab.set_storage_full(@is_full)
    }
    :dismiss => if @has_notice {
      tab.click("Dismiss")
      @has_notice = false
    }
    :other_saves(is_heard) => {
      @stored = Journal(other_seed, steps: after_payout(other_seed, :dawn).1)
      tab.store(:local, "game", json.encode(@stored), is_heard: is_heard)
      @is_behind = true
      if is_heard and not @has_unsaved_steps { @show_what_is_stored() }
    }
    :reload => {
      tab.reload()
      @show_what_is_stored()
    }
  }
}

fn Model.expect_kept_by(self, tab: BrowserTab) {
  expect tab.stored(:local, "game") == json.encode(@stored)
  game = @shown.replay()
  if game.is_season_over() {
    expect tab.is_visible(lore.season_result(game))
  } else {
    expect tab.texts(css("#you .strength, #you .energy, #rival strong"))
      == ["Strength {game.your_card()}", "{game.energy()[you]} energy", words.rival_name(game)]
  }

  expect tab.is_visible("Your changes couldn't be saved on this device.") == @has_notice
}

const events: List<Event> = [
  :step, :step, :step, :step, :step, :fill_or_free, :fill_or_free, :dismiss, :dismiss,
  :other_saves(true), :other_saves(false), :start_over, :reload,
]

test "whatever the storage and the other tabs do, a tab keeps its promises" {
  set_time_limit(120s)
  var rng = random.new(each(0..6))
  tab = open_game(0)
  tab.set_frame_rate(1)
  tab.resize(390, 640)
  tab.set_storage_full(true)
  var model = Model { stored: Journal(0), shown: Journal(0), is_full: true }
  for turn in 1..=30 {
    model.act_out(tab, events[rng.below(events.size)], turn)
    model.expect_kept_by(tab)
  }
}
