// One tab among others, whose storage fills up and is freed, against a model of what it promises.
// Each step is saved unless the page has told of a refusal, and no newer game is written over.
import json
import random
import test_tabs { BrowserTab, css, wait }
import ./lore
import ./rules/habits { Style }
import ./rules/herd { you }
import ./rules/journal { Journal }
import ./rules/players { after_payout, step_by }
import ./visits { open_game, start_over, until_payout }
import ./words

with test_tabs

type Event = step | start_over | fill_or_free | dismiss | other_saves(is_heard: Bool) | reload

data Model {
  stored: Journal,
  shown: Journal,
  is_full: Bool = false,
  is_behind: Bool = false,
  has_unsaved_steps: Bool = false,
  has_notice: Bool = false,
}

fn Model.show_what_is_stored(edit self) {
  self = Model { stored: @stored, shown: @stored, is_full: @is_full }
}

fn Model.take_step(edit self, tab: BrowserTab) {
  step = step_by(Style.proud.founder, @shown.replay())
  tab.press(if step is :play(move) { move.name[..1] } else { "n" })
  wait(until_payout)
  if @is_behind { return @show_what_is_stored() }
  @shown = @shown.with_step(step)
  if @is_full {
    if not @has_unsaved_steps { @has_notice = true }
    @has_unsaved_steps = true
  } else {
    @stored = @shown
    @show_what_is_stored()
  }
}

fn Model.start_over(edit self, tab: BrowserTab) {
  start_over(tab)
  if not @is_behind {
    fresh = json.decode<Journal>(tab.stored(:local, "game") else "")
    expect fresh.steps == [] and fresh.seed != @stored.seed
    @stored = fresh
  }

  @show_what_is_stored()
}

fn Model.act_out(edit self, tab: BrowserTab, event: Event, other_seed: Int) {
  match event {
    :step => @take_step(tab)
    // The model learns a new herd's seed from the storage, so there has to be room for it.
    :start_over => if @is_behind or not @is_full { @start_over(tab) }
    :fill_or_free => {
      @is_full = not @is_full
      tab.set_storage_full(@is_full)
    }
    :dismiss => if @has_notice {
      tab.click("Dismiss")
      @has_notice = false
    }
    :other_saves(is_heard) => {
      @stored = Journal(other_seed, steps: after_payout(other_seed, :dawn).1)
      tab.store(:local, "game", json.encode(@stored), is_heard: is_heard)
      @is_behind = true
      if is_heard and not @has_unsaved_steps { @show_what_is_stored() }
    }
    :reload => {
      tab.reload()
      @show_what_is_stored()
    }
  }
}

fn Model.expect_kept_by(self, tab: BrowserTab) {
  expect tab.stored(:local, "game") == json.encode(@stored)
  game = @shown.replay()
  if game.is_season_over() {
    expect tab.is_visible(lore.season_result(game))
  } else {
    expect tab.texts(css("#you .strength, #you .energy, #rival strong"))
      == ["Strength {game.your_card()}", "{game.energy()[you]} energy", words.rival_name(game)]
  }

  expect tab.is_visible("Your changes couldn't be saved on this device.") == @has_notice
}

const events: List<Event> = [
  :step, :step, :step, :step, :step, :fill_or_free, :fill_or_free, :dismiss, :dismiss,
  :other_saves(true), :other_saves(false), :start_over, :reload,
]

test "whatever the storage and the other tabs do, a tab keeps its promises" {
  set_time_limit(120s)
  var rng = random.new(each(0..6))
  tab = open_game(0)
  tab.set_frame_rate(1)
  tab.resize(390, 640)
  tab.set_storage_full(true)
  var model = Model { stored: Journal(0), shown: Journal(0), is_full: true }
  for turn in 1..=30 {
    model.act_out(tab, events[rng.below(events.size)], turn)
    model.expect_kept_by(tab)
  }
}
