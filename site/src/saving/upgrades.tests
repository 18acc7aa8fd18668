// What the page does with a save from another edition of the rules.
import json
import test_tabs { css, open_tab, wait }
import ../rules/game { Phase }
import ../rules/habits { Style }
import ../rules/journal { current_edition }
import ../rules/players { play_until }
import ../visits {
  choose, headline, morning_save, notices, open_game, open_record, open_save, open_second_tab,
  record_lines, save_unheard, start_over,
}

with test_tabs

const new_rules = "The rules have changed since your last game, so this is a new herd."
const newer_version = "This game was saved by a newer version. Reload to go on."

// A game in its fourth season, as it was saved before saves had editions.
fn unmarked_save() -> Text {
  steps = play_until(5, Style.bully.founder, game => game.season.number == 4).1
  `{"seed":5,"steps":` + json.encode(steps) + "}"
}

fn save_of(edition: Int) -> Text { `{"edition":` + "{edition}," + unmarked_save()[1..] }

// The second has a seed and a step that this edition can't read, and a field that it doesn't know.
fn later_saves() -> List<Text> {
  [
    save_of(current_edition + 1),
    `{"seed": "fern", "steps": [{"play": "stomp"}], "valley": 3, "edition": 1000}`,
  ]
}

test "the first edition's save gives way to a new herd, with a notice until the first move" {
  set_time_limit(120s)
  tab = open_save(each(unmarked_save(), save_of(1)))
  tab.store(:local, "best", "20")
  tab.store(:local, "muted", "true")
  dealt = tab.texts(css(".plate"))

  // A reload neither loses the notice nor deals again.
  tab.reload()
  expect notices(tab) == [new_rules] and tab.texts(css(".plate")) == dealt
  expect tab.is_visible("Season 1 of 12") and headline(tab) == "You go first."
  expect tab.texts(css("header dd")) == ["Spring", "Dawn", "2 energy", "0 (best 20)"]
  expect tab.attribute("Mute", "aria-pressed") == "true"
  choose(tab, "Yield")
  expect notices(tab) == [] and tab.texts(css("#you .energy")) == ["11 energy"]
  played = tab.texts(css("header, .contest"))
  tab.reload()
  expect notices(tab) == [] and tab.texts(css("header, .contest")) == played
}

test "two tabs that meet the first edition's save start the same new herd" {
  set_time_limit(120s)
  first = open_game(5)
  first.store(:local, "game", save_of(1))
  second = open_second_tab()
  expect notices(first) == [new_rules] and notices(second) == [new_rules]
  expect first.texts(css(".plate")) == second.texts(css(".plate"))
  choose(second, "Yield")
  expect notices(first) == [] and first.texts(css(".plate")) == second.texts(css(".plate"))
}

test "a second or third edition's save with no challenge goes on, with its records and no notice" {
  set_time_limit(120s)
  saved = morning_save(each(2, 3))
  tab = open_save(saved)
  expect notices(tab) == [] and tab.texts(css("#you .energy")) == ["17 energy"]
  for name in ["You", "Gorse", "Holly"] {
    open_record(tab, name)
    expect record_lines(tab).size == 2
    tab.click("Close")
  }

  expect tab.stored(:local, "game") == saved
  choose(tab, "Next contest")
  expect tab.stored(:local, "game") == morning_save(4, more: [`"go_on"`])
}

test "the third edition's save with a challenge gives way to a new herd, and the best is kept" {
  set_time_limit(120s)
  tab = open_save(morning_save(3, more: [`{"challenge":33}`]))
  tab.store(:local, "best", "20")
  dealt = tab.texts(css(".plate"))
  tab.reload()
  expect notices(tab) == [new_rules] and tab.texts(css(".plate")) == dealt
  expect tab.is_visible("Season 1 of 12") and headline(tab) == "You go first."
  expect tab.texts(css("header dd")) == ["Spring", "Dawn", "2 energy", "0 (best 20)"]
  choose(tab, "Yield")
  tab.reload()
  expect notices(tab) == [] and tab.texts(css("#you .energy")) == ["11 energy"]
  expect tab.stored(:local, "best") == "20"
}

test "a later edition's save is neither shown nor changed, by any key or by starting over" {
  set_time_limit(120s)
  later = later_saves()[each(0..2)]
  is_already_there = each(true, false)
  tab = if is_already_there { open_save(later) } else { open_game(5) }
  if not is_already_there { tab.store(:local, "game", later) }
  expect notices(tab) == [newer_version] and tab.count(css("header dl, .panel")) == 0
  for key in ["y", "l", "b", "p", "c", "n"] { tab.press(key) }
  start_over(tab)
  expect notices(tab) == [newer_version]
  tab.close()
  expect open_tab("/").stored(:local, "game") == later
}

type Try = first_button | key | new_herd | mute | picture

test "a tab that didn't hear of a later edition's save finds out at the next click or move" {
  set_time_limit(120s)
  (phase, attempt) = each(
    (Phase.dueling, Try.first_button),
    (Phase.dueling, Try.key),
    (Phase.dueling, Try.new_herd),
    (Phase.dueling, Try.mute),
    (Phase.dueling, Try.picture),
    (Phase.settled, Try.first_button),
    (Phase.hatching, Try.key),
    (Phase.finished, Try.first_button),
  )
  tab = open_game(5, steps: play_until(5, Style.bully.founder, game => game.phase == phase).1)
  later = later_saves()[Int(attempt) % 2]
  save_unheard(tab, later)
  expect notices(tab) == []
  match attempt {
    :first_button => tab.click(css(".buttons button:first-child"))
    :key => tab.press(if phase == :dueling { "c" } else { "n" })
    :new_herd => tab.click("New herd")
    :mute => tab.click("Mute")
    :picture => tab.click(css("#arena"))
  }

  expect notices(tab) == [newer_version]
  if attempt == :new_herd { tab.click("Start over") }
  wait(3s)
  expect tab.stored(:local, "game") == later
}

test "a later edition's save outlasts a question that was already open, and steps that weren't saved" {
  set_time_limit(120s)
  (was_full, is_heard) = (each(false, true), each(false, true))
  later = later_saves()[1]
  tab = open_game(5)
  tab.set_storage_full(was_full)
  choose(tab, "Bellow")
  tab.set_storage_full(false)
  tab.click("New herd")
  tab.store(:local, "game", later, is_heard: is_heard)
  choose(tab, "Start over")
  expect notices(tab) == [newer_version]
  tab.reload()
  expect tab.stored(:local, "game") == later
}

test "a step that wasn't saved isn't tried again over a later edition's save" {
  set_time_limit(120s)
  tab = open_game(5)
  tab.set_frame_rate(1)
  tab.set_storage_full(true)
  choose(tab, "Bellow")
  tab.set_storage_full(false)
  save_unheard(tab, later_saves()[0])
  tab.hide()
  wait(10m)
  tab.show()
  tab.reload()
  expect tab.stored(:local, "game") == later_saves()[0]
}

test "even a challenge that was won ends the third edition's game, and the fourth's goes on" {
  won: List<Str> = [`{"challenge":33}`, `{"play":"charge"}`, `"go_on"`]
  third = open_save(morning_save(3, more: won))
  expect notices(third) == [new_rules]
  expect third.texts(css("#rival strong")) == ["Cycad"] and third.is_visible("Dawn")
  fourth = open_save(morning_save(4, more: won), browser: "other")
  expect notices(fourth) == []
  expect fourth.texts(css("#rival strong")) == ["Cairn"] and fourth.is_visible("Dusk")
  expect fourth.texts(css(".energy")) == ["37 energy", "30 energy"]
  expect fourth.is_visible("You've spent this season's challenge.")
}
