// What the page says and records when a challenge is lost or drawn.
import test_tabs { css, wait }
import ../challenger {
  challenge, expect_same_after_reload, last_line, open_after, spent, yield_cost,
}
import ../rules/game { Step }
import ../rules/habits { Style }
import ../rules/players { after_payout, play_until }
import ../visits {
  byline, choose, crossed_off, headline, morning_save, open_game, open_record, open_save,
  record_lines,
}

with test_tabs

test "yielding a challenge of Gorse, from the third edition's save, costs the forfeit" {
  set_time_limit(120s)
  tab = open_save(morning_save(3))
  challenge(tab, "Gorse")
  expect tab.stored(:local, "game") == morning_save(4, more: [`{"challenge":33}`])
  choose(tab, "Yield")
  expect byline(tab) == "You lose 6 energy, of which 5 is the forfeit."
  expect tab.texts(css(".energy")) == ["14 energy", "42 energy"]
  expect tab.is_visible("You're 29th of 36")
  expect last_line(tab, "You") == "Afternoon (challenge) | Gorse | You yielded | lost 6 | 7"
  expect last_line(tab, "Gorse") == "Afternoon (challenge) | You | You yielded | won 8 | 4"
}

test "a challenge of Sedge is lost when horns meet, and a reload brings back the forfeit" {
  set_time_limit(120s)
  tab = open_after(:morning)
  challenge(tab, "Sedge")
  expect tab.texts(css("#rival .energy")) == ["29 energy"]
  choose(tab, "Charge")
  expect byline(tab) == "You lose 17 energy, of which 5 is the forfeit."
  expect tab.texts(css(".energy")) == ["3 energy", "48 energy"]
  expect tab.is_visible("You're 35th of 36")
  expect_same_after_reload(tab, spent)
  clash = "You charged, Sedge locked horns"
  expect last_line(tab, "You") == "Afternoon (challenge) | Sedge | {clash} | lost 17 | 7"
  expect last_line(tab, "Sedge") == "Afternoon (challenge) | You | {clash} | won 19 | 8"
}

test "a challenge of Birch is drawn, with no forfeit" {
  set_time_limit(120s)
  tab = open_after(:morning)
  challenge(tab, "Birch")
  choose(tab, "Charge")
  expect headline(tab) == "A dead heat, at 7 each."
  expect byline(tab) == "You keep your stake, and gain 1 from the ferns."
  expect tab.texts(css(".energy")) == ["21 energy", "23 energy"]
}

test "in a winter with no ferns, the rival wins just your stake and the forfeit" {
  set_time_limit(120s)
  (_, steps) = play_until(2, Style.proud.founder, it => {
    it.season.number == 4 and it.season.hour == :morning and it.phase == :settled
  })

  tab = open_game(2, steps: steps)
  expect tab.texts(css("#you .energy")) == ["24 energy"]
  tab.click("Challenge…")
  row = "#leaders tr:has([aria-label='Challenge Sorrel'])"
  expect tab.texts(css("{row} td"))[..3] == ["Sorrel", "Bully", "30"]
  wait(1s)
  choose(tab, "Challenge Sorrel")
  expect tab.texts(css("#you .strength")) == ["Strength 2"]
  expect crossed_off(tab, "#you") == ["1–2", "3–4", "9–10"]
  expect crossed_off(tab, "#rival") == ["9–10"]
  choose(tab, "Yield")
  expect tab.texts(css(".energy")) == ["21 energy", "39 energy"]
  open_record(tab, "Sorrel")
  lines = record_lines(tab)
  expect lines.map(line => Text(line.split_text(" | ").list()[1])) == ["Pumice", "Quartz", "You"]
  expect lines[2].contains("| Sorrel charged, you yielded | won 6 |")
}

test "with too little for the whole forfeit, the page gives what you really lose" {
  set_time_limit(120s)
  (broke, steps) = after_payout(14, :dawn)
  tab = open_game(14, steps: steps + [Step.challenge(broke.challengeable()[0])])
  expect tab.texts(css("#you .energy")) == ["3 energy"] and yield_cost(tab) == "lose 3"
  (move, told) = each(
    ("Yield", "You lose 3 energy, of which 2 is the forfeit. That's all you had."),
    ("Lock horns", "You lose 3 energy, and have nothing left for the forfeit."),
  )
  choose(tab, move)
  expect byline(tab) == told and tab.texts(css("#you .energy")) == ["0 energy"]
  expect last_line(tab, "You").contains("| lost 3 |")
}
