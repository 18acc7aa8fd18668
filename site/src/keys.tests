// Whatever a pointer can do or find out, a keyboard can too.
import test_tabs { BrowserTab, css, role, wait }
import ./challenger { open_after }
import ./pixels { point_at_dot }
import ./rules/habits { Style }
import ./rules/players { after_payout, play_until }
import ./rules/season { Hour }
import ./visits { headline, open_game }

with test_tabs

test "keys play a contest, and do nothing out of turn" {
  tab = open_game(5)
  tab.press("l")
  tab.press("n")
  expect headline(tab) == "You go first."
  tab.press("b")
  wait(1500ms)

  // Yew's charge is still being acted out.
  tab.press("y")
  wait(600ms)
  tab.press("l")
  wait(1100ms)
  expect headline(tab) == "Your 9 beats Yew's 3!"
  tab.press("n")
  expect tab.is_visible("Contest 2 of 5")
}

test "a key makes no move while the rules are open" {
  tab = open_game(5)
  tab.click("How to play")
  expect tab.has_text(css("dialog"), "bellow (3), paw (6) or charge (12)")
  tab.press("c")
  tab.click("Back to the herd")
  expect headline(tab) == "You go first."
}

test "the keys alone can make a challenge, and play no move while the list is open" {
  tab = open_after(:dawn)
  expect tab.is_focused("Next contest")
  for key in ["tab", "enter", "n", "tab", "tab", "tab", "tab"] { tab.press(key) }
  expect tab.is_focused("Challenge Teasel")
  tab.press("enter")
  expect tab.texts(css("#rival strong")) == ["Teasel"] and tab.count(css("dialog")) == 0
}

test "the keys open a bar's record, and come back to the bar" {
  tab = open_game(0, steps: after_payout(0, :dawn).1)
  tab.focus(css("#place-0"))
  tab.press("right")
  tab.press(each("enter", "space"))
  expect tab.is_visible(role(:dialog, "Fennel's record"))
  tab.press("escape")
  expect tab.count(css("dialog")) == 0 and tab.is_focused(css("#place-1"))
}

fn tab_into(tab: BrowserTab, panel: Str) {
  for _ in 0..12 {
    tab.press("tab")
    if tab.count(css("{panel} :focus")) == 1 { break }
  }

  expect tab.count(css("{panel} :focus")) == 1
}

test "the standings and the family chart each take one press of Tab" {
  tab = open_game(5)
  tab_into(tab, "#standings")
  tab.press("tab")
  expect tab.is_focused(css("#chart"))
}

test "the arrows read each bar of the standings as the pointer does, by day and by night" {
  set_time_limit(120s)
  hour = each(Hour.dusk, Hour.night)
  tab = open_game(5, steps: play_until(5, Style.bully.founder, it => it.season.hour == hour).1)
  tab.set_frame_rate(1)
  var tips = List<List<Text>>()
  for place in 1..=36 {
    tab.hover(css("#standings li:nth-child({place})"))
    wait(400ms)
    tips.push(tab.texts(role(:tooltip)))
  }

  tab.hover(css("h1"))
  tab_into(tab, "#standings")
  for tip in tips {
    wait(400ms)
    expect tip.size == 1 and tab.texts(role(:tooltip)) == tip
    tab.press("right")
  }
}

fn chart_words(tab: BrowserTab) -> List<Text> { tab.texts(css("#family .top, #family .shown")) }

test "the arrows read each animal in the family chart as the pointer does" {
  set_time_limit(120s)
  column = each(0..3)
  tab = open_game(5, steps: play_until(5, Style.bully.founder, it => it.season.number == 3).1)
  tab.resize(1280, 1000)
  chart = tab.bounding_box(css("#chart"))
  var captions = List<List<Text>>()
  for row in 0..36 {
    point_at_dot(tab, chart, column, row)
    captions.push(chart_words(tab))
  }

  tab.hover(css("h1"))
  tab_into(tab, "#family")

  // The arrows stop at the youngest generation, and at the top and bottom rows.
  for key in ["right", "right", "right", "right", "up"] { tab.press(key) }
  for _ in column..2 { tab.press("left") }
  for row in 0..=36 {
    expect chart_words(tab) == captions[min(row, 35)]
    tab.press("down")
  }
}
