// The page fits a small screen, and a finger can use it.
import test_tabs { css, role, wait }
import ./art/color { hex, ink }
import ./challenger { listed }
import ./pixels { open_still, valley_shows }
import ./rules/game { Phase, Step }
import ./rules/habits { Style }
import ./rules/players { after_challenge, after_payout, find_game, play_until }
import ./views/report { is_your_row_in_view }
import ./visits { open_game, open_on_phone }

with test_tabs

test "each screen fits a phone" {
  phase = each(Phase.dueling, Phase.finished)
  tab = open_game(5, steps: play_until(5, Style.bully.founder, it => it.phase == phase).1)
  tab.resize(360, 740)
  expect not tab.overflows_horizontally(css("html"))
}

test "on a phone held sideways, both cards and all five moves are in view at once" {
  set_time_limit(120s)
  (width, height) = each((800, 380), (932, 430), (667, 375), (568, 320))
  tab = if each(true, false) { open_on_phone(2, []) } else { open_game(2) }
  tab.resize(width, height)
  boxes = tab.bounding_boxes(css(".strength, .move, #you .pairs"))
  expect boxes.size == 8 and not tab.overflows_horizontally(css("html"))
  expect boxes.all(box => box.y >= 0.0 and box.y + box.height <= F64(height))
}

test "on a phone, nothing on a challenge's buttons is cut off, and all are in view with the cards" {
  set_time_limit(120s)
  (width, height) = each((360, 740), (568, 320))
  steps = after_challenge(0, :morning, "Moss").1
    + (if each(false, true) { [Step.play(:paw)] } else { [] })
  tab = if each(true, false) { open_on_phone(0, steps) } else { open_game(0, steps: steps) }
  tab.resize(width, height)
  expect not tab.overflows_horizontally(css("html, .move, .move small"))
  buttons = tab.bounding_boxes(css(".move"))
  for i, cost in tab.bounding_boxes(css(".move small")) {
    // The move's name is centered with its cost, so it fits too if that leaves room below.
    expect cost.y + cost.height < buttons[i].y + buttons[i].height
  }

  boxes = tab.bounding_boxes(css(".strength, .move, #challenge"))
  expect boxes.size == 8 and boxes.all(box => box.y >= 0.0 and box.y + box.height <= F64(height))
}

test "from last place, a finger can reach all 35 on a small phone" {
  set_time_limit(120s)
  found = find_game(it => it.challengeable().size == 35)
  tab = open_on_phone(found.seed, found.steps, width: 320, height: 640)
  tab.tap("Challenge…")
  names = listed(tab)
  expect names.size == 35 and not tab.overflows_horizontally(css("#leaders .rows"))
  expect tab.bounding_boxes(css("#leaders button")).all(it => min(it.width, it.height) >= 44.0)
  tab.tap("Challenge {names[34]}")
  expect tab.texts(css("#rival strong")) == [names[34]]
}

test "on a small phone, the two sets of pairs don't meet" {
  tab = open_game(0)
  tab.resize(320, 640)
  expect not tab.bounding_box(css("#you .pairs")).overlaps(tab.bounding_box(css("#rival .pairs")))
}

test "on a touch screen every bar is wide enough for a finger, and a tap opens its record" {
  set_time_limit(120s)
  (width, height) = each((320, 640), (800, 380), (1180, 820))
  tab = open_on_phone(0, after_payout(0, :dawn).1, width: width, height: height)
  bars = tab.bounding_boxes(css("#standings button"))
  expect bars.size == 36 and bars.all(bar => bar.width >= 44.0 and bar.height >= 44.0)
  expect tab.texts(css("#standings button"))[10..13] == ["Gorse", "You", "Burdock"]
  tab.tap("Gorse: 17 energy")
  expect tab.is_visible(role(:dialog, "Gorse's record"))
  expect tab.texts(css("#record .row .muted")) == ["17 energy"]
  expect not tab.overflows_horizontally(css("#record .entries"))
  tab.tap("Close")
  expect tab.count(css("dialog")) == 0
}

test "a finger can open a record from anywhere in its row, and your row is in view for it too" {
  set_time_limit(120s)
  seed = each(0..5)
  tab = open_on_phone(seed, after_payout(seed, :night).1 + [:go_on])
  wait(1s)
  expect is_your_row_in_view(tab) and tab.bounding_box(css("tr:has(.your-row)")).height >= 44.0
  tab.tap(css("tr:has(.your-row)"))
  expect tab.texts(css("#record h2")) == ["Your record"]
}

// With seed 0 the player has the last nest of the back row, and Ginkgo the first in front.
test "a phone shows just your nest's name, large enough to read, and a wide screen shows them all" {
  (width, is_phone) = each((390, true), (1280, false))
  tab = open_still(0, after_payout(0, :night).1 + [:go_on], width: width)
  expect valley_shows(tab, -276.0, -37.0, ink) == not is_phone

  // These are 8 pixels above and below the middle of your name on the phone.
  expect [-235.0, -197.0].all(y => valley_shows(tab, 233.0, y, hex(0xffc95e))) == is_phone
}

test "on a phone held sideways, Tab brings the caption into view with the chart" {
  tab = open_on_phone(0, [], width: 568, height: 320)
  tab.press_in(css("#place-0"), "tab")
  expect tab.is_focused(css("#chart"))
  expect tab.bounding_boxes(css("#family p, #chart")).all(it => 0.0 <= it.y <= 320.0 - it.height)
}
