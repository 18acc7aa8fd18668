import test_tabs { css, role }
import ../rules/players { after_payout }
import ../visits { open_game, open_on_phone }

with test_tabs

test "winning the largest stake leads the standings" {
  tab = open_game(5, steps: [:play(:bellow), :play(:lock_horns)])
  expect tab.is_visible("You're 1st of 36")
    and tab.is_visible("Ending the season there earns 5 calves.")
  expect tab.attribute(css("#standings li:first-child"), "data-tip") == "You: 26 energy"
  expect tab.texts(css("#standings small")).join("") == "544333222211111"
  expect tab.texts(css("header dd")) == ["Spring", "Dawn", "2 energy", "0"]
}

test "losing everything earns nothing" {
  tab = open_game(2, steps: [:play(:charge)])
  expect tab.is_visible("Ending the season there earns no calves.")
  expect tab.attribute(css("#standings li:has(.yours)"), "data-tip") == "You: 0 energy"
  expect tab.attribute(css("#standings .yours"), "style") == "height: 0%;"
}

test "on a touch screen every bar is wide enough for a finger, and a tap opens its record" {
  set_time_limit(120s)
  (width, height) = each((320, 640), (800, 380), (1180, 820))
  tab = open_on_phone(0, after_payout(0, :dawn).1, width: width, height: height)
  bars = tab.bounding_boxes(css("#standings button"))
  expect bars.size == 36 and bars.all(bar => bar.width >= 44.0 and bar.height >= 44.0)
  expect tab.texts(css("#standings button"))[10..13] == ["Gorse", "You", "Burdock"]
  tab.tap("Gorse: 17 energy")
  expect tab.is_visible(role(:dialog, "Gorse's record"))
  expect tab.texts(css("#record .row .muted")) == ["17 energy"]
  expect not tab.overflows_horizontally(css("#record .entries"))
  tab.tap("Close")
  expect tab.count(css("dialog")) == 0
}

test "before the first payout, all are level" {
  expect open_game(0).texts(css("#standings h2")) == ["All 36 start level"]
}
