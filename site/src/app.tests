import test_tabs { css, open_tab, wait }
import ./rules/game { Phase }
import ./rules/habits { Style }
import ./rules/players { play_until }
import ./visits { open_game, open_on_phone }

with test_tabs

test "the valley has a blue sky over green spring grass" {
  tab = open_tab("/")
  wait(100ms)
  box = tab.bounding_box(css("#arena"))
  sky = tab.color_at(css("#arena"), box.width / 2.0, 2.0)
  grass = tab.color_at(css("#arena"), box.width / 2.0, box.height * 0.6)
  expect sky.b > sky.g and grass.g > grass.b
}

test "each screen fits a phone" {
  phase = each(Phase.dueling, Phase.finished)
  tab = open_game(5, steps: play_until(5, Style.bully.founder, it => it.phase == phase).1)
  tab.resize(360, 740)
  expect not tab.overflows_horizontally(css("html"))
}

test "clicking at random breaks nothing" {
  set_time_limit(120s)
  open_game(5).run_random_steps(40)
}

test "on a phone held sideways, both cards and all five moves are in view at once" {
  set_time_limit(120s)
  (width, height) = each((800, 380), (932, 430), (667, 375), (568, 320))
  tab = if each(true, false) { open_on_phone(2, []) } else { open_game(2) }
  tab.resize(width, height)
  boxes = tab.bounding_boxes(css(".strength, .move, #you .pairs"))
  expect boxes.size == 8 and not tab.overflows_horizontally(css("html"))
  expect boxes.all(box => box.y >= 0.0 and box.y + box.height <= F64(height))
}
