import test_tabs { css, open_tab, wait }
import ./visits { open_game }

with test_tabs

test "the valley has a blue sky over green spring grass" {
  tab = open_tab("/")
  wait(100ms)
  box = tab.bounding_box(css("#arena"))
  sky = tab.color_at(css("#arena"), box.width / 2.0, 2.0)
  grass = tab.color_at(css("#arena"), box.width / 2.0, box.height * 0.6)
  expect sky.b > sky.g and grass.g > grass.b
}

test "clicking at random breaks nothing" {
  set_time_limit(120s)
  open_game(5).run_random_steps(40)
}
