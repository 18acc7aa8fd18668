import test_tabs { css, open_tab, wait }
import ./visits { byline, choose, headline, open_game, save_unheard }

with test_tabs

test "the valley has a blue sky over green spring grass" {
  tab = open_tab("/")
  wait(100ms)
  box = tab.bounding_box(css("#arena"))
  sky = tab.color_at(css("#arena"), box.width / 2.0, 2.0)
  grass = tab.color_at(css("#arena"), box.width / 2.0, box.height * 0.6)
  expect sky.b > sky.g and grass.g > grass.b
}

test "clicking at random breaks nothing" {
  set_time_limit(120s)
  open_game(5).run_random_steps(40)
}

test "README.md's example goes as it says" {
  tab = open_game(0)
  save_unheard(tab, `{"edition":4,"seed":5,"steps":[]}`)
  tab.reload()
  expect tab.texts(css("#you .strength, #notes h2")) == ["Strength 9", "Yew Bully"]
  expect headline(tab) == "You go first."
  choose(tab, "Bellow")
  expect headline(tab) == "Yew charges, staking 12!"
  choose(tab, "Lock horns")
  expect headline(tab) == "Your 9 beats Yew's 3!"
  expect byline(tab) == "You gain 14 energy: 12 from your rival and 2 from the ferns."
  expect tab.texts(css("#you .energy, #standings h2")) == ["26 energy", "You're 1st of 36"]
}
