// The page has to look the same whatever the secrets are.
import test_tabs { BrowserTab, css, wait }
import ./art/color { Color }
import ./rules/players { twin_seeds }
import ./visits { open_game, pixel }

with test_tabs

// The colors at a grid of points over the rival's half of the ring.
fn rival_pixels(tab: BrowserTab) -> List<Color> {
  box = tab.bounding_box(css("#arena"))
  zoom = box.width / 920.0
  var colors = List<Color>()
  for x in 0..460 by 20 {
    for y in -210..-20 by 20 {
      colors.push(pixel(tab, "#arena", box.width / 2.0 + F64(x) * zoom, box.height + F64(y) * zoom))
    }
  }

  colors
}

fn expect_alike(one: BrowserTab, other: BrowserTab) {
  expect one.screen() == other.screen()
  expect rival_pixels(one) == rival_pixels(other)
}

// A bully raises with either card, so its moves tell nothing. The picture is left moving, since a
// tell could be in how the rival breathes or walks.
test "a rival looks the same whether it holds a 1 or a 10, until horns meet" {
  set_time_limit(120s)
  (weak_seed, strong_seed) = twin_seeds(1, 10)
  (weak, strong) = (open_game(weak_seed), open_game(strong_seed, browser: "other"))
  for tab in [weak, strong] { tab.resize(1280, 1000) }
  wait(500ms)
  expect_alike(weak, strong)

  // The rival flinches at the bellow, charges, and then waits for an answer.
  for tab in [weak, strong] { tab.click("Bellow") }
  for pause in [750ms, 1s, 1s] {
    wait(pause)
    expect_alike(weak, strong)
  }

  for tab in [weak, strong] { tab.click("Lock horns") }
  wait(3s)
  expect weak.screen() != strong.screen() and rival_pixels(weak) != rival_pixels(strong)
}
