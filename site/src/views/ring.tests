import test_tabs { BrowserTab, css, wait }
import ../art/coat
import ../art/color { Color, hex, ink }
import ../art/valley { light_at }
import ../rules/game { Game }
import ../rules/habits { Style }
import ../rules/players { after_payout, play_until, true_rival }
import ../visits { looks_like, open_game, pixel }

with test_tabs

// With reduced motion, the picture holds still.
fn open_still(is_ready: fn(Game) -> Bool) -> (Game, BrowserTab) {
  (game, steps) = play_until(5, Style.bully.founder, is_ready)
  tab = open_game(5, steps: steps)
  tab.resize(1280, 1000)
  tab.set_reduced_motion(true)
  wait(500ms)
  (game, tab)
}

// Whether the picture has this color at (x, y), in the valley's own units.
fn shows(tab: BrowserTab, x: F64, y: F64, wanted: Color) -> Bool {
  box = tab.bounding_box(css("#arena"))
  zoom = box.width / 920.0
  looks_like(pixel(tab, "#arena", box.width / 2.0 + x * zoom, box.height + y * zoom), wanted)
}

test "there's a bead on each side for each unit that it has staked" {
  (_, tab) = open_still(game => game.contest().moves == [:paw, :charge])
  beads = List.filled_by(13, i => 40.0 + 19.0 * F64(i))
  expect beads.count(x => shows(tab, 2.0 - x, -30.0, hex(0xffb52e))) == 6
  expect beads.count(x => shows(tab, x + 2.0, -29.0, hex(0xffb52e))) == 12
}

test "a rival has its style's hide by day, and can't be made out at night" {
  (game, tab) = open_still(it => it.season.hour == :morning)
  expect shows(tab, 280.0, -130.0, coat.of(true_rival(game)).hide)
  expect shows(tab, -280.0, -130.0, coat.yours.hide)
  (_, dark) = open_still(it => it.is_dark())
  expect shows(dark, 280.0, -130.0, coat.unseen.hide.under(light_at(:night).tint))
}

test "the nests in front hold the calves of the first three places" {
  (game, tab) = open_still(it => it.phase == :hatching)
  for i, calf in game.youngest().rivals()[..13] {
    nest = if i < 5 { 0.0 } else if i < 9 { 1.0 } else { 2.0 }
    egg = -392.0 + 58.0 * F64(i) + 44.0 * nest
    expect shows(tab, egg - 5.0, -83.0, coat.of(calf).hide)
  }
}

// With seed 0 the player has the last nest of the back row, and Ginkgo the first in front.
test "a phone shows just your nest's name, large enough to read, and a wide screen shows them all" {
  (width, is_phone) = each((390, true), (1280, false))
  tab = open_game(0, steps: after_payout(0, :night).1 + [:go_on])
  tab.resize(width, 1000)
  tab.set_reduced_motion(true)
  wait(500ms)
  expect shows(tab, -276.0, -37.0, ink) == not is_phone

  // These are 8 pixels above and below the middle of your name on the phone.
  expect [-235.0, -197.0].all(y => shows(tab, 233.0, y, hex(0xffc95e))) == is_phone
}
