import test_tabs
import ../art/coat
import ../art/color { Color, hex, ink }
import ../art/valley { light_at }
import ../pixels { open_still, valley_shows }
import ../rules/game { Game, Step }
import ../rules/habits { Style }
import ../rules/players { after_payout, play_until, true_rival }

with test_tabs

fn bully_until(is_ready: fn(Game) -> Bool) -> (Game, List<Step>) {
  play_until(5, Style.bully.founder, is_ready)
}

test "there's a bead on each side for each unit that it has staked" {
  tab = open_still(5, bully_until(game => game.contest().moves == [:paw, :charge]).1)
  beads = List.filled_by(13, i => 40.0 + 19.0 * F64(i))
  expect beads.count(x => valley_shows(tab, 2.0 - x, -30.0, hex(0xffb52e))) == 6
  expect beads.count(x => valley_shows(tab, x + 2.0, -29.0, hex(0xffb52e))) == 12
}

test "a rival has its style's hide by day, and can't be made out at night" {
  (game, steps) = bully_until(it => it.season.hour == :morning)
  tab = open_still(5, steps)
  expect valley_shows(tab, 280.0, -130.0, coat.of(true_rival(game)).hide)
  expect valley_shows(tab, -280.0, -130.0, coat.yours.hide)
  dark = open_still(5, bully_until(it => it.is_dark()).1)
  expect valley_shows(dark, 280.0, -130.0, coat.unseen.hide.under(light_at(:night).tint))
}

test "the nests in front hold the calves of the first three places" {
  (game, steps) = bully_until(it => it.phase == :hatching)
  tab = open_still(5, steps)
  for i, calf in game.youngest().rivals()[..13] {
    nest = if i < 5 { 0.0 } else if i < 9 { 1.0 } else { 2.0 }
    egg = -392.0 + 58.0 * F64(i) + 44.0 * nest
    expect valley_shows(tab, egg - 5.0, -83.0, coat.of(calf).hide)
  }
}

// With seed 0 the player has the last nest of the back row, and Ginkgo the first in front.
test "a phone shows just your nest's name, large enough to read, and a wide screen shows them all" {
  (width, is_phone) = each((390, true), (1280, false))
  tab = open_still(0, after_payout(0, :night).1 + [:go_on], width: width)
  expect valley_shows(tab, -276.0, -37.0, ink) == not is_phone

  // These are 8 pixels above and below the middle of your name on the phone.
  expect [-235.0, -197.0].all(y => valley_shows(tab, 233.0, y, hex(0xffc95e))) == is_phone
}
