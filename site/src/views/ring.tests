import test_tabs
import ../art/coat
import ../art/color { hex }
import ../art/valley { light_at }
import ../pixels { open_still, valley_shows }
import ../rules/game { Game, Step }
import ../rules/habits { Style }
import ../rules/players { play_until, true_rival }

with test_tabs

fn bully_until(is_ready: fn(Game) -> Bool) -> (Game, List<Step>) {
  play_until(5, Style.bully.founder, is_ready)
}

test "there's a bead on each side for each unit that it has staked" {
  tab = open_still(5, bully_until(game => game.contest().moves == [:paw, :charge]).1)
  beads = List.filled_by(13, i => 40.0 + 19.0 * F64(i))
  expect beads.count(x => valley_shows(tab, 2.0 - x, -30.0, hex(0xffb52e))) == 6
  expect beads.count(x => valley_shows(tab, x + 2.0, -29.0, hex(0xffb52e))) == 12
}

test "a rival has its style's hide by day, and can't be made out at night" {
  (game, steps) = bully_until(it => it.season.hour == :morning)
  tab = open_still(5, steps)
  expect valley_shows(tab, 280.0, -130.0, coat.of(true_rival(game)).hide)
  expect valley_shows(tab, -280.0, -130.0, coat.yours.hide)
  dark = open_still(5, bully_until(it => it.is_dark()).1)
  expect valley_shows(dark, 280.0, -130.0, coat.unseen.hide.under(light_at(:night).tint))
}

test "the nests in front hold the calves of the first three places" {
  (game, steps) = bully_until(it => it.phase == :hatching)
  tab = open_still(5, steps)
  for i, calf in game.youngest().rivals()[..13] {
    nest = if i < 5 { 0.0 } else if i < 9 { 1.0 } else { 2.0 }
    egg = -392.0 + 58.0 * F64(i) + 44.0 * nest
    expect valley_shows(tab, egg - 5.0, -83.0, coat.of(calf).hide)
  }
}
