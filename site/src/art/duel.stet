// The player's contest in the front of the picture, and the rest of the herd's behind it.
import browser
import ../rules/contest { Side }
import ../rules/scene { Duel, Pair }
import ./acting { act_of }
import ./coat { Coat }
import ./color { Color, hex, ink }
import ./effects
import ./motion { blend, ease, pulse, scatter }
import ./pen { Pen, at, dot }
import ./triceratops { Pose }
import ./valley

pub fn draw(pen: Pen, duel: Duel, ferns: Int, light: Color, time: F64, clock: F64) {
  for i, pair in duel.others {
    (x, y, size) = clearing(i)
    at(pen, x, y, 0.0, () => {
      pen.scale(size, size)
      draw_distant_pair(pen, duel, pair, light, time, clock + 4.0 * scatter(i, 30))
    })
  }

  yours = duel.your_side
  rival = coat_in(duel.yours, yours.other())
  draw_prize(pen, ferns, light, clock)
  at(pen, 0.0, -56.0, 0.0, () => {
    pen.scale(-1, 1)
    draw_fighter(pen, duel, yours.other(), rival, light, time, clock + 1.0)
    pen.scale(-1, 1)
    draw_fighter(pen, duel, yours, coat.yours, light, time, clock)
  })
}

// Where another pair meets, and how large it looks there. They stand in rows of six.
fn clearing(index: Int) -> (F64, F64, F64) {
  (row, column) = (F64(index / 6), F64(index % 6))
  middle = [2.6, 2.45, 2.0][index / 6]
  x = (column - middle) * (128.0 + 22.0 * row) + 20.0 * (scatter(index, 31) - 0.5)
  (x, -272.0 + 20.0 * row + 3.0 * row * row, 0.09 + 0.03 * row)
}

fn coat_in(pair: Pair, side: Side) -> Coat {
  seen = if side == :opener { pair.opener } else { pair.answerer }
  if seen is some(animal) { coat.of(animal) } else { coat.unseen }
}

// The other pairs repeat their last threat until the player's contest ends, and then end theirs.
fn draw_distant_pair(pen: Pen, duel: Duel, pair: Pair, light: Color, time: F64, clock: F64) {
  all_moves = pair.moves.size
  (moves, moment) = if duel.is_over {
    (all_moves, time)
  } else if all_moves > 1 {
    (all_moves - 1, clock % 4.0)
  } else {
    (0, 1.0)
  }

  for side in Side.all {
    pose = acting.pose(act_of(pair, side, moves), moment)
    triceratops.draw_distant(pen, pose, coat_in(pair, side), light)
    pen.scale(-1, 1)
  }
}

// There's a frond for each unit of energy that the ferns are worth.
fn draw_prize(pen: Pen, ferns: Int, light: Color, clock: F64) {
  at(pen, 0.0, -84.0, 0.0, () => valley.draw_fern(pen, ferns, hex(0x1f6b3a).under(light), clock))
}

fn draw_fighter(pen: Pen, duel: Duel, side: Side, look: Coat, light: Color, time: F64, clock: F64) {
  act = act_of(duel.yours, side, duel.yours.moves.size)
  pose = acting.pose(act, time)
  breath = 0.025 * (clock * 1.8).sin()
  triceratops.draw(pen, Pose { ..pose, head: pose.head + breath }, look, light)
  effects.draw(pen, act, time, light)
  draw_stake(
    pen,
    if side == duel.your_side { duel.your_stake } else { duel.rival_stake },
    if duel.yours.winner == side.other() { time } else { 0.0 },
  )
}

// A bead for each unit at stake. A second after a loss, they fly across to the winner.
fn draw_stake(pen: Pen, stake: Int, since_loss: F64) {
  for i in 0..stake {
    start = 1.0 + 0.04 * F64(i)
    flown = ease(since_loss, start, start + 0.6)
    x = (40.0 + 19.0 * F64(i)) * blend(-1.0, 1.0, flown)
    y = blend(24.0, 42.0, flown) - 50.0 * pulse(since_loss, start, start + 0.6)
    dot(pen, x, y, 8.5, ink, opacity: 0.6)
    dot(pen, x, y, 7.0, hex(0xffb52e))
    dot(pen, x - 2.0, y - 2.0, 2.6, hex(0xfff0b8))
  }
}
