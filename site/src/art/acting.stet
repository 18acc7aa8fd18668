// How the animals act out a contest. Times are in seconds since the act began. Every pose is for an
// animal that comes from the left, so the other one is drawn in a mirror.
import ../rules/contest { Move, Side }
import ../rules/scene { Pair }
import ./motion { blend, ease, progress, pulse }
import ./triceratops { Pose }

// The moment in a clash at which the horns meet.
pub const impact = 0.36

pub const home = -270.0
const locked = -168.0

// One animal's part. `wins` is none after a draw.
pub type Act = enter | make(Move) | face(Move) | clash(wins: Bool?)

// A side's part in the last of the pair's first `move_count` moves.
pub fn act_of(pair: Pair, side: Side, move_count: Int) -> Act {
  move = pair.moves[..move_count].last() else return :enter
  if move == :lock_horns { return :clash(pair.winner.map(winner => winner == side)) }

  mover: Side = if move_count % 2 == 1 { :opener } else { :answerer }
  if mover == side { :make(move) } else { :face(move) }
}

pub fn pose(act: Act, time: F64) -> Pose {
  match act {
    :enter => Pose {
      x: blend(-640.0, home, ease(time, -1.0, 1.0)),
      stride: 0.5 * (1.0 - ease(time, 0.7, 1.0)),
    }
    :make(:bellow) => roaring(home, time)
    :make(:paw) => pawing(time)
    :make(:charge) => charging(time)
    :make(_) => slinking(home, time)
    :face(:yield) => roaring(home, time - 0.8)
    :face(threat) => flinching(threat, time)
    :clash(wins) => clashing(wins, time)
  }
}

fn roaring(x: F64, time: F64) -> Pose {
  effort = ease(time, 0.0, 0.25) - ease(time, 0.7, 1.0)
  tremble = 0.02 * (time * 60.0).sin()
  Pose { x, lean: -0.13 * effort, head: (tremble - 0.3) * effort, jaw: 0.6 * effort }
}

fn pawing(time: F64) -> Pose {
  effort = ease(time, 0.0, 0.15) - ease(time, 0.85, 1.0)
  Pose {
    x: home,
    lean: -0.03 * effort,
    head: 0.32 * effort,
    forefoot: -0.85 * effort * (time * 19.0).sin(),
  }
}

// It backs up, rushes in, pulls up just short, and returns.
fn charging(time: F64) -> Pose {
  x = home
    - 30.0 * ease(time, 0.0, 0.18)
    + 190.0 * ease(time, 0.18, 0.5)
    - 160.0 * ease(time, 0.62, 1.0)
  effort = ease(time, 0.0, 0.2) - ease(time, 0.8, 1.0)
  Pose { x, stride: 0.6 * effort, head: 0.45 * effort }
}

fn flinching(threat: Move, time: F64) -> Pose {
  fright = pulse(time, 0.2, 1.0) * (if threat == :charge { 1.0 } else { 0.3 })
  Pose { x: home - 34.0 * fright, lean: -0.08 * fright, head: -0.15 * fright }
}

fn slinking(from: F64, time: F64) -> Pose {
  Pose {
    x: blend(from, home - 30.0, ease(time, 0.2, 1.0)),
    facing: 1.0 - 2.0 * ease(time, 0.0, 0.3),
    stride: 0.4 * pulse(time, 0.1, 1.0),
    head: 0.4 * ease(time, 0.1, 0.8),
  }
}

fn clashing(wins: Bool?, time: F64) -> Pose {
  push = match wins {
    some(true) => 50.0
    some(false) => -110.0
    none => home - locked
  }

  if time > 1.3 and wins is some(has_won) {
    return if has_won {
      roaring(locked + push, time - 1.3)
    } else {
      slinking(locked + push, time - 1.3)
    }
  }

  rush = progress(time, 0.0, impact)
  effort = ease(time, 0.0, 0.2) - ease(time, 1.0, 1.3)
  strain = pulse(time, impact, 1.0) * (time * 30.0).sin()
  Pose {
    x: blend(home, locked, rush * rush) + 5.0 * strain + push * ease(time, 0.9, 1.3),
    stride: 0.55 * effort,
    head: 0.4 * effort + 0.06 * strain,
  }
}
