import ./rules/habits { Habits }
import ./rules/players { step_by, true_rival_energy }

test "each move has a sound of its own" {
  for move in Move.all {
    expect not move_tones(move).is_empty()
    expect Move.all.count(other => move_tones(other) == move_tones(move)) == 1
  }
}

test "a contest sounds just its moves, whatever the cards, and a chime if you win" (
  seed: u16,
  habits: Habits,
) {
  var game = Game(seed)
  while not game.is_season_over() {
    if game.phase == :settled {
      brought = true_rival_energy(game)
      has_rival_lost = (game.rival_energy() else panic("it's paid out")) < brought
      expect tones(game).is_empty() != has_rival_lost
    } else {
      expect tones(game) == (game.contest().moves.last().map(move_tones) else [])
    }

    if not game.advance() { expect game.step(step_by(habits, game)) }
  }
}
