// What a lost challenge costs.
import ./contest { Move }
import ./game { Game }
import ./herd { you }
import ./players { after_challenge, after_payout, play_to, seat_of }

// Your energy, and that of the animal with this name.
fn energies(game: Game, name: Str) -> (Int, Int) {
  (game.energy()[you], game.energy()[seat_of(game, name)])
}

test "losing to the rival that you'd have drawn spends the challenge, and costs the forfeit" {
  game = play_to(after_challenge(0, :dawn, "Cairn").0, :settled)
  expect not game.season.has_challenge() and game.challengeable() == []
  plain = after_payout(0, :morning).0
  expect game.contest().moves == [:paw, :yield] and plain.contest() == game.contest()
  expect energies(game, "Cairn") == (12, 28) and energies(plain, "Cairn") == (17, 23)
  ended = play_to(game, :hatching)
  expect ended.your_place() == 22 and ended.energy()[you] == 31 - 5 and ended.score() == 0
  expect play_to(ended, :dueling).season.has_challenge()
}

test "the forfeit is paid at the payout, and no sooner" {
  var game = after_challenge(0, :morning, "Gorse").0
  expect game.step(:play(:yield)) and energies(game, "Gorse") == (20, 34)
  game.catch_up()
  expect energies(game, "Gorse") == (14, 42) and game.your_place() == 28
}

test "a challenge that's lost when horns meet costs the forfeit too" {
  game = play_to(after_challenge(0, :morning, "Sedge").0, :settled)
  expect game.contest().moves == [:charge, :lock_horns]
  expect energies(game, "Sedge") == (3, 48) and game.your_place() == 34
  ended = play_to(game, :hatching)
  expect ended.your_place() == 33 and ended.energy()[you] == 11
}

test "a challenge that's drawn costs no forfeit" {
  expect energies(play_to(after_challenge(0, :morning, "Birch").0, :settled), "Birch") == (21, 23)
}

test "a challenger who can't afford the forfeit pays what's left, and the rival gains no more" {
  broke = after_payout(14, :dawn).0
  var losses = Set<Move>()
  for seat in broke.challengeable() {
    for move in [Move.yield, Move.lock_horns] {
      var game = copy broke
      expect game.step(:challenge(seat)) and game.energy()[you] == 3
      theirs = game.energy()[seat]
      game.catch_up()
      if not game.step(:play(move)) or game.contest().winner() != :opener { continue }
      game.catch_up()
      expect game.energy()[you] == 0 and game.energy()[seat] == theirs + 3 + 2
      expect game.step(:go_on) and game.energy()[you] == 3
      losses.add(move)
    }
  }

  expect losses.size == 2
}
