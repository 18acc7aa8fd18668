import ./rules/game { Step }
import ./rules/herd { you }
import ./rules/players { play_until }
import ./rules/season { Hour }

fn after(seed: Int, moves: [Move]) -> Game {
  var game = Game(seed)
  for move in moves {
    expect game.step(:play(move))
    game.catch_up()
  }

  game
}

fn told(seed: Int, moves: [Move]) -> Text {
  game = after(seed, moves)
  "{verdict(game)} {payout(game)}"
}

test "each way to win is told with its cards and its gain" {
  expect told(5, [:bellow, :lock_horns])
    == "Your 9 beats Yew's 3! You gain 14 energy: 12 from your rival and 2 from the ferns."
  expect told(13, [:charge])
    == "Your 3 scared off Willow's 6! You gain 3 energy: 1 from your rival and 2 from the ferns."
  expect verdict(after(4, [:bellow])) == "Umber yields to your 8."
}

test "each way to lose or draw is told too" {
  expect told(27, [:paw]) == "Teasel's 6 beats your 5. You lose 6 energy."
  expect told(5, [:bellow, :yield]) == "You let Yew's 3 scare off your 9! You lose 3 energy."
  expect told(2, [:yield]) == "You yield to Ochre's 10. You lose 1 energy."
  expect told(1, [:charge])
    == "A dead heat, at 5 each. You keep your stake, and gain 1 from the ferns."
}

test "each move says what it costs, or why it can't be made" {
  expect Move.all.map(move => move_cost(Game(2), move))
    == ["lose 1", "no threat yet", "stake 3", "stake 6", "stake 12"]
  answered = after(2, [:bellow])
  expect commentary(answered) == "Ochre paws the ground, staking 6."
  expect Move.all.map(move => move_cost(answered, move))
    == ["lose 3", "match 6", "too late", "too late", "stake 12"]
}

test "a line says who made each move, whichever of them opened" {
  moves: List<Move> = [:bellow, :paw, :charge, :lock_horns]
  line = Line { hour: :dawn, opponent: 0, side: :answerer, moves, gain: 0, card: 4 }
  expect story(line, "Yew", "You") == "You bellowed, Yew pawed, you charged, Yew locked horns"
  expect story(line, "You", "Yew") == "Yew bellowed, you pawed, Yew charged, you locked horns"
  expect [14, 0, -12].map(outcome) == ["won 14", "no change", "lost 12"]
}

// The loss that a button gives. One that gives only a stake is taken at its word.
fn loss_given(game: Game, move: Move) -> Int? { move_cost(game, move).cut_last(' ').1?.to_int() }

// Tries every way to play the rest of the contest.
fn expect_true_losses(game: Game) {
  for move in Move.all.filter(it => game.contest().allows(it)) {
    var played = game
    expect played.step(:play(move))
    played.catch_up()

    // If the rival has made a greater threat, yielding to it loses at this move's stake.
    if played.phase == :dueling {
      expect_true_losses(played)
      expect played.step(:play(:yield))
      played.catch_up()
    }

    if played.contest().winner() == played.season.round.your_side().other() {
      expect loss_given(game, move) == game.energy()[you] - played.energy()[you]
    }
  }
}

test "the loss that a button gives is what's lost at that stake" (seed: u32, style: Style) {
  for hour in [Hour.dawn, Hour.morning, Hour.afternoon] {
    (paid, _) =
      play_until(seed, style.founder, it => it.season.hour == hour and it.phase == :settled)
    for step in paid.challengeable().map(seat => Step.challenge(seat)) + [Step.go_on] {
      var game = copy paid
      expect game.step(step)
      game.catch_up()
      if game.phase == :dueling { expect_true_losses(game) }
    }
  }
}
