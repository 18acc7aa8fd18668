import ./habits { Habits, Style }
import ./players { play_until, step_by, true_rival, whole_game }

pub fn new_game_with_rival_card(seed: Int, card: Card) -> Game {
  Game { ..Game(seed), season: season.first_season_with_rival_card(seed, card) }
}

test "a game is twelve seasons, and the score is the player's calves" (seed: u16, habits: Habits) {
  game = whole_game(seed, habits)
  expect game.generations.size == 13 and game.your_litters.size == 12
  calves = game.generations[1..].map(herd => herd.animals.count(calf => calf.parent == you))
  expect game.your_litters == calves and game.score() == calves.sum()
}

test "a contest can't be skipped, or played again once it's over" {
  var game = Game(1)
  expect not game.step(:go_on) and not game.advance()
  expect game.step(:play(:yield))
  expect game.energy()[you] == 12 and not game.step(:play(:bellow))
  game.catch_up()
  expect game.energy()[you] == 11 and not game.step(:play(:bellow))
}

// One season's five cards may give no chance to show a habit, so this waits for two.
test "a player who keeps to a style comes to be known by it" {
  style = each(Style.bully, Style.coward, Style.proud, Style.stubborn)
  for seed in 0..100 {
    (game, _) = play_until(seed, style.founder, played => played.season.number == 4)
    expect game.generations[2..].all(herd => herd.animals[you].habits.style() == style)
  }
}

test "every style has its waves, and none is sure to" {
  games = List.filled_by(40, seed => whole_game(seed, Style.all[seed % 4].founder))
  for style in Style.all {
    waves = games.count(game => game.generations.any(herd => herd.count(style) >= 15))
    expect 10 <= waves <= 32
  }
}

test "reading the rival's style earns more calves than any one style does" {
  best_fixed = Style.all.map(style => (total_score(_ => style.founder))).max() else 0
  reader = total_score(game => match true_rival(game).habits.style() {
    :bully => Habits { bluff: 0, pride: 7, caution: 2, temper: 1 }
    :coward => Habits { bluff: 4, pride: 8, caution: 6, temper: 1 }
    :proud => Habits { bluff: 0, pride: 7, caution: 4, temper: 3 }
    :stubborn => Habits { bluff: 0, pride: 7, caution: 2, temper: 3 }
  })

  expect reader > best_fixed
}

fn total_score(habits_for: fn(Game) -> Habits) -> Int {
  var total = 0
  for seed in 0..20 {
    var game = Game(seed)
    while game.step(step_by(habits_for(game), game)) { game.catch_up() }
    total += game.score()
  }

  total
}
