import ./habits { Habits, Style }
import ./players { after_payout, play_on, play_until, seat_of, step_by, true_rival, whole_game }

pub fn new_game_with_rival_card(seed: Int, card: Card) -> Game {
  Game { ..Game(seed), season: season.first_season_with_rival_card(seed, card) }
}

test "a game is twelve seasons, and the score is the player's calves" (seed: u16, habits: Habits) {
  game = whole_game(seed, habits)
  expect game.generations.size == 13 and game.your_litters.size == 12
  calves = game.generations[1..].map(herd => herd.animals.count(calf => calf.parent == you))
  expect game.your_litters == calves and game.score() == calves.sum()
}

test "a contest can't be skipped, or played again once it's over" {
  var game = Game(1)
  expect not game.step(:go_on) and not game.advance()
  expect game.step(:play(:yield))
  expect game.energy()[you] == 12 and not game.step(:play(:bellow))
  game.catch_up()
  expect game.energy()[you] == 11 and not game.step(:play(:bellow))
}

// One season's five cards may give no chance to show a habit, so this waits for two.
test "a player who keeps to a style comes to be known by it" {
  style = each(Style.bully, Style.coward, Style.proud, Style.stubborn)
  for seed in 0..100 {
    (game, _) = play_until(seed, style.founder, played => played.season.number == 4)
    expect game.generations[2..].all(herd => herd.animals[you].habits.style() == style)
  }
}

test "every style has its waves, and none is sure to" {
  games = List.filled_by(40, seed => whole_game(seed, Style.all[seed % 4].founder))
  for style in Style.all {
    waves = games.count(game => game.generations.any(herd => herd.count(style) >= 15))
    expect 10 <= waves <= 32
  }
}

test "reading the rival's style earns more calves than any one style does" {
  best_fixed = Style.all.map(style => (total_score(_ => style.founder))).max() else 0
  reader = total_score(game => match true_rival(game).habits.style() {
    :bully => Habits { bluff: 0, pride: 7, caution: 2, temper: 1 }
    :coward => Habits { bluff: 4, pride: 8, caution: 6, temper: 1 }
    :proud => Habits { bluff: 0, pride: 7, caution: 4, temper: 3 }
    :stubborn => Habits { bluff: 0, pride: 7, caution: 2, temper: 3 }
  })

  expect reader > best_fixed
}

fn total_score(habits_for: fn(Game) -> Habits) -> Int {
  var total = 0
  for seed in 0..20 {
    var game = Game(seed)
    while game.step(step_by(habits_for(game), game)) { game.catch_up() }
    total += game.score()
  }

  total
}

fn after_challenge(hour: Hour, name: Str) -> Game {
  var game = after_payout(0, hour).0
  expect game.step(:challenge(seat_of(game, name)))
  game.catch_up()
  game
}

fn play_to(game: Game, phase: Phase) -> Game {
  play_on(game, Style.proud.founder, it => it.phase == phase).0
}

// Who opens against whom in this animal's contest.
fn meeting(game: Game, name: Str) -> List<Text> {
  bout = game.season.round.place_of(seat_of(game, name)).0
  [bout.opener, bout.answerer].map(seat => game.season.herd.animals[seat].name)
}

test "the challenged animal changes places with the rival that you drew" {
  plain = after_payout(0, :afternoon).0
  expect meeting(plain, "You") == ["You", "Mica"] and meeting(plain, "Sedge") == ["Sedge", "Gorse"]
  game = play_to(after_challenge(:morning, "Gorse"), :settled)
  expect meeting(game, "You") == ["You", "Gorse"] and meeting(game, "Sedge") == ["Sedge", "Mica"]
  expect ["You", "Gorse", "Sedge", "Mica"].map(name => game.energy()[seat_of(game, name)])
    == [34, 22, 32, 19]
  ended = play_to(game, :hatching)
  expect ended.your_place() == 3 and ended.energy()[you] == 42 and ended.score() == 3
}

test "challenging the rival that you'd have drawn spends the challenge, and changes nothing else" {
  game = play_to(after_challenge(:dawn, "Cairn"), :settled)
  expect not game.season.has_challenge() and game.challengeable() == []
  ended = play_to(game, :hatching)
  expect ended.your_place() == 14 and ended.energy()[you] == 31 and ended.score() == 1
  expect play_to(ended, :dueling).season.has_challenge()
  expect play_to(ended, :finished).generations == whole_game(0, Style.proud.founder).generations
}
