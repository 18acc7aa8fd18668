import ./habits { Habits, Style }
import ./players {
  after_challenge, after_payout, play_on, play_until, seat_of, step_by, true_rival, whole_game,
}

pub fn new_game_with_rival_card(seed: Int, card: Card) -> Game {
  Game { ..Game(seed), season: season.first_season_with_rival_card(seed, card) }
}

test "a game is twelve seasons, and the score is the player's calves" (seed: u16, habits: Habits) {
  game = whole_game(seed, habits)
  expect game.generations.size == 13 and game.your_litters.size == 12
  calves = game.generations[1..].map(herd => herd.animals.count(calf => calf.parent == you))
  expect game.your_litters == calves and game.score() == calves.sum()
}

test "a contest can't be skipped, or played again once it's over" {
  var game = Game(1)
  expect not game.step(:go_on) and not game.advance()
  expect game.step(:play(:yield))
  expect game.energy()[you] == 12 and not game.step(:play(:bellow))
  game.catch_up()
  expect game.energy()[you] == 11 and not game.step(:play(:bellow))
}

// One season's five cards may give no chance to show a habit, so this waits for two.
test "a player who keeps to a style comes to be known by it" {
  style = each(Style.bully, Style.coward, Style.proud, Style.stubborn)
  for seed in 0..100 {
    (game, _) = play_until(seed, style.founder, played => played.season.number == 4)
    expect game.generations[2..].all(herd => herd.animals[you].habits.style() == style)
  }
}

test "every style has its waves, and none is sure to" {
  games = List.filled_by(40, seed => whole_game(seed, Style.all[seed % 4].founder))
  for style in Style.all {
    waves = games.count(game => game.generations.any(herd => herd.count(style) >= 15))
    expect 10 <= waves <= 32
  }
}

test "reading the rival's style earns more calves than any one style does" {
  best_fixed = Style.all.map(style => (total_score(_ => style.founder))).max() else 0
  reader = total_score(game => match true_rival(game).habits.style() {
    :bully => Habits { bluff: 0, pride: 7, caution: 2, temper: 1 }
    :coward => Habits { bluff: 4, pride: 8, caution: 6, temper: 1 }
    :proud => Habits { bluff: 0, pride: 7, caution: 4, temper: 3 }
    :stubborn => Habits { bluff: 0, pride: 7, caution: 2, temper: 3 }
  })

  expect reader > best_fixed
}

fn total_score(habits_for: fn(Game) -> Habits) -> Int {
  var total = 0
  for seed in 0..20 {
    var game = Game(seed)
    while game.step(step_by(habits_for(game), game)) { game.catch_up() }
    total += game.score()
  }

  total
}

fn play_to(game: Game, phase: Phase) -> Game {
  play_on(game, Style.proud.founder, it => it.phase == phase).0
}

// Who opens against whom in this animal's contest.
fn meeting(game: Game, name: Str) -> List<Text> {
  bout = game.season.round.place_of(seat_of(game, name)).0
  [bout.opener, bout.answerer].map(seat => game.season.herd.animals[seat].name)
}

test "the challenged animal changes places with the rival that you drew" {
  plain = after_payout(0, :afternoon).0
  expect meeting(plain, "You") == ["You", "Mica"] and meeting(plain, "Sedge") == ["Sedge", "Gorse"]
  game = play_to(after_challenge(0, :morning, "Gorse").0, :settled)
  expect meeting(game, "You") == ["You", "Gorse"] and meeting(game, "Sedge") == ["Sedge", "Mica"]
  expect ["You", "Gorse", "Sedge", "Mica"].map(name => game.energy()[seat_of(game, name)])
    == [34, 22, 32, 19]
  ended = play_to(game, :hatching)
  expect ended.your_place() == 3 and ended.energy()[you] == 42 and ended.score() == 3
}

test "beating the rival that you'd have drawn spends the challenge, and changes nothing else" {
  expect meeting(after_payout(3, :morning).0, "You") == ["Flint", "You"]
  game = play_to(after_challenge(3, :dawn, "Flint").0, :settled)
  expect not game.season.has_challenge() and game.challengeable() == []
  expect play_to(game, :finished).generations == whole_game(3, Style.proud.founder).generations
}

// Your energy, and that of the animal with this name.
fn energies(game: Game, name: Str) -> (Int, Int) {
  (game.energy()[you], game.energy()[seat_of(game, name)])
}

test "losing to the rival that you'd have drawn spends the challenge, and costs the forfeit" {
  game = play_to(after_challenge(0, :dawn, "Cairn").0, :settled)
  expect not game.season.has_challenge() and game.challengeable() == []
  plain = after_payout(0, :morning).0
  expect game.contest().moves == [:paw, :yield] and plain.contest() == game.contest()
  expect energies(game, "Cairn") == (12, 28) and energies(plain, "Cairn") == (17, 23)
  ended = play_to(game, :hatching)
  expect ended.your_place() == 22 and ended.energy()[you] == 31 - 5 and ended.score() == 0
  expect play_to(ended, :dueling).season.has_challenge()
}

test "the forfeit is paid at the payout, and no sooner" {
  var game = after_challenge(0, :morning, "Gorse").0
  expect game.step(:play(:yield)) and energies(game, "Gorse") == (20, 34)
  game.catch_up()
  expect energies(game, "Gorse") == (14, 42) and game.your_place() == 28
}

test "a challenge that's lost when horns meet costs the forfeit too" {
  game = play_to(after_challenge(0, :morning, "Sedge").0, :settled)
  expect game.contest().moves == [:charge, :lock_horns]
  expect energies(game, "Sedge") == (3, 48) and game.your_place() == 34
  ended = play_to(game, :hatching)
  expect ended.your_place() == 33 and ended.energy()[you] == 11
}

test "a challenge that's drawn costs no forfeit" {
  expect energies(play_to(after_challenge(0, :morning, "Birch").0, :settled), "Birch") == (21, 23)
}

test "a challenger who can't afford the forfeit pays what's left, and the rival gains no more" {
  broke = after_payout(14, :dawn).0
  var losses = Set<Move>()
  for seat in broke.challengeable() {
    for move in [Move.yield, Move.lock_horns] {
      var game = copy broke
      expect game.step(:challenge(seat)) and game.energy()[you] == 3
      theirs = game.energy()[seat]
      game.catch_up()
      if not game.step(:play(move)) or game.contest().winner() != :opener { continue }
      game.catch_up()
      expect game.energy()[you] == 0 and game.energy()[seat] == theirs + 3 + 2
      expect game.step(:go_on) and game.energy()[you] == 3
      losses.add(move)
    }
  }

  expect losses.size == 2
}
