// Stand-ins for the player, which other tests share.
import ./contest { Card }
import ./game { Game, Phase, Step }
import ./habits { Habits, Style }
import ./herd { Animal, Seat }
import ./journal { Journal }
import ./season { Hour }

// Who the rival is, even in the dark.
pub fn true_rival(game: Game) -> Animal { game.season.herd.animals[game.season.round.rival_seat()] }

// The energy that the rival brought to the contest, even if it's hidden.
pub fn true_rival_energy(game: Game) -> Int { game.season.round.rival_fighter().energy }

pub fn seat_of(game: Game, name: Str) -> Seat {
  Seat(game.season.herd.animals.find_where(animal => animal.name == name) else panic("no {name}"))
}

// The step that a player with these habits would take now.
pub fn step_by(habits: Habits, game: Game) -> Step {
  if game.phase == :dueling { :play(habits.next_move(game.contest())) } else { :go_on }
}

// Plays by these habits until `is_done`, and returns the game and the steps that were taken.
pub fn play_until(seed: Int, habits: Habits, is_done: fn(Game) -> Bool) -> (Game, List<Step>) {
  play_on(Game(seed), habits, is_done)
}

pub fn play_on(game: Game, habits: Habits, is_done: fn(Game) -> Bool) -> (Game, List<Step>) {
  var played = game, steps = List<Step>()
  while not is_done(played) {
    step = step_by(habits, played)
    expect played.step(step)
    steps.push(step)
    played.catch_up()
  }

  (played, steps)
}

// The first season, as the proud founder plays it, once the contest at this hour is paid out.
pub fn after_payout(seed: Int, hour: Hour) -> (Game, List<Step>) {
  play_until(seed, Style.proud.founder, it => it.season.hour == hour and it.phase == :settled)
}

// The same, once the animal with this name has then been challenged, and has made any first move.
pub fn after_challenge(seed: Int, hour: Hour, name: Str) -> (Game, List<Step>) {
  (paid, steps) = after_payout(seed, hour)
  step = Step.challenge(seat_of(paid, name))
  var game = paid
  expect game.step(step)
  game.catch_up()
  (game, steps + [step])
}

// Plays on as the proud founder.
pub fn play_to(game: Game, phase: Phase) -> Game {
  play_on(game, Style.proud.founder, it => it.phase == phase).0
}

pub fn whole_game(seed: Int, habits: Habits) -> Game {
  play_until(seed, habits, played => played.phase == :finished).0
}

// The first game to reach such a point, so that a test needn't rely on what one seed deals.
pub fn find_game(is_wanted: fn(Game) -> Bool) -> Journal {
  for seed in 0..1000 {
    (game, steps) =
      play_until(seed, Style.proud.founder, it => is_wanted(it) or it.phase == :finished)
    if is_wanted(game) { return Journal(seed, steps: steps) }
  }

  panic("no game gets there")
}

// Two seeds whose first contests differ only in the rival's card, which is `weak` in the first and
// `strong` in the second. The rival is a bully.
pub fn twin_seeds(weak: Card, strong: Card) -> (Int, Int) {
  var weak_seeds = Map<(Text, Card), Int>()
  for seed in 0..10_000 {
    game = Game(seed)
    if true_rival(game).habits.style() != :bully { continue }
    looks = (true_rival(game).name, game.your_card())
    card = game.season.round.rival_fighter().card
    if card == weak { weak_seeds[looks] = seed }
    if card == strong and weak_seeds.get(looks) is some(twin) { return (twin, seed) }
  }

  panic("no two seeds are alike")
}
