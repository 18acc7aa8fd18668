// All that the main picture is painted from. The art is given this and never the Game, so it can't
// show a secret that isn't here.
import ./contest { Move, Side }
import ./game { Game }
import ./herd { Animal, Herd, Seat, standings }
import ./round { Bout }
import ./season { Hour, Weather }

pub type Scene {
  pub readonly weather: Weather,
  pub readonly hour: Hour,
  pub readonly subject: Subject,
}

pub type Subject = duel(Duel) | hatching(Hatching)

pub data Duel {
  yours: Pair,
  your_side: Side,
  your_stake: Int,
  rival_stake: Int,
  is_over: Bool,
  is_paid_out: Bool,
  others: List<Pair>,
}

// A contest as an onlooker sees it. An animal is none if it's too dark to tell.
pub data Pair {
  opener: Animal? = none,
  answerer: Animal? = none,
  moves: List<Move> = [],
  winner: Side? = none,
}

// `order` has the parents' seats, from the first place to the last.
pub data Hatching { parents: Herd, order: List<Seat>, calves: Herd }

pub fn Scene.of(game: Game) -> Scene {
  subject: Subject = if game.is_season_over() {
    order = standings(game.energy())
    :hatching(Hatching { parents: game.season.herd, order, calves: game.youngest() })
  } else {
    :duel(duel_in(game))
  }

  Scene { weather: game.season.weather(), hour: game.season.hour, subject }
}

fn duel_in(game: Game) -> Duel {
  round = game.season.round

  // In the dark, the other pairs' moves would hint at which of the herd isn't among them.
  are_others_waiting = game.is_dark() and not game.contest().is_over()
  Duel {
    yours: pair_in(game, round.yours),
    your_side: round.your_side(),
    your_stake: round.your_fighter().stake,
    rival_stake: round.rival_fighter().stake,
    is_over: game.contest().is_over(),
    is_paid_out: game.phase == :settled,
    others: round.others.map(bout => if are_others_waiting {
      Pair {}
    } else {
      pair_in(game, bout)
    }),
  }
}

fn pair_in(game: Game, bout: Bout) -> Pair {
  Pair {
    opener: game.animal_in(bout, :opener),
    answerer: game.animal_in(bout, :answerer),
    moves: bout.contest.moves,
    winner: bout.contest.winner(),
  }
}

// Two contests that have gone alike make the same scene, whatever the cards and the energies are.
// At night that goes for who the rival is too. So anything that's added to a Scene has to be
// public.
pub proof fn keeps_secrets(one: Game, other: Game) {
  spec (here, there) = (one.season.round, other.season.round)

  require one.phase == :dueling and other.phase == :dueling
  require one.season.number == other.season.number and one.season.hour == other.season.hour
  require one.contest().moves == other.contest().moves
  require one.contest().ending == other.contest().ending
  require here.your_fighter().stake == there.your_fighter().stake
  require here.rival_fighter().stake == there.rival_fighter().stake
  require here.others.size == there.others.size
  require if one.season.hour != :night or one.contest().is_over() { here.others == there.others }
  require if one.season.hour != :night {
    one.season.herd == other.season.herd and here.rival_seat() == there.rival_seat()
  }

  claim Scene.of(one) == Scene.of(other)
}
