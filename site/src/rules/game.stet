// A whole game of twelve seasons. Its seed and the player's steps decide everything in it.
import json { Json }
import random { Rng }
import ./contest { Card, Contest, Move, Side, Stage }
import ./herd { Animal, Herd, Seat, litter_at, standings, you }
import ./round { Bout }
import ./season { Hour, Season }

pub const season_count = 12

// A contest is `settled` once it has been paid out. The calves hatch after a season's last one.
pub type Phase = dueling | settled | hatching | finished

// What the player can do. A challenge goes on to the next round, against the animal in that seat.
pub type Step = play(Move) | go_on | challenge(Seat)
pub Step is Json

pub type Game {
  rng: Rng,
  pub readonly season: Season,
  pub readonly phase: Phase = :dueling,
  // Every generation that has hatched, starting with the founders.
  pub readonly generations: List<Herd>,
  // The calves that the player earned in each season that has ended.
  pub readonly your_litters: List<Int> = [],
}
  claim 1 <= @season.number <= season_count
  claim if @phase != :dueling { @season.round.yours.contest.is_over() }
  claim if @phase == :finished { @season.number == season_count }
  // The family chart has the herd that's playing, and once the season is over, its calves.
  claim @generations.get(@season.number - 1) == @season.herd
  claim if @phase is :hatching | :finished {
    @generations.size == @season.number + 1 and @season.begets(@generations[@season.number])
  } else {
    @generations.size == @season.number
  }
  // The score counts the calves that the player really had.
  claim @your_litters.size == @generations.size - 1
  claim every i, litter in @your_litters { litter == @generations[i + 1].litter_of(you) }
  // A herd only ever gives way to the calves of the season that it has played out.
  claim every method {
    if @season.number == old @season.number {
      @season.herd == old @season.herd
    } else {
      @season.number == old @season.number + 1
        and (old @season).begets(@season.herd)
        and @season.is_fresh()
    }
  }
  claim every method { (old @generations).is_prefix_of(@generations) }

pub fn Game.new(seed: Int) -> Game {
  var rng = random.new(seed)
  founders = Herd.founders(edit rng)
  first = Season(1, founders, edit rng)
  Game { rng, season: first, generations: [founders] }
}

pub fn Game.contest(self) -> Contest { @season.round.yours.contest }
pub fn Game.youngest(self) -> Herd { @generations[@generations.size - 1] }
pub fn Game.score(self) -> Int { @your_litters.sum() }
pub fn Game.is_season_over(self) -> Bool { @phase is :hatching | :finished }

// This is none until the last season's eggs have hatched.
pub fn Game.final_score(self) -> Int? {
  claim (result is not none) == (@season.number == season_count and @is_season_over())

  if @your_litters.size == season_count { @score() } else { none }
}

pub fn Game.your_card(self) -> Card {
  claim any side: Side {
    @season.round.yours.seat(side) == you and result == @contest().fighter(side).card
  }

  @season.round.your_fighter().card
}

// This is none while the card is face down.
pub fn Game.rival_card(self) -> Card? {
  claim if not @contest().is_over() { result is none }
  claim if @phase == :settled { result == @season.round.rival_fighter().card }

  if @phase == :dueling { none } else { @season.round.rival_fighter().card }
}

// At night, the player can't tell who the rival is until the contest is over.
pub fn Game.is_dark(self) -> Bool { @season.hour == :night and @phase == :dueling }

// The animal on one side of a contest, or none if it's too dark to tell.
pub fn Game.animal_in(self, bout: Bout, side: Side) -> Animal? {
  claim (result is none) == (@season.hour == :night and @phase == :dueling)
  claim if result is some(animal) { animal == @season.herd.animals[bout.seat(side)] }

  if @is_dark() { none } else { @season.herd.animals[bout.seat(side)] }
}

pub fn Game.rival(self) -> Animal? {
  claim if @season.hour == :night and not @contest().is_over() { result is none }
  claim if not @is_dark() { result == @season.herd.animals[@season.round.rival_seat()] }

  @animal_in(@season.round.yours, @season.round.your_side().other())
}

// This is none while it's hidden. In the dark, the standings at dusk would put a name to the
// figure, so it's given only when the limit on stakes tells it anyway.
pub fn Game.rival_energy(self) -> Size? {
  spec theirs = @season.round.rival_fighter().energy
  spec limits_stakes = theirs < 12 and theirs < @season.round.your_fighter().energy
  claim (result is none) == (@season.hour == :night and @phase == :dueling and not limits_stakes)
  claim if result is some(energy) { energy == @energy()[@season.round.rival_seat()] }

  standing = @energy()[@season.round.rival_seat()]
  if @is_dark() and standing >= min(@energy()[you], Stage.charge.price) { return none }
  standing
}

pub fn Game.energy(self) -> List<Size> {
  if @phase == :dueling { @season.round.energy } else { @season.energy_after_round() }
}

pub fn Game.your_place(self) -> Int {
  standings(@energy()).find(you) else panic("every seat is in the standings")
}

// Whether the player could challenge now, if anyone were ahead of them.
pub fn Game.is_time_to_challenge(self) -> Bool {
  @phase == :settled and Int(@season.hour) < Int(Hour.dusk) and @season.has_challenge()
}

// The animals that the player may challenge now, in the order of the standings.
pub fn Game.challengeable(self) -> List<Seat> {
  claim every seat: Seat { result.has(seat) == @may_challenge(seat) }
  claim result.is_prefix_of(standings(@energy()))

  if @is_time_to_challenge() { standings(@energy())[..@your_place()] } else { [] }
}

// The player wins any tie, so only more energy puts an animal ahead of them.
spec fn Game.may_challenge(self, seat: Seat) -> Bool {
  @phase == :settled
    and @season.hour is :dawn | :morning | :afternoon
    and (every round in @season.earlier + [@season.round] { not round.is_challenge })
    and @energy()[seat] > @energy()[you]
}

// Returns false if the step can't be taken now.
pub fn Game.step(edit self, step: Step) -> Bool {
  claim if not result { identical(self, old self) }
  claim result == match step {
    :play(move) => old @season.round.is_your_turn() and old @contest().allows(move)
    :go_on => old @phase is :settled | :hatching
    :challenge(seat) => (old self).may_challenge(seat)
  }

  claim if result and step is :play(move) { @contest().moves == old @contest().moves + [move] }
  claim if result and step is :play(_) { @season.is_one_move_after(old @season) }

  // Going on leads to the next round, then the hatching, and then the next season or the end.
  claim if result and step == :go_on {
    if old @season.hour != :night {
      @phase == :dueling
        and @season.is_one_round_after(old @season)
        and not @season.round.is_challenge
    } else if old @phase == :settled {
      @phase == :hatching and @season == old @season
    } else if old @season.number < season_count {
      @phase == :dueling and @season.number == old @season.number + 1
    } else {
      @phase == :finished
    }
  }

  claim if result and step is :challenge(seat) {
    @phase == :dueling
      and @season.is_one_round_after(old @season)
      and @season.round.is_challenge
      and @season.round.rival_seat() == seat
  }

  // With a challenge or without, the round comes from the same draw, and the rest is left alone.
  claim if result and old @phase == :settled and old @season.hour != :night {
    @season.round.is_drawn(old @rng, @rng) and @generations == old @generations
  }

  match step {
    :play(move) => @season.play(move)
    :go_on => @go_on()
    :challenge(seat) => @challenge(seat)
  }
}

fn Game.challenge(edit self, seat: Seat) -> Bool {
  if not @challengeable().has(seat) { return false }
  @begin_next_round(seat)
  true
}

fn Game.go_on(edit self) -> Bool {
  match @phase {
    :dueling | :finished => return false
    :settled if @season.hour == :night => @hatch()
    :settled => @begin_next_round(none)
    :hatching if @season.number == season_count => @phase = :finished
    :hatching => {
      @season = Season(@season.number + 1, @youngest(), edit @rng)
      @phase = :dueling
    }
  }

  true
}

fn Game.begin_next_round(edit self, challenged: Seat?) {
  proved require @phase == :settled and @season.hour != :night
  proved require challenged is none or (challenged != you and @season.has_challenge())

  @season.begin_next_round(edit @rng, challenged: challenged)
  @phase = :dueling
}

fn Game.hatch(edit self) {
  proved require @phase == :settled and @season.hour == :night

  @your_litters.push(litter_at(@your_place()))
  @generations.push(@season.offspring(edit @rng))
  @phase = :hatching
}

// Does the next thing that doesn't need the player, which is the rival's move or the payout.
// Returns false if there's no such thing.
pub fn Game.advance(edit self) -> Bool {
  claim result == (old @phase == :dueling and not old @season.round.is_your_turn())
  claim if not result { identical(self, old self) }

  // It pays out a contest that's over, or else adds one move to it. Nothing is dealt again.
  claim if result and old @contest().is_over() { @phase == :settled and @season == old @season }
  claim if result and not old @contest().is_over() {
    @phase == :dueling and @season.is_one_move_after(old @season)
  }

  if @phase != :dueling or @season.round.is_your_turn() { return false }
  if @contest().is_over() { @phase = :settled } else { @season.move_rival() }
  true
}

// Runs on until the game needs the player.
pub fn Game.catch_up(edit self) {
  while @advance() {}
}
