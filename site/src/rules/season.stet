// A season, in which one generation plays five rounds.
import random { Rng }
import ./contest { Card, Move, Side, Stage }
import ./habits { Choice, Habits, shown_by }
import ./herd { Herd, Seat, herd_size, you }
import ./round { Round }

pub const starting_energy = 12

// Every animal grazes for this much between rounds, so that it can always afford to bellow.
pub const grazing = 3

// The ferns are the prize in each contest. Rich ones reward nerve, and poor ones reward caution.
pub table Weather | ferns: u8 {
  spring          | 2
  summer          | 6
  autumn          | 2
  winter          | 0
}

// There's one round at each of these hours.
pub type Hour = dawn | morning | afternoon | dusk | night

pub type Season {
  // The first season is number 1.
  pub readonly number: Int,
  pub readonly herd: Herd,
  pub readonly hour: Hour = :dawn,
  pub readonly round: Round,
  // The rounds before this one, from dawn.
  internal readonly earlier: List<Round> = [],
  // For each seat, a card for each hour.
  hands: List<List<Card>>,
  your_choices: List<Choice> = [],
}
  claim @number >= 1
  claim @round.follows_habits(@herd)
  claim @round.your_side() == your_side(@number, @hour)
  // Each animal plays through one fair hand, a card to a round.
  claim @hands.size == herd_size and every hand in @hands { is_fair(hand) }
  claim @round.is_dealt(@hands.map(hand => hand[Int(@hour)]))
  claim @earlier.size == Int(@hour)
  claim every i, past in @earlier {
    past.yours.contest.is_over() and past.is_dealt(@hands.map(hand => hand[i]))
  }
  // The player has one challenge a season at most.
  claim @earlier.count(past => past.is_challenge) + (if @round.is_challenge { 1 } else { 0 }) <= 1
  claim every method {
    @number == old @number and @herd == old @herd and @hands == old @hands
  }
  // Only a move of the player's changes the record of their moves.
  claim every method except [play] { @your_choices == old @your_choices }
  claim every method except [begin_next_round] {
    @hour == old @hour and @round.energy == old @round.energy and @earlier == old @earlier
  }
  // Nobody is ever too tired to bellow.
  claim every energy in @round.energy { energy >= Stage.bellow.price }

spec fn is_fair(hand: [Card]) -> Bool {
  hand.size == 5 and every pair in 1..=5 {
    any card in hand { (card + 1) / 2 == pair }
  }
}

internal fn Season.new(number: Int, herd: Herd, edit rng: Rng) -> Season {
  proved require number >= 1
  claim result.number == number and result.herd == herd and result.is_fresh()

  hands = List.filled_by(herd_size, _ => deal_hand(edit rng))
  energy = List.filled(herd_size, Size(starting_energy))
  round = Round.deal(herd, energy, hands.map(hand => hand[0]), your_side(number, :dawn), edit rng)
  Season { number, herd, round, hands }
}

// The card that an animal was dealt for the round with this index.
pub spec fn Season.card_of(self, seat: Seat, index: Int) -> Card? { @hands[seat].get(index) }

pub proof fn deals_each_pair_once(season: Season, seat: Seat, one: Int, other: Int) {
  require 0 <= one < other < 5
  claim season.card_of(seat, one) is some(first)
    and season.card_of(seat, other) is some(second)
    and (first - 1) / 2 != (second - 1) / 2
}

// Each round so far was played with the cards that were dealt for it.
pub proof fn plays_what_was_dealt(season: Season, index: Int) {
  require 0 <= index <= Int(season.hour)
  claim every bout in (season.earlier + [season.round])[index].bouts() {
    every side: Side {
      season.card_of(bout.seat(side), index) == bout.contest.fighter(side).card
    }
  }
}

pub spec fn Season.is_fresh(self) -> Bool {
  @hour == :dawn
    and @your_choices.is_empty()
    and @has_challenge()
    and @round.yours.contest.moves.is_empty()
    and every energy in @round.energy { energy == starting_energy }
}

// Every hand has a 1 or a 2, a 3 or a 4, and so on. With the luck shared out like this, it's mostly
// habits that tell the animals apart.
fn deal_hand(edit rng: Rng) -> List<Card> {
  claim is_fair(result)

  var hand = List.filled_by(Hour.all.size, pair => Card(2 * pair + 1 + rng.below(2)))
  rng.shuffle(edit hand)
  hand
}

// The player opens every other contest.
fn your_side(number: Int, hour: Hour) -> Side {
  if (number + Int(hour)) % 2 == 1 { :opener } else { :answerer }
}

pub fn weather_of(number: Int) -> Weather { Weather.all[(number - 1) % Weather.all.size] }

pub fn Season.weather(self) -> Weather { weather_of(@number) }

// Whether the player's challenge is still unspent.
pub fn Season.has_challenge(self) -> Bool {
  not @round.is_challenge and @earlier.all(past => not past.is_challenge)
}

internal fn Season.play(edit self, move: Move) -> Bool {
  spec before = old @round.yours.contest
  spec made = Choice { card: before.fighter(before.turn).card, standoff: before.standoff(), move }
  claim result == (old @round.is_your_turn() and before.allows(move))
  claim if result { @round.yours.contest.moves == before.moves + [move] }
  claim if result { @your_choices == old @your_choices + [made] } else { identical(self, old self) }

  choice = Choice {
    card: @round.your_fighter().card,
    standoff: @round.yours.contest.standoff(),
    move,
  }

  if not @round.play(move) { return false }
  @your_choices.push(choice)
  true
}

internal fn Season.move_rival(edit self) { @round.move_rival(@herd) }

internal fn Season.energy_after_round(self) -> List<Size> {
  claim every bout in @round.bouts() {
    every side: Side {
      (seat, gain) = (bout.seat(side), bout.contest.gain(side, @weather().ferns))
      result.get(seat) == @round.energy[seat] + gain + @round.forfeit_to(seat)
    }
  }

  @round.energy_after(@weather().ferns)
}

internal fn Season.begin_next_round(edit self, edit rng: Rng, challenged: Seat? = none) {
  require @hour != :night
  proved require challenged is none or (challenged != you and @has_challenge())
  claim @round.is_drawn(old rng, rng) and @round.is_challenge == (challenged is not none)
  claim if challenged is some(seat) { @round.rival_seat() == seat }
  proved require @round.yours.contest.is_over()
  claim Int(@hour) == Int(old @hour) + 1
  claim @round.your_side() != old @round.your_side()
  claim @earlier == old @earlier + [old @round]

  // Each animal keeps all of its energy, however much that is.
  claim every seat, left in (old self).energy_after_round() {
    @round.energy[seat] == left + grazing
  }

  energy = @energy_after_round().map(left => Size(left + grazing))
  @earlier.push(@round)
  @hour = Hour.all[Int(@hour) + 1]
  cards = @hands.map(hand => hand[Int(@hour)])
  @round =
    Round.deal(@herd, energy, cards, your_side(@number, @hour), edit rng, challenged: challenged)
}

// The Game's claims use these two to say that it never deals a season again.
pub spec fn Season.is_one_move_after(self, before: Season) -> Bool {
  (moves, earlier) = (@round.yours.contest.moves, before.round.yours.contest.moves)
  @hands == before.hands
    and @hour == before.hour
    and @earlier == before.earlier
    and @round.energy == before.round.energy
    and @round.others == before.round.others
    and @round.is_challenge == before.round.is_challenge
    and earlier.is_prefix_of(moves)
    and moves.size == earlier.size + 1
}

pub spec fn Season.is_one_round_after(self, before: Season) -> Bool {
  @hands == before.hands
    and Int(@hour) == Int(before.hour) + 1
    and @earlier == before.earlier + [before.round]
    and @your_choices == before.your_choices
    and every seat, left in before.energy_after_round() { @round.energy[seat] == left + grazing }
}

pub spec fn Season.is_played_out(self) -> Bool {
  @hour == :night and @round.yours.contest.is_over()
}

// Whether these calves were bred from this season's final energy, and from all of the player's
// moves in it.
pub spec fn Season.begets(self, calves: Herd) -> Bool {
  your_habits = calves.animals[you].habits
  @is_played_out()
    and calves.is_bred_from(@herd, @energy_after_round(), your_habits)
    and your_habits.fits_best(@your_choices, @herd.animals[you].habits)
}

internal fn Season.offspring(self, edit rng: Rng) -> Herd {
  proved require @is_played_out()
  claim @begets(result)

  your_habits = shown_by(@your_choices, @herd.animals[you].habits)
  @herd.bred(@energy_after_round(), your_habits, edit rng)
}
