// A season, in which one generation plays five rounds.
import random { Rng }
import ./contest { Card, Move, Side }
import ./habits { Choice, Habits, shown_by }
import ./herd { Herd, herd_size, you }
import ./round { Round }

pub const starting_energy = 12

// Every animal grazes for this much between rounds, so that it can always afford to bellow.
pub const grazing = 3

// The ferns are the prize in each contest. Rich ones reward nerve, and poor ones reward caution.
pub table Weather | ferns: u8 {
  spring          | 2
  summer          | 6
  autumn          | 2
  winter          | 0
}

// There's one round at each of these hours.
pub type Hour = dawn | morning | afternoon | dusk | night

pub type Season {
  // The first season is number 1.
  pub readonly number: Int,
  pub readonly herd: Herd,
  pub readonly hour: Hour = :dawn,
  pub readonly round: Round,
  // For each seat, a card for each hour.
  hands: List<List<Card>>,
  your_choices: List<Choice> = [],
}
  claim @round.follows_habits(@herd)

pub fn Season.new(number: Int, herd: Herd, edit rng: Rng) -> Season {
  hands = List.filled_by(herd_size, _ => deal_hand(edit rng))
  energy = List.filled(herd_size, Size(starting_energy))
  round = Round.deal(herd, energy, hands.map(hand => hand[0]), your_side(number, :dawn), edit rng)
  Season { number, herd, round, hands }
}

// Every hand has a 1 or a 2, a 3 or a 4, and so on. With the luck shared out like this, it's mostly
// habits that tell the animals apart.
fn deal_hand(edit rng: Rng) -> List<Card> {
  var hand = List.filled_by(Hour.all.size, pair => Card(2 * pair + 1 + rng.below(2)))
  rng.shuffle(edit hand)
  hand
}

// The player opens every other contest.
fn your_side(number: Int, hour: Hour) -> Side {
  if (number + Int(hour)) % 2 == 1 { :opener } else { :answerer }
}

pub fn weather_of(number: Int) -> Weather { Weather.all[(number - 1) % Weather.all.size] }

pub fn Season.weather(self) -> Weather { weather_of(@number) }

pub fn Season.play(edit self, move: Move) -> Bool {
  choice = Choice {
    card: @round.your_fighter().card,
    standoff: @round.yours.contest.standoff(),
    move,
  }

  if not @round.play(move) { return false }
  @your_choices.push(choice)
  true
}

pub fn Season.move_rival(edit self) { @round.move_rival(@herd) }

pub fn Season.energy_after_round(self) -> List<Size> { @round.energy_after(@weather().ferns) }

pub fn Season.begin_next_round(edit self, edit rng: Rng) {
  require @hour != :night

  energy = @energy_after_round().map(left => Size(left + grazing))
  @hour = Hour.all[Int(@hour) + 1]
  cards = @hands.map(hand => hand[Int(@hour)])
  @round = Round.deal(@herd, energy, cards, your_side(@number, @hour), edit rng)
}

pub fn Season.offspring(self, edit rng: Rng) -> Herd {
  your_habits = shown_by(@your_choices, @herd.animals[you].habits)
  @herd.bred(@energy_after_round(), your_habits, edit rng)
}
