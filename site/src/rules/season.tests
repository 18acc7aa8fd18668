// The first season that a game with this seed deals, except that the rival has traded its first
// card for this one.
pub fn first_season_with_rival_card(seed: Int, card: Card) -> Season {
  var rng = random.new(seed)
  founders = Herd.founders(edit rng)
  var same_rng = copy rng
  dealt = Season(1, founders, edit rng)
  var hands = List.filled_by(herd_size, _ => deal_hand(edit same_rng))
  edit hand = hands[dealt.round.rival_seat()]
  hand.swap(0, hand.find_where(held => (held + 1) / 2 == (card + 1) / 2) else panic("it's fair"))
  hand[0] = card
  cards = hands.map(held => held[0])
  Season {
    ..dealt,
    hands,
    round: Round.deal(founders, dealt.round.energy, cards, :opener, edit same_rng),
  }
}

test "every hand has one card from each pair" (seed: u32) {
  var rng = random.new(seed)
  expect deal_hand(edit rng).map(card => (card + 1) / 2).sorted() == [1, 2, 3, 4, 5]
}

test "the weather comes round every four seasons" {
  expect [1, 2, 3, 4, 5, 12].map(number => weather_of(number).ferns) == [2, 6, 2, 0, 2, 0]
}

test "the next round brings grazing, the next card and the other side" {
  var rng = random.new(1)
  var spring = Season(1, Herd.founders(edit rng), edit rng)
  expect spring.round.your_side() == :opener and spring.play(:yield)
  spring.begin_next_round(edit rng)
  expect spring.hour == :morning and spring.round.your_side() == :answerer
  expect spring.round.your_fighter().energy == 12 - 1 + 3
  expect spring.round.your_fighter().card == spring.hands[you][1]
}

// A claim can't say that something is random. These two deal often enough to pass with any seed.
test "your card and the hour don't tell your rival's card" {
  var rng = random.new(1), deals = Set<(Hour, Card, Card)>()
  founders = Herd.founders(edit rng)
  for _ in 0..500 {
    hands = Season(1, founders, edit rng).hands
    for hour in Hour.all {
      for hand in hands[1..] { deals.add((hour, hands[you][Int(hour)], hand[Int(hour)])) }
    }
  }

  expect deals.size == 5 * 10 * 10
}

test "any of the herd can be your rival, and it's seldom the same one twice running" {
  var rng = random.new(1), rivals = Set<Int>(), rematches = 0
  founders = Herd.founders(edit rng)
  for _ in 0..700 {
    var spring = Season(1, founders, edit rng)
    first = spring.round.rival_seat()
    expect spring.play(:yield)
    spring.begin_next_round(edit rng)
    rivals.add(first)
    if spring.round.rival_seat() == first { rematches += 1 }
  }

  expect rivals.size == 35 and rematches < 60
}
