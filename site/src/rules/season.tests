test "every hand has one card from each pair" (seed: u32) {
  var rng = random.new(seed)
  expect deal_hand(edit rng).map(card => (card + 1) / 2).sorted() == [1, 2, 3, 4, 5]
}

test "the weather comes round every four seasons" {
  expect [1, 2, 3, 4, 5, 12].map(number => weather_of(number).ferns) == [2, 6, 2, 0, 2, 0]
}

test "the next round brings grazing, the next card and the other side" {
  var rng = random.new(1)
  var spring = Season(1, Herd.founders(edit rng), edit rng)
  expect spring.round.your_side() == :opener and spring.play(:yield)
  spring.begin_next_round(edit rng)
  expect spring.hour == :morning and spring.round.your_side() == :answerer
  expect spring.round.your_fighter().energy == 12 - 1 + 3
  expect spring.round.your_fighter().card == spring.hands[you][1]
}
