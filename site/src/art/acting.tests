test "each side acts its own part" {
  duel = Pair { moves: [:bellow, :charge, :lock_horns], winner: :answerer }
  expect [0, 1, 2, 3].map(count => act_of(duel, :opener, count))
    == [:enter, :make(:bellow), :face(:charge), :clash(false)]
  expect [1, 2, 3].map(count => act_of(duel, :answerer, count))
    == [:face(:bellow), :make(:charge), :clash(true)]
}

test "only a loser ends up facing away" (act: Act) {
  has_lost = act is :make(:yield | :lock_horns) | :clash(some(false))
  expect (pose(act, 5.0).facing < 0.0) == has_lost
}
