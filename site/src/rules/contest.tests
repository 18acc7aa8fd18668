fn played(cards: (Card, Card), moves: [Move], energies: (Int, Int) = (20, 20)) -> Contest {
  var contest = Contest(cards, energies)
  for move in moves { expect contest.play(move) }
  contest
}

fn gains(contest: Contest) -> (Int, Int) { (contest.gain(:opener, 4), contest.gain(:answerer, 4)) }

fn allowed(contest: Contest) -> List<Move> { Move.all.filter(move => contest.allows(move)) }

test "whoever yields loses only its own stake, whatever the cards" {
  expect gains(played((10, 1), [:yield])) == (-1, 5)
  expect gains(played((1, 10), [:charge, :yield])) == (5, -1)
  expect gains(played((1, 10), [:bellow, :paw, :charge, :yield])) == (10, -6)
}

test "when horns meet, the stronger card takes the matched stake" {
  expect gains(played((7, 6), [:bellow, :lock_horns])) == (7, -3)
  expect gains(played((6, 7), [:bellow, :charge, :lock_horns])) == (-12, 16)
}

test "equal cards keep their stakes and share the ferns" {
  expect gains(played((5, 5), [:charge, :lock_horns])) == (2, 2)
}

test "a threat has to be greater than the last one" {
  expect allowed(played((5, 5), [])) == [:yield, :bellow, :paw, :charge]
  expect allowed(played((5, 5), [:bellow])) == [:yield, :lock_horns, :paw, :charge]
  expect allowed(played((5, 5), [:paw])) == [:yield, :lock_horns, :charge]
  expect allowed(played((5, 5), [:charge])) == [:yield, :lock_horns]
  expect allowed(played((5, 5), [:charge, :yield])) == []
}

test "the poorer animal's energy limits both stakes" {
  expect gains(played((2, 9), [:charge, :lock_horns], energies: (30, 7))) == (-7, 11)
  expect gains(played((2, 9), [:paw, :lock_horns], energies: (4, 30))) == (-4, 8)
  expect allowed(played((5, 5), [], energies: (30, 6))) == [:yield, :bellow, :paw]
  expect allowed(played((5, 5), [], energies: (3, 30))) == [:yield, :bellow]
}

test "no run of moves stakes too much" (moves: List<Move>, first: u8, second: u8) {
  var contest = Contest((5, 6), (Int(first) + 1, Int(second) + 1))
  for move in moves { _ = contest.play(move) }
  expect contest.opener.stake <= Int(first) + 1 and contest.answerer.stake <= Int(second) + 1
  expect contest.moves.size <= 4
}
