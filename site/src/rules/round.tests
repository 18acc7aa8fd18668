fn dealt(seed: u32, your_side: Side) -> (Herd, Round) {
  var rng = random.new(seed)
  founders = Herd.founders(edit rng)
  energy = List.filled_by(herd_size, seat => Size(3 + seat))
  cards = List.filled_by(herd_size, seat => Card(1 + seat % 10))
  (founders, Round.deal(founders, energy, cards, your_side, edit rng))
}

test "every animal has one contest, with its own card" (seed: u32, your_side: Side) {
  (_, round) = dealt(seed, your_side)
  bouts = round.others + [round.yours]
  expect bouts.flat_map(bout => [bout.opener, bout.answerer]).sorted() == all_seats()
  expect round.yours.seat(your_side) == you and round.your_side() == your_side
  for bout in bouts {
    for side in Side.all {
      expect bout.contest.fighter(side).card == 1 + bout.seat(side) % 10
    }
  }
}

test "the rest of the herd plays to the end, each by its own habits" (seed: u32) {
  (founders, round) = dealt(seed, :opener)
  for bout in round.others {
    (first, second) = (bout.contest.opener, bout.contest.answerer)
    var replay = Contest((first.card, second.card), (first.energy, second.energy))
    for i, move in bout.contest.moves {
      seat = if i % 2 == 0 { bout.opener } else { bout.answerer }
      expect move == founders.animals[seat].habits.choose(1 + seat % 10, replay.standoff())
      expect replay.play(move)
    }

    expect replay.is_over()
  }
}

test "the player can't move for the rival" {
  var round = dealt(1, :answerer).1
  expect not round.play(:yield)
}

test "a round adds only its eighteen patches of ferns to the herd's energy" (seed: u32) {
  var round = dealt(seed, :opener).1
  expect round.play(:yield)
  after = round.energy_after(4)
  expect after.sum() == round.energy.sum() + 18 * 4
  expect after[you] == 3 - 1
  expect after[round.rival_seat()] == 3 + round.rival_seat() + 1 + 4
}
