// Draws the pairs, puts in any challenge, and hands out the cards.
part of round

// `energy` and `cards` have an entry for each seat.
pub fn Round.deal(
  herd: Herd,
  energy: [Size],
  cards: [Card],
  your_side: Side,
  edit rng: Rng,
  challenged: Seat? = none,
) -> Round {
  require energy.size == herd_size and cards.size == herd_size
  proved require challenged != you
  claim result.is_drawn(old rng, rng) and result.is_challenge == (challenged is not none)
  claim if challenged is some(seat) { result.rival_seat() == seat }
  claim result.energy == energy
  claim result.is_dealt(cards)
  claim result.follows_habits(herd)
  claim result.your_side() == your_side
  claim result.yours.contest.moves.is_empty() and not result.yours.contest.is_over()

  var line = line_up(your_side, edit rng)
  if challenged is some(seat) {
    line.swap(Int(your_side.other()), line.find(seat) else panic("everyone is in the line"))
  }

  var others = List<Bout>()
  for pair in 1..herd_size / 2 {
    invariant others.size == pair - 1
    invariant every i, bout in others {
      bout.opener == line[2 * i + 2] and bout.answerer == line[2 * i + 3]
    }

    // The proof can do without this, but takes much longer.
    invariant every bout in others { bout.follows_habits(herd) and bout.is_dealt(cards) }

    var bout = pair_off(line[2 * pair], line[2 * pair + 1], energy, cards)
    while not bout.contest.is_over() { bout.move_by_habit(herd) }
    others.push(bout)
  }

  yours = pair_off(line[0], line[1], energy, cards)
  spec bouts = [yours] + others
  prove every i, bout in bouts {
    bout.opener == line[2 * i] and bout.answerer == line[2 * i + 1]
  }

  prove every i, seat in line { bouts[i / 2].has(seat) }
  Round { energy, yours, others, is_challenge: challenged is not none }
}

// The seats in a random order, except that the player is in the first pair.
fn line_up(your_side: Side, edit rng: Rng) -> List<Seat> {
  claim result.size == herd_size and result[Int(your_side)] == you
  claim every seat: Seat { result.has(seat) }
  claim result.all_distinct(seat => seat)

  var line = all_seats().filter(seat => seat != you)
  rng.shuffle(edit line)
  prove every seat: Seat { seat == you or line.has(seat) }
  line.insert(Int(your_side), you)
  line
}

fn pair_off(opener: Seat, answerer: Seat, energy: [Size], cards: [Card]) -> Bout {
  dealt = Contest((cards[opener], cards[answerer]), (energy[opener], energy[answerer]))
  Bout { opener, answerer, contest: dealt }
}

// Whether each animal is holding the card that `cards` has for its seat.
pub spec fn Round.is_dealt(self, cards: [Card]) -> Bool {
  every bout in @bouts() { bout.is_dealt(cards) }
}

spec fn Bout.is_dealt(self, cards: [Card]) -> Bool {
  every side: Side { cards.get(@seat(side)) == @contest.fighter(side).card }
}

// Whether this round was drawn by a generator that went from `before` to `after`, with the player's
// rival then put in place.
pub spec fn Round.is_drawn(self, before: Rng, after: Rng) -> Bool {
  (line, left) = draw(@your_side(), before)
  drawn_rival = line[Int(@your_side().other())]
  after == left
    and (@is_challenge or @rival_seat() == drawn_rival)
    and @bouts().size == herd_size / 2
    and every i, bout in @bouts() {
      every side: Side {
        bout.seat(side) == swapped(line[2 * i + Int(side)], drawn_rival, @rival_seat())
      }
    }
}

spec fn draw(your_side: Side, before: Rng) -> (List<Seat>, Rng) {
  var rng = before
  line = line_up(your_side, edit rng)
  (line, rng)
}

spec fn swapped(seat: Seat, one: Seat, other: Seat) -> Seat {
  if seat == one { other } else if seat == other { one } else { seat }
}

// Beside the round that there would have been, a challenge puts the two rivals in each other's
// places and nobody else, and leaves the same luck to come.
pub proof fn challenge_moves_only_two(plain: Round, chosen: Round, before: Rng, after: (Rng, Rng)) {
  require not plain.is_challenge and plain.your_side() == chosen.your_side()
  require plain.is_drawn(before, after.0) and chosen.is_drawn(before, after.1)
  claim after.0 == after.1
  claim every i, bout in plain.bouts() {
    every side: Side {
      chosen.bouts()[i].seat(side)
        == swapped(bout.seat(side), plain.rival_seat(), chosen.rival_seat())
    }
  }
}
