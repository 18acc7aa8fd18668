// One round, in which the whole herd pairs off for a contest each.
import random { Rng }
import ./contest { Card, Contest, Fighter, Move, Side }
import ./herd { Herd, Seat, all_seats, herd_size, you }

// What a lost challenge costs the player, on top of their stake.
pub const full_forfeit = 5

// Only the rules can read the seats, since they would tell who's who in the dark.
pub type Bout { internal opener: Seat, internal answerer: Seat, pub contest: Contest }

internal fn Bout.seat(self, side: Side) -> Seat {
  if side == :opener { @opener } else { @answerer }
}

spec fn is_funded(bout: Bout, energy: [Size]) -> Bool {
  energy.get(bout.opener) == bout.contest.opener.energy
    and energy.get(bout.answerer) == bout.contest.answerer.energy
}

pub type Round {
  // Each animal's energy when the round began.
  pub readonly energy: List<Size>,
  pub readonly yours: Bout,
  // These are played to the end as soon as they're dealt.
  pub readonly others: List<Bout>,
  // Whether the player chose their rival.
  pub readonly is_challenge: Bool = false,
}
  claim @energy.size == herd_size
  // The energy that limits an animal's stake is the energy that it really has.
  claim is_funded(@yours, @energy)
  claim every bout in @others { is_funded(bout, @energy) }
  claim every bout in @others { bout.contest.is_over() }
  claim @yours.opener == you or @yours.answerer == you
  claim has_everyone_once([@yours] + @others)
  claim every method { @is_challenge == old @is_challenge }
  // Once a round is dealt, nobody gets another card, another rival or more energy.
  claim every method {
    @energy == old @energy and @others == old @others and every side: Side {
      @yours.seat(side) == (old @yours).seat(side)
        and @yours.contest.fighter(side).card == (old @yours).contest.fighter(side).card
    }
  }

spec fn has_everyone_once(bouts: [Bout]) -> Bool {
  (every seat: Seat {
    any bout in bouts { bout.has(seat) }
  })
    and every i, bout in bouts {
      bout.opener != bout.answerer and every earlier in 0..i {
        not bouts[earlier].has(bout.opener) and not bouts[earlier].has(bout.answerer)
      }
    }
}

spec fn Bout.has(self, seat: Int) -> Bool { @opener == seat or @answerer == seat }

pub spec fn Round.bouts(self) -> [Bout] { [@yours] + @others }

// Whether each animal is holding the card that `cards` has for its seat.
pub spec fn Round.is_dealt(self, cards: [Card]) -> Bool {
  every bout in @bouts() { bout.is_dealt(cards) }
}

spec fn Bout.is_dealt(self, cards: [Card]) -> Bool {
  every side: Side { cards.get(@seat(side)) == @contest.fighter(side).card }
}

// Whether every animal but the player has made just the moves that its own habits choose.
pub spec fn Round.follows_habits(self, herd: Herd) -> Bool {
  every bout in @bouts() { bout.follows_habits(herd) }
}

spec fn Bout.follows_habits(self, herd: Herd) -> Bool {
  every side: Side {
    @seat(side) == you or herd.animals[@seat(side)].habits.explains(@contest, side)
  }
}

// Whether this round was drawn by a generator that went from `before` to `after`, with the player's
// rival then put in place.
pub spec fn Round.is_drawn(self, before: Rng, after: Rng) -> Bool {
  (line, left) = draw(@your_side(), before)
  drawn_rival = line[Int(@your_side().other())]
  after == left
    and (@is_challenge or @rival_seat() == drawn_rival)
    and @bouts().size == herd_size / 2
    and every i, bout in @bouts() {
      every side: Side {
        bout.seat(side) == swapped(line[2 * i + Int(side)], drawn_rival, @rival_seat())
      }
    }
}

spec fn draw(your_side: Side, before: Rng) -> (List<Seat>, Rng) {
  var rng = before
  line = line_up(your_side, edit rng)
  (line, rng)
}

spec fn swapped(seat: Seat, one: Seat, other: Seat) -> Seat {
  if seat == one { other } else if seat == other { one } else { seat }
}

// Beside the round that there would have been, a challenge puts the two rivals in each other's
// places and nobody else, and leaves the same luck to come.
pub proof fn challenge_moves_only_two(plain: Round, chosen: Round, before: Rng, after: (Rng, Rng)) {
  require not plain.is_challenge and plain.your_side() == chosen.your_side()
  require plain.is_drawn(before, after.0) and chosen.is_drawn(before, after.1)
  claim after.0 == after.1
  claim every i, bout in plain.bouts() {
    every side: Side {
      chosen.bouts()[i].seat(side)
        == swapped(bout.seat(side), plain.rival_seat(), chosen.rival_seat())
    }
  }
}

// `energy` and `cards` have an entry for each seat.
pub fn Round.deal(
  herd: Herd,
  energy: [Size],
  cards: [Card],
  your_side: Side,
  edit rng: Rng,
  challenged: Seat? = none,
) -> Round {
  require energy.size == herd_size and cards.size == herd_size
  proved require challenged != you
  claim result.is_drawn(old rng, rng) and result.is_challenge == (challenged is not none)
  claim if challenged is some(seat) { result.rival_seat() == seat }
  claim result.energy == energy
  claim result.is_dealt(cards)
  claim result.follows_habits(herd)
  claim result.your_side() == your_side
  claim result.yours.contest.moves.is_empty() and not result.yours.contest.is_over()

  var line = line_up(your_side, edit rng)
  if challenged is some(seat) {
    line.swap(Int(your_side.other()), line.find(seat) else panic("everyone is in the line"))
  }

  var others = List<Bout>()
  for pair in 1..herd_size / 2 {
    invariant others.size == pair - 1
    invariant every i, bout in others {
      bout.opener == line[2 * i + 2] and bout.answerer == line[2 * i + 3]
    }

    // The proof can do without this, but takes much longer.
    invariant every bout in others { bout.follows_habits(herd) and bout.is_dealt(cards) }

    var bout = pair_off(line[2 * pair], line[2 * pair + 1], energy, cards)
    while not bout.contest.is_over() { bout.move_by_habit(herd) }
    others.push(bout)
  }

  yours = pair_off(line[0], line[1], energy, cards)
  spec bouts = [yours] + others
  prove every i, bout in bouts {
    bout.opener == line[2 * i] and bout.answerer == line[2 * i + 1]
  }

  prove every i, seat in line { bouts[i / 2].has(seat) }
  Round { energy, yours, others, is_challenge: challenged is not none }
}

// The seats in a random order, except that the player is in the first pair.
fn line_up(your_side: Side, edit rng: Rng) -> List<Seat> {
  claim result.size == herd_size and result[Int(your_side)] == you
  claim every seat: Seat { result.has(seat) }
  claim result.all_distinct(seat => seat)

  var line = all_seats().filter(seat => seat != you)
  rng.shuffle(edit line)
  prove every seat: Seat { seat == you or line.has(seat) }
  line.insert(Int(your_side), you)
  line
}

fn pair_off(opener: Seat, answerer: Seat, energy: [Size], cards: [Card]) -> Bout {
  dealt = Contest((cards[opener], cards[answerer]), (energy[opener], energy[answerer]))
  Bout { opener, answerer, contest: dealt }
}

fn Bout.move_by_habit(edit self, herd: Herd) {
  claim if (old self).follows_habits(herd) { @follows_habits(herd) }

  mover = herd.animals[@seat(@contest.turn)]
  _ = @contest.play(mover.habits.next_move(@contest))
}

pub fn Round.your_side(self) -> Side {
  if @yours.opener == you { :opener } else { :answerer }
}

// The contest that an animal is in, and its side there.
internal fn Round.place_of(self, seat: Seat) -> (Bout, Side) {
  claim @bouts().has(result.0) and result.0.seat(result.1) == seat

  bout = if @yours.opener == seat or @yours.answerer == seat {
    @yours
  } else {
    @others.first_where(it => it.opener == seat or it.answerer == seat)
      else panic("every animal has a contest")
  }

  (bout, if bout.opener == seat { :opener } else { :answerer })
}

internal fn Round.rival_seat(self) -> Seat { @yours.seat(@your_side().other()) }
pub fn Round.your_fighter(self) -> Fighter { @yours.contest.fighter(@your_side()) }
pub fn Round.rival_fighter(self) -> Fighter { @yours.contest.fighter(@your_side().other()) }

pub fn Round.is_your_turn(self) -> Bool {
  not @yours.contest.is_over() and @yours.contest.turn == @your_side()
}

// Returns false if it isn't the player's turn, or the move isn't allowed.
internal fn Round.play(edit self, move: Move) -> Bool {
  claim result == (old @is_your_turn() and old @yours.contest.allows(move))
  claim if not result { identical(self, old self) }
  claim if result { @yours.contest.moves == old @yours.contest.moves + [move] }

  @is_your_turn() and @yours.contest.play(move)
}

internal fn Round.move_rival(edit self, herd: Herd) {
  require not @yours.contest.is_over() and not @is_your_turn()
  spec before = old self
  spec habits = herd.animals[before.rival_seat()].habits
  spec move = habits.choose(before.rival_fighter().card, before.yours.contest.standoff())
  claim @yours.contest.moves == before.yours.contest.moves + [move]

  @yours.move_by_habit(herd)
}

// The forfeit that the player would pay if they lost at their present stake. Nobody leaves a
// contest in debt, so it's never more than they'd have left.
pub fn Round.forfeit_if_lost(self) -> Int {
  claim result == if @is_challenge { min(5, @energy[you] - @your_fighter().stake) } else { 0 }

  @forfeit_at(@your_fighter().stake)
}

fn Round.forfeit_at(self, stake: Int) -> Int {
  if @is_challenge { min(full_forfeit, @your_fighter().energy - stake) } else { 0 }
}

// What the player would have at stake after a move that they may make now.
pub fn Round.stake_after(self, move: Move) -> Int {
  claim if @is_your_turn() and @yours.contest.allows(move) {
    result == @contest_after(move).fighter(@your_side()).stake
  }

  standoff = @yours.contest.standoff()
  if move == :yield {
    @your_fighter().stake
  } else {
    standoff.stake_at(move.threat else standoff.stage)
  }
}

spec fn Round.contest_after(self, move: Move) -> Contest {
  var contest = @yours.contest
  _ = contest.play(move)
  contest
}

// All that the player would lose, with any forfeit, if they lost at this stake.
pub fn Round.loss_at(self, stake: Int) -> Int { stake + @forfeit_at(stake) }

// However the round goes on, a loss that was given beforehand is just what the payout takes.
pub proof fn loses_what_was_given(before: Round, end: Round, ferns: u8) {
  require end.energy == before.energy and end.is_challenge == before.is_challenge
  require end.yours.contest.winner() == end.your_side().other()
  claim if end.energy_after(ferns) returns left {
    left[you] == before.energy[you] - before.loss_at(end.your_fighter().stake)
  }
}

// The energy that one side of one of this round's contests gains or loses, with any forfeit.
pub fn Round.gain(self, bout: Bout, side: Side, ferns: u8) -> Int {
  claim if @bouts().has(bout) {
    result == bout.contest.gain(side, ferns) + @forfeit_to(bout.seat(side))
  }

  gain = bout.contest.gain(side, ferns)
  winner = bout.contest.winner() else return gain
  if bout.seat(winner.other()) != you { return gain }
  if side == winner { gain + @forfeit_if_lost() } else { gain - @forfeit_if_lost() }
}

// What the forfeit adds to an animal's energy. The claims use this, and the code doesn't.
pub spec fn Round.forfeit_to(self, seat: Seat) -> Int {
  is_owed = @is_challenge and @yours.contest.winner() == @your_side().other()
  paid = if is_owed { min(5, @energy[you] - @your_fighter().stake) } else { 0 }
  if seat == you { -paid } else if seat == @rival_seat() { paid } else { 0 }
}

// Each animal's energy once every contest has been paid out.
internal fn Round.energy_after(self, ferns: u8) -> List<Size> {
  claim result.size == herd_size
  claim every bout in @bouts() {
    every side: Side {
      seat = bout.seat(side)
      result[seat] == @energy[seat] + bout.contest.gain(side, ferns) + @forfeit_to(seat)
    }
  }

  var energy = @energy
  @pay_out(@yours, ferns, edit energy)
  for done, bout in @others {
    invariant energy.size == herd_size
    invariant every side: Side {
      seat = @yours.seat(side)
      energy[seat] == @energy[seat] + @yours.contest.gain(side, ferns) + @forfeit_to(seat)
    }

    invariant every i in 0..done {
      every side: Side {
        seat = @others[i].seat(side)
        energy[seat] == @energy[seat] + @others[i].contest.gain(side, ferns)
      }
    }

    prove @bouts()[0] == @yours and @bouts()[done + 1] == bout
    prove every i in 0..done { @bouts()[i + 1] == @others[i] }
    @pay_out(bout, ferns, edit energy)
  }

  energy
}

fn Round.pay_out(self, bout: Bout, ferns: u8, edit energy: [Size]) {
  proved require @bouts().has(bout)

  energy[bout.opener] = @energy_left(bout, :opener, ferns)
  energy[bout.answerer] = @energy_left(bout, :answerer, ferns)
}

fn Round.energy_left(self, bout: Bout, side: Side, ferns: u8) -> Int {
  proved require @bouts().has(bout)

  // Nobody leaves a contest in debt.
  claim result >= 0

  bout.contest.fighter(side).energy + @gain(bout, side, ferns)
}
