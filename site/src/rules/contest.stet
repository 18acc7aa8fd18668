// One contest between two animals. They take turns to raise the stakes, until one of them yields or
// their horns meet.
import json { Json }

pub const top_card = 10

// An animal's strength for one contest, which its rival can't see.
pub type Card = Int where 1 <= it <= top_card

// How far a contest has gone. The price is the whole stake of the animal that took it there.
pub table Stage | price: Int {
  stare         | 1
  bellow        | 3
  paw           | 6
  charge        | 12
}

// The three threats each take the contest to a stage, and the other two moves end it.
pub table Move | threat: Stage? {
  yield        | none
  lock_horns   | none
  bellow       | :bellow
  paw          | :paw
  charge       | :charge
}

pub Move is Json

pub type Side = opener | answerer

pub fn Side.other(self) -> Side {
  if self == :opener { :answerer } else { :opener }
}

// What both animals can see. No stake goes above `limit`, which is the price of a charge, or the
// energy of the poorer one if that's less.
pub data Standoff { stage: Stage, limit: Int }

pub fn Standoff.allows(self, move: Move) -> Bool {
  match move {
    :yield => true
    :lock_horns => @stage != :stare
    :bellow => @stage == :stare and @limit > Stage.stare.price
    :paw => @stage is :stare | :bellow and @limit > Stage.bellow.price
    :charge => @stage != :charge and @limit > Stage.paw.price
  }
}

// `energy` is all that the animal brought to the contest, including what it has since staked.
// Only the rules can read that or its card, so the page can't give them away.
pub type Fighter { internal card: Card, internal energy: Int, pub stake: Int = Stage.stare.price }

// A clash of equal cards has no winner.
pub type Ending = yielded(winner: Side) | clashed(winner: Side?)

pub type Contest {
  pub readonly opener: Fighter,
  pub readonly answerer: Fighter,
  pub readonly stage: Stage = :stare,
  pub readonly turn: Side = :opener,
  pub readonly moves: List<Move> = [],
  pub readonly ending: Ending? = none,
}
  // No animal stakes more energy than it has, or more than its rival could match.
  claim 1 <= @opener.stake <= min(@opener.energy, @answerer.energy)
  claim 1 <= @answerer.stake <= min(@opener.energy, @answerer.energy)
  claim max(@opener.stake, @answerer.stake) <= @stage.price
  // The animal that's waiting for an answer has paid for the stage.
  claim if @ending is none {
    waiting = if @turn == :opener { @answerer } else { @opener }
    waiting.stake == min(@stage.price, min(@opener.energy, @answerer.energy))
  }
  // The moves tell the whole story, so a claim can look back at any turn.
  claim @turn == mover_at(@moves.size)
  claim if @ending is none { @stage == stage_at(@moves, @moves.size) }

// Turns count from 0.
pub spec fn mover_at(turn: Int) -> Side {
  if turn % 2 == 0 { :opener } else { :answerer }
}

// How far a contest with these moves had gone when this turn began.
pub spec fn stage_at(moves: [Move], turn: Int) -> Stage { moves.get(turn - 1)?.threat else :stare }

pub fn Contest.new(cards: (Card, Card), energies: (Int, Int)) -> Contest {
  require energies.0 >= 1 and energies.1 >= 1

  Contest {
    opener: Fighter { card: cards.0, energy: energies.0 },
    answerer: Fighter { card: cards.1, energy: energies.1 },
  }
}

pub fn Contest.fighter(self, side: Side) -> Fighter {
  if side == :opener { @opener } else { @answerer }
}

pub fn Contest.standoff(self) -> Standoff {
  // The limit tells nothing of an animal that could pay for a charge.
  claim result.limit <= Stage.charge.price

  Standoff { stage: @stage, limit: min(min(@opener.energy, @answerer.energy), Stage.charge.price) }
}

pub fn Contest.is_over(self) -> Bool { @ending is not none }

pub fn Contest.allows(self, move: Move) -> Bool { not @is_over() and @standoff().allows(move) }

// What the animal whose turn it is would have at stake after this move.
internal fn Contest.stake_after(self, move: Move) -> Int {
  if move == :yield { return @fighter(@turn).stake }
  min((move.threat else @stage).price, @standoff().limit)
}

// Makes a move for the animal whose turn it is. Returns false if the move isn't allowed.
pub fn Contest.play(edit self, move: Move) -> Bool {
  spec mover = old @turn
  claim result == old @allows(move)
  claim if result { @moves == old @moves + [move] } else { identical(self, old self) }
  claim every side: Side {
    @fighter(side) == Fighter { ..old @fighter(side), stake: @fighter(side).stake }
  }

  // Every threat costs its maker more, and nobody can stake a rival's energy for it.
  claim if result and move.threat is not none {
    @fighter(mover).stake > max(old @opener.stake, old @answerer.stake)
  }

  claim if result and move.threat is some(stage) {
    @stage == stage
      and @fighter(mover).stake == min(stage.price, min(@opener.energy, @answerer.energy))
  }

  // They take turns, until one yields or their horns meet.
  claim if result {
    @turn != mover and @is_over() == (move is :yield | :lock_horns)
  }

  claim @fighter(mover.other()) == (old self).fighter(mover.other())
  claim if result and move == :lock_horns { @opener.stake == @answerer.stake }
  claim if result and move == :yield { @winner() == mover.other() }
  claim if move == :yield { @fighter(mover) == (old self).fighter(mover) }
  claim if result and move == :lock_horns {
    every side: Side {
      (@winner() == side) == (@fighter(side).card > @fighter(side.other()).card)
    }
  }

  if not @allows(move) { return false }
  stake = @stake_after(move)
  if @turn == :opener { @opener.stake = stake } else { @answerer.stake = stake }
  @stage = move.threat else @stage
  @ending = match move {
    :yield => :yielded(@turn.other())
    :lock_horns => :clashed(@stronger())
    else => none
  }

  @moves.push(move)
  @turn = @turn.other()
  true
}

fn Contest.stronger(self) -> Side? {
  if @opener.card == @answerer.card { return none }
  if @opener.card > @answerer.card { :opener } else { :answerer }
}

pub fn Contest.winner(self) -> Side? {
  match try @ending {
    :yielded(side) => side
    :clashed(side) => side
  }
}

// The energy that one side gains or loses. The winner takes the loser's stake and eats the ferns,
// and after a draw they share the ferns.
pub fn Contest.gain(self, side: Side, ferns: Int) -> Int {
  require ferns >= 0
  claim result >= -@fighter(side).stake
  claim if @winner() == side { result == @fighter(side.other()).stake + ferns }
  claim if @winner() == side.other() { result == -@fighter(side).stake }
  claim if @winner() is none { result == ferns / 2 }

  winner = @winner() else return ferns / 2
  if winner == side { @fighter(side.other()).stake + ferns } else { -@fighter(side).stake }
}

pub proof fn only_ferns_add_energy(contest: Contest, ferns: u8) {
  require ferns % 2 == 0
  claim contest.gain(:opener, ferns) + contest.gain(:answerer, ferns) == ferns
}
