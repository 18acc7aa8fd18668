// What each move would cost the player, for the buttons to give.
part of round

// `stake` is what a move leaves at stake. `loss` is all that's lost by losing at that stake, with
// any forfeit.
pub data Price { stake: Int, loss: Int }

// The price of a move that the player may make now.
pub fn Round.price_of(self, move: Move) -> Price {
  claim if @is_your_turn() and @yours.contest.allows(move) {
    result.stake == @contest_after(move).fighter(@your_side()).stake
  }

  stake = @yours.contest.stake_after(move)
  Price { stake, loss: stake + @forfeit_at_stake(stake) }
}

spec fn Round.contest_after(self, move: Move) -> Contest {
  var contest = @yours.contest
  _ = contest.play(move)
  contest
}

// However the round goes on, a loss that was given beforehand is just what the payout takes.
pub proof fn loses_what_was_given(before: Round, move: Move, end: Round, ferns: u8) {
  spec given = before.price_of(move)

  require end.energy == before.energy and end.is_challenge == before.is_challenge
  require end.your_fighter().stake == given.stake
  require end.yours.contest.winner() == end.your_side().other()

  claim if end.energy_after(ferns) returns left { left[you] == before.energy[you] - given.loss }
}
