// What each move would cost the player, for the buttons to give.
part of round

// What the player would have at stake after a move that they may make now.
pub fn Round.stake_after(self, move: Move) -> Int {
  claim if @is_your_turn() and @yours.contest.allows(move) {
    result == @contest_after(move).fighter(@your_side()).stake
  }

  standoff = @yours.contest.standoff()
  if move == :yield {
    @your_fighter().stake
  } else {
    standoff.stake_at(move.threat else standoff.stage)
  }
}

spec fn Round.contest_after(self, move: Move) -> Contest {
  var contest = @yours.contest
  _ = contest.play(move)
  contest
}

// All that the player would lose, with any forfeit, if they lost at this stake.
pub fn Round.loss_at(self, stake: Int) -> Int { stake + @forfeit_at(stake) }

// However the round goes on, a loss that was given beforehand is just what the payout takes.
pub proof fn loses_what_was_given(before: Round, end: Round, ferns: u8) {
  require end.energy == before.energy and end.is_challenge == before.is_challenge
  require end.yours.contest.winner() == end.your_side().other()
  claim if end.energy_after(ferns) returns left {
    left[you] == before.energy[you] - before.loss_at(end.your_fighter().stake)
  }
}
