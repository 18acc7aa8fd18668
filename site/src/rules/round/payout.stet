// What each animal gains or loses, once the contests are over.
part of round

// What a lost challenge costs the player, on top of their stake.
pub const full_forfeit = 5

// The forfeit that goes with a loss at this stake. Nobody leaves a contest in debt, so it's never
// more than the player would have left.
fn Round.forfeit_at_stake(self, stake: Int) -> Int {
  claim result == if @is_challenge { min(5, @energy[you] - stake) } else { 0 }

  if @is_challenge { min(full_forfeit, @your_fighter().energy - stake) } else { 0 }
}

// The forfeit that the player pays at the payout, which is 0 unless they lost a challenge.
pub fn Round.forfeit_paid(self) -> Int {
  claim result == -@forfeit_to(you)

  has_lost = @yours.contest.winner() == @your_side().other()
  if has_lost { @forfeit_at_stake(@your_fighter().stake) } else { 0 }
}

// The energy that one side of one of this round's contests gains or loses.
pub fn Round.gain_with_forfeit(self, bout: Bout, side: Side, ferns: u8) -> Int {
  claim if @bouts().has(bout) {
    result == bout.contest.gain(side, ferns) + @forfeit_to(bout.seat(side))
  }

  gain = bout.contest.gain(side, ferns)
  if bout.seat(side) == you { return gain - @forfeit_paid() }
  if bout.seat(side.other()) == you { gain + @forfeit_paid() } else { gain }
}

// Each animal's energy once every contest has been paid out.
internal fn Round.energy_after(self, ferns: u8) -> List<Size> {
  claim result.size == herd_size
  claim every bout in @bouts() {
    every side: Side {
      seat = bout.seat(side)
      result[seat] == @energy[seat] + bout.contest.gain(side, ferns) + @forfeit_to(seat)
    }
  }

  var energy = @energy
  @pay_out(@yours, ferns, edit energy)
  for done, bout in @others {
    invariant energy.size == herd_size
    invariant every side: Side {
      seat = @yours.seat(side)
      energy[seat] == @energy[seat] + @yours.contest.gain(side, ferns) + @forfeit_to(seat)
    }

    invariant every i in 0..done {
      every side: Side {
        seat = @others[i].seat(side)
        energy[seat] == @energy[seat] + @others[i].contest.gain(side, ferns)
      }
    }

    prove @bouts()[0] == @yours and @bouts()[done + 1] == bout
    prove every i in 0..done { @bouts()[i + 1] == @others[i] }
    @pay_out(bout, ferns, edit energy)
  }

  energy
}

fn Round.pay_out(self, bout: Bout, ferns: u8, edit energy: [Size]) {
  proved require @bouts().has(bout)

  energy[bout.opener] = @energy_left(bout, :opener, ferns)
  energy[bout.answerer] = @energy_left(bout, :answerer, ferns)
}

fn Round.energy_left(self, bout: Bout, side: Side, ferns: u8) -> Int {
  proved require @bouts().has(bout)

  // Nobody leaves a contest in debt.
  claim result >= 0

  bout.contest.fighter(side).energy + @gain_with_forfeit(bout, side, ferns)
}

// What the forfeit adds to an animal's energy. The claims use this, and the code doesn't.
pub spec fn Round.forfeit_to(self, seat: Seat) -> Int {
  is_owed = @is_challenge and @yours.contest.winner() == @your_side().other()
  paid = if is_owed { min(5, @energy[you] - @your_fighter().stake) } else { 0 }
  if seat == you { -paid } else if seat == @rival_seat() { paid } else { 0 }
}
