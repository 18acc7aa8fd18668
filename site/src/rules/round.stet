// One round, in which the whole herd pairs off for a contest each. This file says what a round is,
// and its parts in round/ take it from the deal to the payout.
import random { Rng }
import ./contest { Card, Contest, Fighter, Move, Side }
import ./herd { Herd, Seat, all_seats, herd_size, you }

part round/deal, round/moves, round/prices, round/payout

// Only the rules can read the seats, since they would tell who's who in the dark.
pub type Bout { internal opener: Seat, internal answerer: Seat, pub contest: Contest }

internal fn Bout.seat(self, side: Side) -> Seat {
  if side == :opener { @opener } else { @answerer }
}

spec fn is_funded(bout: Bout, energy: [Size]) -> Bool {
  energy.get(bout.opener) == bout.contest.opener.energy
    and energy.get(bout.answerer) == bout.contest.answerer.energy
}

pub type Round {
  // Each animal's energy when the round began.
  pub readonly energy: List<Size>,
  pub readonly yours: Bout,
  // These are played to the end as soon as they're dealt.
  pub readonly others: List<Bout>,
  // Whether the player chose their rival.
  pub readonly is_challenge: Bool = false,
}
  claim @energy.size == herd_size
  // The energy that limits an animal's stake is the energy that it really has.
  claim is_funded(@yours, @energy)
  claim every bout in @others { is_funded(bout, @energy) }
  claim every bout in @others { bout.contest.is_over() }
  claim @yours.opener == you or @yours.answerer == you
  claim has_everyone_once([@yours] + @others)
  claim every method { @is_challenge == old @is_challenge }
  // Once a round is dealt, nobody gets another card, another rival or more energy.
  claim every method {
    @energy == old @energy and @others == old @others and every side: Side {
      @yours.seat(side) == (old @yours).seat(side)
        and @yours.contest.fighter(side).card == (old @yours).contest.fighter(side).card
    }
  }

spec fn has_everyone_once(bouts: [Bout]) -> Bool {
  (every seat: Seat {
    any bout in bouts { bout.has(seat) }
  })
    and every i, bout in bouts {
      bout.opener != bout.answerer and every earlier in 0..i {
        not bouts[earlier].has(bout.opener) and not bouts[earlier].has(bout.answerer)
      }
    }
}

spec fn Bout.has(self, seat: Int) -> Bool { @opener == seat or @answerer == seat }

pub spec fn Round.bouts(self) -> [Bout] { [@yours] + @others }

pub fn Round.your_side(self) -> Side {
  if @yours.opener == you { :opener } else { :answerer }
}

// The contest that an animal is in, and its side there.
internal fn Round.place_of(self, seat: Seat) -> (Bout, Side) {
  claim @bouts().has(result.0) and result.0.seat(result.1) == seat

  bout = if @yours.opener == seat or @yours.answerer == seat {
    @yours
  } else {
    @others.first_where(it => it.opener == seat or it.answerer == seat)
      else panic("every animal has a contest")
  }

  (bout, if bout.opener == seat { :opener } else { :answerer })
}

internal fn Round.rival_seat(self) -> Seat { @yours.seat(@your_side().other()) }
pub fn Round.your_fighter(self) -> Fighter { @yours.contest.fighter(@your_side()) }
pub fn Round.rival_fighter(self) -> Fighter { @yours.contest.fighter(@your_side().other()) }

pub fn Round.is_your_turn(self) -> Bool {
  not @yours.contest.is_over() and @yours.contest.turn == @your_side()
}
