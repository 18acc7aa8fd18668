// The player's moves, and those that the other animals make by habit.
part of round

// Returns false if it isn't the player's turn, or the move isn't allowed.
internal fn Round.play(edit self, move: Move) -> Bool {
  claim result == (old @is_your_turn() and old @yours.contest.allows(move))
  claim if not result { identical(self, old self) }
  claim if result { @yours.contest.moves == old @yours.contest.moves + [move] }

  @is_your_turn() and @yours.contest.play(move)
}

internal fn Round.move_rival(edit self, herd: Herd) {
  require not @yours.contest.is_over() and not @is_your_turn()
  spec before = old self
  spec habits = herd.animals[before.rival_seat()].habits
  spec move = habits.choose(before.rival_fighter().card, before.yours.contest.standoff())
  claim @yours.contest.moves == before.yours.contest.moves + [move]

  @yours.move_by_habit(herd)
}

fn Bout.move_by_habit(edit self, herd: Herd) {
  claim if (old self).follows_habits(herd) { @follows_habits(herd) }

  mover = herd.animals[@seat(@contest.turn)]
  _ = @contest.play(mover.habits.next_move(@contest))
}

// Whether every animal but the player has made just the moves that its own habits choose.
pub spec fn Round.follows_habits(self, herd: Herd) -> Bool {
  every bout in @bouts() { bout.follows_habits(herd) }
}

spec fn Bout.follows_habits(self, herd: Herd) -> Bool {
  every side: Side {
    @seat(side) == you or herd.animals[@seat(side)].habits.explains(@contest, side)
  }
}
