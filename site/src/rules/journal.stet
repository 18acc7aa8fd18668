// A game is saved as its seed and the player's steps. So a reload can't deal new cards, and saved
// text can't describe a game that the rules wouldn't reach.
import json { Json }
import ./game { Game, Step }

// This goes up whenever the rules change so that saved steps lead to a different game, and
// editions.tests fails until it does.
pub const current_edition = 1

pub type Journal {
  // The rules that the steps were taken under. The first edition's saves didn't say.
  pub readonly edition: Int = 1,
  pub readonly seed: Int,
  pub readonly steps: List<Step> = [],
}

pub Journal is Json

pub fn Journal.new(seed: Int, steps: List<Step> = []) -> Journal {
  claim result.edition == current_edition

  Journal { edition: current_edition, seed, steps }
}

pub fn Journal.with_step(self, step: Step) -> Journal { Journal { ..self, steps: @steps + [step] } }

// A step that can't be taken is passed over.
pub fn Journal.replay(self) -> Game {
  var replayed = Game(@seed)
  for step in @steps {
    _ = replayed.step(step)
    replayed.catch_up()
  }

  replayed
}
