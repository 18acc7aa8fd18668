// A game is saved as its seed and the player's steps. So a reload can't deal new cards, and saved
// text can't describe a game that the rules wouldn't reach.
import json { Json }
import ./game { Game, Step }

pub data Journal { seed: Int, steps: List<Step> = [] }
pub Journal is Json

// A step that can't be taken is passed over.
pub fn Journal.replay(self) -> Game {
  var replayed = Game(@seed)
  for step in @steps {
    _ = replayed.step(step)
    replayed.catch_up()
  }

  replayed
}
