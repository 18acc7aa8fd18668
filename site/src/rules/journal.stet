// A game is saved as its seed and the player's steps. So a reload can't deal new cards, and saved
// text can't describe a game that the rules wouldn't reach.
import json { Json }
import random
import ./game { Game, Step }

// This goes up whenever the rules change so that saved steps lead to a different game, and
// editions.tests fails until it does.
pub const current_edition = 4

// The editions since this one differ only in challenges, so a save with none is the same game.
pub const oldest_resumable_edition = 2

// A lost challenge has cost a forfeit since this one.
const forfeit_edition = 4

// The random stream that gives a new herd's seed when an outdated save gives way. Every tab and
// edition has to deal the same herd for that save, so this must never change.
const new_herd_stream = 2

pub const seed_count = 1_000_000_000

pub type Journal {
  // The rules that the steps were taken under. The first edition's saves didn't say.
  pub readonly edition: Int = 1,
  pub readonly seed: Int,
  pub readonly steps: List<Step> = [],
}

pub Journal is Json

pub fn Journal.new(seed: Int, steps: List<Step> = []) -> Journal {
  claim result.edition == current_edition

  Journal { edition: current_edition, seed, steps }
}

pub fn Journal.with_step(self, step: Step) -> Journal { Journal { ..self, steps: @steps + [step] } }

// All that any two editions' saves have to have in common.
data Heading is Json { edition: Int }

// A later edition may have steps that this one has never heard of, so only its number is read.
pub type Save = game(Journal) | later_edition

// This is none if the text is damaged.
pub fn read(text: Str) -> Save? {
  spec whole = json.try_decode<Journal>(text)
  claim if whole is some(saved) {
    result == if saved.edition > current_edition { Save.later_edition } else { Save.game(saved) }
  }

  claim if result is some(:game(saved)) { saved.edition <= current_edition }

  found = json.try_decode<Journal>(text)
  edition = found?.edition else (try json.try_decode<Heading>(text)).edition
  if edition > current_edition { :later_edition } else { :game(try found) }
}

spec fn Journal.gives_way(self) -> Bool {
  @edition < 2 or (@edition is 2 | 3 and any step in @steps { step is :challenge(_) })
}

pub fn Journal.is_outdated(self) -> Bool {
  claim result == @gives_way()

  @edition < oldest_resumable_edition
    or (@edition < forfeit_edition and @steps.any(step => step is :challenge(_)))
}

// The game to go on with. An outdated one gives way to a new herd, whose seed follows from the old
// one, so that neither a reload nor another tab deals it again.
pub fn Journal.resumed(self) -> Journal {
  require @edition <= current_edition
  claim if @edition == current_edition { result == self }
  claim result.edition == current_edition
  claim if @edition is 2 | 3 and not @gives_way() {
    result.seed == @seed and result.steps == @steps
  }

  claim if @gives_way() { result.steps.is_empty() }

  if not @is_outdated() { return Journal(@seed, steps: @steps) }
  var rng = random.stream(@seed, new_herd_stream)
  Journal(rng.below(seed_count))
}

// A step that can't be taken is passed over.
pub fn Journal.replay(self) -> Game {
  proved require @edition == current_edition

  var replayed = Game(@seed)
  for step in @steps {
    _ = replayed.step(step)
    replayed.catch_up()
  }

  replayed
}
