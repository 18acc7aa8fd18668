// The game in progress. This paces it for a person to watch, and saves it after every step.
import storage
import ./rules/contest { Move }
import ./rules/game { Step }
import ./rules/journal { Journal }
import ./sound

// How long the page lingers on an entrance or a move before the next thing happens.
const beat_length = 1s

var first_journal = new_journal()
live saved = storage.slot("game", @first_journal, on.outside_change: resume())
live best = storage.slot("best", 0)

pub live best_score = @best.value
pub var current = @saved.value.replay()

// This counts entrances and moves, so that the picture can tell when to start acting one out.
pub var beat = 0

pub live is_busy = play_out.running

pub fn can_play(move: Move) -> Bool {
  not @is_busy and @current.season.round.is_your_turn() and @current.contest().allows(move)
}

pub fn take_step(step: Step) {
  var next = @current
  if @is_busy or not next.step(step) { return }
  if not save(@saved.value.with_step(step)) { return }
  @current = next
  save_best()
  play_out()
}

pub fn start_over() {
  journal = new_journal()
  if not save(journal) { return }
  save_best()
  @current = journal.replay()
  play_out()
}

// Returns false if another tab has saved since this one last heard, as it can while this one is
// frozen. The player chose by an old screen, so nothing is changed, and `resume` shows the new one.
fn save(journal: Journal) -> Bool {
  shown = @saved.value
  @saved.change(newest => {
    if newest != shown { return false }
    newest = journal
    true
  })
}

// This goes with every save of the game, so that it's tried again if it fails.
fn save_best() {
  score = @current.final_score() else 0
  @best.change(newest => newest = max(newest, score))
}

// Without this, a reload before the first move would deal a new card.
task save_first_deal {
  if @saved.found is none { @saved.set(@first_journal) }
}

fn new_journal() -> Journal { Journal(Random.below(1_000_000_000)) }

fn resume() {
  play_out.stop()
  @current = @saved.value.replay()
  @beat += 1
}

// Shows the player's step, and then whatever follows from it, until the game needs them again.
action play_out() {
  restart if running

  loop {
    sound.announce(@current)
    if @current.phase == :settled { return }
    @beat += 1
    await sleep(beat_length)
    if not @current.advance() { return }
  }
}
