// The game in progress. This paces it for a person to watch, and saves it after every step.
import storage
import ./rules/contest { Move }
import ./rules/game { Game, Step }
import ./rules/journal { Journal, current_edition, seed_count }
import ./sound

// How long the page lingers on an entrance or a move before the next thing happens.
const beat_length = 1s

var first_journal = new_journal()

live saved =
  storage.slot("game", @first_journal, from_text: journal.read, on.outside_change: resume())

// What was in the storage when this tab last tried to save, and so is still there if that failed.
var stored_at_last_save: Journal? = none

live best = storage.slot("best", 0)

pub live best_score = @best.value
pub var current = saved_game()

// Until the first move of the new herd, what's saved is still the earlier edition's game.
pub live have_rules_changed = @saved.value.is_outdated()

var has_found_later_edition = false
pub live must_reload = @has_found_later_edition or @saved.value.edition > current_edition

// This counts entrances and moves, so that the picture can tell when to start acting one out.
pub var beat = 0

pub live is_busy = play_out.running

pub fn can_play(move: Move) -> Bool {
  not @is_busy and @current.season.round.is_your_turn() and @current.contest().allows(move)
}

pub fn take_step(step: Step) {
  var next = @current
  if @is_busy or not next.step(step) { return }
  so_far = @saved.value.resumed() else return
  if not save(so_far.with_step(step)) { return }
  @current = next
  save_best()
  play_out()
}

pub fn start_over() {
  if not save(new_journal()) { return }
  save_best()
  @current = saved_game()
  play_out()
}

// Returns false if another tab has saved since this one last heard, as it can while this one is
// frozen or has steps that it couldn't save. The player chose by an old screen, so nothing is
// changed, and `resume` shows the new one. It also returns false for a later edition's save, which
// is never written over.
fn save(next: Journal) -> Bool {
  look_for_later_edition()
  if @must_reload { return false }
  shown = @saved.value
  stored_before = replace(edit @stored_at_last_save, stored_journal())
  if not @saved.has_failed {
    return @saved.change(newest => {
      if newest != shown { return false }
      newest = next
      true
    })
  }

  // A slot whose save has failed takes nothing from other tabs, and once one of them has written,
  // its `change` fails for good. Only `set` ends that, even if it just writes what's there.
  if stored_journal() is some(newest) and newest != stored_before and newest != shown {
    @saved.set(newest)
    resume()
    return false
  }

  @saved.set(next)
  true
}

// This is none if nothing is stored, or it's damaged.
fn stored_journal() -> Journal? { journal.read(try Storage.get(:local, "game")) }

// This tab may not have heard when a later edition saved.
pub fn look_for_later_edition() {
  newest = stored_journal() else return
  if newest.edition > current_edition { @has_found_later_edition = true }
}

// This goes with every save of the game, so that it's tried again if it fails. That takes `set`, as
// it does in `save`.
fn save_best() {
  stored = Storage.get(:local, "best")?.to_int() else 0
  score = max(max(stored, @best.value), @current.final_score() else 0)
  if score > 0 { @best.set(score) }
}

// Without this, a reload before the first move would deal a new card.
task save_first_deal {
  if @saved.found is none { @saved.set(@first_journal) }
}

fn new_journal() -> Journal { Journal(Random.below(seed_count)) }

// A later edition's save has no game to show, so the page draws nothing of this stand-in.
fn saved_game() -> Game { (@saved.value.resumed() else Journal(0)).replay() }

fn resume() {
  play_out.stop()
  @current = saved_game()
  @beat += 1
}

// Shows the player's step, and then whatever follows from it, until the game needs them again.
action play_out() {
  restart if running

  loop {
    sound.announce(@current)
    if @current.phase == :settled { return }
    @beat += 1
    await sleep(beat_length)
    if not @current.advance() { return }
  }
}
