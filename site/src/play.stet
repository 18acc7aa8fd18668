// The game in progress. This paces it for a person to watch, and has each step saved.
import ./rules/contest { Move }
import ./rules/game { Step }
import ./saving/best_score as best
import ./saving/saved_game
import ./sound

// How long the page lingers on an entrance or a move before the next thing happens.
const beat_length = 1s

// The views aren't given this, since its seed would tell every card.
live saved = saved_game.in_storage(on.outside_change: resume())

pub var current = @saved.so_far().replay()
pub live best_score = best.calves
pub live have_rules_changed = @saved.have_rules_changed
pub live must_reload = @saved.must_reload

// This counts entrances and moves, so that the picture can tell when to start acting one out.
pub var beat = 0

pub live is_busy = play_out.running

pub fn can_play(move: Move) -> Bool {
  not @is_busy and @current.season.round.is_your_turn() and @current.contest().allows(move)
}

pub fn take_step(step: Step) {
  var next = @current
  if @is_busy or @must_reload or not next.step(step) { return }
  if @saved.save(@saved.so_far().with_step(step)) != :accepted { return }
  @current = next
  best.update(@current.final_score())
  play_out()
}

pub fn start_over() {
  if @saved.save(saved_game.new_journal()) != :accepted { return }
  best.update(@current.final_score())
  @current = @saved.so_far().replay()
  play_out()
}

pub fn look_for_later_edition() { @saved.look_for_later_edition() }

// Shows the game as another tab has left it.
fn resume() {
  play_out.stop()
  @current = @saved.so_far().replay()
  @beat += 1
}

// Shows the player's step, and then whatever follows from it, until the game needs them again.
action play_out() {
  restart if running

  loop {
    sound.announce(@current)
    if @current.phase == :settled { return }
    @beat += 1
    await sleep(beat_length)
    if not @current.advance() { return }
  }
}
