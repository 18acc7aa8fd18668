// What has just happened, and the buttons for what the player can do about it.
import browser
import ../lore
import ../play
import ../rules/contest { Move }
import ../rules/game { season_count }
import ../words
import ./challenge { ChallengeButton }

pub view Controls() {
  live game = play.current

  <div class="controls">
    <p role="status">
      match @game.phase {
        :dueling => {
          <strong>{words.commentary(@game)}</strong>
          if play.can_play(:yield) { <span>{words.prompt(@game)}</span> }
        }
        :settled => {
          <strong>{words.verdict(@game)}</strong>
          <span>{words.payout(@game)}</span>
        }
        :hatching => {
          <strong>{lore.season_result(@game)}</strong>
          <span>{lore.your_legacy(@game)}</span>
        }
        :finished => {
          <strong>"You had {lore.calves(@game.score())} in twelve seasons."</strong>
          <span>"The last generation has {@game.youngest().kin_count()} of your kin."</span>
        }
      }
    </p>
    <div class="buttons">
      match @game.phase {
        :dueling => for move in Move.all { <MoveButton move={move}/> }
        :settled => {
          <GoOn
            label={if @game.season.hour == :night { "Hatch the eggs" } else { "Next contest" }}
          />
          if not @game.challengeable().is_empty() { <ChallengeButton/> }
        }
        :hatching => <GoOn
          label={
            if @game.season.number == season_count { "See your legacy" } else { "Next season" }
          }
        />
        :finished => <button class="primary" disabled={play.is_busy} on.click={play.start_over()}>
          "Play again"
        </button>
      }
    </div>
    if not @game.is_season_over() {
      <small id="challenge" class="muted">{words.challenge_status(@game)}</small>
    }
  </div>
}

view MoveButton(move: Move) {
  <button
    class="move {move.name}"
    class.in-challenge={play.current.season.round.is_challenge}
    aria-label={words.move_name(move)}
    aria-describedby="cost-{move.name}"
    disabled={not play.can_play(move)}
    on.click={play.take_step(:play(move))}
  >
    {words.move_name(move)}
    <small id="cost-{move.name}">
      if play.current.season.round.is_your_turn() { {words.move_cost(play.current, move)} }
    </small>
  </button>
}

// When a focused button is removed, the focus falls to the page as a whole.
fn is_focus_free() -> Bool { document.active_element?.matches("body, main") else true }

view GoOn(label: Str) {
  // `autofocus` would take the focus from anything, and scroll the page to this button.
  task take_free_focus {
    run while not play.is_busy

    await next_draw()
    if is_focus_free() { document.element("button#go-on").focus(prevent_scroll: true) }
  }

  <button
    id="go-on"
    class="primary"
    disabled={play.is_busy}
    aria-describedby={if play.current.is_season_over() { none } else { "challenge" }}
    on.click={play.take_step(:go_on)}
  >
    {label}
  </button>
}
