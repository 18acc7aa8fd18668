// What has just happened, and the buttons for what the player can do about it.
import ../play
import ../rules/contest { Move }
import ../words

pub view Controls() {
  live game = play.current

  <div class="controls">
    <p role="status">
      match @game.phase {
        :dueling => {
          <strong>{words.commentary(@game)}</strong>
          if play.can_play(:yield) { <span>{words.prompt(@game)}</span> }
        }
        :settled => {
          <strong>{words.verdict(@game)}</strong>
          <span>{words.payout(@game)}</span>
        }
        :hatching | :finished => <strong>"Season {@game.season.number} is over."</strong>
      }
    </p>
    <div class="buttons">
      match @game.phase {
        :dueling => for move in Move.all { <MoveButton move={move}/> }
        :settled => <GoOn
          label={if @game.season.hour == :night { "Hatch the eggs" } else { "Next contest" }}
        />
        :hatching => <GoOn label="Next season"/>
        :finished => {}
      }
    </div>
  </div>
}

view MoveButton(move: Move) {
  <button
    class="move {move.name}"
    aria-label={words.move_name(move)}
    aria-describedby="cost-{move.name}"
    disabled={not play.can_play(move)}
    on.click={play.take_step(:play(move))}
  >
    {words.move_name(move)}
    <small id="cost-{move.name}">
      if play.current.season.round.is_your_turn() { {words.move_cost(play.current, move)} }
    </small>
  </button>
}

view GoOn(label: Str) {
  <button
    class="primary"
    disabled={play.is_busy}
    autofocus={not play.is_busy}
    on.click={play.take_step(:go_on)}
  >
    {label}
  </button>
}
