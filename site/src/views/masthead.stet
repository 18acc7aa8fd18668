// The title, how far the game has gone, and the score.
import icons { Icon }
import widgets/dialog
import ../play
import ../rules/game { season_count }
import ../rules/season { Hour }
import ../sound
import ../words { capitalized }
import ./help { Help }

fn ask_to_start_over() {
  detail = "This game and its family chart will be lost."
  if await dialog.confirm(
    "Start with a new herd?",
    detail: detail,
    accept: "Start over",
    decline: "Keep playing",
  ) {
    play.start_over()
  }
}

pub view Masthead() {
  var shows_help = false
  live now = play.current.season

  <header>
    <h1>"Horns " <em>"and"</em> " Bluster"</h1>
    if not play.must_reload {
      <dl>
        <div>
          <dt>"Season {@now.number} of {season_count}"</dt>
          <dd>{capitalized(@now.weather().name)}</dd>
        </div>
        <div>
          <dt>"Contest {Int(@now.hour) + 1} of {Hour.all.size}"</dt>
          <dd>
            if play.current.is_season_over() { "Hatching" } else { {capitalized(@now.hour.name)} }
          </dd>
        </div>
        <div><dt>"Ferns to win"</dt><dd>"{@now.weather().ferns} energy"</dd></div>
        <div>
          <dt>"Your calves"</dt>
          <dd id="score">
            "{play.current.score()}"
            if play.best_score > 0 { <small>" (best {play.best_score})"</small> }
          </dd>
        </div>
      </dl>
    }
    <div class="tools">
      <button on.click={@shows_help = true}>"How to play"</button>
      <button
        class="ghost icon"
        aria-label="Mute"
        data-tip="Sound"
        aria-pressed={sound.is_muted}
        on.click={sound.toggle()}
      >
        <Icon name={if sound.is_muted { icons.volume_x } else { icons.volume_2 }}/>
      </button>
      <button
        class="ghost icon"
        aria-label="New herd"
        data-tip="New herd"
        on.click={await ask_to_start_over()}
      >
        <Icon name={icons.rotate_ccw}/>
      </button>
    </div>
  </header>
  if @shows_help { <Help on.close={@shows_help = false}/> }
}
