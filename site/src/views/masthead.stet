// The title, how far the game has gone, and the score.
import ../play
import ../rules/game { season_count }
import ../rules/season { Hour }
import ../words { capitalized }

pub view Masthead() {
  live now = play.current.season

  <header>
    <h1>"Horns " <em>"and"</em> " Bluster"</h1>
    <dl>
      <div>
        <dt>"Season {@now.number} of {season_count}"</dt><dd>{capitalized(@now.weather().name)}</dd>
      </div>
      <div>
        <dt>"Contest {Int(@now.hour) + 1} of {Hour.all.size}"</dt>
        <dd>{capitalized(@now.hour.name)}</dd>
      </div>
      <div><dt>"Ferns to win"</dt><dd>"{@now.weather().ferns} energy"</dd></div>
      <div><dt>"Your calves"</dt><dd id="score">"{play.current.score()}"</dd></div>
    </dl>
  </header>
}
