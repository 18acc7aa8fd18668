// Horns and Bluster: a betting duel against a herd whose bluffing habits are inherited.
import widgets/dialog
import widgets/tooltips
import ./play
import ./views/controls { Controls }
import ./views/family_chart { FamilyChart }
import ./views/masthead { Masthead }
import ./views/report { Results }
import ./views/ring { Ring }
import ./views/rival { RivalNotes }
import ./views/standings { Standings }

view Page() {
  <main class="dark">
    <Masthead/>
    <section class="panel contest" aria-label="The contest"><Ring/><Controls/></section>
    <aside>
      if play.current.is_season_over() {
        <Results/>
      } else {
        <RivalNotes/>
        <Standings/>
      }
    </aside>
    <FamilyChart/>
    <dialog.ConfirmDialog/>
    <tooltips.Tooltips/>
  </main>
}
