// Horns and Bluster: a betting duel against a herd whose bluffing habits are inherited.
import widgets/dialog
import widgets/shortcuts
import widgets/tooltips
import ./keys
import ./play
import ./views/controls { Controls }
import ./views/family_chart { FamilyChart }
import ./views/masthead { Masthead }
import ./views/report { Results }
import ./views/ring { Ring }
import ./views/rival { RivalNotes }
import ./views/standings { Standings }

view Page() {
  var listener = shortcuts.Listener()

  <main
    class="dark"
    on.keydown={if @listener.press(event, keys.commands()) is some(step) { play.take_step(step) }}
  >
    <Masthead/>
    <section class="panel contest" aria-label="The contest"><Ring/><Controls/></section>
    <aside>
      if play.current.is_season_over() {
        <Results/>
      } else {
        <RivalNotes/>
        <Standings/>
      }
    </aside>
    <FamilyChart/>
    <dialog.ConfirmDialog/>
    <tooltips.Tooltips/>
  </main>
}
