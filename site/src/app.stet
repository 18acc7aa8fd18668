// Horns and Bluster: a betting duel against a herd whose bluffing habits are inherited.
import browser
import widgets/dialog
import widgets/shortcuts
import widgets/tooltips
import ./keys
import ./play
import ./views/controls { Controls }
import ./views/family_chart { FamilyChart }
import ./views/masthead { Masthead }
import ./views/record_sheet { RecordSheet }
import ./views/report { Results }
import ./views/ring { Ring }
import ./views/rival { RivalNotes }
import ./views/standings { Standings }

view Page() {
  var listener = shortcuts.Listener()

  <main
    class="dark"
    on.mount={document.on_click(_ => play.look_for_later_edition())}
    on.keydown={if @listener.press(event, keys.commands()) is some(step) { play.take_step(step) }}
  >
    <Masthead/>
    if play.must_reload {
      <p class="alert warning" role="alert">
        "This game was saved by a newer version. Reload to go on."
      </p>
    } else {
      if play.have_rules_changed {
        <p class="alert" role="alert">
          "The rules have changed since your last game, so this is a new herd."
        </p>
      }
      <section class="panel contest" aria-label="The contest"><Ring/><Controls/></section>

      // The whole aside is replaced. If its panels went one by one, the browser would scroll the
      // page to hold the last of them still.
      if play.current.is_season_over() {
        <aside><Results/></aside>
      } else {
        <aside><RivalNotes/><Standings/></aside>
      }
      <FamilyChart/>
      <RecordSheet/>
    }
    <dialog.ConfirmDialog/>
    <tooltips.Tooltips/>
  </main>
}
