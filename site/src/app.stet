// Horns and Bluster: a betting duel against a herd whose bluffing habits are inherited.
import ./views/controls { Controls }
import ./views/ring { Ring }

view Page() {
  <main class="dark">
    <section class="panel contest" aria-label="The contest"><Ring/><Controls/></section>
  </main>
}
