// The race for calves, as a bar for each animal's energy, which opens its record.
import browser
import widgets/list_keys
import ../lore
import ../play
import ../rules/herd { herd_size, litter_at, standings, you }
import ./record_sheet

// A bar shows its tooltip while it has the focus.
fn focus_by_key(event: KeyEvent, from: Size) {
  if event.alt or event.meta { return }
  move = list_keys.move_for(event.key, :row) else return
  event.prevent_default()
  place = list_keys.item_after(move, from, herd_size, :stop, _ => true) else return
  Window.focus("place-{place}")
}

// At the night's payout a bar gets its button back, and hands it the focus if it has that.
fn take_focus_from_bar(button: HTMLButtonElement) {
  if button.matches("li:focus > *") { button.focus(prevent_scroll: true) }
}

pub view Standings() {
  // Tab stops at just this bar.
  var focused_place = 0
  live game = play.current
  live energy = @game.energy()
  live tallest = max(@energy.max() else 0, 30)

  <section class="panel padded" id="standings" aria-label="Standings">
    <hgroup>
      if @game.season.hour == :dawn and @game.phase == :dueling {
        <h2>"All {herd_size} start level"</h2>
        <p>"The most energy earns the most calves."</p>
      } else {
        <h2>"You're {lore.place_name(@game.your_place())} of {herd_size}"</h2>
        <p>"Ending the season there earns {lore.calves(litter_at(@game.your_place()))}."</p>
      }
    </hgroup>
    <ol>
      for place, seat in standings(@energy) key place {
        animal = @game.season.herd.animals[seat]

        // In the dark, a bar's color or name would give away the rival that has that much energy.
        is_known = seat == you or not @game.is_dark()
        label = "{if is_known { animal.name[..] } else { "Someone" }}: {@energy[seat]} energy"

        // A bar that opens nothing has no button, and takes the focus itself.
        stop = if place == @focused_place { 0 } else { -1 }
        height = 80 * @energy[seat] / @tallest
        <li
          id={if is_known { none } else { "place-{place}" }}
          aria-label={if is_known { none } else { label }}
          data-tip={label}
          tabindex={if is_known { -1 } else { stop }}
          on.focusin={@focused_place = place}
          on.keydown={focus_by_key(event, place)}
        >
          if is_known {
            <button
              id="place-{place}"
              class="plain"
              aria-label={label}
              aria-haspopup="dialog"
              aria-describedby="standings-hint"
              data-tip={label}
              tabindex={stop}
              on.mount={take_focus_from_bar(element)}
              on.click={record_sheet.open(seat)}
            >
              <i
                class="swatch {if seat == you { "yours" } else { animal.habits.style().name }}"
                style.height="{height}%"
              ></i>
              <span>{animal.name}</span>
            </button>
          } else {
            <i class="swatch unseen" style.height="{height}%"></i>
          }
          <small>
            if litter_at(place) > 0 { "{litter_at(place)}" }
          </small>
        </li>
      }
    </ol>
    <p id="standings-hint" class="muted">
      if @game.is_dark() {
        "In the dark, only your own record opens."
      } else {
        "Choose a bar to open its record."
      }
    </p>
  </section>
}
