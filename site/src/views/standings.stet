// The race for calves, as a bar for each animal's energy, which opens its record.
import browser
import widgets/list_keys
import ../lore
import ../play
import ../rules/herd { Animal, Seat, herd_size, litter_at, standings, you }
import ./record_sheet

// A bar shows its tooltip while it has the focus.
fn focus_by_key(event: KeyEvent, from: Size) {
  if event.alt or event.meta { return }
  move = list_keys.move_for(event.key, :row) else return
  event.prevent_default()
  place = list_keys.item_after(move, from, herd_size, :stop, _ => true) else return
  Window.focus("place-{place}")
}

// What both kinds of bar need. `height` is a percentage, and `takes_focus` counts as a bar appears.
data Bar { place: Size, energy: Size, height: Int, tab_index: Int, takes_focus: Bool }

pub view Standings() {
  // Tab stops at just this bar.
  var focused_place = 0
  var had_focus = false

  // The place of the bar that opened a record, until the focus is back there.
  var opened_from: Size? = none
  live game = play.current
  live energy = @game.energy()
  live tallest = max(@energy.max() else 0, 30)

  // As the dark comes and goes, bars of one kind replace those of the other, and the focus has to
  // stay at its place. A task runs before the page is drawn, while the old bars are still there.
  task note_focus {
    restart on @game.is_dark(), @game.your_place()

    @had_focus = document.active_element?.matches("#standings *") else false
  }

  // A dialog gives the focus back to the bar that opened it, but that may have been replaced. This
  // goes by the place, since following the animal would tell which stranger it is.
  task return_from_record {
    run while @opened_from is not none and not record_sheet.is_open

    place = @opened_from else return
    await next_draw()
    document.element("#place-{place}").focus(prevent_scroll: true)
    @opened_from = none
  }

  fn open_record(seat: Seat, place: Size) {
    record_sheet.open(seat)
    @opened_from = place
  }

  <section class="panel padded" id="standings" aria-label="Standings">
    <hgroup>
      if @game.season.hour == :dawn and @game.phase == :dueling {
        <h2>"All {herd_size} start level"</h2>
        <p>"The most energy earns the most calves."</p>
      } else {
        <h2>"You're {lore.place_name(@game.your_place())} of {herd_size}"</h2>
        <p>"Ending the season there earns {lore.calves(litter_at(@game.your_place()))}."</p>
      }
    </hgroup>
    <ol>
      for place, seat in standings(@energy) key place {
        bar = Bar {
          place,
          energy: @energy[seat],
          height: 80 * @energy[seat] / @tallest,
          tab_index: if place == @focused_place { 0 } else { -1 },
          takes_focus: @had_focus and place == @focused_place,
        }

        // In the dark, a bar's color or name would give away the rival that has that much energy.
        if seat == you or not @game.is_dark() {
          <KnownBar
            bar={bar}
            seat={seat}
            animal={@game.season.herd.animals[seat]}
            on.open={open_record(seat, place)}
            on.focusin={@focused_place = place}
          />
        } else {
          <StrangerBar bar={bar} on.focusin={@focused_place = place}/>
        }
      }
    </ol>
    <p id="standings-hint" class="muted">
      if @game.is_dark() {
        "In the dark, only your own record opens."
      } else {
        "Choose a bar to open its record."
      }
    </p>
  </section>
}

view KnownBar(bar: Bar, seat: Seat, animal: Animal, on.open, ...li) {
  label = "{animal.name}: {bar.energy} energy"
  <li data-tip={label} tabindex="-1" on.keydown={focus_by_key(event, bar.place)} ...>
    <button
      id="place-{bar.place}"
      class="plain"
      aria-label={label}
      aria-haspopup="dialog"
      aria-describedby="standings-hint"
      data-tip={label}
      tabindex={bar.tab_index}
      on.mount={if bar.takes_focus { element.focus(prevent_scroll: true) }}
      on.click={on.open()}
    >
      <i
        class="swatch {if seat == you { "yours" } else { animal.habits.style().name }}"
        style.height="{bar.height}%"
      ></i>
      <span>{animal.name}</span>
    </button>
    <Litter place={bar.place}/>
  </li>
}

// This opens nothing, so it has no button.
view StrangerBar(bar: Bar, ...li) {
  label = "Someone: {bar.energy} energy"
  <li
    id="place-{bar.place}"
    aria-label={label}
    data-tip={label}
    tabindex={bar.tab_index}
    on.mount={if bar.takes_focus { element.focus(prevent_scroll: true) }}
    on.keydown={focus_by_key(event, bar.place)}
    ...
  >
    <i class="swatch unseen" style.height="{bar.height}%"></i>
    <Litter place={bar.place}/>
  </li>
}

view Litter(place: Size) {
  <small>
    if litter_at(place) > 0 { "{litter_at(place)}" }
  </small>
}
