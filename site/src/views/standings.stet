// The race for calves, as a bar for each animal's energy.
import ../lore
import ../play
import ../rules/herd { herd_size, litter_at, standings, you }

pub view Standings() {
  live game = play.current
  live energy = @game.energy()
  live tallest = max(@energy.max() else 0, 30)

  <section class="panel padded" id="standings" aria-label="Standings">
    <hgroup>
      if @game.season.hour == :dawn and @game.phase == :dueling {
        <h2>"All {herd_size} start level"</h2>
        <p>"The most energy earns the most calves."</p>
      } else {
        <h2>"You're {lore.place_name(@game.your_place())} of {herd_size}"</h2>
        <p>"Ending the season there earns {lore.calves(litter_at(@game.your_place()))}."</p>
      }
    </hgroup>
    <ol aria-hidden="true">
      for place, seat in standings(@energy) key place {
        animal = @game.season.herd.animals[seat]

        // In the dark, a bar's color or name would give away the rival that has that much energy.
        is_known = seat == you or not @game.is_dark()
        <li data-tip="{if is_known { animal.name[..] } else { "Someone" }}: {@energy[seat]} energy">
          <i
            class={
              if seat == you {
                "yours"
              } else if is_known {
                animal.habits.style().name
              } else {
                "unseen"
              }
            }
            style.height="{80 * @energy[seat] / @tallest}%"
          ></i>
          <small>
            if litter_at(place) > 0 { "{litter_at(place)}" }
          </small>
        </li>
      }
    </ol>
  </section>
}
