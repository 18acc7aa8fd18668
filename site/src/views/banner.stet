// The headline at a hatching or the ending, which is written across the sky, over the nests.
import ../lore
import ../play
import ../rules/herd { you }

pub view Banner() {
  live lines = lore.trend(play.current.season.herd, play.current.youngest())

  <div class="banner">
    if play.current.phase == :finished {
      <h2>{lore.title(play.current.score())}</h2>
      <ol class="litters" aria-label="Your calves in each season">
        for i, litter in play.current.your_litters key i {
          kind = play.current.generations[i + 1].animals[you].habits.style()
          <li
            class="swatch {kind.name}"
            data-tip="Season {i + 1}: {kind.name}, {lore.calves(litter)}"
          >
            <b>"{litter}"</b>
          </li>
        }
      </ol>
      <p>"Your calves each season, in the color of the style you played"</p>
    } else {
      <h2>{@lines.0}</h2>
      <p>{@lines.1}</p>
    }
  </div>
}
