// The results of a season that has just ended.
import browser
import fields
import extra/data_table
import ../lore
import ../play
import ../rules/game { Game }
import ../rules/habits { Style }
import ../rules/herd { Seat, herd_size, litter_at, standings, you }
import ./record_sheet { RecordLink }
import ./rival { StyleName }

data Placing { place: Int, name: Text, style: Text, energy: Int, calves: Int, seat: Seat }
Placing is fields.Fields

fn placings(game: Game) -> List<Placing> {
  energy = game.energy()
  var rows = List<Placing>()
  for place, seat in standings(energy) {
    // The habits that the player showed this season are recorded in the new generation.
    animal = if seat == you { game.youngest().animals[you] } else { game.season.herd.animals[seat] }
    rows.push(Placing {
      place: place + 1,
      name: animal.name,
      style: animal.habits.style().name,
      energy: energy[seat],
      calves: litter_at(place),
      seat,
    })
  }

  rows
}

// Only the list scrolls, so that on a phone the nests stay on the screen.
fn scroll_to_place(place: Int) {
  list = document.get_element_by_id("placings") else return

  // The heading is as high as a row.
  row_height = F64(list.scroll_height) / F64(herd_size + 1)
  is_in_view = F64(place + 2) * row_height <= F64(list.client_height)
  list.scroll_top = if is_in_view { 0.0 } else { F64(place - 2) * row_height }
}

pub view Results() {
  live rows = placings(play.current)
  live columns = [
    data_table.column("place", "#", width: 48),
    data_table.column("name", "Name", sortable: false, width: 74),
    data_table.column("style", "Style", width: 80),
    data_table.column("energy", "Energy", sortable: false, width: 58),
    data_table.column("calves", "Calves", sortable: false, width: 58),
  ]
  live table = data_table.table(@rows, row => row.name, @columns, is_paged: false)

  task show_your_row {
    restart on @rows

    await next_draw()
    scroll_to_place(play.current.your_place())
  }

  <section class="panel" id="results">
    <data_table.Table
      table={@table}
      label="The season's results"
      cards={false}
      id="placings"
      class="placings"
    >
      view cell(row, field) {
        if field == "name" {
          <RecordLink
            seat={row.seat}
            name={row.name}
            class="row-link"
            class.your-row={row.seat == you}
          />
        } else if field == "style" and Style.from_name(row.style) is some(kind) {
          <StyleName kind={kind}/>
        } else {
          "{@table.cell_text(row, field)}"
        }
      }
    </data_table.Table>
  </section>
}

// This is written across the sky, over the nests.
pub view Banner() {
  live lines = lore.trend(play.current.season.herd, play.current.youngest())

  <div class="banner">
    if play.current.phase == :finished {
      <h2>{lore.title(play.current.score())}</h2>
      <ol class="litters" aria-label="Your calves in each season">
        for i, litter in play.current.your_litters key i {
          kind = play.current.generations[i + 1].animals[you].habits.style()
          <li
            class="swatch {kind.name}"
            data-tip="Season {i + 1}: {kind.name}, {lore.calves(litter)}"
          >
            <b>"{litter}"</b>
          </li>
        }
      </ol>
      <p>"Your calves each season, in the color of the style you played"</p>
    } else {
      <h2>{@lines.0}</h2>
      <p>{@lines.1}</p>
    }
  </div>
}
