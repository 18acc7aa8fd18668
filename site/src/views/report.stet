// The results of a season that has just ended.
import browser
import fields
import extra/data_table
import ../play
import ../rules/game { Game }
import ../rules/habits { Style }
import ../rules/herd { Seat, herd_size, litter_at, standings, you }
import ./record_sheet { RecordLink }
import ./style_name { StyleName }

data Placing { place: Int, name: Text, style: Style, energy: Int, calves: Int, seat: Seat }
Placing is fields.Fields

fn placings(game: Game) -> List<Placing> {
  energy = game.energy()
  var rows = List<Placing>()
  for place, seat in standings(energy) {
    // The habits that the player showed this season are recorded in the new generation.
    animal = if seat == you { game.youngest().animals[you] } else { game.season.herd.animals[seat] }
    rows.push(Placing {
      place: place + 1,
      name: animal.name,
      style: animal.habits.style(),
      energy: energy[seat],
      calves: litter_at(place),
      seat,
    })
  }

  rows
}

// The heading is as high as a row, and stays at the top as the rows scroll under it.
const heading_rows = 1

// When the list has to scroll to the player's row, this many of those ahead stay in view above it.
const rows_kept_above = 2

// Only the list scrolls, so that on a phone the nests stay on the screen.
fn scroll_to_place(place: Int) {
  list = document.get_element_by_id("placings") else return

  row_height = F64(list.scroll_height) / F64(heading_rows + herd_size)
  row_bottom = F64(heading_rows + place + 1) * row_height
  is_in_view = row_bottom <= F64(list.client_height)
  list.scroll_top = if is_in_view { 0.0 } else { F64(place - rows_kept_above) * row_height }
}

pub view Results() {
  live rows = placings(play.current)
  live columns = [
    data_table.column("place", "#", width: 48),
    data_table.column("name", "Name", sortable: false, width: 74),
    data_table.column("style", "Style", width: 80),
    data_table.column("energy", "Energy", sortable: false, width: 58),
    data_table.column("calves", "Calves", sortable: false, width: 58),
  ]
  live table = data_table.table(@rows, row => row.name, @columns, is_paged: false)

  task show_your_row {
    restart on @rows

    await next_draw()
    scroll_to_place(play.current.your_place())
  }

  <section class="panel" id="results">
    <data_table.Table
      table={@table}
      label="The season's results"
      cards={false}
      id="placings"
      class="placings"
    >
      view cell(row, field) {
        if field == "name" {
          <RecordLink
            seat={row.seat}
            name={row.name}
            class="row-link"
            class.your-row={row.seat == you}
          />
        } else if field == "style" {
          <StyleName kind={row.style}/>
        } else {
          "{@table.cell_text(row, field)}"
        }
      }
    </data_table.Table>
  </section>
}
