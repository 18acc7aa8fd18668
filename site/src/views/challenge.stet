// The offer of this season's challenge, and the list of animals to choose from.
import fields
import extra/data_table
import widgets/dialog
import ../play
import ../rules/game { Game }
import ../rules/herd { Seat, herd_size }
import ../rules/record { Record }
import ../words
import ./pairs { Pairs }
import ./record_sheet { RecordLink }
import ./style_name { StyleName }

// This is only drawn while there's someone to challenge, so the list closes if another tab goes on.
pub view ChallengeButton() {
  var is_choosing = false

  <button
    class="offer"
    aria-haspopup="dialog"
    disabled={play.is_busy}
    on.click={@is_choosing = true}
  >
    "Challenge…"
  </button>
  if @is_choosing { <Leaders on.close={@is_choosing = false}/> }
}

data Leader { seat: Seat, name: Text, energy: Int }
Leader is fields.Fields

fn leaders(game: Game) -> List<Leader> {
  energy = game.energy()
  game.challengeable().map(seat => {
    Leader { seat, name: game.season.herd.animals[seat].name, energy: energy[seat] }
  })
}

view Leaders(on.close) {
  live rows = leaders(play.current)
  live columns = [
    data_table.column("name", "Name", sortable: false),
    data_table.column("style", "Style", has_data: false),
    data_table.column("energy", "Energy", sortable: false),
    data_table.column("pairs", "Pairs", cell_class: "pairs-cell", has_data: false),
    data_table.actions_column("Challenge", width: 116),
  ]

  // One page holds them all. A long list would draw only those in view, for a screen reader too.
  live table =
    data_table.table(@rows, row => row.name, @columns, data_table.Query { page_size: herd_size })

  fn challenge(seat: Seat) {
    on.close()
    play.take_step(:challenge(seat))
  }

  <dialog.Dialog
    id="leaders"
    class="leaders"
    aria-label="Choose your next rival"
    aria-describedby="forfeit"
    on.close={on.close()}
  >
    <header class="dialog-top">
      <h2 tabindex="-1" autofocus>"Choose your next rival"</h2>
      <button on.click={on.close()}>"Not now"</button>
    </header>
    <p id="forfeit">{words.forfeit_warning()}</p>
    <p class="muted">"These are ahead of you. Choose a name to read its record."</p>
    <data_table.Table table={@table} label="The animals ahead of you" class="rows">
      view cell(row, field) {
        match field {
          "name" => <RecordLink seat={row.seat} name={row.name}/>
          "style" => <StyleName kind={play.current.season.herd.animals[row.seat].habits.style()}/>
          "pairs" => if Record.of(play.current, row.seat) is some(record) {
            <Pairs name={row.name} pairs={record.pairs}/>
          }
          "actions" => <button
            class="primary"
            aria-label="Challenge {row.name}"
            on.click={challenge(row.seat)}
          >
            "Challenge"
          </button>
          else => "{@table.cell_text(row, field)}"
        }
      }
    </data_table.Table>
  </dialog.Dialog>
}
