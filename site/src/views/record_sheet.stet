// An animal's record, which opens over the page.
import fields
import extra/data_table
import widgets/dialog
import ../play
import ../rules/herd { Herd, Seat, you }
import ../rules/record { Line, Record }
import ../words
import ./pairs { Pairs }
import ./style_name { StyleName }

var opened: Seat? = none
live herd = play.current.season.herd
live shown = if @opened is some(seat) { Record.of(play.current, seat) } else { none }
pub live is_open = @shown is not none

pub fn open(seat: Seat) { @opened = seat }

// Another tab can play on while a record is open here. In a new herd, its seat is someone else's.
task close_with_its_herd {
  restart on @herd

  @opened = none
}

task close_in_the_dark {
  run while @opened is not none and @shown is none

  @opened = none
}

data Entry { hour: Text, opponent: Text, moves: Text, energy: Text, card: Text }
Entry is fields.Fields

fn entry_for(line: Line, name: Str, among: Herd) -> Entry {
  opponent = among.animals[line.opponent].name
  Entry {
    hour: words.capitalized(line.hour.name) + (if line.is_challenge { " (challenge)" } else { "" }),
    opponent,
    moves: words.story(line, name, opponent),
    energy: words.outcome(line.gain),
    card: if line.card is some(card) { "{card}" } else { "not shown" },
  }
}

pub view RecordLink(seat: Seat, name: Str, ...button) {
  <button
    class="link opens-record"
    aria-label="{words.possessive(name)} record"
    aria-haspopup="dialog"
    on.click={open(seat)}
    ...
  >
    {name}
  </button>
}

pub view RecordSheet() {
  if @opened is some(seat) and @shown is some(record) {
    animal = @herd.animals[seat]
    title = "{words.possessive(animal.name)} record"
    <dialog.Dialog id="record" class="record" aria-label={title} on.close={@opened = none}>
      <header class="dialog-top">
        <h2 tabindex="-1" autofocus>
          {title}
          if seat != you { " " <StyleName kind={animal.habits.style()}/> }
        </h2>
        <button on.click={@opened = none}>"Close"</button>
      </header>
      <div class="row">
        <Pairs name={animal.name} pairs={record.pairs}/>
        <span class="muted">"{play.current.energy()[seat]} energy"</span>
      </div>
      if record.lines.is_empty() {
        <p class="muted">"No contest has been paid out yet this season."</p>
      } else {
        <Entries entries={record.lines.map(line => entry_for(line, animal.name, @herd))}/>
      }
    </dialog.Dialog>
  }
}

view Entries(entries: List<Entry>) {
  live columns = [
    data_table.column("hour", "Hour", sortable: false),
    data_table.column("opponent", "Opponent", sortable: false),
    data_table.column("moves", "Moves", sortable: false, cell_class: "wrap"),
    data_table.column("energy", "Energy", sortable: false, cell_class: "card-top"),
    data_table.column("card", "Own card", sortable: false),
  ]
  live table = data_table.table(entries, entry => entry.hour, @columns)

  <data_table.Table table={@table} label="This season's contests" class="entries"/>
}
