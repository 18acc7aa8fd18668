// The family chart's layout. It has a column for each generation, and a row for each animal.
import ./habits { Style }
import ./herd { Herd, Seat, all_seats, herd_size, you }

pub data Spot { column: Int, row: Int }

// `parent_row` is in the column before. The player's own line runs straight along row 0.
pub data Member { seat: Seat, parent_row: Int? }

// The player is on top, and then each style's animals, in the order of their parents so that the
// lines of a family stay together.
pub fn lay_out(generations: [Herd]) -> List<List<Member>> {
  var columns = List<List<Member>>()
  for herd in generations {
    column = arrange(herd, columns.last() else [])
    columns.push(column)
  }

  columns
}

fn arrange(herd: Herd, parents: [Member]) -> List<Member> {
  claim result.size == herd_size

  var members = all_seats().map(seat => {
    parent = if seat == you { some(seat) } else { herd.animals[seat].parent }
    Member { seat, parent_row: parents.find_where(member => member.seat == parent) }
  })

  members.sort_by(member => {
    (member.seat != you, Int(herd.animals[member.seat].habits.style()), member.parent_row else 0)
  })

  members
}

// The first row of a style's band, and the row after its last.
pub fn band(herd: Herd, style: Style) -> (Int, Int) {
  top = 1 + Style.all[..Int(style)].sum(above => herd.count(above))
  (top, top + herd.count(style))
}

// An animal and all of its ancestors, back to a founder.
pub fn ancestry(columns: [List<Member>], of: Spot) -> List<Spot> {
  var line: List<Spot> = [of], spot = of
  while columns[spot.column][spot.row].parent_row is some(row) {
    spot = Spot { column: spot.column - 1, row }
    line.push(spot)
  }

  line
}
