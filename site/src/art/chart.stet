// The family chart: a band for each style, and over the bands, a line from each parent to its
// calves.
import browser
import ../rules/family { Member, Spot, ancestry, band }
import ../rules/game { season_count }
import ../rules/habits { Style }
import ../rules/herd { Herd, herd_size }
import ./coat { style_color }
import ./color { hex, ink, ivory }
import ./pen { Pen, dot, line, shape }

// The last column is for the calves of the last season.
pub const column_count = season_count + 1

const highlight = hex(0x6df5b5)

pub data Grid { width: F64, height: F64 }

fn Grid.column_width(self) -> F64 { @width / F64(column_count) }
fn Grid.row_height(self) -> F64 { @height / F64(herd_size) }
fn Grid.x(self, column: Int) -> F64 { (F64(column) + 0.5) * @column_width() }
fn Grid.y(self, row: Int) -> F64 { (F64(row) + 0.5) * @row_height() }

pub fn Grid.spot_at(self, x: F64, y: F64) -> Spot {
  Spot {
    column: (x / @column_width()).floor().to_int_clamped(0, column_count - 1),
    row: (y / @row_height()).floor().to_int_clamped(0, herd_size - 1),
  }
}

pub fn draw(pen: Pen, grid: Grid, generations: [Herd], columns: [List<Member>], picked: Spot?) {
  for style in Style.all {
    shape(pen, band_outline(grid, generations, style), style_color(style).mix(ink, 0.52))
  }

  for column in generations.size..column_count {
    for row in 0..herd_size {
      dot(pen, grid.x(column), grid.y(row), 1.2, ivory, opacity: 0.16)
    }
  }

  // Going backward puts each column's dots over the lines that leave them.
  for column, members in reverse columns {
    for row, member in members {
      animal = generations[column].animals[member.seat]
      color = if animal.is_kin { ivory } else { style_color(animal.habits.style()) }
      if member.parent_row is some(from) {
        opacity = if animal.is_throwback { 0.25 } else { 0.7 }
        line(pen, descent(grid, from, Spot { column, row }), color, 1.1, opacity: opacity)
      }

      dot(pen, grid.x(column), grid.y(row), 0.4 * grid.row_height(), color)
    }
  }

  if picked is some(spot) { draw_ancestry(pen, grid, ancestry(columns, spot)) }
}

fn draw_ancestry(pen: Pen, grid: Grid, spots: [Spot]) {
  for i in 1..spots.size {
    path = descent(grid, spots[i].row, spots[i - 1])
    line(pen, path, ink, 6.0)
    line(pen, path, highlight, 2.5)
  }

  for spot in spots {
    dot(pen, grid.x(spot.column), grid.y(spot.row), 4.5, highlight)
  }
}

fn descent(grid: Grid, parent_row: Int, calf: Spot) -> Text {
  (left, right) = (grid.x(calf.column - 1), grid.x(calf.column))
  "M{left} {grid.y(parent_row)} {bend((left, grid.y(parent_row)), (right, grid.y(calf.row)))}"
}

// The outline runs along the band's top edge, and back along its bottom.
fn band_outline(grid: Grid, generations: [Herd], style: Style) -> Text {
  var upper = List<(F64, F64)>(), lower = List<(F64, F64)>()
  for column, herd in generations {
    (top, bottom) = band(herd, style)
    upper.push((grid.x(column), F64(top) * grid.row_height()))
    lower.insert(0, (grid.x(column), F64(bottom) * grid.row_height()))
  }

  right = F64(generations.size) * grid.column_width()
  "M0 {upper[0].1} {curve_through(upper)} H{right} V{lower[0].1} {curve_through(lower)} H0Z"
}

fn curve_through(points: [(F64, F64)]) -> Text {
  var path = "L{points[0].0} {points[0].1}"
  for i in 1..points.size { path.add(bend(points[i - 1], points[i])) }
  path
}

// A curve that's level at both ends.
fn bend(from: (F64, F64), to: (F64, F64)) -> Text {
  middle = (from.0 + to.0) / 2.0
  "C{middle} {from.1} {middle} {to.1} {to.0} {to.1}"
}
