// Joins the cells that need another flight into rectangles on the ground.
import ./coverage { CellState }
import ./grid { Grid }

// The cells in some columns of some rows. Each end is one past the last.
pub data Strip { column: Size, end_column: Size, row: Size, end_row: Size }

// Every hole is in exactly one strip, and no other cell is in any. A run of holes in one row
// lengthens the strip below it, if that has the same columns.
pub fn find(states: [CellState], columns: grid.Side) -> List<Strip> {
  var strips = List<Strip>()
  var latest = Map<(Int, Int), Size>()  // the position of the last strip to have these columns
  for row in 0..states.size / columns {
    for (column, end_column) in runs_of_holes(states[row * columns..(row + 1) * columns]) {
      if latest.get((column, end_column)) is some(at) and strips[at].end_row == row {
        strips[at].end_row = row + 1
      } else {
        latest[(column, end_column)] = strips.size
        strips.push(Strip { column, end_column, row, end_row: row + 1 })
      }
    }
  }

  strips
}

fn runs_of_holes(row: [CellState]) -> List<(Size, Size)> {
  var runs = List<(Size, Size)>()
  for column, state in row {
    if state is not :hole { continue }
    if column > 0 and row[column - 1] is :hole {
      runs[runs.size - 1].1 = column + 1
    } else {
      runs.push((column, column + 1))
    }
  }

  runs
}

// Returns its southwest and northeast corners, as "x,y x,y".
pub fn Strip.corners(self, layout: Grid) -> Text {
  "{corner(layout, @column, @row)} {corner(layout, @end_column, @end_row)}"
}

fn corner(layout: Grid, column: Size, row: Size) -> Text {
  "{layout.origin.x + column * layout.cell_size},{layout.origin.y + row * layout.cell_size}"
}
