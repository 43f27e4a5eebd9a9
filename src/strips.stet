// Joins marked cells, such as those that need another flight, into rectangles on the ground.
import ./grid { Grid }

// The cells in some columns of some rows. Each end is one past the last.
pub data Strip { column: Size, end_column: Size, row: Size, end_row: Size }
  where column < end_column and row < end_row

pub spec fn Strip.has(self, column: Int, row: Int) -> Bool {
  @column <= column < @end_column and @row <= row < @end_row
}

pub spec fn has_square(strips: [Strip], column: Int, row: Int) -> Bool {
  any strip in strips { strip.has(column, row) }
}

// Whether the strips hold every marked cell in the first `rows` rows, and no other ground.
pub spec fn are_the_marked(strips: [Strip], marks: [Bool], columns: grid.Side, rows: Int) -> Bool {
  every row: Size {
    every column: Size {
      has_square(strips, column, row)
        == (row < rows and column < columns and marks.get(row * columns + column) == true)
    }
  }
}

// Every marked cell is in exactly one strip, and no other is in any. A run of them in one row
// lengthens the strip below it, if that has the same columns.
pub fn find(marks: [Bool], columns: grid.Side) -> List<Strip> {
  claim are_the_marked(result, marks, columns, marks.size / columns)

  var strips = List<Strip>()
  var latest = Map<(Int, Int), Size>()  // the position of the last strip to have these columns
  for row in 0..marks.size / columns {
    invariant are_the_marked(strips, marks, columns, row) and is_index_of(latest, strips)

    spec before = strips
    runs = marked_runs(marks[row * columns..(row + 1) * columns])
    for done, (column, end_column) in runs {
      invariant every y: Size {
        every x: Size {
          has_square(strips, x, y)
            == (has_square(before, x, y) or (y == row and is_in_a_run(runs[..done], x)))
        }
      }

      add_run(edit strips, edit latest, Strip { column, end_column, row, end_row: row + 1 })
    }
  }

  strips
}

spec fn is_index_of(latest: Map<(Int, Int), Size>, strips: [Strip]) -> Bool {
  every columns, at in latest {
    at < strips.size and strips[at].column == columns.0 and strips[at].end_column == columns.1
  }
}

fn add_run(edit strips: List<Strip>, edit latest: Map<(Int, Int), Size>, run: Strip) {
  proved require is_index_of(latest, strips)
  claim is_index_of(latest, strips)
  claim every y: Size {
    every x: Size {
      has_square(strips, x, y) == (has_square(old strips, x, y) or run.has(x, y))
    }
  }

  if latest.get((run.column, run.end_column)) is some(at) and strips[at].end_row == run.row {
    strips[at].end_row = run.end_row
  } else {
    latest[(run.column, run.end_column)] = strips.size
    strips.push(run)
  }
}

spec fn is_in_a_run(runs: [(Size, Size)], column: Int) -> Bool {
  any run in runs { run.0 <= column < run.1 }
}

fn marked_runs(row: [Bool]) -> List<(Size, Size)> {
  claim every run in result { run.0 < run.1 <= row.size }
  claim every column, is_marked in row { is_in_a_run(result, column) == is_marked }

  var runs = List<(Size, Size)>()
  for column, is_marked in row {
    invariant if column > 0 and row[column - 1] {
      runs.size > 0 and runs[runs.size - 1].1 == column
    }

    if not is_marked { continue }
    if column > 0 and row[column - 1] {
      runs[runs.size - 1].1 = column + 1
    } else {
      runs.push((column, column + 1))
    }
  }

  runs
}

// Returns its southwest and northeast corners, as "x,y x,y".
pub fn Strip.corners(self, layout: Grid) -> Text {
  spec first = layout.square(@column, @row)
  spec last = layout.square(@end_column - 1, @end_row - 1)
  claim result == "{first.west},{first.south} {last.east},{last.north}"

  "{corner(layout, @column, @row)} {corner(layout, @end_column, @end_row)}"
}

fn corner(layout: Grid, column: Size, row: Size) -> Text {
  "{layout.origin.x + column * layout.cell_size},{layout.origin.y + row * layout.cell_size}"
}
