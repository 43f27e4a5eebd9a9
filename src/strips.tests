import ./ground { Point }

test "a gap between two flight lines is one strip, whichever way they ran" {
  layout = Grid { origin: Point { x: -100, y: 500 }, cell_size: 10, columns: 4, rows: 5 }
  rows_from_south = ".##." + ".##." + ".##." + "...." + "####"
  states = rows_from_south.bytes.map(c => if c == '#' { CellState.hole } else { :covered })
  expect find(states, 4).map(strip => strip.corners(layout))
    == ["-90,500 -70,530", "-100,540 -60,550"]
}

test "each hole is in one strip, and no other cell is in any" (
  rows: List<[Bool; 3]>,
  other: CellState,
) {
  states = rows.flat_map(row => row.map(is_hole => if is_hole { CellState.hole } else { other }))
  var times_listed = List.filled(states.size, 0)
  for strip in find(states, 3) {
    for row in strip.row..strip.end_row {
      for column in strip.column..strip.end_column { times_listed[row * 3 + column] += 1 }
    }
  }

  expect times_listed == states.map(state => if state is :hole { 1 } else { 0 })
}
