import ./ground { Point }

test "a gap between two flight lines is one strip, whichever way they ran" {
  layout = Grid { origin: Point { x: -100, y: 500 }, cell_size: 10, columns: 4, rows: 5 }
  rows_from_south = ".##." + ".##." + ".##." + "...." + "####"
  marks = rows_from_south.bytes.map(c => c == '#')
  expect find(marks, 4).map(strip => strip.corners(layout))
    == ["-90,500 -70,530", "-100,540 -60,550"]
}

test "each marked cell is in one strip, and no other cell is in any" (rows: List<[Bool; 3]>) {
  marks = rows.flat_map(row => row.map(is_marked => is_marked))
  var times_listed = List.filled(marks.size, 0)
  for strip in find(marks, 3) {
    for row in strip.row..strip.end_row {
      for column in strip.column..strip.end_column { times_listed[row * 3 + column] += 1 }
    }
  }

  expect times_listed == marks.map(is_marked => Int(is_marked))
}
