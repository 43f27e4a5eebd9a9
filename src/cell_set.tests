// The ends of a grid of 200 cells, and the cells on each side of where its words meet.
const edges: List<Int> = [0, 1, 63, 64, 65, 127, 128, 129, 191, 192, 193, 199, 200]

test "a span is counted, added and removed exactly, wherever it starts and ends in a word" {
  (start, end) = (each(edges), each(edges))
  if start >= end { return }

  span = Span { start, end }
  var marks = List.filled_by(200, cell => cell % 3 != 1)
  fifths = CellSet.of(List.filled_by(200, cell => cell % 5 == 0))
  var cells = CellSet.of(marks), expected = 0
  for cell in start..end { expected += Int(marks[cell] and cell % 5 != 0) }
  expect cells.count_without(fifths, span) == expected
  expect cells.count_without(CellSet.empty(200), span) == marks[start..end].count(mark => mark)

  is_in = each(false, true)
  cells.set(span, is_in)
  marks[start..end].fill(is_in)
  expect cells == CellSet.of(marks)
}
