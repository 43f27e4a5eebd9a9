// Why counting the bits of a span's words counts its cells.
part of cell_set

spec fn CellSet.is_counted(self, other: CellSet, span: Span, cell: Int) -> Bool {
  span.start <= cell < span.end and @has(cell) and not other.has(cell)
}

proof fn ones_are_counted(bits: u64) {
  claim bits.count_ones() == range_list(0, 64).count(bit => has_bit(bits, bit))
}

proof fn ones_are_cells(bits: u64, first: Int, size: Int, is_in: fn(Int) -> Bool) {
  require size >= 0 and every bit in 0..size { has_bit(bits, bit) == is_in(first + bit) }
  claim range_list(0, size).count(bit => has_bit(bits, bit))
    == range_list(first, first + size).count(is_in)
  decreases size

  if size > 0 { ones_are_cells(bits, first, size - 1, is_in) }
}

proof fn only_the_span_is_counted(cells: CellSet, other: CellSet, span: Span, end: Int) {
  require end >= span.end
  claim range_list(0, end).count(cell => cells.is_counted(other, span, cell))
    == range_list(span.start, span.end).count(cell => cells.has(cell) and not other.has(cell))

  // Nothing is counted before the span, or after it.
  prove range_list(0, span.start).count(cell => cells.is_counted(other, span, cell)) == 0
  prove range_list(span.end, end).count(cell => cells.is_counted(other, span, cell)) == 0
  prove range_list(span.start, span.end).count(cell => cells.is_counted(other, span, cell))
    == range_list(span.start, span.end).count(cell => cells.has(cell) and not other.has(cell))
}
