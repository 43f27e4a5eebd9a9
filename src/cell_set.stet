// A set of a grid's cells, with a bit for each, so that a span's are counted 64 at a time.
part proofs/cell_set

import masks
import ./grid { CellNumber, Span }

pub type CellSet { words: List<u64> }

pub spec fn CellSet.has(self, cell: Int) -> Bool {
  0 <= cell < 64 * @words.size and has_bit(@words[cell / 64], cell % 64)
}

pub fn CellSet.empty(cell_count: CellNumber) -> CellSet {
  claim every cell: Int { not result.has(cell) }

  CellSet { words: List<u64>.filled(cell_count.ceil_div(64), 0) }
}

pub fn CellSet.of(marks: [Bool]) -> CellSet {
  claim every cell: Int { result.has(cell) == (marks.get(cell) == true) }

  words = List.filled_by(marks.size.ceil_div(64), word => {
    masks.bitmask_x64(bit => marks.get(64 * word + bit) == true)
  })

  CellSet { words }
}

// Adds a span's cells, or removes them.
pub fn CellSet.set(edit self, span: Span, is_in: Bool) {
  claim every cell: Int {
    @has(cell) == if span.start <= cell < span.end { is_in } else { (old self).has(cell) }
  }

  for word in span.start / 64..span.end.ceil_div(64) {
    bits = bits_of(span, word)
    if is_in { @words[word] |= bits } else { @words[word] &= ~bits }
  }
}

// Returns how many of a span's cells are in this set and not in `other`.
pub fn CellSet.count_without(self, other: CellSet, span: Span) -> Int {
  claim result == range_list(span.start, span.end).count(cell => @has(cell) and not other.has(cell))

  var count = 0
  for word in span.start / 64..span.end.ceil_div(64) {
    invariant count == range_list(0, 64 * word).count(cell => @is_counted(other, span, cell))

    bits = @words[word] & ~other.words[word] & bits_of(span, word)
    proof ones_are_cells(bits, 64 * word, 64, cell => @is_counted(other, span, cell))
    proof ones_are_counted(bits)
    count += bits.count_ones()
  }

  proof only_the_span_is_counted(self, other, span, 64 * span.end.ceil_div(64))
  count
}

// Returns the bits of one word that stand for a span's cells.
fn bits_of(span: Span, word: Int) -> u64 {
  require span.start / 64 <= word < span.end.ceil_div(64)
  claim every bit in 0..64 {
    has_bit(result, bit) == (span.start <= 64 * word + bit < span.end)
  }

  all = u64.max_value()
  (all <<% max(span.start - 64 * word, 0)) & (all >> max(64 * (word + 1) - span.end, 0))
}
