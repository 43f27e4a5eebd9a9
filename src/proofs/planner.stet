// Why adding up a footprint span by span gives a photo's worth, and why planning doesn't stop
// early.
part of planner

spec fn is_marked(cells: [Bool], cell: Int) -> Bool { 0 <= cell < cells.size and cells[cell] }

spec fn are_short(coverage: Coverage, cells: [Bool]) -> Bool {
  cells.size == coverage.cell_count and every cell, is_in in cells {
    if is_in { is_short(coverage, :counted, cell) }
  }
}

// Whether each cell that `is_done` has been added, or removed, and no other has changed.
spec fn is_set(before: CellSet, after: CellSet, is_in: Bool, is_done: fn(Int) -> Bool) -> Bool {
  every cell: Int {
    after.has(cell) == if is_done(cell) { is_in } else { before.has(cell) }
  }
}

spec fn gain_in(coverage: Coverage, cells: [Bool], shot: Shot) -> Int {
  range_list(0, coverage.cell_count).count(cell => {
    is_marked(cells, cell)
      and has_cell(shot.footprint, cell)
      and not is_seen_from(coverage, :counted, cell, shot.viewpoint)
  })
}

spec fn gain_between(shot: Shot, goal: CellSet, seen: CellSet, from: Int, to: Int) -> Int {
  range_list(from, to)
    .count(cell => goal.has(cell) and has_cell(shot.footprint, cell) and not seen.has(cell))
}

// Where the first `count` spans of a footprint end.
spec fn end_of(shot: Shot, count: Int) -> Int {
  if 0 < count <= shot.footprint.size { shot.footprint[count - 1].end } else { 0 }
}

proof fn all_spans_are_in_order(shot: Shot) {
  claim every second in 0..shot.footprint.size {
    every first in 0..second { shot.footprint[first].end <= shot.footprint[second].start }
  }
}

proof fn span_adds_its_cells(shot: Shot, goal: CellSet, seen: CellSet, at: Int) {
  require 0 <= at < shot.footprint.size

  spec span = shot.footprint[at]
  spec gain = range_list(span.start, span.end).count(cell => goal.has(cell) and not seen.has(cell))
  claim gain_between(shot, goal, seen, 0, span.end)
    == gain_between(shot, goal, seen, 0, end_of(shot, at)) + gain

  prove gain_between(shot, goal, seen, end_of(shot, at), span.start) == 0
  prove gain_between(shot, goal, seen, span.start, span.end) == gain
}

proof fn count_is_gain(
  coverage: Coverage,
  cells: [Bool],
  shot: Shot,
  goal: CellSet,
  seen: CellSet,
) {
  spec end = end_of(shot, shot.footprint.size)

  require cells.size == coverage.cell_count
  require every cell: Int { goal.has(cell) == is_marked(cells, cell) }
  require every cell: Int {
    seen.has(cell) == is_seen_from(coverage, :counted, cell, shot.viewpoint)
  }

  claim gain_in(coverage, cells, shot) == gain_between(shot, goal, seen, 0, end)

  all_spans_are_in_order(shot)
  prove gain_in(coverage, cells, shot) == gain_between(shot, goal, seen, 0, coverage.cell_count)
}

spec fn all_are_worthless(coverage: Coverage) -> Bool {
  every shot in coverage.shots {
    if can_be_sent(coverage, shot) { worth(coverage, shot) == 0 }
  }
}

proof fn nothing_is_left(coverage: Coverage) {
  claim every cell in 0..coverage.cell_count {
    if all_are_worthless(coverage) and is_short(coverage, :counted, cell) {
      view_count(coverage, :usable, cell) < coverage.views
    }
  }
}
