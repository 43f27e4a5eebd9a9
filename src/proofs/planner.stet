// Why adding up a footprint span by span gives a photo's worth, and why planning doesn't stop
// early.
part of planner

spec fn describes(survey: Coverage, counted: [Seen], in_area: [Bool]) -> Bool {
  counted.size == survey.cell_count
    and in_area.size == survey.cell_count
    and every cell in 0..survey.cell_count {
      coverage.is_tally_of(survey, :counted, cell, counted[cell])
        and in_area[cell] == has_cell(survey.area, cell)
    }
}

spec fn short_between(survey: Coverage, from: Int, to: Int) -> Int {
  range_list(from, to).count(cell => is_short(survey, cell))
}

spec fn are_running_totals(survey: Coverage, totals: [Int]) -> Bool {
  every cell, total in totals { total == short_between(survey, 0, cell) }
}

spec fn lacking_between(survey: Coverage, shot: Shot, from: Int, to: Int) -> Int {
  range_list(from, to).count(cell => lacks(survey, cell, shot.viewpoint))
}

spec fn worth_between(survey: Coverage, shot: Shot, from: Int, to: Int) -> Int {
  range_list(from, to)
    .count(cell => has_cell(shot.footprint, cell) and lacks(survey, cell, shot.viewpoint))
}

spec fn worth_before(survey: Coverage, shot: Shot, end: Int) -> Int {
  worth_between(survey, shot, 0, end)
}

// Where the first `count` spans of a footprint end.
spec fn end_of(shot: Shot, count: Int) -> Int {
  if 0 < count <= shot.footprint.size { shot.footprint[count - 1].end } else { 0 }
}

proof fn all_spans_are_in_order(shot: Shot) {
  claim every second in 0..shot.footprint.size {
    every first in 0..second { shot.footprint[first].end <= shot.footprint[second].start }
  }
}

proof fn span_adds_its_cells(survey: Coverage, shot: Shot, at: Int) {
  require 0 <= at < shot.footprint.size

  spec span = shot.footprint[at]
  claim worth_before(survey, shot, span.end)
    == worth_before(survey, shot, end_of(shot, at))
      + lacking_between(survey, shot, span.start, span.end)

  prove worth_between(survey, shot, end_of(shot, at), span.start) == 0
  prove worth_between(survey, shot, span.start, span.end)
    == lacking_between(survey, shot, span.start, span.end)
}

proof fn no_gain_after_last_span(survey: Coverage, shot: Shot) {
  spec end = end_of(shot, shot.footprint.size)

  require end <= survey.cell_count

  claim worth(survey, shot) == worth_before(survey, shot, end)

  all_spans_are_in_order(shot)
}

proof fn short_cells_bound_gain(survey: Coverage, shot: Shot, from: Int, to: Int) {
  require 0 <= from <= to
  claim lacking_between(survey, shot, from, to)
    <= short_between(survey, 0, to) - short_between(survey, 0, from)

  prove lacking_between(survey, shot, from, to) <= short_between(survey, from, to)
}

spec fn all_are_worthless(survey: Coverage) -> Bool {
  every shot in survey.shots {
    if can_be_sent(survey, shot) { worth(survey, shot) == 0 }
  }
}

proof fn nothing_is_left(survey: Coverage) {
  claim every cell in 0..survey.cell_count {
    if all_are_worthless(survey) and is_short(survey, cell) {
      view_count(survey, :usable, cell) < survey.views
    }
  }
}
