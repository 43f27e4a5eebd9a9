// Why adding up a footprint span by span gives a photo's worth, and why planning doesn't stop
// early.
part of planner

spec fn is_marked(cells: [Bool], cell: Int) -> Bool { 0 <= cell < cells.size and cells[cell] }

spec fn are_short(survey: Coverage, cells: [Bool]) -> Bool {
  cells.size == survey.cell_count and every cell, is_in in cells {
    if is_in { is_short(survey, cell) }
  }
}

spec fn lacking_between(survey: Coverage, cells: [Bool], shot: Shot, from: Int, to: Int) -> Int {
  range_list(from, to).count(cell => is_marked(cells, cell) and lacks(survey, cell, shot.viewpoint))
}

spec fn gain_between(survey: Coverage, cells: [Bool], shot: Shot, from: Int, to: Int) -> Int {
  range_list(from, to).count(cell => {
    is_marked(cells, cell)
      and has_cell(shot.footprint, cell)
      and lacks(survey, cell, shot.viewpoint)
  })
}

spec fn gain_in(survey: Coverage, cells: [Bool], shot: Shot) -> Int {
  gain_between(survey, cells, shot, 0, survey.cell_count)
}

// Where the first `count` spans of a footprint end.
spec fn end_of(shot: Shot, count: Int) -> Int {
  if 0 < count <= shot.footprint.size { shot.footprint[count - 1].end } else { 0 }
}

proof fn all_spans_are_in_order(shot: Shot) {
  claim every second in 0..shot.footprint.size {
    every first in 0..second { shot.footprint[first].end <= shot.footprint[second].start }
  }
}

proof fn span_adds_its_cells(survey: Coverage, cells: [Bool], shot: Shot, at: Int) {
  require 0 <= at < shot.footprint.size

  spec span = shot.footprint[at]
  claim gain_between(survey, cells, shot, 0, span.end)
    == gain_between(survey, cells, shot, 0, end_of(shot, at))
      + lacking_between(survey, cells, shot, span.start, span.end)

  prove gain_between(survey, cells, shot, end_of(shot, at), span.start) == 0
  prove gain_between(survey, cells, shot, span.start, span.end)
    == lacking_between(survey, cells, shot, span.start, span.end)
}

proof fn no_gain_after_last_span(survey: Coverage, cells: [Bool], shot: Shot) {
  spec end = end_of(shot, shot.footprint.size)

  require end <= survey.cell_count

  claim gain_in(survey, cells, shot) == gain_between(survey, cells, shot, 0, end)

  all_spans_are_in_order(shot)
}

proof fn short_gain_is_worth(survey: Coverage, cells: [Bool], shot: Shot) {
  require cells.size == survey.cell_count
  require every cell, is_in in cells { is_in == is_short(survey, cell) }
  claim gain_in(survey, cells, shot) == worth(survey, shot)
}

proof fn risky_gain_is_help(survey: Coverage, margin: Margin, cells: [Bool], shot: Shot) {
  require are_short(survey, cells) and risk.are_at_risk(survey, margin, cells)
  claim gain_in(survey, cells, shot) == cells_helped(survey, margin, shot)
  claim gain_in(survey, cells, shot) <= worth(survey, shot)
}

spec fn all_are_worthless(survey: Coverage) -> Bool {
  every shot in survey.shots {
    if can_be_sent(survey, shot) { worth(survey, shot) == 0 }
  }
}

proof fn nothing_is_left(survey: Coverage) {
  claim every cell in 0..survey.cell_count {
    if all_are_worthless(survey) and is_short(survey, cell) {
      view_count(survey, :usable, cell) < survey.views
    }
  }
}
