// Chooses the photo to upload next.
part proofs/planner

import ./coverage { Coverage, Seen, Shot, is_seen_from, view_count }
import ./grid { has_cell }
import ./risk { Margin }

pub spec fn can_be_sent(survey: Coverage, shot: Shot) -> Bool {
  shot.availability is :pending and shot.sharpness > survey.sharpness_limit
}

pub spec fn is_short(survey: Coverage, cell: Int) -> Bool {
  has_cell(survey.area, cell) and view_count(survey, :counted, cell) < survey.views
}

pub spec fn lacks(survey: Coverage, cell: Int, viewpoint: Int) -> Bool {
  is_short(survey, cell) and not is_seen_from(survey, :counted, cell, viewpoint)
}

// The missing coverage that a photo would add.
pub spec fn worth(survey: Coverage, shot: Shot) -> Int {
  range_list(0, survey.cell_count)
    .count(cell => has_cell(shot.footprint, cell) and lacks(survey, cell, shot.viewpoint))
}

// How many cells at risk a photo would give a viewpoint that no verified photo gives them.
pub spec fn cells_helped(survey: Coverage, margin: Margin, shot: Shot) -> Int {
  range_list(0, survey.cell_count).count(cell => {
    risk.is_at_risk(survey, margin, cell)
      and has_cell(shot.footprint, cell)
      and not is_seen_from(survey, :counted, cell, shot.viewpoint)
  })
}

pub spec fn helps(survey: Coverage, margin: Margin, shot: Shot) -> Bool {
  can_be_sent(survey, shot) and cells_helped(survey, margin, shot) > 0
}

// Photos are compared by the first of these, and then by the second.
pub spec fn merit(survey: Coverage, margin: Margin?, shot: Shot) -> (Int, Int) {
  (
    if margin is some(allowed) { cells_helped(survey, allowed, shot) } else { 0 },
    worth(survey, shot),
  )
}

// Returns the position of the usable photo that gives the most cells a viewpoint that they're short
// of, or none if no photo gives any. With a margin, the cells at risk come before all the others. A
// tie goes to the smallest file, and then to the first.
pub fn choose(survey: Coverage, margin: Margin?) -> Size? {
  // **The best photo.** It's sharp, it adds something, and no other has more merit.
  claim if result is some(at) {
    at < survey.shots.size
      and can_be_sent(survey, survey.shots[at])
      and worth(survey, survey.shots[at]) > 0
      and every shot in survey.shots {
        if can_be_sent(survey, shot) {
          merit(survey, margin, shot) <= merit(survey, margin, survey.shots[at])
        }
      }
  }

  claim if result is none {
    every shot in survey.shots {
      if can_be_sent(survey, shot) { worth(survey, shot) == 0 }
    }
  }

  // **No early stop.** The crew isn't told that it's done while its photos could cover another
  // cell.
  claim if result is none {
    every cell in 0..survey.cell_count {
      if is_short(survey, cell) { view_count(survey, :usable, cell) < survey.views }
    }
  }

  counted = survey.tally(:counted)
  short = Goal(short_cells(survey, counted))
  at_risk = margin.map(allowed => Goal(risk.cells_at_risk(survey, allowed)))
  var best: Choice? = none
  for at, shot in survey.shots {
    invariant if best is some(choice) {
      choice.at < at
        and can_be_sent(survey, survey.shots[choice.at])
        and (choice.helped, choice.gain) == merit(survey, margin, survey.shots[choice.at])
        and choice.gain > 0
    }

    invariant every earlier in survey.shots[..at] {
      if can_be_sent(survey, earlier) {
        merit(survey, margin, earlier) <= (best?.helped else 0, best?.gain else 0)
      }
    }

    if not is_candidate(survey, shot) { continue }
    proof short_gain_is_worth(survey, short.cells, shot)
    proof if margin is some(allowed) and at_risk is some(goal) {
      risky_gain_is_help(survey, allowed, goal.cells, shot)
    }

    // Most photos couldn't win even with a new viewpoint, which is quick to find out.
    var choice = Choice {
      at,
      helped: at_risk?.gain_at_most(survey, shot) else 0,
      gain: short.gain_at_most(survey, shot),
      size: shot.size,
    }

    if not choice.beats(best) { continue }
    choice.helped = at_risk?.gain_of(survey, shot, counted) else 0
    if not choice.beats(best) { continue }
    choice.gain = short.gain_of(survey, shot, counted)
    if choice.beats(best) { best = choice }
  }

  proof nothing_is_left(survey)
  best?.at
}

// Returns whether each photo can be sent, and would give one of these short cells a new viewpoint.
pub fn helpers(survey: Coverage, cells: List<Bool>) -> List<Bool> {
  proved require are_short(survey, cells)
  claim result.size == survey.shots.size
  claim every margin: Margin {
    every at, shot in survey.shots {
      if risk.are_at_risk(survey, margin, cells) { result[at] == helps(survey, margin, shot) }
    }
  } by {
    if risk.are_at_risk(survey, margin, cells) { risky_gain_is_help(survey, margin, cells, shot) }
  }

  counted = survey.tally(:counted)
  goal = Goal(cells)
  survey.shots.map(shot => is_candidate(survey, shot) and goal.gain_of(survey, shot, counted) > 0)
}

fn is_candidate(survey: Coverage, shot: Shot) -> Bool {
  claim result == can_be_sent(survey, shot)

  shot.availability is :pending and survey.includes(:usable, shot)
}

data Choice { at: Size, helped: Int, gain: Int, size: Int }

fn Choice.beats(self, best: Choice?) -> Bool {
  other = best else return @gain > 0
  (@helped, @gain, -@size) > (other.helped, other.gain, -other.size)
}

// Some cells that are short of viewpoints, with how many come before each cell, and then in all.
type Goal { cells: List<Bool>, totals: List<Int> }

fn Goal.new(take cells: List<Bool>) -> Goal {
  claim result.cells == old cells and result.is_totaled()

  var totals: List<Int> = [0]
  for cell, is_in in cells {
    invariant totals.size == cell + 1 and are_running_totals(cells, totals)

    totals.push(totals[cell] + Int(is_in))
  }

  Goal { cells, totals }
}

fn short_cells(survey: Coverage, counted: [Seen]) -> List<Bool> {
  proved require describes(survey, counted)
  claim result.size == survey.cell_count
  claim every cell, is_in in result { is_in == is_short(survey, cell) }

  in_area = survey.area_mask()
  List.filled_by(survey.cell_count, cell => in_area[cell] and counted[cell].size < survey.views)
}

fn Goal.gain_at_most(self, survey: Coverage, shot: Shot) -> Int {
  proved require @cells.size == survey.cell_count and @is_totaled()
  claim result >= gain_in(survey, @cells, shot)

  var total = 0
  for at, span in shot.footprint {
    invariant end_of(shot, at) <= survey.cell_count
      and total >= gain_between(survey, @cells, shot, 0, end_of(shot, at))

    total += @totals[span.end] - @totals[span.start]
    proof span_adds_its_cells(survey, @cells, shot, at)
    proof goal_bounds_gain(survey, @cells, shot, span.start, span.end)
  }

  proof no_gain_after_last_span(survey, @cells, shot)
  total
}

// Returns how many of the goal's cells a photo would give a new viewpoint.
fn Goal.gain_of(self, survey: Coverage, shot: Shot, counted: [Seen]) -> Int {
  proved require describes(survey, counted) and are_short(survey, @cells)
  claim result == gain_in(survey, @cells, shot)

  var gain = 0
  for at, span in shot.footprint {
    invariant end_of(shot, at) <= survey.cell_count
      and gain == gain_between(survey, @cells, shot, 0, end_of(shot, at))

    spec before = gain
    for cell in span.start..span.end {
      invariant gain == before + lacking_between(survey, @cells, shot, span.start, cell)
      invariant cell == span.start or cell <= survey.cell_count

      if @cells[cell] and counted[cell].gains_from(shot.viewpoint, survey.views) { gain += 1 }
    }

    proof span_adds_its_cells(survey, @cells, shot, at)
  }

  proof no_gain_after_last_span(survey, @cells, shot)
  gain
}
