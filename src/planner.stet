// Chooses the photo to upload next.
part proofs/planner

import ./cell_set { CellSet }
import ./coverage { Coverage, Shot, is_seen_from, is_shown, view_count }
import ./grid { has_cell }
import ./risk { Margin }

pub spec fn can_be_sent(survey: Coverage, shot: Shot) -> Bool {
  shot.availability is :pending and shot.sharpness > survey.sharpness_limit
}

pub spec fn is_short(survey: Coverage, cell: Int) -> Bool {
  has_cell(survey.area, cell) and view_count(survey, :counted, cell) < survey.views
}

pub spec fn lacks(survey: Coverage, cell: Int, viewpoint: Int) -> Bool {
  is_short(survey, cell) and not is_seen_from(survey, :counted, cell, viewpoint)
}

// The missing coverage that a photo would add.
pub spec fn worth(survey: Coverage, shot: Shot) -> Int {
  range_list(0, survey.cell_count)
    .count(cell => has_cell(shot.footprint, cell) and lacks(survey, cell, shot.viewpoint))
}

// How many cells at risk a photo would give a viewpoint that no verified photo gives them.
pub spec fn cells_helped(survey: Coverage, margin: Margin, shot: Shot) -> Int {
  range_list(0, survey.cell_count).count(cell => {
    risk.is_at_risk(survey, margin, cell)
      and has_cell(shot.footprint, cell)
      and not is_seen_from(survey, :counted, cell, shot.viewpoint)
  })
}

pub spec fn helps(survey: Coverage, margin: Margin, shot: Shot) -> Bool {
  can_be_sent(survey, shot) and cells_helped(survey, margin, shot) > 0
}

// Photos are compared by the first of these, and then by the second.
pub spec fn merit(survey: Coverage, margin: Margin?, shot: Shot) -> (Int, Int) {
  (
    if margin is some(allowed) { cells_helped(survey, allowed, shot) } else { 0 },
    worth(survey, shot),
  )
}

// Returns the position of the usable photo that gives the most cells a viewpoint that they're short
// of, or none if no photo gives any. With a margin, the cells at risk come before all the others. A
// tie goes to the smallest file, and then to the first.
pub fn choose(survey: Coverage, margin: Margin?) -> Size? {
  // **The best photo.** It's sharp, it adds something, and no other has more merit.
  claim if result is some(at) {
    at < survey.shots.size
      and can_be_sent(survey, survey.shots[at])
      and worth(survey, survey.shots[at]) > 0
      and every shot in survey.shots {
        if can_be_sent(survey, shot) {
          merit(survey, margin, shot) <= merit(survey, margin, survey.shots[at])
        }
      }
  }

  claim if result is none {
    every shot in survey.shots {
      if can_be_sent(survey, shot) { worth(survey, shot) == 0 }
    }
  }

  // **No early stop.** The crew isn't told that it's done while its photos could cover another
  // cell.
  claim if result is none {
    every cell in 0..survey.cell_count {
      if is_short(survey, cell) { view_count(survey, :usable, cell) < survey.views }
    }
  }

  gains = gains_in(survey, short_cells(survey))
  helped = if margin is some(allowed) {
    gains_in(survey, risk.cells_at_risk(survey, allowed))
  } else {
    List.filled(survey.shots.size, 0)
  }

  prove every at, shot in survey.shots {
    if can_be_sent(survey, shot) {
      (helped[at], gains[at]) == merit(survey, margin, shot) and helped[at] <= gains[at]
    }
  }

  var best: Choice? = none
  for at, shot in survey.shots {
    invariant if best is some(choice) {
      choice.at < at
        and can_be_sent(survey, survey.shots[choice.at])
        and (choice.helped, choice.gain) == merit(survey, margin, survey.shots[choice.at])
        and choice.gain > 0
    }

    invariant every earlier in survey.shots[..at] {
      if can_be_sent(survey, earlier) {
        merit(survey, margin, earlier) <= (best?.helped else 0, best?.gain else 0)
      }
    }

    if not is_candidate(survey, shot) { continue }
    choice = Choice { at, helped: helped[at], gain: gains[at], size: shot.size }
    if choice.beats(best) { best = choice }
  }

  proof nothing_is_left(survey)
  best?.at
}

// Returns whether each photo can be sent, and would give one of these short cells a new viewpoint.
pub fn helpers(survey: Coverage, cells: List<Bool>) -> List<Bool> {
  proved require are_short(survey, cells)
  claim result.size == survey.shots.size
  claim every margin: Margin {
    every at, shot in survey.shots {
      if risk.are_at_risk(survey, margin, cells) { result[at] == helps(survey, margin, shot) }
    }
  }

  gains = gains_in(survey, cells)
  List.filled_by(gains.size, at => is_candidate(survey, survey.shots[at]) and gains[at] > 0)
}

fn is_candidate(survey: Coverage, shot: Shot) -> Bool {
  claim result == can_be_sent(survey, shot)

  shot.availability is :pending and survey.includes(:usable, shot)
}

data Choice { at: Size, helped: Int, gain: Int, size: Int }

fn Choice.beats(self, best: Choice?) -> Bool {
  other = best else return @gain > 0
  (@helped, @gain, -@size) > (other.helped, other.gain, -other.size)
}

fn short_cells(survey: Coverage) -> List<Bool> {
  claim result.size == survey.cell_count
  claim every cell, is_in in result { is_in == is_short(survey, cell) }

  counted = survey.tally(:counted)
  in_area = survey.area_mask()
  List.filled_by(survey.cell_count, cell => in_area[cell] and counted[cell] < survey.views)
}

// Returns how many of these cells each usable photo would give a new viewpoint.
fn gains_in(survey: Coverage, cells: [Bool]) -> List<Int> {
  proved require cells.size == survey.cell_count
  claim result.size == survey.shots.size
  claim every at, shot in survey.shots {
    if can_be_sent(survey, shot) { result[at] == gain_in(survey, cells, shot) }
  }

  var gains = List.filled(survey.shots.size, 0)
  if not cells.has(true) { return gains }

  goal = CellSet.of(cells)
  verified = survey.by_viewpoint(:counted)
  var seen = CellSet.empty(survey.cell_count)
  for viewpoint, usable in survey.by_viewpoint(:usable) {
    invariant every cell: Int { not seen.has(cell) }
    invariant every at, shot in survey.shots {
      if can_be_sent(survey, shot) and shot.viewpoint < viewpoint {
        gains[at] == gain_in(survey, cells, shot)
      }
    }

    proof coverage.group_shows_what_is_seen(survey, :counted, viewpoint)
    set_shown(edit seen, survey, verified[viewpoint], true)
    spec before = gains
    for done, at in usable {
      invariant every other, shot in survey.shots {
        gains[other]
          == if usable[..done].has(other) { gain_in(survey, cells, shot) } else { before[other] }
      }

      gains[at] = gain_of(survey.shots[at], goal, seen)
      proof count_is_gain(survey, cells, survey.shots[at], goal, seen)
    }

    set_shown(edit seen, survey, verified[viewpoint], false)
  }

  gains
}

// Adds the cells that are shown by the photos at these positions, or removes them.
fn set_shown(edit cells: CellSet, survey: Coverage, group: [Int], is_in: Bool) {
  claim is_set(old cells, cells, is_in, cell => is_shown(survey, group, cell))

  for at in group {
    spec before = cells
    footprint = survey.shots[at].footprint
    for count, span in footprint {
      invariant is_set(before, cells, is_in, cell => has_cell(footprint[..count], cell))

      cells.set(span, is_in)
    }
  }
}

// Returns how many of the goal's cells a photo shows, apart from those `seen` from its viewpoint.
simd fn gain_of(shot: Shot, goal: CellSet, seen: CellSet) -> Int {
  claim result == gain_between(shot, goal, seen, 0, end_of(shot, shot.footprint.size))

  var gain = 0
  for at, span in shot.footprint {
    // The spans are in order, so no cell is counted twice.
    invariant gain == gain_between(shot, goal, seen, 0, end_of(shot, at))

    gain += goal.count_without(seen, span)
    proof span_adds_its_cells(shot, goal, seen, at)
  }

  gain
}
