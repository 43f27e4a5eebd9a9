// Chooses the photo to upload next.
part proofs/planner

import ./cell_set { CellSet }
import ./coverage {
  Coverage, Shot, group_shows_what_is_seen, is_seen_from, is_short, is_shown, view_count,
}
import ./grid { has_cell }
import ./risk { Margin }

pub spec fn can_be_sent(coverage: Coverage, shot: Shot) -> Bool {
  shot.availability is :pending and shot.sharpness > coverage.sharpness_limit
}

pub spec fn lacks(coverage: Coverage, cell: Int, viewpoint: Int) -> Bool {
  is_short(coverage, :counted, cell) and not is_seen_from(coverage, :counted, cell, viewpoint)
}

// The missing coverage that a photo would add.
pub spec fn worth(coverage: Coverage, shot: Shot) -> Int {
  range_list(0, coverage.cell_count)
    .count(cell => has_cell(shot.footprint, cell) and lacks(coverage, cell, shot.viewpoint))
}

// How many cells at risk a photo would give a viewpoint that no verified photo gives them.
pub spec fn cells_helped(coverage: Coverage, margin: Margin, shot: Shot) -> Int {
  range_list(0, coverage.cell_count).count(cell => {
    risk.is_at_risk(coverage, margin, cell)
      and has_cell(shot.footprint, cell)
      and not is_seen_from(coverage, :counted, cell, shot.viewpoint)
  })
}

pub spec fn helps(coverage: Coverage, margin: Margin, shot: Shot) -> Bool {
  can_be_sent(coverage, shot) and cells_helped(coverage, margin, shot) > 0
}

// Photos are compared by the first of these, and then by the second.
pub spec fn merit(coverage: Coverage, margin: Margin?, shot: Shot) -> (Int, Int) {
  (
    if margin is some(allowed) { cells_helped(coverage, allowed, shot) } else { 0 },
    worth(coverage, shot),
  )
}

// Returns the position of the usable photo that gives the most cells a viewpoint that they're short
// of, or none if no photo gives any. With a margin, the cells at risk come before all the others. A
// tie goes to the smallest file, and then to the first.
pub fn choose(coverage: Coverage, margin: Margin?) -> Size? {
  // **The best photo.** It's sharp, it adds something, and no other has more merit.
  claim if result is some(at) {
    at < coverage.shots.size
      and can_be_sent(coverage, coverage.shots[at])
      and worth(coverage, coverage.shots[at]) > 0
      and every shot in coverage.shots {
        if can_be_sent(coverage, shot) {
          merit(coverage, margin, shot) <= merit(coverage, margin, coverage.shots[at])
        }
      }
  }

  claim if result is none {
    every shot in coverage.shots {
      if can_be_sent(coverage, shot) { worth(coverage, shot) == 0 }
    }
  }

  // **No early stop.** The crew isn't told that it's done while its photos could cover another
  // cell.
  claim if result is none {
    every cell in 0..coverage.cell_count {
      if is_short(coverage, :counted, cell) { view_count(coverage, :usable, cell) < coverage.views }
    }
  }

  gains = gains_in(coverage, short_cells(coverage))
  helped = if margin is some(allowed) {
    gains_in(coverage, risk.cells_at_risk(coverage, allowed))
  } else {
    List.filled(coverage.shots.size, 0)
  }

  prove every at, shot in coverage.shots {
    if can_be_sent(coverage, shot) {
      (helped[at], gains[at]) == merit(coverage, margin, shot) and helped[at] <= gains[at]
    }
  }

  var best: Choice? = none
  for at, shot in coverage.shots {
    invariant if best is some(choice) {
      choice.at < at
        and can_be_sent(coverage, coverage.shots[choice.at])
        and (choice.helped, choice.gain) == merit(coverage, margin, coverage.shots[choice.at])
        and choice.gain > 0
    }

    invariant every earlier in coverage.shots[..at] {
      if can_be_sent(coverage, earlier) {
        merit(coverage, margin, earlier) <= (best?.helped else 0, best?.gain else 0)
      }
    }

    if not is_candidate(coverage, shot) { continue }
    choice = Choice { at, helped: helped[at], gain: gains[at], size: shot.size }
    if choice.beats(best) { best = choice }
  }

  proof nothing_is_left(coverage)
  best?.at
}

// Returns whether each photo can be sent, and would give one of these short cells a new viewpoint.
pub fn helpers(coverage: Coverage, cells: List<Bool>) -> List<Bool> {
  proved require are_short(coverage, cells)
  claim result.size == coverage.shots.size
  claim every margin: Margin {
    every at, shot in coverage.shots {
      if risk.are_at_risk(coverage, margin, cells) { result[at] == helps(coverage, margin, shot) }
    }
  }

  gains = gains_in(coverage, cells)
  List.filled_by(gains.size, at => is_candidate(coverage, coverage.shots[at]) and gains[at] > 0)
}

fn is_candidate(coverage: Coverage, shot: Shot) -> Bool {
  claim result == can_be_sent(coverage, shot)

  shot.availability is :pending and coverage.includes(:usable, shot)
}

data Choice { at: Size, helped: Int, gain: Int, size: Int }

fn Choice.beats(self, best: Choice?) -> Bool {
  other = best else return @gain > 0
  (@helped, @gain, -@size) > (other.helped, other.gain, -other.size)
}

fn short_cells(coverage: Coverage) -> List<Bool> {
  claim result.size == coverage.cell_count
  claim every cell, is_in in result { is_in == is_short(coverage, :counted, cell) }

  counted = coverage.tally(:counted)
  in_area = coverage.area_mask()
  List.filled_by(coverage.cell_count, cell => in_area[cell] and counted[cell] < coverage.views)
}

// Returns how many of these cells each usable photo would give a new viewpoint.
fn gains_in(coverage: Coverage, cells: [Bool]) -> List<Int> {
  proved require cells.size == coverage.cell_count
  claim result.size == coverage.shots.size
  claim every at, shot in coverage.shots {
    if can_be_sent(coverage, shot) { result[at] == gain_in(coverage, cells, shot) }
  }

  var gains = List.filled(coverage.shots.size, 0)
  if not cells.has(true) { return gains }

  goal = CellSet.of(cells)
  verified = coverage.by_viewpoint(:counted)
  var seen = CellSet.empty(coverage.cell_count)
  for viewpoint, usable in coverage.by_viewpoint(:usable) {
    invariant every cell: Int { not seen.has(cell) }
    invariant every at, shot in coverage.shots {
      if can_be_sent(coverage, shot) and shot.viewpoint < viewpoint {
        gains[at] == gain_in(coverage, cells, shot)
      }
    }

    proof group_shows_what_is_seen(coverage, :counted, viewpoint)
    set_shown(edit seen, coverage, verified[viewpoint], true)
    spec before = gains
    for done, at in usable {
      invariant every other, shot in coverage.shots {
        gains[other]
          == if usable[..done].has(other) { gain_in(coverage, cells, shot) } else { before[other] }
      }

      gains[at] = gain_of(coverage.shots[at], goal, seen)
      proof count_is_gain(coverage, cells, coverage.shots[at], goal, seen)
    }

    set_shown(edit seen, coverage, verified[viewpoint], false)
  }

  gains
}

// Adds the cells that are shown by the photos at these positions, or removes them.
fn set_shown(edit cells: CellSet, coverage: Coverage, group: [Int], is_in: Bool) {
  claim is_set(old cells, cells, is_in, cell => is_shown(coverage, group, cell))

  for at in group {
    spec before = cells
    footprint = coverage.shots[at].footprint
    for count, span in footprint {
      invariant is_set(before, cells, is_in, cell => has_cell(footprint[..count], cell))

      cells.set(span, is_in)
    }
  }
}

// Returns how many of the goal's cells a photo shows, apart from those `seen` from its viewpoint.
simd fn gain_of(shot: Shot, goal: CellSet, seen: CellSet) -> Int {
  claim result == gain_between(shot, goal, seen, 0, end_of(shot, shot.footprint.size))

  var gain = 0
  for at, span in shot.footprint {
    // The spans are in order, so no cell is counted twice.
    invariant gain == gain_between(shot, goal, seen, 0, end_of(shot, at))

    gain += goal.count_without(seen, span)
    proof span_adds_its_cells(shot, goal, seen, at)
  }

  gain
}
