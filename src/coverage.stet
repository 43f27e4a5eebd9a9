// Counts the viewpoints that each cell has been seen from, and those that it still could be.
part proofs/coverage

import ./grid { CellNumber, Span, has_cell }
import ./photos { FileSize }
import ./spots { Viewpoint }
import ./surveys { Sharpness, ViewCount }

pub type Availability =
  | verified  // The server has all of it, and it matches its checksum.
  | pending   // The crew still has a file of it to send.
  | gone      // Every file of it is corrupt or lost.

// What coverage and planning depend on in a photo.
pub data Shot {
  availability: Availability,
  listed_files: Size,  // how many of its copies the crew still has to send
  size: FileSize,
  sharpness: Sharpness,
  viewpoint: Viewpoint,
  footprint: List<Span>,
}
  where every i in 1..footprint.size { footprint[i - 1].end <= footprint[i].start },
    availability is not :pending or listed_files > 0

// A survey at one moment. Every span is within `cell_count`.
pub data Coverage {
  cell_count: CellNumber,
  area: List<Span>,
  views: ViewCount,
  sharpness_limit: Sharpness,
  shots: List<Shot>,
}

// Which photos to count: those that count today, or all that still could.
pub type Pool = counted | usable

pub spec fn is_in_pool(coverage: Coverage, pool: Pool, shot: Shot) -> Bool {
  shot.sharpness > coverage.sharpness_limit
    and (shot.availability is :verified or (pool is :usable and shot.availability is :pending))
}

pub spec fn is_seen_from(coverage: Coverage, pool: Pool, cell: Int, viewpoint: Int) -> Bool {
  any shot in coverage.shots {
    is_in_pool(coverage, pool, shot)
      and has_cell(shot.footprint, cell)
      and shot.viewpoint == viewpoint
  }
}

// This counts viewpoints and not photos, so a second photo from one adds nothing.
pub spec fn view_count(coverage: Coverage, pool: Pool, cell: Int) -> Int {
  range_list(0, 1 << 16).count(viewpoint => is_seen_from(coverage, pool, cell, viewpoint))
}

// Whether the survey needs this cell, and the pool's photos show it from too few viewpoints.
pub spec fn is_short(coverage: Coverage, pool: Pool, cell: Int) -> Bool {
  0 <= cell < coverage.cell_count
    and has_cell(coverage.area, cell)
    and view_count(coverage, pool, cell) < coverage.views
}

pub fn Coverage.includes(self, pool: Pool, shot: Shot) -> Bool {
  claim result == is_in_pool(self, pool, shot)

  photos.is_sharp(shot.sharpness, @sharpness_limit) and match shot.availability {
    :verified => true
    :pending => pool is :usable
    :gone => false
  }
}

// Returns the positions of a pool's photos from each viewpoint. Taking one viewpoint at a time
// saves keeping a list of them for each cell, and searching it for each photo that shows the cell.
pub fn Coverage.by_viewpoint(self, pool: Pool) -> List<List<Int>> {
  claim result.size <= 1 << 16 and every shot in @shots { shot.viewpoint < result.size }
  claim every viewpoint, group in result { group == group_of(self, pool, viewpoint, @shots.size) }

  var groups = List<List<Int>>()
  for at, shot in @shots {
    invariant groups.size <= 1 << 16
      and every earlier in @shots[..at] { earlier.viewpoint < groups.size }
    invariant every viewpoint, group in groups { group == group_of(self, pool, viewpoint, at) }

    groups.grow_to(shot.viewpoint + 1, [])
    prove every viewpoint, group in groups { group == group_of(self, pool, viewpoint, at) }
    if @includes(pool, shot) { groups[shot.viewpoint].push(at) }
  }

  groups
}

// Returns how many viewpoints each cell is seen from, up to the number that it needs.
pub fn Coverage.tally(self, pool: Pool) -> List<u8> {
  claim result.size == @cell_count
  claim every cell, count in result { count == min(view_count(self, pool, cell), @views) }

  var counts = List<u8>.filled(@cell_count, 0), seen = List.filled(@cell_count, false)
  for viewpoint, group in @by_viewpoint(pool) {
    invariant every cell, count in counts {
      count == min(views_before(self, pool, cell, viewpoint), @views)
    }

    proof group_shows_what_is_seen(self, pool, viewpoint)
    @add_viewpoint(edit counts, edit seen, group)
  }

  counts
}

// `seen` is only room to work in, so it starts and ends with no cell marked.
fn Coverage.add_viewpoint(self, edit counts: [u8], edit seen: [Bool], group: [Int]) {
  proved require seen.size == counts.size and every mark in seen { not mark }
  claim every mark in seen { not mark }
  claim every cell, count in counts {
    count == with_view((old counts)[cell], is_shown(self, group, cell), @views)
  }

  for done, at in group {
    invariant is_added(
      old counts,
      old seen,
      counts,
      seen,
      @views,
      cell => is_shown(self, group[..done], cell),
    )

    add_shot(edit counts, edit seen, @shots[at], @views)
  }

  for done, at in group {
    invariant every cell, mark in seen {
      mark == (is_shown(self, group, cell) and not is_shown(self, group[..done], cell))
    }

    mark_spans(edit seen, @shots[at].footprint, false)
  }
}

// Counts a photo's viewpoint in each of its cells that hasn't been `seen` from there yet.
simd fn add_shot(edit counts: [u8], edit seen: [Bool], shot: Shot, needed: ViewCount) {
  proved require seen.size == counts.size
  claim is_added(old counts, old seen, counts, seen, needed, cell => has_cell(shot.footprint, cell))

  for span in shot.footprint {
    for cell in span.start..span.end {
      counts[cell] += u8((counts[cell] < u8(needed)) & (not seen[cell]))
      seen[cell] = true
    }
  }
}

fn mark_spans(edit marks: [Bool], spans: [Span], mark: Bool) {
  claim every cell, now in marks {
    now == if has_cell(spans, cell) { mark } else { (old marks)[cell] }
  }

  for span in spans { marks[span.start..span.end].fill(mark) }
}

// Returns whether each cell is part of the survey.
pub fn Coverage.area_mask(self) -> List<Bool> {
  claim result.size == @cell_count
  claim every cell, is_in in result { is_in == has_cell(@area, cell) }

  var in_area = List.filled(@cell_count, false)
  mark_spans(edit in_area, @area, true)
  in_area
}

pub type CellState =
  | outside  // It isn't part of the survey.
  | covered  // Verified photos show it from enough viewpoints.
  | waiting  // They will, if the crew's other photos arrive intact.
  | hole     // It needs another flight.

pub fn Coverage.assess(self) -> List<CellState> {
  claim result.size == @cell_count
  claim every cell, state in result { (state is :outside) == not has_cell(@area, cell) }

  // **Covered.** Only verified, sharp photos count, and each viewpoint counts once.
  claim every cell, state in result {
    (state is :covered) == (has_cell(@area, cell) and view_count(self, :counted, cell) >= @views)
  }

  // **Holes.** A cell is a hole exactly when all the usable photos couldn't cover it enough.
  claim every cell, state in result {
    (state is :hole) == (has_cell(@area, cell) and view_count(self, :usable, cell) < @views)
  }

  counted = @tally(:counted)
  usable = @tally(:usable)
  in_area = @area_mask()

  List.filled_by(@cell_count, cell => {
    state_of(in_area[cell], counted[cell] >= @views, usable[cell] >= @views)
  })
}

table state_of(in_area: Bool, has_enough: Bool, could_have_enough: Bool) -> CellState {
  false | _     | _     => :outside
  true  | true  | _     => :covered
  true  | false | true  => :waiting
  true  | false | false => :hole
}
