// Why taking the photos one viewpoint at a time finds all that each cell is seen from.
part of coverage

pub spec fn is_from(coverage: Coverage, pool: Pool, viewpoint: Int, at: Int) -> Bool {
  coverage.shots.get(at) is some(shot)
    and is_in_pool(coverage, pool, shot)
    and shot.viewpoint == viewpoint
}

pub spec fn group_of(coverage: Coverage, pool: Pool, viewpoint: Int, end: Int) -> [Int] {
  range_list(0, end).filter(at => is_from(coverage, pool, viewpoint, at))
}

// Whether a photo at one of these positions shows the cell.
pub spec fn is_shown(coverage: Coverage, group: [Int], cell: Int) -> Bool {
  any at in group {
    coverage.shots.get(at) is some(shot) and has_cell(shot.footprint, cell)
  }
}

pub proof fn group_shows_what_is_seen(coverage: Coverage, pool: Pool, viewpoint: Int) {
  spec group = group_of(coverage, pool, viewpoint, coverage.shots.size)
  claim every cell: Int {
    is_shown(coverage, group, cell) == is_seen_from(coverage, pool, cell, viewpoint)
  }
}

spec fn views_before(coverage: Coverage, pool: Pool, cell: Int, end: Int) -> Int {
  range_list(0, end).count(viewpoint => is_seen_from(coverage, pool, cell, viewpoint))
}

spec fn with_view(count: Int, is_new: Bool, needed: Int) -> Int {
  if is_new and count < needed { count + 1 } else { count }
}

// Whether each cell that `is_done` is seen, and was counted if it hadn't been, and no other
// changed.
spec fn is_added(
  counts_before: [u8],
  seen_before: [Bool],
  counts: [u8],
  seen: [Bool],
  needed: Int,
  is_done: fn(Int) -> Bool,
) -> Bool {
  counts.size == counts_before.size
    and seen.size == seen_before.size
    and seen.size == counts.size
    and every cell in 0..counts.size {
      seen[cell] == (seen_before[cell] or is_done(cell))
        and counts[cell]
          == with_view(counts_before[cell], is_done(cell) and not seen_before[cell], needed)
    }
}
