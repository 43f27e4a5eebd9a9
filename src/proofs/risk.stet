// Why counting failures one viewpoint at a time covers every choice of files.
part of risk

// ## The count

// What the shot at `at` adds to the files that would have to fail in a cell.
spec fn share(coverage: Coverage, cell: Int, at: Int) -> Int {
  claim result >= 0

  shot = coverage.shots.get(at) else return 0
  if is_in_pool(coverage, :usable, shot) and has_cell(shot.footprint, cell) {
    weight(shot)
  } else {
    0
  }
}

spec fn weight(shot: Shot) -> Int {
  if shot.availability is :verified { too_many } else { shot.listed_files }
}

spec fn shares(coverage: Coverage, cell: Int, positions: [Int]) -> Int {
  claim result >= 0

  positions.sum(at => share(coverage, cell, at))
}

spec fn viewpoint_at(coverage: Coverage, at: Int) -> Int {
  shot = coverage.shots.get(at) else return 0
  shot.viewpoint
}

spec fn files_from(coverage: Coverage, cell: Int, viewpoint: Int) -> Int {
  claim result >= 0

  range_list(0, coverage.shots.size)
    .sum(at => if viewpoint_at(coverage, at) == viewpoint { share(coverage, cell, at) } else { 0 })
}

// The fewest failures that leave a cell at most `n` of the viewpoints before `end`.
spec fn least(coverage: Coverage, cell: Int, end: Int, n: Int) -> Int {
  claim result >= 0
  decreases end

  if end <= 0 { return 0 }
  if_lost = least(coverage, cell, end - 1, n) + files_from(coverage, cell, end - 1)
  if n <= 0 { if_lost } else { min(if_lost, least(coverage, cell, end - 1, n - 1)) }
}

spec fn is_count_of(coverage: Coverage, cell: Int, end: Int, fewest: Fewest) -> Bool {
  every n in 0..max_views { fewest[n] == min(least(coverage, cell, end, n), too_many) }
}

spec fn is_step(before: Fewest, files: Int, after: Fewest) -> Bool {
  after[0] == min(before[0] + files, too_many)
    and every n in 1..max_views { after[n] == min(before[n] + files, before[n - 1]) }
}

// Whether the shot's files have been counted in the cells that `is_done`, and in no others.
spec fn is_counted(
  before: [Failures],
  after: [Failures],
  shot: Shot,
  is_done: fn(Int) -> Bool,
) -> Bool {
  after.size == before.size and every cell, count in after {
    count == if is_done(cell) { min(before[cell] + weight(shot), too_many) } else { before[cell] }
  }
}

// Whether each cell that `is_done` has been given its counted viewpoint, and no other has changed.
spec fn is_moved(
  files_before: [Failures],
  cells_before: [Fewest],
  files: [Failures],
  cells: [Fewest],
  is_done: fn(Int) -> Bool,
) -> Bool {
  files.size == files_before.size
    and cells.size == cells_before.size
    and files.size == cells.size
    and every cell in 0..cells.size {
      if is_done(cell) and files_before[cell] > 0 {
        files[cell] == 0 and is_step(cells_before[cell], files_before[cell], cells[cell])
      } else {
        files[cell] == files_before[cell] and cells[cell] == cells_before[cell]
      }
    }
}

proof fn group_has_the_files(coverage: Coverage, cell: Int, viewpoint: Int) {
  claim shares(coverage, cell, group_of(coverage, :usable, viewpoint, coverage.shots.size))
    == files_from(coverage, cell, viewpoint)

  filter_sum(
    range_list(0, coverage.shots.size),
    at => is_from(coverage, :usable, viewpoint, at),
    at => share(coverage, cell, at),
  )
}

proof fn more_places_cost_no_more(coverage: Coverage, cell: Int, end: Int, n: Int) {
  require n > 0
  claim least(coverage, cell, end, n) <= least(coverage, cell, end, n - 1)
  decreases end

  if end > 0 {
    more_places_cost_no_more(coverage, cell, end - 1, n)
    if n > 1 { more_places_cost_no_more(coverage, cell, end - 1, n - 1) }
  }
}

proof fn count_goes_on(
  coverage: Coverage,
  cell: Int,
  viewpoint: Int,
  before: Fewest,
  after: Fewest,
) {
  spec files = min(files_from(coverage, cell, viewpoint), too_many)

  require viewpoint >= 0 and is_count_of(coverage, cell, viewpoint, before)
  require if files > 0 { is_step(before, files, after) } else { after == before }

  claim is_count_of(coverage, cell, viewpoint + 1, after)

  prove every n in 0..max_views {
    after[n] == min(least(coverage, cell, viewpoint + 1, n), too_many)
  } by {
    if n > 0 { more_places_cost_no_more(coverage, cell, viewpoint, n) }
  }
}

proof fn unused_viewpoints_cost_nothing(
  coverage: Coverage,
  cell: Int,
  used: Int,
  end: Int,
  n: Int,
) {
  require 0 <= used <= end and every shot in coverage.shots { shot.viewpoint < used }
  claim least(coverage, cell, end, n) == least(coverage, cell, used, n)
  decreases end

  if end > used {
    unused_viewpoints_cost_nothing(coverage, cell, used, end - 1, n)
    if n > 0 { more_places_cost_no_more(coverage, cell, end - 1, n) }
  }
}

// ## A hole takes no failures

proof fn only_holes_are_free(coverage: Coverage, cell: Int, end: Int, n: Int) {
  require n >= 0 and end >= 0
  claim (least(coverage, cell, end, n) == 0)
    == (range_list(0, end).count(viewpoint => is_seen_from(coverage, :usable, cell, viewpoint))
      <= n)
  decreases end

  if end > 0 {
    only_holes_are_free(coverage, cell, end - 1, n)
    if n > 0 { only_holes_are_free(coverage, cell, end - 1, n - 1) }
    seen_takes_a_file(coverage, cell, end - 1)
  }
}

proof fn seen_takes_a_file(coverage: Coverage, cell: Int, viewpoint: Int) {
  claim (files_from(coverage, cell, viewpoint) > 0)
    == is_seen_from(coverage, :usable, cell, viewpoint)
}

// ## No mishap does it with fewer files

spec fn Mishap.failed_before(self, coverage: Coverage, end: Int) -> Int {
  range_list(0, coverage.shots.size)
    .sum(at => if viewpoint_at(coverage, at) < end { @failed.get(at) else 0 } else { 0 })
}

proof fn losing_takes_every_file(coverage: Coverage, cell: Int, mishap: Mishap, viewpoint: Int) {
  require every count in mishap.failed { count >= 0 }
  claim mishap.failed_before(coverage, viewpoint + 1)
    >= mishap.failed_before(coverage, viewpoint)
      + if mishap.spares(coverage, cell, viewpoint) {
        0
      } else {
        files_from(coverage, cell, viewpoint)
      }
}

proof fn none_is_cheaper(coverage: Coverage, cell: Int, mishap: Mishap, end: Int, n: Int) {
  require end >= 0 and every count in mishap.failed { count >= 0 }
  require range_list(0, end).count(viewpoint => mishap.spares(coverage, cell, viewpoint)) <= n
  claim least(coverage, cell, end, n) <= mishap.failed_before(coverage, end)
  decreases end

  if end > 0 {
    losing_takes_every_file(coverage, cell, mishap, end - 1)
    left = if mishap.spares(coverage, cell, end - 1) { n - 1 } else { n }
    none_is_cheaper(coverage, cell, mishap, end - 1, left)
  }
}

// ## One mishap does it with just that many

// The viewpoints that the fewest failures leave.
spec fn kept(coverage: Coverage, cell: Int, end: Int, n: Int) -> [Int] {
  claim result.size <= max(n, 0) and every viewpoint in result { viewpoint < end }
  decreases end

  if end <= 0 { return [] }
  if n > 0 and least(coverage, cell, end, n) == least(coverage, cell, end - 1, n - 1) {
    kept(coverage, cell, end - 1, n - 1) + [end - 1]
  } else {
    kept(coverage, cell, end - 1, n)
  }
}

spec fn toll(coverage: Coverage, cell: Int, end: Int, spared: [Int], at: Int) -> Int {
  viewpoint = viewpoint_at(coverage, at)
  if viewpoint < end and not spared.has(viewpoint) { share(coverage, cell, at) } else { 0 }
}

spec fn total_toll(coverage: Coverage, cell: Int, end: Int, spared: [Int]) -> Int {
  range_list(0, coverage.shots.size).sum(at => toll(coverage, cell, end, spared, at))
}

proof fn toll_goes_on(coverage: Coverage, cell: Int, viewpoint: Int, spared: [Int]) {
  require not spared.has(viewpoint)

  spec so_far = total_toll(coverage, cell, viewpoint, spared)
  claim total_toll(coverage, cell, viewpoint + 1, spared + [viewpoint]) == so_far
  claim total_toll(coverage, cell, viewpoint + 1, spared)
    == so_far + files_from(coverage, cell, viewpoint)
}

proof fn the_rest_cost_the_least(coverage: Coverage, cell: Int, end: Int, n: Int) {
  claim total_toll(coverage, cell, end, kept(coverage, cell, end, n))
    == least(coverage, cell, end, n)
  decreases end

  if end > 0 {
    the_rest_cost_the_least(coverage, cell, end - 1, n)
    the_rest_cost_the_least(coverage, cell, end - 1, n - 1)

    // The last viewpoint is lost.
    toll_goes_on(coverage, cell, end - 1, kept(coverage, cell, end - 1, n))

    // Or it's kept.
    toll_goes_on(coverage, cell, end - 1, kept(coverage, cell, end - 1, n - 1))
  }
}

proof fn count_is_at_most_size(viewpoints: [Int]) {
  claim range_list(0, 1 << 16).count(viewpoint => viewpoints.has(viewpoint)) <= viewpoints.size

  if viewpoints.last() is some(last) {
    earlier = viewpoints[..viewpoints.size - 1]
    count_is_at_most_size(earlier)
    if 0 <= last < 1 << 16 {
      count_differs_at(
        range_list(0, 1 << 16),
        last,
        viewpoint => viewpoints.has(viewpoint),
        viewpoint => earlier.has(viewpoint),
      )
    }
  }
}

spec fn sparing(coverage: Coverage, cell: Int, spared: [Int]) -> Mishap {
  Mishap {
    failed: range_list(0, coverage.shots.size).map(at => toll(coverage, cell, 1 << 16, spared, at)),
  }
}

proof fn sparing_leaves_no_others(coverage: Coverage, margin: Margin, cell: Int, spared: [Int]) {
  require total_toll(coverage, cell, 1 << 16, spared) <= margin

  spec mishap = sparing(coverage, cell, spared)
  claim mishap.is_within(coverage, margin)
  claim range_list(0, 1 << 16).count(viewpoint => mishap.spares(coverage, cell, viewpoint))
    <= spared.size

  prove every at in 0..coverage.shots.size { toll(coverage, cell, 1 << 16, spared, at) <= margin }
  prove every viewpoint in 0..1 << 16 {
    if mishap.spares(coverage, cell, viewpoint) { spared.has(viewpoint) }
  }

  count_is_at_most_size(spared)
}

proof fn count_decides(coverage: Coverage, margin: Margin, cell: Int) {
  spec n = coverage.views - 1
  spec failures = least(coverage, cell, 1 << 16, n)
  claim is_at_risk(coverage, margin, cell)
    == (has_cell(coverage.area, cell) and 1 <= failures <= margin)

  only_holes_are_free(coverage, cell, 1 << 16, n)
  prove every mishap: Mishap {
    if mishap.is_within(coverage, margin) and mishap.opens(coverage, cell) { failures <= margin }
  } by {
    none_is_cheaper(coverage, cell, mishap, 1 << 16, n)
  }

  if has_cell(coverage.area, cell) and 1 <= failures <= margin {
    spared = kept(coverage, cell, 1 << 16, n)
    the_rest_cost_the_least(coverage, cell, 1 << 16, n)
    sparing_leaves_no_others(coverage, margin, cell, spared)

    // Failing the cell's files from all the other viewpoints opens it.
    prove sparing(coverage, cell, spared).opens(coverage, cell)
  }
}

pub proof fn verified_photos_are_spared(coverage: Coverage, margin: Int, cell: Int) {
  require is_at_risk(coverage, margin, cell)
  claim view_count(coverage, :counted, cell) < coverage.views
}
