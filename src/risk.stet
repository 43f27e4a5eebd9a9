// Finds the cells that a few failed files could turn into holes.
part proofs/risk

import ./coverage { Coverage, Shot, group_of, is_from, is_in_pool, is_seen_from, view_count }
import ./grid { has_cell }
import ./surveys { ViewCount, max_views }

const max_margin = 8

// How many more files a crew allows to fail, by turning out corrupt or lost.
pub type Margin = Int where 1 <= it <= max_margin

// A number of files. Counting stops at the first number that no margin reaches.
const too_many = max_margin + 1
type Failures = u8 where it <= too_many

// Item `n` is the fewest files that would have to fail to leave a cell `n` viewpoints or fewer.
type Fewest = [Failures; max_views]

// A choice of files to fail: how many of each shot's listed files do.
pub spec data Mishap { failed: List<Int> }

pub spec fn Mishap.is_within(self, coverage: Coverage, margin: Int) -> Bool {
  @failed.size == coverage.shots.size
    and (every at, count in @failed { 0 <= count <= coverage.shots[at].listed_files })
    and @failed.sum() <= margin
}

// Whether a photo that's verified, or still has a file to send, shows the cell from there.
pub spec fn Mishap.spares(self, coverage: Coverage, cell: Int, viewpoint: Int) -> Bool {
  any at, shot in coverage.shots {
    is_in_pool(coverage, :usable, shot)
      and (shot.availability is :verified or (@failed.get(at) else 0) < shot.listed_files)
      and has_cell(shot.footprint, cell)
      and shot.viewpoint == viewpoint
  }
}

// Whether a cell that isn't a hole now would be one.
pub spec fn Mishap.opens(self, coverage: Coverage, cell: Int) -> Bool {
  has_cell(coverage.area, cell)
    and view_count(coverage, :usable, cell) >= coverage.views
    and range_list(0, 1 << 16).count(viewpoint => @spares(coverage, cell, viewpoint))
      < coverage.views
}

pub spec fn is_at_risk(coverage: Coverage, margin: Int, cell: Int) -> Bool {
  any mishap: Mishap {
    mishap.is_within(coverage, margin) and mishap.opens(coverage, cell)
  }
}

pub spec fn are_at_risk(coverage: Coverage, margin: Int, cells: [Bool]) -> Bool {
  cells.size == coverage.cell_count
    and every cell, is_in in cells { is_in == is_at_risk(coverage, margin, cell) }
}

// Returns whether each cell is waiting now, and would be a hole if some `margin` files failed.
pub fn cells_at_risk(coverage: Coverage, margin: Margin) -> List<Bool> {
  // **At risk.** They're exactly the cells that some choice of that many files would make holes.
  claim are_at_risk(coverage, margin, result) by {
    prove every cell, is_in in result { is_in == is_at_risk(coverage, margin, cell) } by {
      count_decides(coverage, margin, cell)
    }
  }

  // A covered cell never is, and nor is one outside the area.
  claim every cell, is_in in result {
    if is_in {
      has_cell(coverage.area, cell) and view_count(coverage, :counted, cell) < coverage.views
    }
  }

  cells = fewest_failures(coverage)
  in_area = coverage.area_mask()

  // A cell that takes no failures is a hole already, and one that's covered takes too many.
  List.filled_by(coverage.cell_count, cell => {
    in_area[cell] and 1 <= cells[cell][coverage.views - 1] <= margin
  })
}

// A cell loses a viewpoint only if all the files that show it from there fail, so this adds those
// up for one viewpoint at a time.
fn fewest_failures(coverage: Coverage) -> List<Fewest> {
  claim result.size == coverage.cell_count
  claim every cell, fewest in result { is_count_of(coverage, cell, 1 << 16, fewest) }

  var cells = List<Fewest>.filled(coverage.cell_count, [0; max_views])
  var files = List<Failures>.filled(coverage.cell_count, 0)
  groups = coverage.by_viewpoint(:usable)
  for viewpoint, group in groups {
    invariant every cell, fewest in cells { is_count_of(coverage, cell, viewpoint, fewest) }

    spec before = cells
    add_viewpoint(edit files, edit cells, coverage, group)
    prove every cell, fewest in cells { is_count_of(coverage, cell, viewpoint + 1, fewest) } by {
      group_has_the_files(coverage, cell, viewpoint)
      count_goes_on(coverage, cell, viewpoint, before[cell], fewest)
    }
  }

  prove every cell, fewest in cells { is_count_of(coverage, cell, 1 << 16, fewest) } by {
    prove every n in 0..max_views {
      least(coverage, cell, 1 << 16, n) == least(coverage, cell, groups.size, n)
    } by {
      unused_viewpoints_cost_nothing(coverage, cell, groups.size, 1 << 16, n)
    }
  }

  cells
}

// `files` is only room to count in, so it starts and ends as zeros.
fn add_viewpoint(edit files: [Failures], edit cells: [Fewest], coverage: Coverage, group: [Int]) {
  proved require files.size == cells.size and every count in files { count == 0 }
  proved require every at in group {
    coverage.shots.get(at) is some(shot) and is_in_pool(coverage, :usable, shot)
  }

  claim every count in files { count == 0 }
  claim every cell, fewest in cells {
    count = min(shares(coverage, cell, group), too_many)
    if count > 0 { is_step((old cells)[cell], count, fewest) } else { fewest == (old cells)[cell] }
  }

  for done, at in group {
    invariant every cell, count in files {
      count == min(shares(coverage, cell, group[..done]), too_many)
    }

    add_files(edit files, coverage.shots[at])
  }

  spec counted = files
  for done, at in group {
    invariant is_moved(
      counted,
      old cells,
      files,
      cells,
      cell => shares(coverage, cell, group[..done]) > 0,
    )

    move_files(edit files, edit cells, coverage.shots[at])
  }
}

// Counts a usable photo's files in each cell that it shows. No failure takes a verified one away.
fn add_files(edit files: [Failures], shot: Shot) {
  claim is_counted(old files, files, shot, cell => has_cell(shot.footprint, cell))

  count =
    u8(if shot.availability is :verified { too_many } else { min(shot.listed_files, too_many) })
  for span in shot.footprint {
    for cell in span.start..span.end { files[cell] = min(files[cell] + count, too_many) }
  }
}

// Gives each of a photo's cells the viewpoint whose files were counted, unless another photo has.
fn move_files(edit files: [Failures], edit cells: [Fewest], shot: Shot) {
  proved require files.size == cells.size
  claim is_moved(old files, old cells, files, cells, cell => has_cell(shot.footprint, cell))

  for span in shot.footprint {
    for cell in span.start..span.end {
      if files[cell] == 0 { continue }
      cells[cell] = with_viewpoint(cells[cell], files[cell])
      files[cell] = 0
    }
  }
}

// Either all of the new viewpoint's files fail, or it takes one of the `n` places that are left.
fn with_viewpoint(fewest: Fewest, files: Failures) -> Fewest {
  claim is_step(fewest, files, result)

  var after = fewest
  after[0] = min(fewest[0] + files, too_many)
  for n in 1..max_views { after[n] = min(fewest[n] + files, fewest[n - 1]) }
  after
}
