// Why counting a snapshot's shots is the same as counting all of the survey's saved files.
part of promises

proof fn same_viewpoints(saved: Saved, snapshot: Snapshot, pool: Pool, cell: Int, viewpoint: Int) {
  require saved.is_read_as(snapshot)
  claim is_seen_from(snapshot.coverage, pool, cell, viewpoint)
    == saved.is_seen_from(pool, cell, viewpoint)
  claim saved.is_seen_from(pool, cell, viewpoint)
    == any file in snapshot.files { is_in(pool, file) and saved.shows(file, cell, viewpoint) }
}

proof fn same_count(saved: Saved, snapshot: Snapshot, pool: Pool, cell: Int) {
  require saved.is_read_as(snapshot) and 0 <= cell < snapshot.coverage.cell_count
  claim saved.is_short(pool, cell)
    == (has_cell(snapshot.coverage.area, cell)
      and view_count(snapshot.coverage, pool, cell) < snapshot.coverage.views)

  prove every viewpoint in 0..1 << 16 {
    is_seen_from(snapshot.coverage, pool, cell, viewpoint)
      == saved.is_seen_from(pool, cell, viewpoint)
  }
}

proof fn same_coverage(saved: Saved, snapshot: Snapshot) {
  require saved.is_read_as(snapshot)
  claim every pool: Pool {
    every cell in 0..snapshot.coverage.cell_count {
      saved.is_short(pool, cell) == is_short(snapshot.coverage, pool, cell)
    }
  } by {
    same_count(saved, snapshot, pool, cell)
  }

  claim every cell in 0..snapshot.coverage.cell_count {
    every viewpoint in 0..1 << 16 {
      saved.is_seen_from(:counted, cell, viewpoint) == any file in snapshot.files {
        file.status is :verified and saved.shows(file, cell, viewpoint)
      }
    }
  }
}

proof fn same_worth(saved: Saved, snapshot: Snapshot, at: Int) {
  require saved.is_read_as(snapshot) and 0 <= at < snapshot.files.size

  spec shot = snapshot.coverage.shots[at]
  claim saved.worth(snapshot.files[at]) == planner.worth(snapshot.coverage, shot)
  claim saved.can_be_sent(snapshot.files[at]) == planner.can_be_sent(snapshot.coverage, shot)

  if saved.state.saved_photo(saved.id, snapshot.files[at].checksum) is some(photo) {
    prove every cell in 0..snapshot.coverage.cell_count {
      saved.gains_from(photo, cell)
        == (has_cell(shot.footprint, cell)
          and planner.lacks(snapshot.coverage, cell, shot.viewpoint))
    } by {
      same_count(saved, snapshot, :counted, cell)
      same_viewpoints(saved, snapshot, :counted, cell, shot.viewpoint)
    }
  }
}

// A file that isn't in the snapshot has a copy there, which is verified or is worth as much.
proof fn a_copy_stands_in(saved: Saved, snapshot: Snapshot, file: File) {
  require saved.is_read_as(snapshot) and saved.can_be_sent(file) and saved.worth(file) > 0
  claim any at in 0..snapshot.files.size {
    saved.can_be_sent(snapshot.files[at]) and saved.worth(snapshot.files[at]) == saved.worth(file)
  }

  prove snapshots.has_as_good_a_copy(snapshot.files, file)

  if snapshot.files.find_where(
    other => other.checksum == file.checksum and snapshots.rank(other.status) >= 1
  ) is some(at) and saved.state.saved_photo(saved.id, file.checksum) is some(photo) {
    prove if snapshot.files[at].status is :verified {
      every cell in 0..snapshot.coverage.cell_count { not saved.gains_from(photo, cell) }
    }
  }
}

spec fn offers(coverage: Coverage, shot: Shot, cell: Int) -> Bool {
  planner.can_be_sent(coverage, shot)
    and has_cell(shot.footprint, cell)
    and not is_seen_from(coverage, :counted, cell, shot.viewpoint)
}

// A cell at risk has more usable viewpoints than verified ones.
proof fn some_photo_helps(coverage: Coverage, margin: Margin, cell: Int) {
  require 0 <= cell < coverage.cell_count and risk.is_at_risk(coverage, margin, cell)
  claim any shot in coverage.shots {
    planner.helps(coverage, margin, shot) and planner.worth(coverage, shot) > 0
  }

  risk.verified_photos_are_spared(coverage, margin, cell)

  if coverage.shots.first_where(shot => offers(coverage, shot, cell)) is some(shot) {
    // The cell is among those that the photo's gains are counted over.
    prove range_list(0, coverage.cell_count)[cell] == cell
  }
}

// The same files could have failed before it arrived, and would have done at least as much harm.
proof fn arrival_adds_no_risk(
  before: Coverage,
  after: Coverage,
  margin: Margin,
  at: Int,
  cell: Int,
) {
  require has_arrived(before, after, at) and risk.is_at_risk(after, margin, cell)
  claim risk.is_at_risk(before, margin, cell)

  prove every viewpoint in 0..1 << 16 {
    is_seen_from(after, :usable, cell, viewpoint) == is_seen_from(before, :usable, cell, viewpoint)
  }

  prove every mishap: risk.Mishap {
    if mishap.is_within(after, margin) and mishap.opens(after, cell) {
      mishap.is_within(before, margin) and mishap.opens(before, cell)
    }
  } by {
    prove every viewpoint in 0..1 << 16 {
      if mishap.spares(before, cell, viewpoint) { mishap.spares(after, cell, viewpoint) }
    }
  }
}
