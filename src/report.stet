// Tells a crew whether it has a sufficient set of photos, or which strips to fly again.
import ./coverage { CellState, Coverage, is_short }
import ./photos { FileName }
import ./snapshots { Snapshot }
import ./strips { Strip }

pub type Verdict =
  | sufficient  // Every cell is covered.
  | uploading   // There's no hole so far, but a photo that's still needed could be corrupt.
  | refly       // Some cells need another flight, whatever happens to the other photos.

fn verdict(states: [CellState]) -> Verdict {
  claim (result is :sufficient) == every state in states { state is :covered | :outside }
  claim (result is :refly) == any state in states { state is :hole }

  if states.has(:hole) { :refly } else if states.has(:waiting) { :uploading } else { :sufficient }
}

// `set` is empty unless it's sufficient, and `strips` unless there's a hole.
pub data Report {
  verdict: Verdict,
  covered: Size,
  waiting: Size,
  holes: Size,
  set: List<FileName>,
  strips: List<Strip>,
}

// Returns a report's verdict, without finding its strips or its set.
pub fn verdict_of(coverage: Coverage) -> Verdict {
  claim (result is :sufficient)
    == every cell in 0..coverage.cell_count { not is_short(coverage, :counted, cell) }
  claim (result is :refly)
    == any cell in 0..coverage.cell_count { is_short(coverage, :usable, cell) }

  verdict(coverage.assess())
}

pub fn of(snapshot: Snapshot) -> Report {
  spec coverage = snapshot.coverage
  spec columns = snapshot.layout.columns
  require snapshot.coverage.cell_count == snapshot.layout.cell_count()

  claim (result.verdict is :sufficient)
    == every cell in 0..coverage.cell_count { not is_short(coverage, :counted, cell) }
  claim (result.verdict is :refly)
    == any cell in 0..coverage.cell_count { is_short(coverage, :usable, cell) }
  claim every row: Size {
    every column: Size {
      strips.has_square(result.strips, column, row)
        == (column < columns and is_short(coverage, :usable, row * columns + column))
    }
  }

  claim result.holes
    == range_list(0, coverage.cell_count).count(cell => is_short(coverage, :usable, cell))
  claim every name in result.set {
    any file in snapshot.files { file.name == name and file.status is :verified }
  }

  claim if result.verdict is :sufficient {
    every file in snapshot.files {
      if file.status is :verified { result.set.has(file.name) }
    }
  }

  cells = snapshot.coverage.assess()
  prove every cell, state in cells {
    (state is :hole) == is_short(coverage, :usable, cell)
      and (state is :covered | :outside) == not is_short(coverage, :counted, cell)
  }

  outcome = verdict(cells)
  holes = cells.map(cell => cell is :hole)
  Report {
    verdict: outcome,
    covered: cells.count(cell => cell is :covered),
    waiting: cells.count(cell => cell is :waiting),
    holes: cells.count(cell => cell is :hole),
    set: if outcome is :sufficient { snapshot.verified_names() } else { [] },
    strips: if outcome is :refly { strips.find(holes, snapshot.layout.columns) } else { [] },
  }
}

pub fn reply(snapshot: Snapshot) -> Text {
  report = of(snapshot)
  lines = report.set.map(name => "\nphoto {name}")
    + report.strips.map(strip => "\nstrip {strip.corners(snapshot.layout)}")
  counts = "{report.covered} {report.waiting} {report.holes}"
  "OK {report.verdict.name} {counts} {lines.size}{lines.join("")}"
}
