// Tells a crew whether it can leave the airfield, if it allows for a few files to fail.
import ./coverage { is_short }
import ./planner
import ./report
import ./risk { Margin, is_at_risk }
import ./snapshots { Snapshot }
import ./strips { Strip }

pub type Advice =
  | wait   // That many failures could open a new hole.
  | fly    // They couldn't, but there's a hole already.
  | leave  // They couldn't, and there's none.

// `files` and `bytes` are the most that's left to send before the advice stops being to wait.
pub data Outlook {
  advice: Advice,
  cells: Size = 0,
  files: Size = 0,
  bytes: Int = 0,
  watch: List<Strip> = [],
}

// Whether the photo at `at` helps, and isn't the one that's being uploaded.
spec fn is_still_needed(snapshot: Snapshot, helps: [Bool], at: Int) -> Bool {
  helps.get(at) == true and snapshot.upload?.file.checksum != snapshot.files.get(at)?.checksum
}

spec fn files_needed(snapshot: Snapshot, helps: [Bool], end: Int) -> Int {
  Int(snapshot.upload is not none)
    + range_list(0, end).count(at => is_still_needed(snapshot, helps, at))
}

spec fn bytes_needed(snapshot: Snapshot, helps: [Bool], end: Int) -> Int {
  (if snapshot.upload is some(upload) { upload.size - upload.received } else { 0 })
    + range_list(0, end).sum(at => {
      if is_still_needed(snapshot, helps, at) {
        snapshot.coverage.shots.get(at)?.size else 0
      } else {
        0
      }
    })
}

pub fn of(snapshot: Snapshot, margin: Margin) -> Outlook {
  spec coverage = snapshot.coverage
  spec columns = snapshot.layout.columns
  spec helps = coverage.shots.map(shot => planner.helps(coverage, margin, shot))
  require snapshot.coverage.cell_count == snapshot.layout.cell_count()

  // **Safe to go.** After `leave` or `fly`, no choice of that many files opens a hole.
  claim if result.advice is not :wait {
    every mishap: risk.Mishap {
      every cell in 0..coverage.cell_count {
        not (mishap.is_within(coverage, margin) and mishap.opens(coverage, cell))
      }
    }
  }

  // **No needless wait.** Some choice would.
  claim if result.advice is :wait {
    any cell in 0..coverage.cell_count { is_at_risk(coverage, margin, cell) }
  }

  claim if result.advice is not :wait {
    (result.advice is :fly)
      == any cell in 0..coverage.cell_count { is_short(coverage, :usable, cell) }
  }

  claim result.cells
    == range_list(0, coverage.cell_count).count(cell => is_at_risk(coverage, margin, cell))
  claim every row: Size {
    every column: Size {
      strips.has_square(result.watch, column, row)
        == (column < columns
          and row * columns + column < coverage.cell_count
          and is_at_risk(coverage, margin, row * columns + column))
    }
  }

  claim result.files
    == if result.advice is :wait { files_needed(snapshot, helps, helps.size) } else { 0 }
  claim result.bytes
    == if result.advice is :wait { bytes_needed(snapshot, helps, helps.size) } else { 0 }

  at_risk = risk.cells_at_risk(snapshot.coverage, margin)
  if not at_risk.has(true) {
    has_hole = report.verdict_of(snapshot.coverage) is :refly
    return Outlook { advice: if has_hole { :fly } else { :leave } }
  }

  helpers = planner.helpers(snapshot.coverage, at_risk)
  unsent = unsent_sizes(snapshot, helpers)
  Outlook {
    advice: :wait,
    cells: at_risk.count(is_in => is_in),
    files: unsent.size,
    bytes: unsent.sum(),
    watch: strips.find(at_risk, snapshot.layout.columns),
  }
}

// Returns the bytes that are left of the upload under way, and of each other photo that helps.
fn unsent_sizes(snapshot: Snapshot, helps: [Bool]) -> List<Int> {
  claim result.size == files_needed(snapshot, helps, snapshot.coverage.shots.size)
  claim result.sum() == bytes_needed(snapshot, helps, snapshot.coverage.shots.size)

  var sizes = List<Int>()
  if snapshot.upload is some(upload) { sizes.push(upload.size - upload.received) }
  for at, shot in snapshot.coverage.shots {
    invariant sizes.size == files_needed(snapshot, helps, at)
      and sizes.sum() == bytes_needed(snapshot, helps, at)

    // The upload may be of another copy than the one that stands for its photo.
    is_under_way = snapshot.upload?.file.checksum == snapshot.files[at].checksum
    if helps[at] and not is_under_way { sizes.push(shot.size) }
  }

  sizes
}

pub fn reply(snapshot: Snapshot, margin: Margin) -> Text {
  outlook = of(snapshot, margin)
  lines = outlook.watch.map(strip => "\nwatch {strip.corners(snapshot.layout)}")
  counts = "{outlook.cells} {outlook.files} {outlook.bytes}"
  "OK {outlook.advice.name} {counts} {lines.size}{lines.join("")}"
}
