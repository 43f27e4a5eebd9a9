// Tells a crew whether it can leave the airfield, if it allows for a few files to fail.
import ./planner
import ./report
import ./risk { Margin }
import ./snapshot { Snapshot }
import ./strips { Strip }

pub type Advice =
  | wait   // That many failures could open a new hole.
  | fly    // They couldn't, but there's a hole already.
  | leave  // They couldn't, and there's none.

// `files` and `bytes` are the most that's left to send before the advice stops being to wait.
pub data Outlook {
  advice: Advice,
  cells: Size = 0,
  files: Size = 0,
  bytes: Int = 0,
  watch: List<Strip> = [],
}

pub fn of(survey: Snapshot, margin: Margin) -> Outlook {
  require survey.coverage.cell_count == survey.layout.cell_count()

  at_risk = risk.cells_at_risk(survey.coverage, margin)
  if not at_risk.has(true) {
    has_hole = report.verdict_of(survey.coverage) is :refly
    return Outlook { advice: if has_hole { :fly } else { :leave } }
  }

  unsent = unsent_sizes(survey, planner.helpers(survey.coverage, at_risk))
  Outlook {
    advice: :wait,
    cells: at_risk.count(is_at_risk => is_at_risk),
    files: unsent.size,
    bytes: unsent.sum(),
    watch: strips.find(at_risk, survey.layout.columns),
  }
}

// Returns the bytes that are left of the upload under way, and of each other photo that helps.
fn unsent_sizes(survey: Snapshot, helps: [Bool]) -> List<Int> {
  var sizes = List<Int>()
  if survey.upload is some(upload) { sizes.push(upload.size - upload.received) }
  for at, shot in survey.coverage.shots {
    // The upload may be of another copy than the one that stands for its photo.
    is_under_way = survey.upload?.file.checksum == survey.files[at].checksum
    if helps[at] and not is_under_way { sizes.push(shot.size) }
  }

  sizes
}

pub fn reply(survey: Snapshot, margin: Margin) -> Text {
  outlook = of(survey, margin)
  lines = outlook.watch.map(strip => "\nwatch {strip.corners(survey.layout)}")
  counts = "{outlook.cells} {outlook.files} {outlook.bytes}"
  "OK {outlook.advice.name} {counts} {lines.size}{lines.join("")}"
}
