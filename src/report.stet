// Tells a crew whether it has a sufficient set of photos, or which strips to fly again.
import ./coverage { CellState }
import ./snapshot { Snapshot }
import ./strips

pub type Verdict =
  | sufficient  // Every cell is covered.
  | uploading   // There's no hole so far, but a photo that's still needed could be corrupt.
  | refly       // Some cells need another flight, whatever happens to the other photos.

pub fn verdict(states: [CellState]) -> Verdict {
  claim (result is :sufficient) == every state in states { state is :covered | :outside }
  claim (result is :refly) == any state in states { state is :hole }

  if states.has(:hole) { :refly } else if states.has(:waiting) { :uploading } else { :sufficient }
}

pub fn reply(survey: Snapshot) -> Text {
  states = survey.coverage.assess()
  outcome = verdict(states)
  lines: List<Text> = match outcome {
    :sufficient => survey.verified_names().map(name => "\nphoto {name}")
    :uploading => []
    :refly => strips.find(states, survey.layout.columns)
      .map(strip => "\nstrip {strip.corners(survey.layout)}")
  }

  counts =
    [CellState.covered, :waiting, :hole].map(kind => "{states.count(state => state == kind)}")
  "OK {outcome.name} {counts.join(" ")} {lines.size}{lines.join("")}"
}
