// Chooses the photo to upload next.
import ./coverage { Coverage, Seen, Shot }

// Returns the position of the usable photo that gives the most cells a viewpoint that they're short
// of, or none if no photo gives any. A tie goes to the smallest file, and then to the first.
pub fn choose(survey: Coverage) -> Size? {
  counted = survey.tally(:counted)
  in_area = survey.area_mask()
  var best: Size? = none, best_gain = 0
  for at, shot in survey.shots {
    if shot.availability is not :pending or not survey.includes(:usable, shot) { continue }
    gain = gain_of(survey, shot, counted, in_area)
    wins_tie = gain == best_gain and best is some(other) and shot.size < survey.shots[other].size
    if gain > best_gain or wins_tie { (best, best_gain) = (at, gain) }
  }

  best
}

fn gain_of(survey: Coverage, shot: Shot, counted: [Seen], in_area: [Bool]) -> Int {
  var gain = 0
  for span in shot.footprint {
    for cell in span.start..span.end {
      if counted[cell].gains_from(shot.viewpoint, survey.views) and in_area[cell] { gain += 1 }
    }
  }

  gain
}
