// Chooses the photo to upload next.
import ./coverage { Coverage, Seen, Shot }

// Returns the position of the usable photo that gives the most cells a viewpoint that they're short
// of, or none if no photo gives any. A tie goes to the smallest file, and then to the first.
pub fn choose(survey: Coverage) -> Size? {
  counted = survey.tally(:counted)
  in_area = survey.area_mask()
  short_before = count_short_cells(survey, counted, in_area)
  var best: Choice? = none
  for at, shot in survey.shots {
    if shot.availability is not :pending or not survey.includes(:usable, shot) { continue }

    // Most photos couldn't win even with a new viewpoint, which is quick to find out.
    at_most = shot.footprint.sum(span => short_before[span.end] - short_before[span.start])
    if not beats(at_most, shot, best) { continue }

    gain = gain_of(survey, shot, counted, in_area)
    if beats(gain, shot, best) { best = Choice { at, gain, size: shot.size } }
  }

  best?.at
}

data Choice { at: Size, gain: Int, size: Int }

fn beats(gain: Int, shot: Shot, best: Choice?) -> Bool {
  other = best else return gain > 0
  gain > other.gain or (gain == other.gain and shot.size < other.size)
}

// Returns how many of the area's cells are short of viewpoints before each cell, and then in all.
fn count_short_cells(survey: Coverage, counted: [Seen], in_area: [Bool]) -> List<Int> {
  var totals: List<Int> = [0]
  for cell, seen in counted {
    totals.push(totals[cell] + if in_area[cell] and seen.size < survey.views { 1 } else { 0 })
  }

  totals
}

fn gain_of(survey: Coverage, shot: Shot, counted: [Seen], in_area: [Bool]) -> Int {
  var gain = 0
  for span in shot.footprint {
    for cell in span.start..span.end {
      if in_area[cell] and counted[cell].gains_from(shot.viewpoint, survey.views) { gain += 1 }
    }
  }

  gain
}
