import ./sketches { Needed, Sketch, coverage_of, views_of }

// The viewpoints that the area's cells are short of, added up.
fn shortfall(area: [Bool], views: Needed, photos: [Sketch]) -> Int {
  var total = 0
  for cell in 0..6 {
    if area[cell] { total += max(views - views_of(cell, photos, [:verified]), 0) }
  }

  total
}

test "each choice is the best, until only holes are left" (
  area: [Bool; 6],
  views: Needed,
  listed: List<Sketch>,
  margin: Margin?,
  arrivals: u64,
) {
  var photos = copy listed
  for turn in 0..=photos.size {
    at_risk = List.filled_by(6, cell => {
      area[cell] and margin is some(allowed) and sketches.is_at_risk(cell, photos, views, allowed)
    })

    var ranking = List<(Int, Int, Int, Int)>()
    for at, photo in photos {
      if photo.availability is not :pending { continue }
      after = photos + [Sketch { ..photo, availability: :verified }]
      change = shortfall(area, views, after) - shortfall(area, views, photos)
      change_at_risk = shortfall(at_risk, views, after) - shortfall(at_risk, views, photos)
      if change < 0 { ranking.push((change_at_risk, change, photo.size, at)) }
    }

    choice = choose(coverage_of(area, views, photos), margin)
    expect choice == ranking.min().map(best => best.3)
    at = choice else break
    photos[at].availability = if ((arrivals >> (turn % 64)) & 1) == 0 { :verified } else { :gone }
  }

  expect not coverage_of(area, views, photos).assess().has(:waiting)
}
