import ./sketches { Needed, Sketch, survey_of, views_of }

// The viewpoints that the area's cells are short of, added up.
fn shortfall(area: [Bool; 6], views: Needed, photos: [Sketch]) -> Int {
  var total = 0
  for cell in 0..6 {
    if area[cell] { total += max(views - views_of(cell, photos, [:verified]), 0) }
  }

  total
}

test "each choice is the best, until only holes are left" (
  area: [Bool; 6],
  views: Needed,
  listed: List<Sketch>,
  arrivals: u64,
) {
  var photos = copy listed
  for turn in 0..=photos.size {
    var ranking = List<(Int, Int, Int)>()
    for at, photo in photos {
      if photo.availability is not :pending { continue }
      change = shortfall(area, views, photos + [Sketch { ..photo, availability: :verified }])
        - shortfall(area, views, photos)
      if change < 0 { ranking.push((change, photo.size, at)) }
    }

    choice = choose(survey_of(area, views, photos))
    expect choice == ranking.min().map(best => best.2)
    at = choice else break
    photos[at].availability = if ((arrivals >> (turn % 64)) & 1) == 0 { :verified } else { :gone }
  }

  expect not survey_of(area, views, photos).assess().has(:waiting)
}
