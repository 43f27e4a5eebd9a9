// Lowers a survey's sharpness limit, and gives a viewpoint to each photo that then becomes sharp.
part of state

// Returns how many photos have become sharp. Repeating this does nothing.
pub fn State.lower_limit(edit self, id: SurveyId, limit: Sharpness) -> Size {
  requirements = @requirements(id)
  if limit > requirements.sharpness_limit { fail Rejection.conflict }
  if limit == requirements.sharpness_limit { return 0 }

  radius = requirements.spot_radius
  (sharp, newly_sharp) = @spots_above(id, limit)
  placed = spots.place_all(newly_sharp, sharp, radius) else fail Rejection.ambiguous
  for checksum, spot in placed {
    // Most photos keep the viewpoint that they were saved with, and a photo's row can be large.
    if newly_sharp.get(checksum) != spot {
      _ = @photos.update((id, checksum), photo => { photo.viewpoint = spot.viewpoint })
    }

    @add_spot(id, spot, radius)
  }

  progress = @progress_of(id)
  @progress.put(id, Progress { ..progress, revision: progress.revision + 1 })
  @surveys.put(id, Requirements { ..requirements, sharpness_limit: limit })
  placed.size
}

// Returns the spots of the sharp photos, and of the blurry ones that score above `lower`.
fn State.spots_above(self, id: SurveyId, lower: Sharpness) -> (List<Spot>, Map<Checksum, Spot>) {
  limit = @requirements(id).sharpness_limit
  var sharp = List<Spot>(), blurry = Map<Checksum, Spot>()
  for row in @photos.all().under(id) {
    photo = row.value()
    if photos.is_sharp(photo.description.sharpness, limit) {
      sharp.push(spot_of(photo))
    } else if photos.is_sharp(photo.description.sharpness, lower) {
      blurry[row.key().1] = spot_of(photo)
    }
  }

  (sharp, blurry)
}
