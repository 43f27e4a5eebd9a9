// Gives each photo its viewpoint, from the spots that its survey has so far. state_older.stet says
// why less holds of the photos that an older build listed.
part of state

type PhotoKey = (SurveyId, Checksum)

// The square that a spot is in, and then its camera. Photos from one point have one spot.
type SpotKey = (SurveyId, Int, Int, Int, Int)

fn spot_key(id: SurveyId, camera: Point, radius: SpotRadius) -> SpotKey {
  (column, row) = spots.square_of(camera, radius)
  (id, column, row, camera.x, camera.y)
}

fn spot_of(photo: Photo) -> Spot {
  Spot { viewpoint: photo.viewpoint, camera: photo.description.camera }
}

spec fn State.has_spot(self, id: SurveyId, spot: Spot) -> Bool {
  any key: SpotKey { key.0 == id and @spots.row(key) == spot }
}

// The photo that's saved under this key, if it's sharp. What has become of its files doesn't
// matter.
spec fn State.sharp_photo(self, key: PhotoKey) -> Photo? {
  photo = try @photos.row(key)
  if photo.description.sharpness > (try @surveys.row(key.0)).sharpness_limit { photo } else { none }
}

// The rule for duplicates: whether a photo from `camera` that had this viewpoint would share it
// with just those of the survey's sharp photos that are within the radius.
spec fn State.is_right_viewpoint(self, id: SurveyId, camera: Point, viewpoint: Viewpoint) -> Bool {
  every key: PhotoKey {
    if key.0 == id and @sharp_photo(key) is some(other) and @surveys.row(id) is some(saved) {
      (other.viewpoint == viewpoint)
        == is_within(saved.spot_radius, other.description.camera, camera)
    }
  }
}

// Whether that's so of every sharp photo that has been listed, or has become sharp, since `was`.
spec fn State.has_right_viewpoints_since(self, was: State) -> Bool {
  every key: PhotoKey {
    if was.sharp_photo(key) is none and @sharp_photo(key) is some(photo) {
      @is_right_viewpoint(key.0, photo.description.camera, photo.viewpoint)
    }
  }
}

spec fn State.has_photo_from(self, id: SurveyId, spot: Spot) -> Bool {
  any key: PhotoKey {
    key.0 == id and @sharp_photo(key) is some(photo) and spot_of(photo) == spot
  }
}

// Whether each spot is a sharp photo's, and is saved under the square that it's in.
spec fn State.are_spots_filed(self) -> Bool {
  every key: SpotKey {
    if @spots.row(key) is some(spot) {
      @has_photo_from(key.0, spot)
        and @surveys.row(key.0) is some(saved)
        and key == spot_key(key.0, spot.camera, saved.spot_radius)
    }
  }
}

spec fn State.has_spot_of(self, id: SurveyId, photo: Photo) -> Bool {
  @surveys.row(id) is some(saved)
    and @spots.row(spot_key(id, photo.description.camera, saved.spot_radius)) == spot_of(photo)
}

// This is true of a new server and of an older build's data, and `State.rules` proves that every
// change keeps it true.
spec fn State.has_sound_viewpoints(self) -> Bool {
  @are_spots_filed()
    and (every key: PhotoKey {
      if @photos.row(key) is not none { @surveys.row(key.0) is not none }
    })
    and (every key: PhotoKey {
      if @photos.row(key) is some(photo) {
        @progress.row(key.0) is some(progress)
          and photo.viewpoint < progress.file_count
          and if progress.has_spots and @sharp_photo(key) is not none { @has_spot_of(key.0, photo) }
      }
    })
    and every key: PhotoKey {
      every other: PhotoKey {
        if key.0 == other.0
            and @surveys.row(key.0) is some(saved)
            and @sharp_photo(key) is some(a)
            and @sharp_photo(other) is some(b) {
          are_roughly_right(saved.spot_radius, spot_of(a), spot_of(b))
        }
      }
    }
}

pub proof fn new_state_is_sound() { claim State {}.has_sound_viewpoints() }

// Whether `was` could be an earlier state. `State.rules` lets a limit go down and a size be
// corrected, and nothing else about a survey or a sharp photo change.
spec fn State.keeps_photos_of(self, was: State) -> Bool {
  (every id: SurveyId { is_same_survey(was.surveys.row(id), @surveys.row(id)) })
    and every key: PhotoKey {
      if was.sharp_photo(key) is some(photo) {
        @photos.row(key) is some(now)
          and now
            == Photo { ..photo, description: photo.description.with_size(now.description.size) }
      }
    }
}

// `State.rules` only compares a change with the state just before it. This carries that through any
// number of changes, from a new server or from an older build's data.
pub proof fn viewpoints_stay_right(first: State, before: State, after: State) {
  require before.has_sound_viewpoints() and before.has_right_viewpoints_since(first)
  require after.keeps_photos_of(before) and after.has_right_viewpoints_since(before)
  claim after.has_right_viewpoints_since(first)
}

// Returns the viewpoint of the sharp photos that a new one duplicates, or else `unused`. Returns
// none if the new one is ambiguous.
fn State.viewpoint_for(
  self,
  id: SurveyId,
  camera: Point,
  radius: SpotRadius,
  unused: Viewpoint,
) -> Viewpoint? {
  spec is_ready = @has_sound_viewpoints()
    and @saved_survey(id)?.spot_radius == radius
    and @saved_progress(id) is some(progress)
    and progress.has_spots
    and unused == progress.file_count

  // **The viewpoint.** It's right for all of the survey's photos, and there's none only if none is.
  claim if is_ready and result is some(found) {
    @is_right_viewpoint(id, camera, found) and found <= unused
  }

  claim if is_ready and result is none {
    every viewpoint: Viewpoint { not @is_right_viewpoint(id, camera, viewpoint) }
  }

  nearby = @spots_near(id, camera, radius)
  prove every spot in nearby {
    if is_ready { @has_photo_from(id, spot) and spot.viewpoint < unused }
  }

  prove every key: PhotoKey {
    if is_ready
        and key.0 == id
        and @sharp_photo(key) is some(photo)
        and is_within(radius, photo.description.camera, camera) {
      nearby.has(spot_of(photo))
    }
  } by {
    if @sharp_photo(key) is some(photo) {
      spots.nearby_squares_suffice(
        camera, photo.description.camera, photo.description.camera, radius,
      )
    }
  }

  prove every key: PhotoKey {
    every spot in nearby {
      if is_ready
          and key.0 == id
          and @sharp_photo(key) is some(photo)
          and photo.viewpoint == spot.viewpoint
          and is_within(radius, spot.camera, camera) {
        nearby.has(spot_of(photo))
      }
    }
  } by {
    if @sharp_photo(key) is some(photo) {
      spots.nearby_squares_suffice(camera, spot.camera, photo.description.camera, radius)
    }
  }

  spots.viewpoint_at(camera, nearby, radius, unused)
}

// Returns a new photo's viewpoint, and saves its spot. A blurry one has no spot, so it never makes
// another photo a duplicate or ambiguous.
fn State.assign_viewpoint(
  edit self,
  id: SurveyId,
  photo: Description,
  unused: Viewpoint,
) -> Viewpoint {
  requirements = @requirements(id)
  if not photos.is_sharp(photo.sharpness, requirements.sharpness_limit) { return unused }
  if @lacks_spots(id) {
    panic("a survey's spots are restored before a photo is added")
  }

  radius = requirements.spot_radius
  viewpoint = @viewpoint_for(id, photo.camera, radius, unused) else fail Rejection.ambiguous
  @add_spot(id, Spot { viewpoint, camera: photo.camera }, radius)
  viewpoint
}

fn State.add_spot(edit self, id: SurveyId, spot: Spot, radius: SpotRadius) {
  key = spot_key(id, spot.camera, radius)
  if not @spots.has(key) { @spots.insert(key, spot) }
}

// The spot of the photo that's saved under this key, if it's blurry and scores above `lower`.
spec fn State.blurry_spot(self, key: PhotoKey, lower: Sharpness) -> Spot? {
  photo = try @photos.row(key)
  if @sharp_photo(key) is none and photo.description.sharpness > lower {
    spot_of(photo)
  } else {
    none
  }
}

data PhotoSpots {
  sharp: List<Spot>,
  newly_sharp: Map<Checksum, Spot>,  // of the blurry photos that a lower limit would make sharp
}

// Finds a survey's spots from its photos, and not from the table of spots. The photos are read one
// at a time, since their outlines and footprints can be large.
fn State.spots_of_photos(self, id: SurveyId, lower: Sharpness) -> PhotoSpots {
  claim if @saved_survey(id) is not none { never fails }
  claim if succeeds {
    every spot in result.sharp { @has_photo_from(id, spot) }
  }

  claim if succeeds {
    every key: PhotoKey {
      if key.0 == id and @sharp_photo(key) is some(photo) { result.sharp.has(spot_of(photo)) }
    }
  }

  claim if succeeds {
    every checksum: Checksum {
      result.newly_sharp.get(checksum) == @blurry_spot((id, checksum), lower)
    }
  }

  limit = @requirements(id).sharpness_limit
  var sharp = List<Spot>(), newly_sharp = Map<Checksum, Spot>()
  for row in @photos.all().under(id) {
    invariant every key: PhotoKey {
      if _rest.rows_left().get(key) is some(photo) { key.0 == id and @photos.row(key) == photo }
    }

    invariant every key: PhotoKey {
      if key.0 == id and @sharp_photo(key) is some(photo) {
        _rest.rows_left().has(key) or sharp.has(spot_of(photo))
      }
    }

    invariant every checksum: Checksum {
      newly_sharp.get(checksum) == @blurry_spot((id, checksum), lower)
        or (newly_sharp.get(checksum) is none and _rest.rows_left().has((id, checksum)))
    }

    photo = row.value()
    if photos.is_sharp(photo.description.sharpness, limit) {
      sharp.push(spot_of(photo))
    } else if photos.is_sharp(photo.description.sharpness, lower) {
      newly_sharp[row.key().1] = spot_of(photo)
    }
  }

  PhotoSpots { sharp, newly_sharp }
}

// Returns the spots in a camera's square and the eight around it.
fn State.spots_near(self, id: SurveyId, camera: Point, radius: SpotRadius) -> List<Spot> {
  spec square = spots.square_of(camera, radius)
  claim every spot in result { @has_spot(id, spot) }
  claim every key: SpotKey {
    if key.0 == id
        and (key.1 - square.0).abs() <= 1
        and (key.2 - square.1).abs() <= 1
        and @spots.row(key) is some(spot) {
      result.has(spot)
    }
  }

  (x, y) = spots.square_of(camera, radius)
  var nearby = List<Spot>()
  for column in x - 1..x + 2 {
    invariant every key: SpotKey {
      if key.0 == id
          and x - 1 <= key.1 < column
          and y - 1 <= key.2 <= y + 1
          and @spots.row(key) is some(spot) {
        nearby.has(spot)
      }
    }

    nearby += @spots_in(id, column, y - 1) + @spots_in(id, column, y) + @spots_in(id, column, y + 1)
  }

  nearby
}

// A square is read by itself, since a proof can't follow a range of these keys.
fn State.spots_in(self, id: SurveyId, column: Int, row: Int) -> List<Spot> {
  claim every spot in result { @has_spot(id, spot) }
  claim every key: SpotKey {
    if key.0 == id and key.1 == column and key.2 == row and @spots.row(key) is some(spot) {
      result.has(spot)
    }
  }

  @spots.all().under((id, column, row)).values()
}
