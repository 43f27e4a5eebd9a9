// Gives each photo its viewpoint, from the spots that its survey has so far.
part of state

type PhotoKey = (SurveyId, Checksum)
type SpotKey = (SurveyId, Int, Int, Viewpoint)

spec fn State.has_spot(self, id: SurveyId, spot: Spot) -> Bool {
  any key: SpotKey { key.0 == id and @spots.row(key) == spot }
}

// Whether each spot is saved under the square that it's in, and a viewpoint that has been given
// out.
spec fn State.are_spots_filed(self) -> Bool {
  every key: SpotKey {
    if @spots.row(key) is some(spot) {
      @surveys.row(key.0) is some(requirements)
        and @progress.row(key.0) is some(progress)
        and (key.1, key.2) == spots.square_of(spot.center, requirements.spot_radius)
        and key.3 == spot.viewpoint
        and spot.viewpoint < progress.file_count
    }
  }
}

spec fn State.has_new_spot(self, was: State, id: SurveyId, spot: Spot, radius: SpotRadius) -> Bool {
  (x, y) = spots.square_of(spot.center, radius)
  was.spots.row((id, x, y, spot.viewpoint)) is none
    and @spots.row((id, x, y, spot.viewpoint)) == spot
    and @spots.differs_only_at(was.spots, (id, x, y, spot.viewpoint))
}

// Whether this is the viewpoint of the earliest of the survey's spots to reach the camera.
spec fn State.is_earliest_spot(
  self,
  id: SurveyId,
  camera: Point,
  radius: Int,
  viewpoint: Viewpoint,
) -> Bool {
  (any key: SpotKey {
    key.0 == id
      and @spots.row(key) is some(spot)
      and spot.viewpoint == viewpoint
      and is_within(radius, spot.center, camera)
  })
    and every key: SpotKey {
      if key.0 == id and @spots.row(key) is some(spot) and is_within(radius, spot.center, camera) {
        viewpoint <= spot.viewpoint
      }
    }
}

// This is true of a new server, and `State.rules` proves that every change keeps it true.
spec fn State.has_sound_viewpoints(self) -> Bool {
  @are_spots_filed()
    and (every key: SpotKey {
      every other: SpotKey {
        if @spots.row(key) is not none
            and @spots.row(other) is not none
            and key.0 == other.0
            and key.3 == other.3 {
          key == other
        }
      }
    })
    and every key: (SurveyId, Checksum) {
      if @photos.row(key) is some(photo) {
        @surveys.row(key.0) is some(requirements)
          and if photo.description.sharpness > requirements.sharpness_limit {
            @is_earliest_spot(
              key.0, photo.description.camera, requirements.spot_radius, photo.viewpoint,
            )
          }
      }
    }
}

// The photo that's saved under this key, if it's sharp. What has become of its files doesn't
// matter.
spec fn State.sharp_photo(self, key: PhotoKey) -> Photo? {
  photo = try @photos.row(key)
  if photo.description.sharpness > (try @surveys.row(key.0)).sharpness_limit { photo } else { none }
}

// Whether a photo from `camera` that had this viewpoint would share it with just those of the
// survey's sharp photos that are within the radius.
spec fn State.is_right_viewpoint(self, id: SurveyId, camera: Point, viewpoint: Viewpoint) -> Bool {
  every key: PhotoKey {
    if key.0 == id and @sharp_photo(key) is some(other) and @surveys.row(id) is some(saved) {
      (other.viewpoint == viewpoint)
        == is_within(saved.spot_radius, other.description.camera, camera)
    }
  }
}

// Whether that's so of every sharp photo that has been listed since `was`.
spec fn State.has_right_viewpoints_since(self, was: State) -> Bool {
  every key: PhotoKey {
    if was.photos.row(key) is none and @sharp_photo(key) is some(photo) {
      @is_right_viewpoint(key.0, photo.description.camera, photo.viewpoint)
    }
  }
}

pub proof fn new_state_is_sound() { claim State {}.has_sound_viewpoints() }

pub proof fn viewpoints_are_places(
  state: State,
  id: SurveyId,
  requirements: Requirements,
  a: Checksum,
  b: Checksum,
  first: Photo,
  second: Photo,
) {
  require state.has_sound_viewpoints() and state.saved_survey(id) == requirements
  require state.saved_photo(id, a) == first and state.saved_photo(id, b) == second
  require min(first.description.sharpness, second.description.sharpness)
    > requirements.sharpness_limit

  // **Duplicates.** Two sharp photos from the same point have one viewpoint, whatever was listed
  // between them.
  claim if first.description.camera == second.description.camera {
    first.viewpoint == second.viewpoint
  }

  // **Different places.** Two sharp photos share a viewpoint only if one spot reaches them both.
  claim if first.viewpoint == second.viewpoint {
    any center: Point {
      is_within(requirements.spot_radius, center, first.description.camera)
        and is_within(requirements.spot_radius, center, second.description.camera)
    }
  }
}

// Returns the viewpoint of the spot that a new photo was taken from, or else `unused`.
fn State.assign_viewpoint(
  edit self,
  id: SurveyId,
  photo: Description,
  unused: Viewpoint,
) -> Viewpoint {
  claim identical(self, State { ..old self, spots: @spots })

  // **The viewpoint.** It's that of the earliest spot to reach the camera, of all the survey's.
  claim if succeeds and (old self).are_spots_filed() and @saved_survey(id) is some(saved) {
    if every spot: Spot {
      not ((old self).has_spot(id, spot)
        and is_within(saved.spot_radius, spot.center, photo.camera))
    } {
      result == unused
        and if photo.sharpness > saved.sharpness_limit {
          @has_new_spot(
            old self,
            id,
            Spot { viewpoint: unused, center: photo.camera },
            saved.spot_radius,
          )
        } else {
          identical(@spots, old @spots)
        }
    } else {
      @is_earliest_spot(id, photo.camera, saved.spot_radius, result)
        and identical(@spots, old @spots)
    }
  }

  requirements = @requirements(id)
  (x, y) = spots.square_of(photo.camera, requirements.spot_radius)
  nearby = @spots_near(id, photo.camera, requirements.spot_radius)
  prove every spot: Spot {
    if @are_spots_filed()
        and @has_spot(id, spot)
        and is_within(requirements.spot_radius, spot.center, photo.camera) {
      nearby.has(spot)
    }
  } by {
    spots.nearby_squares_suffice(spot.center, photo.camera, requirements.spot_radius)
  }

  if spots.viewpoint_at(photo.camera, nearby, requirements.spot_radius) is some(found) {
    prove every key: SpotKey {
      if key.0 == id and @spots.row(key) is some(spot) { @has_spot(id, spot) }
    }

    prove any spot in nearby {
      @has_spot(id, spot)
        and spot.viewpoint == found
        and is_within(requirements.spot_radius, spot.center, photo.camera)
    }

    prove if @are_spots_filed() {
      @is_earliest_spot(id, photo.camera, requirements.spot_radius, found)
    }

    return found
  }

  // A spot around a blurry photo could make one viewpoint of two good ones on either side.
  if photos.is_sharp(photo.sharpness, requirements.sharpness_limit) {
    @spots.insert((id, x, y, unused), Spot { viewpoint: unused, center: photo.camera })
  }

  unused
}

// Returns the spots in a camera's square and the eight around it.
fn State.spots_near(self, id: SurveyId, camera: Point, radius: SpotRadius) -> List<Spot> {
  spec square = spots.square_of(camera, radius)
  claim every spot in result { @has_spot(id, spot) }
  claim every key: SpotKey {
    if key.0 == id
        and (key.1 - square.0).abs() <= 1
        and (key.2 - square.1).abs() <= 1
        and @spots.row(key) is some(spot) {
      result.has(spot)
    }
  }

  (x, y) = spots.square_of(camera, radius)
  var nearby = List<Spot>()
  for column in x - 1..x + 2 {
    invariant every key: SpotKey {
      if key.0 == id
          and x - 1 <= key.1 < column
          and y - 1 <= key.2 <= y + 1
          and @spots.row(key) is some(spot) {
        nearby.has(spot)
      }
    }

    nearby += @spots_in(id, column, y - 1) + @spots_in(id, column, y) + @spots_in(id, column, y + 1)
  }

  nearby
}

// A square is read by itself, since a proof can't follow a range of these keys.
fn State.spots_in(self, id: SurveyId, column: Int, row: Int) -> List<Spot> {
  claim every spot in result { @has_spot(id, spot) }
  claim every key: SpotKey {
    if key.0 == id and key.1 == column and key.2 == row and @spots.row(key) is some(spot) {
      result.has(spot)
    }
  }

  @spots.all().under((id, column, row)).values()
}
