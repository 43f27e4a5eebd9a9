// Why viewpoints are still right once a limit has been lowered.
part of state

// Whether each of these shares a viewpoint with just those that are within the radius, of them and
// of the survey's sharp photos.
spec fn State.can_admit(
  self,
  id: SurveyId,
  radius: SpotRadius,
  placed: Map<Checksum, Spot>,
) -> Bool {
  every _, spot in placed {
    @progress.row(id) is some(progress)
      and spot.viewpoint < progress.file_count
      and @is_right_viewpoint(id, spot.camera, spot.viewpoint)
      and every _, other in placed {
        (other.viewpoint == spot.viewpoint) == is_within(radius, other.camera, spot.camera)
      }
  }
}

// Whether the photos in `placed`, and no others, have been given its viewpoints.
spec fn State.has_photos_placed(
  self,
  was: State,
  id: SurveyId,
  placed: Map<Checksum, Spot>,
) -> Bool {
  every key: PhotoKey {
    if key.0 == id and placed.get(key.1) is some(spot) {
      was.photos.row(key) is some(photo)
        and @photos.row(key) == Photo { ..photo, viewpoint: spot.viewpoint }
    } else {
      identical(@photos.row(key), was.photos.row(key))
    }
  }
}

// Whether the spots in `placed`, and no others, have been added where there was none.
spec fn State.has_spots_placed(
  self,
  was: State,
  id: SurveyId,
  radius: SpotRadius,
  placed: Map<Checksum, Spot>,
) -> Bool {
  (every _, spot in placed { @spots.row(spot_key(id, spot.camera, radius)) is not none })
    and every key: SpotKey {
      identical(@spots.row(key), was.spots.row(key))
        or (was.spots.row(key) is none
          and @spots.row(key) is some(added)
          and key == spot_key(id, added.camera, radius)
          and any _, other in placed { other == added })
    }
}

proof fn lowering_is_sound(
  before: State,
  after: State,
  id: SurveyId,
  limit: Sharpness,
  placed: Map<Checksum, Spot>,
) {
  require before.has_sound_viewpoints() and after.differs_only_in(before, id)
  require every checksum: Checksum {
    placed.get(checksum)?.camera == before.blurry_spot((id, checksum), limit)?.camera
  }

  require after.has_photos_placed(before, id, placed)
  require before.saved_survey(id) is some(saved)
    and limit < saved.sharpness_limit
    and after.saved_survey(id) == Requirements { ..saved, sharpness_limit: limit }
    and before.can_admit(id, saved.spot_radius, placed)
    and after.has_spots_placed(before, id, saved.spot_radius, placed)
  require before.saved_progress(id) is some(was)
    and after.saved_progress(id) is some(now)
    and now == Progress { ..was, revision: now.revision }
  claim after.has_sound_viewpoints() and after.has_right_viewpoints_since(before)

  prove every key: PhotoKey {
    if key.0 == id and placed.get(key.1) is some(spot) {
      before.sharp_photo(key) is none
        and after.sharp_photo(key) is some(photo)
        and spot_of(photo) == spot
    } else {
      after.sharp_photo(key) == before.sharp_photo(key)
    }
  }

  prove after.has_right_viewpoints_since(before)
  prove after.are_spots_filed()
  prove every key: PhotoKey {
    every other: PhotoKey {
      if key.0 == other.0
          and after.surveys.row(key.0) is some(requirements)
          and after.sharp_photo(key) is some(a)
          and after.sharp_photo(other) is some(b) {
        are_roughly_right(requirements.spot_radius, spot_of(a), spot_of(b))
      }
    }
  }
}
