// All that's different about a survey from the *older build*, which had no `ERR ambiguous`. Its
// data still has to open, and its sharp photos keep their viewpoints.
//
// That build compared a new photo only with the first photo of each viewpoint, and gave it the
// earliest viewpoint whose first photo was within the radius. That leaves three things behind.
// - Two of its sharp photos may be close together and have two viewpoints, or be up to two radii
//   apart and have one. So only `are_roughly_right` holds of every pair, and `spots.square_of` lets
//   a search reach three radii.
// - A blurry photo may have a neighbor's viewpoint in place of its own. That does no harm, since
//   it's placed like any other when it becomes sharp.
// - It saved only the spots of those first photos, in a table that's no longer read. So each survey
//   `lacks_spots` until its next `PHOTO`, which runs `restore_spots` first.
part of state

// The older build's table had the name "spots", and squares of another size.
pub State is store.Tables {
  removed = ["spots"]
  spots as "all_spots"
}

// ## Its viewpoints

// What holds of any two sharp photos, even if the older build listed both. Today's rule is the
// stronger `State.is_right_viewpoint`.
spec fn are_roughly_right(radius: Int, a: Spot, b: Spot) -> Bool {
  if a.viewpoint == b.viewpoint {
    are_near_one_point(radius, a.camera, b.camera)
  } else {
    a.camera != b.camera
  }
}

// That weaker rule, in terms of the saved photos.
pub proof fn even_older_viewpoints_are_roughly_right(
  state: State,
  id: SurveyId,
  requirements: Requirements,
  a: Checksum,
  b: Checksum,
  first: Photo,
  second: Photo,
) {
  require state.has_sound_viewpoints() and state.saved_survey(id) == requirements
  require state.saved_photo(id, a) == first and state.saved_photo(id, b) == second
  require min(first.description.sharpness, second.description.sharpness)
    > requirements.sharpness_limit

  // **Duplicates.** Two sharp photos from the same point have one viewpoint, whatever was listed
  // between them.
  claim if first.description.camera == second.description.camera {
    first.viewpoint == second.viewpoint
  }

  // **Different places.** Two sharp photos share a viewpoint only if both are near one point.
  claim if first.viewpoint == second.viewpoint {
    any center: Point {
      is_within(requirements.spot_radius, center, first.description.camera)
        and is_within(requirements.spot_radius, center, second.description.camera)
    }
  }
}

// ## Its spots

pub fn State.lacks_spots(self, id: SurveyId) -> Bool { not @progress_of(id).has_spots }

// Saves the spots of the photos that an older build listed, with the viewpoints that it gave them.
pub fn State.restore_spots(edit self, id: SurveyId) {
  claim @differs_only_in(old self, id)
  claim identical(self, State { ..old self, spots: @spots, progress: @progress })
  claim if succeeds and (old self).has_sound_viewpoints() { @has_sound_viewpoints() }

  requirements = @requirements(id)
  radius = requirements.spot_radius
  found = @spots_of_photos(id, requirements.sharpness_limit).sharp
  for done, spot in found {
    invariant every key: SpotKey {
      identical(@spots.row(key), (old @spots).row(key))
        or ((old @spots).row(key) is none
          and @spots.row(key) is some(added)
          and found.has(added)
          and key == spot_key(id, added.camera, radius))
    }

    invariant every earlier in found[..done] {
      @spots.row(spot_key(id, earlier.camera, radius)) is not none
    }

    @add_spot(id, spot, radius)
  }

  @progress.put(id, Progress { ..@progress_of(id), has_spots: true })
}
