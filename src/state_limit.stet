// Lowers a survey's sharpness limit, and gives a viewpoint to each photo that then becomes sharp.
part of state

// Whether every file is as it was, every photo that was sharp counts as it did, and no limit is
// higher.
pub spec fn State.keeps_files_of(self, was: State) -> Bool {
  identical(@files, was.files) and @keeps_photos_of(was)
}

// Returns how many photos have become sharp. Repeating this does nothing.
pub fn State.lower_limit(edit self, id: SurveyId, limit: Sharpness) -> Size {
  claim @differs_only_in(old self, id)
  claim if succeeds and (old self).has_sound_viewpoints() {
    @has_sound_viewpoints() and @has_right_viewpoints_since(old self)
  }

  // **The limit.** It's the one that was asked for, and only a higher one is a conflict.
  claim if (old self).saved_survey(id) is some(saved) {
    (fails Rejection.conflict) == (limit > saved.sharpness_limit)
      and if succeeds {
        @saved_survey(id) == Requirements { ..saved, sharpness_limit: limit }
      }
  }

  claim if (old self).saved_survey(id)?.sharpness_limit == limit {
    succeeds and result == 0 and identical(self, old self)
  }

  // **Nothing is lost.** The files, the upload and its pieces, and the list's mark stay as they
  // were.
  claim identical(@files, old @files) and identical(@pieces, old @pieces)
  claim if succeeds { @keeps_files_of(old self) }
  claim if (old self).saved_progress(id) is some(was) {
    @saved_progress(id) is some(now) and now == Progress { ..was, revision: now.revision }
  }

  // **The photos.** Only those that become sharp change, and only in their viewpoints.
  claim if succeeds {
    every key: PhotoKey {
      @photos.row(key) == (old @photos).row(key)
        or ((old @photos).row(key) is some(was)
          and @sharp_photo(key) is some(now)
          and (old self).sharp_photo(key) is none
          and now == Photo { ..was, viewpoint: now.viewpoint })
    }
  }

  requirements = @requirements(id)
  if limit > requirements.sharpness_limit { fail Rejection.conflict }
  if limit == requirements.sharpness_limit { return 0 }

  placed = @place_photos(id, limit, requirements.spot_radius)
  @save_places(id, placed, requirements.spot_radius)
  progress = @progress_of(id)
  @progress.put(id, Progress { ..progress, revision: progress.revision + 1 })
  @surveys.put(id, Requirements { ..requirements, sharpness_limit: limit })
  prove if (old self).has_sound_viewpoints() {
    @has_sound_viewpoints() and @has_right_viewpoints_since(old self)
  } by {
    lowering_is_sound(old self, self, id, limit, placed)
  }

  placed.size
}

// Returns the spot that each photo would have, of those that a limit of `lower` makes sharp.
fn State.place_photos(
  self,
  id: SurveyId,
  lower: Sharpness,
  radius: SpotRadius,
) -> Map<Checksum, Spot> {
  claim if @saved_survey(id) is not none and fails { fails Rejection.ambiguous }
  claim if succeeds {
    every checksum: Checksum {
      result.get(checksum)?.camera == @blurry_spot((id, checksum), lower)?.camera
    }
  }

  claim if succeeds and @has_sound_viewpoints() and @saved_survey(id)?.spot_radius == radius {
    @can_admit(id, radius, result)
  }

  found = @spots_of_photos(id, lower)
  spots.place_all(found.newly_sharp, found.sharp, radius) else fail Rejection.ambiguous
}

fn State.save_places(edit self, id: SurveyId, placed: Map<Checksum, Spot>, radius: SpotRadius) {
  claim identical(self, State { ..old self, photos: @photos, spots: @spots })
  claim @has_photos_placed(old self, id, placed) and @has_spots_placed(old self, id, radius, placed)

  for checksum, spot in placed {
    invariant every key: PhotoKey {
      if key.0 == id and placed.get(key.1) is some(done) and not _rest.has(key.1) {
        (old @photos).row(key) is some(was)
          and @photos.row(key) == Photo { ..was, viewpoint: done.viewpoint }
          and @spots.row(spot_key(id, done.camera, radius)) is not none
      } else {
        identical(@photos.row(key), (old @photos).row(key))
      }
    }

    invariant every key: SpotKey {
      identical(@spots.row(key), (old @spots).row(key))
        or ((old @spots).row(key) is none
          and @spots.row(key) is some(added)
          and key == spot_key(id, added.camera, radius)
          and any _, other in placed { other == added })
    }

    // Most photos keep the viewpoint that they were saved with, and a photo's row can be large.
    photo = @photos.get((id, checksum)) else panic("only a saved photo is placed")
    if photo.viewpoint != spot.viewpoint {
      @photos.put((id, checksum), Photo { ..photo, viewpoint: spot.viewpoint })
    }

    @add_spot(id, spot, radius)
  }
}
