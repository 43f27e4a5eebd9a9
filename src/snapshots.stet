// A survey as it stood at one moment, read into memory for a report or a plan.
import ./coverage { Availability, Coverage, Shot }
import ./grid { Grid }
import ./ground
import ./photos { Checksum, File, FileName, Photo, Status }
import ./rejection { Rejection }
import ./state { State }
import ./surveys { Requirements, SurveyId }
import ./uploads { Upload }

// `files` has the file that stands for each of the coverage's shots, in order of name.
pub data Snapshot {
  layout: Grid,
  coverage: Coverage,
  files: List<File>,
  upload: Upload?,
  revision: Size,
}

table availability_of(status: Status) -> Availability {
  :listed           => :pending
  :verified         => :verified
  :corrupt or :lost => :gone
}

// How much a file is worth having: verified is best, then one that's still to be sent.
pub spec fn rank(status: Status) -> Int {
  match status {
    :verified => 2
    :listed => 1
    :corrupt | :lost => 0
  }
}

pub spec fn is_shot_of(shot: Shot, file: File, photo: Photo) -> Bool {
  (shot.availability is :verified) == (file.status is :verified)
    and (shot.availability is :pending) == (file.status is :listed)
    and shot.size == photo.description.size
    and shot.sharpness == photo.description.sharpness
    and shot.viewpoint == photo.viewpoint
    and shot.footprint == photo.footprint
}

// Whether each shot is one of the survey's files, and each file has a copy among them that's as
// good.
pub spec fn Snapshot.has_the_photos_of(self, state: State, id: SurveyId) -> Bool {
  @coverage.shots.size == @files.size
    and (every at, file in @files {
      state.has_file(id, file)
        and state.saved_photo(id, file.checksum) is some(photo)
        and is_shot_of(@coverage.shots[at], file, photo)
    })
    and every file: File {
      if state.has_file(id, file) { has_as_good_a_copy(@files, file) }
    }
}

pub spec fn has_as_good_a_copy(files: [File], file: File) -> Bool {
  any other in files {
    other.checksum == file.checksum and rank(other.status) >= rank(file.status)
  }
}

spec fn listed_copies(files: [File], checksum: Checksum) -> Int {
  files.count(file => file.checksum == checksum and file.status is :listed)
}

pub spec fn Snapshot.has_the_area_of(self, requirements: Requirements) -> Bool {
  @coverage.views == requirements.views
    and @coverage.sharpness_limit == requirements.sharpness_limit
    and @layout == grid.of(requirements)
    and @coverage.cell_count == @layout.columns * @layout.rows
    and every cell in 0..@coverage.cell_count {
      grid.has_cell(@coverage.area, cell)
        == ground.holds_some_of(ground.edges(requirements.area), @layout.square_of(cell))
    }
}

pub spec fn Snapshot.is_of(self, state: State, id: SurveyId) -> Bool {
  state.saved_progress(id) is some(progress)
    and progress.is_listed
    and progress.upload == @upload
    and progress.revision == @revision
    and state.saved_survey(id) is some(requirements)
    and @has_the_area_of(requirements)
    and @has_the_photos_of(state, id)
}

pub fn read(state: State, id: SurveyId) -> Snapshot {
  // **As saved.** It has the survey's complete list, and nothing of any other survey's.
  claim if succeeds { result.is_of(state, id) }

  // **Copies.** Each shot counts all the listed files of its photo, and no others.
  claim if succeeds {
    any State.files_of(_, asked) returned saved {
      asked == id and every at, file in result.files {
        result.coverage.shots[at].listed_files == listed_copies(saved, file.checksum)
      }
    }
  }

  // A gap in half a list isn't a hole.
  progress = state.progress_of(id)
  if not progress.is_listed { fail Rejection.listing }

  requirements = state.requirements(id)
  layout = grid.of(requirements)
  all_files = state.files_of(id)
  files = best_copies(all_files)
  shots = shots_of(files, count_listed(all_files), state.photos_of(id))

  coverage = Coverage {
    cell_count: layout.cell_count(),
    area: layout.cells(:overlapping, requirements.area),
    views: requirements.views,
    sharpness_limit: requirements.sharpness_limit,
    shots,
  }

  Snapshot { layout, coverage, files, upload: progress.upload, revision: progress.revision }
}

// Moves each file's photo into a shot, so that no footprint is copied.
fn shots_of(
  files: [File],
  listed: Map<Checksum, Size>,
  take unclaimed: Map<Checksum, Photo>,
) -> List<Shot> {
  claim result.size == files.size
  claim every at, file in files {
    (old unclaimed).get(file.checksum) is some(photo) and is_shot_of(result[at], file, photo)
  }

  claim every at, file in files {
    result[at].listed_files == (listed.get(file.checksum) else 0)
  }

  var shots = List<Shot>()
  for done, file in files {
    invariant shots.size == done
    invariant every checksum, photo in unclaimed { (old unclaimed).get(checksum) == photo }

    photo = unclaimed.swap_remove(file.checksum) else panic("each file's photo is saved with it")
    shots.push(Shot {
      availability: availability_of(file.status),
      listed_files: listed.get(file.checksum) else 0,
      size: photo.description.size,
      sharpness: photo.description.sharpness,
      viewpoint: photo.viewpoint,
      footprint: take photo.footprint,
    })
  }

  shots
}

// Returns how many files are still to be sent, for each photo that has any.
fn count_listed(files: [File]) -> Map<Checksum, Size> {
  claim every checksum: Checksum {
    (result.get(checksum) else 0) == listed_copies(files, checksum)
  }

  var counts = Map<Checksum, Size>()
  for done, file in files {
    invariant every checksum: Checksum {
      (counts.get(checksum) else 0) == listed_copies(files[..done], checksum)
    }

    if file.status is :listed { counts.get_or_insert(file.checksum, 0) += 1 }
  }

  counts
}

table preference(availability: Availability) -> Int {
  :verified => 2
  :pending  => 1
  :gone     => 0
}

// Returns one file for each photo, which is the first of its copies that's most available.
fn best_copies(files: [File]) -> List<File> {
  claim every file in result { files.has(file) }
  claim every file in files { has_as_good_a_copy(result, file) }

  var best = Map<Checksum, File>()
  for done, file in files {
    invariant every checksum, chosen in best { chosen.checksum == checksum and files.has(chosen) }
    invariant every earlier in files[..done] {
      best.get(earlier.checksum) is some(chosen) and rank(chosen.status) >= rank(earlier.status)
    }

    edit chosen = best.get_or_insert(file.checksum, file)
    if preference(availability_of(file.status)) > preference(availability_of(chosen.status)) {
      chosen = file
    }
  }

  files.filter(file => best.get(file.checksum) == file)
}

pub fn Snapshot.verified_names(self) -> List<FileName> {
  @files.filter(file => availability_of(file.status) is :verified).map(file => file.name)
}
