// A survey as it stood at one moment, read into memory for a report or a plan.
import ./coverage { Availability, Coverage, Shot }
import ./grid { Grid }
import ./photos { Checksum, File, FileName, Status }
import ./rejection { Rejection }
import ./state { State }
import ./surveys { SurveyId }

// `files` has the file that stands for each of the coverage's shots, in order of name.
pub data Snapshot { layout: Grid, coverage: Coverage, files: List<File> }

table availability_of(status: Status) -> Availability {
  :listed           => :pending
  :verified         => :verified
  :corrupt or :lost => :gone
}

pub fn read(state: State, id: SurveyId) -> Snapshot {
  // A gap in half a list isn't a hole.
  if not state.progress_of(id).is_listed { fail Rejection.listing }

  requirements = state.requirements(id)
  layout = grid.of(requirements)
  files = best_copies(state.files_of(id))
  var unclaimed = state.photos_of(id)
  shots = files.map(file => {
    photo = unclaimed.swap_remove(file.checksum) else panic("each file's photo is saved with it")
    Shot {
      availability: availability_of(file.status),
      size: photo.description.size,
      sharpness: photo.description.sharpness,
      viewpoint: photo.viewpoint,
      footprint: take photo.footprint,
    }
  })

  coverage = Coverage {
    cell_count: layout.cell_count(),
    area: layout.cells(:overlapping, requirements.area),
    views: requirements.views,
    sharpness_limit: requirements.sharpness_limit,
    shots,
  }

  Snapshot { layout, coverage, files }
}

table preference(availability: Availability) -> Int {
  :verified => 2
  :pending  => 1
  :gone     => 0
}

// Returns one file for each photo, which is the first of its copies that's most available.
fn best_copies(files: [File]) -> List<File> {
  var best = Map<Checksum, File>()
  for file in files {
    edit chosen = best.get_or_insert(file.checksum, file)
    if preference(availability_of(file.status)) > preference(availability_of(chosen.status)) {
      chosen = file
    }
  }

  files.filter(file => best.get(file.checksum) == file)
}

pub fn Snapshot.verified_names(self) -> List<FileName> {
  @files.filter(file => availability_of(file.status) is :verified).map(file => file.name)
}
