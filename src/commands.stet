// Carries out a crew's commands. Each returns its reply, once what it changed is on disk.
import server/rules
import server/store
import ./grid { Grid }
import ./ground
import ./photos { Entry }
import ./protocol { Command }
import ./rejection { Rejection }
import ./state { database }
import ./surveys { Requirements, SurveyId }

pub fn run(id: SurveyId, command: Command) -> Text {
  match command {
    :survey(requirements) => add_survey(id, requirements)
    :photo(entry) => add_photo(id, entry)
    :files => list_files(id)
  }
}

fn add_survey(id: SurveyId, requirements: Requirements) -> Text {
  if not ground.is_simple(requirements.area) { fail Rejection.outline }
  layout = grid.around(requirements.area, requirements.cell_size) else fail Rejection.large
  database.change(rules.no_caller(), (state, _) => state.add_survey(id, requirements))
  "OK {grid.count_cells(layout.cells(:overlapping, requirements.area))}"
}

fn grid_of(requirements: Requirements) -> Grid {
  grid.around(requirements.area, requirements.cell_size) else panic("a saved survey has a grid")
}

fn add_photo(id: SurveyId, entry: Entry) -> Text {
  requirements = store.read_state(database.state(), state => state.requirements(id))
  if not ground.is_simple(entry.description.outline) { fail Rejection.outline }
  footprint = grid_of(requirements).cells(:inside, entry.description.outline)
  database.change(rules.no_caller(), (state, _) => state.add_file(id, entry, footprint))

  is_sharp = photos.is_sharp(entry.description.sharpness, requirements.sharpness_limit)
  if is_sharp { "OK sharp" } else { "OK blurry" }
}

fn list_files(id: SurveyId) -> Text {
  files = store.read_state(database.state(), state => state.files_of(id))
  var reply = "OK {files.size}"
  for file in files { reply.add("\n{file.name} {file.status.name}") }
  reply
}
