// Carries out a crew's commands. Each returns its reply, once what it changed is on disk.
import server/rules
import ./grid
import ./ground
import ./protocol { Command }
import ./rejection { Rejection }
import ./state { database }
import ./surveys { Requirements, SurveyId }

pub fn run(id: SurveyId, command: Command) -> Text {
  match command {
    :survey(requirements) => add_survey(id, requirements)
  }
}

fn add_survey(id: SurveyId, requirements: Requirements) -> Text {
  if not ground.is_simple(requirements.area) { fail Rejection.outline }
  layout = grid.around(requirements.area, requirements.cell_size) else fail Rejection.large
  database.change(rules.no_caller(), (state, _) => state.add_survey(id, requirements))
  "OK {grid.count_cells(layout.cells(:overlapping, requirements.area))}"
}
