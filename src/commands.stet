// Carries out a crew's commands. Each returns its reply, once what it changed is on disk.
import server/rules
import ./protocol { Command }
import ./state { database }
import ./surveys { Requirements, SurveyId }

pub fn run(id: SurveyId, command: Command) -> Text {
  match command {
    :survey(requirements) => add_survey(id, requirements)
  }
}

fn add_survey(id: SurveyId, requirements: Requirements) -> Text {
  database.change(rules.no_caller(), (state, _) => state.add_survey(id, requirements))
  "OK"
}
