// The stored data, and the rules that every change to it has to follow.
import server/saved_state
import server/store
import ./rejection { Rejection }
import ./surveys { Requirements, SurveyId }

// Surveys are kept for good, so the tables are on disk.
pub type State { surveys: store.Table<SurveyId, Requirements, store.OnDisk> = store.Table() }

pub State is store.Tables

pub const database = saved_state.Database<State>.new()

pub State is saved_state.Stored {
  // This runs after every change, and nothing is saved if a rule is broken.
  fn rules(before: State, after: State, edit tx: saved_state.Tx) {
    requirements_are_fixed = after.surveys.all_old_rows(before.surveys, _ => false)
    tx.guard_rule("a survey's requirements never change", requirements_are_fixed)
  }
}

// Repeating this does nothing, so a crew that missed the reply can send it again.
pub fn State.add_survey(edit self, id: SurveyId, requirements: Requirements) {
  existing = @surveys.get(id) else return @surveys.insert(id, requirements)
  if existing != requirements { fail Rejection.conflict }
}
