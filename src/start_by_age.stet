// Moves an assessment's start when a mended birth date or first sitting changes the pupil's age.
import server/private_rows { Private }
import ./access { AssessmentFile, may_see_assessment, may_see_pupil, Viewer }
import ./age
import ./instrument { Positive }
import ./state { State }

// The item for the pupil's age, if the test has one, until an item is given or a start is chosen.
// Otherwise it's `earlier`.
pub spec fn start_due(file: AssessmentFile, earlier: Int) -> Int {
  if file.assessment.has_given_an_item() or file.assessment.start_changes.size > 0 {
    return earlier
  }

  months = age.in_months(file.pupil.born, file.assessment.first_sitting) else return earlier
  file.instrument.value.starting_item(months) else earlier
}

// The code for `start_due`. It returns none if the start should stay where it is.
pub fn new_start(file: AssessmentFile) -> Positive? {
  claim (result else file.assessment.start) == start_due(file, file.assessment.start)

  if not file.assessment.start_follows_age() { return none }

  months = age.in_months(file.pupil.born, file.assessment.first_sitting)
    else panic("no pupil is born after a sitting")
  start = try file.instrument.value.starting_item(months)
  if start == file.assessment.start { none } else { start }
}

// Gives each of a pupil's assessments the start that's due, once their birth date has been amended.
pub fn refresh_starts(edit state: State, viewer: Viewer, pupil_id: Str) {
  proved require may_see_pupil(state, viewer, pupil_id)
  claim succeeds
  claim identical(state.pupils, old state.pupils) and identical(state.catalog, old state.catalog)
  claim every id: Text {
    if (old state).assessments.row(id)?.owner == pupil_id {
      state.has_refreshed(old state, id)
    } else {
      state.assessments.row(id) == (old state).assessments.row(id)
    }
  }

  ids = state.assessments.all_with_key(it => it.pupil, pupil_id).keys()
  for done, id in ids {
    invariant every other: Text {
      if ids[..done].has(other) {
        state.has_refreshed(old state, other)
      } else {
        state.assessments.row(other) == (old state).assessments.row(other)
      }
    }

    refresh_start(edit state, viewer, id)
  }
}

fn refresh_start(edit state: State, viewer: Viewer, id: Str) {
  claim succeeds == may_see_assessment(old state, viewer, id)
  claim if succeeds { state.has_refreshed(old state, id) }
  claim state.assessments.differs_only_at((old state).assessments, id)

  var file = access.assessment_file(state, viewer, id)
  file.assessment.move_start(new_start(file) else return)
  state.assessments.put(id, Private(file.pupil_id, file.assessment))
}
