// The changes that a teacher makes to an assessment. Each takes the request's body, edits the
// stored data and returns the reply, so that its claims reach from one to the other. Keep logic
// here, and not in the handlers of examining.stet.
import error
import json { Json }
import time { Date }
import server/private_rows { Private }
import ./access { file_of, may_see_pupil, Viewer }
import ./age
import ./assessment { Assessment }
import ./state { State }
import ./status { Status }

pub fn refuse_future(date: Date, now: Moment) {
  error.check(not age.is_in_future(date, now), "that date is in the future", code: "future_date")
}

pub data Opening is Json { test_id: Text, date: Date }

// That test's starting item for that pupil's age on that day, if it has one.
pub spec fn starting_item_for(state: State, pupil_id: Str, form: Opening) -> Int? {
  pupil = try state.pupil(pupil_id)
  published = try state.catalog.row(form.test_id)
  months = try age.in_months(pupil.born, form.date)
  try published.instrument.value.starting_item(months)
}

pub fn begin(
  edit state: State,
  viewer: Viewer,
  now: Moment,
  pupil_id: Str,
  new_id: Str,
  form: Opening,
) -> Status {
  claim succeeds
    == (may_see_pupil(old state, viewer, pupil_id)
      and (old state).catalog.row(form.test_id)?.is_retired == false
      and not age.is_in_future(form.date, now)
      and starting_item_for(old state, pupil_id, form) is not none)

  claim if succeeds {
    file_of(state, new_id) is some(saved)
      and saved.pupil_id == pupil_id
      and saved.assessment.instrument_id == form.test_id
      and saved.assessment.first_sitting == form.date
      and starting_item_for(old state, pupil_id, form) == saved.assessment.start
      and saved.assessment.path.is_empty()
      and result == Status.of(saved)
  }

  file = access.pupil_file(state, viewer, pupil_id)
  published = state.catalog.get(form.test_id)
    else fail error.bad_request("no test has that id", code: "no_such_test")
  if published.is_retired {
    fail error.conflict("that test has been retired", code: "retired")
  }

  refuse_future(form.date, now)
  months = age.in_months(file.pupil.born, form.date)
    else fail error.conflict("the pupil wasn't born yet", code: "before_birth")
  start = published.instrument.value.starting_item(months) else fail error.conflict(
    "that test has no starting point for {months} months",
    code: "age_out_of_range",
  )

  state.assessments.insert(new_id, Private(pupil_id, Assessment(form.test_id, form.date, start)))
  Status.of(access.assessment_file(state, viewer, new_id))
}
