// The changes that a teacher makes to an assessment. Each takes the request's body, edits the
// stored data and returns the new status, so that its claims reach from one to the other. Keep
// logic here, and not in the handlers.
import error
import json { Json }
import time { Date }
import server/private_rows { Private }
import ./access { AssessmentFile, file_of, may_see_assessment, may_see_pupil, Viewer }
import ./age
import ./assessment {
  Assessment, ChangeCounts, Correction, Kind, max_corrections, Question, Refusal, Signature,
  SittingCorrection, Start, StartChange, Step,
}
import ./instrument { Instrument }
import ./reopening
import ./routing { Mark }
import ./start_by_age { new_start, start_due }
import ./state { State }
import ./status { Status }
import ./text { Remark }

spec fn changes_only_assessment(state: State, earlier: State, id: Str) -> Bool {
  identical(state, State { ..earlier, assessments: state.assessments })
    and state.assessments.differs_only_at(earlier.assessments, id)
}

pub data Opening is Json { test_id: Text, date: Date, starting_item: Int?, reason: Remark? }
  where (starting_item is none) == (reason is none),
    "must have both starting_item and reason, or neither"

// That test's starting item for that pupil's age on that day, if it has one.
pub spec fn starting_item_for(state: State, pupil_id: Str, form: Opening) -> Int? {
  pupil = try state.pupil(pupil_id)
  published = try state.catalog.row(form.test_id)
  months = try age.in_months(pupil.born, form.date)
  try published.instrument.value.starting_item(months)
}

pub fn begin(
  edit state: State,
  viewer: Viewer,
  now: Moment,
  pupil_id: Str,
  new_id: Str,
  form: Opening,
) -> Status {
  claim succeeds
    == (may_see_pupil(old state, viewer, pupil_id)
      and (old state).catalog.row(form.test_id) is some(entry)
      and not entry.is_retired
      and not age.is_in_future(form.date, now)
      and if form.starting_item is some(item) {
        (old state).pupil(pupil_id) is some(pupil)
          and pupil.born <= form.date
          and entry.instrument.value.allows_start(item)
      } else {
        starting_item_for(old state, pupil_id, form) is not none
      })

  claim if succeeds {
    file_of(state, new_id) is some(saved)
      and saved.pupil_id == pupil_id
      and saved.assessment.instrument_id == form.test_id
      and saved.assessment.first_sitting == form.date
      and saved.assessment.path.is_empty()
      and saved.assessment.sitting_corrections.is_empty()
      and saved.assessment.earlier_birth_changes == saved.pupil.birth_changes.size
      and saved.assessment.earlier_name_changes == saved.pupil.name_changes.size
      and result == Status.of(saved)
  }

  claim if succeeds and file_of(state, new_id) is some(saved) {
    for_age = starting_item_for(old state, pupil_id, form)
    if form.starting_item is some(item) {
      saved.assessment.start == item
        and saved.assessment.start_changes is [made]
        and made.from == for_age
        and (made.to, made.after_steps) == (item, 0)
        and form.reason == made.reason
        and made.signed == Signature { by: viewer.id, at: now }
    } else {
      for_age == saved.assessment.start and saved.assessment.start_changes.is_empty()
    }
  }

  claim changes_only_assessment(state, old state, new_id)

  file = access.pupil_file(state, viewer, pupil_id)
  published = state.catalog.get(form.test_id)
    else fail error.bad_request("no test has that id", code: "no_such_test")
  if published.is_retired {
    fail error.conflict("that test has been retired", code: "retired")
  }

  if age.is_in_future(form.date, now) { fail explain(:future_date) }
  months = age.in_months(file.pupil.born, form.date) else fail explain(:before_birth)
  start =
    first_start(published.instrument.value, months, form, Signature { by: viewer.id, at: now })
  earlier = ChangeCounts {
    births: file.pupil.birth_changes.size,
    names: file.pupil.name_changes.size,
  }

  begun = Assessment(form.test_id, form.date, start, earlier)
  state.assessments.insert(new_id, Private(pupil_id, begun))
  Status.of(access.assessment_file(state, viewer, new_id))
}

// The item that the form chooses, or else the test's own for an age of that many months.
fn first_start(instrument: Instrument, months: Int, form: Opening, signed: Signature) -> Start {
  for_age = instrument.starting_item(months)
  if form.starting_item is some(item) and form.reason is some(reason) {
    to = assessment.checked_start(instrument, item) catch why { fail explain(why) }
    return :chosen(StartChange { from: for_age, to, after_steps: 0, reason, signed })
  }

  usual = for_age else fail error.conflict(
    "that test has no starting point for {months} months",
    code: "age_out_of_range",
  )
  :for_age(usual)
}

// A mark names its question, so one that's sent twice can't land on the question after.
pub data NewMark is Json { kind: Kind = :item, number: Int, mark: Mark, date: Date, note: Remark? }

pub fn add_mark(edit state: State, viewer: Viewer, now: Moment, id: Str, form: NewMark) -> Status {
  spec named = Question { kind: form.kind, number: form.number }

  claim succeeds
    == (may_see_assessment(old state, viewer, id)
      and file_of(old state, id) is some(was)
      and was.assessment.next(was.instrument.value) == named
      and was.assessment.may_sit_on(form.date)
      and not age.is_in_future(form.date, now))

  claim if succeeds {
    file_of(old state, id) is some(was)
      and file_of(state, id) is some(saved)
      and saved == AssessmentFile { ..was, assessment: saved.assessment }
      and saved.assessment.only_adds_to(was.assessment)
      and saved.assessment.path
        == was.assessment.path + [
          Step {
            question: named,
            date: form.date,
            first_mark: form.mark,
            note: form.note,
            signed: Signature { by: viewer.id, at: now },
          },
        ]
      and result == Status.of(saved)
  }

  claim changes_only_assessment(state, old state, id)

  NewMark { kind, number, mark, date, note } = form
  var file = access.assessment_file(state, viewer, id)
  if age.is_in_future(date, now) { fail explain(:future_date) }
  signed = Signature { by: viewer.id, at: now }
  step = Step { question: Question { kind, number }, date, first_mark: mark, note, signed }
  file.assessment.record(file.instrument.value, step) catch why { fail explain(why) }
  save(edit state, file)
}

pub data NewCorrection is Json { kind: Kind = :item, number: Int, mark: Mark, reason: Remark? }

pub fn correct(
  edit state: State,
  viewer: Viewer,
  now: Moment,
  id: Str,
  form: NewCorrection,
) -> Status {
  spec named = Question { kind: form.kind, number: form.number }

  claim succeeds
    == (may_see_assessment(old state, viewer, id)
      and file_of(old state, id) is some(was)
      and was.assessment.may_correct(named, form.mark))

  claim if succeeds {
    file_of(old state, id) is some(was)
      and file_of(state, id) is some(saved)
      and saved == AssessmentFile { ..was, assessment: saved.assessment }
      and saved.assessment.corrects(was.assessment, named, Correction {
        mark: form.mark,
        reason: form.reason,
        signed: Signature { by: viewer.id, at: now },
      })
      and result == Status.of(saved)
  }

  claim if succeeds
      and form.kind is :item
      and file_of(old state, id) is some(was)
      and was.assessment.has_given_samples(was.instrument.value) {
    reopening.reopens_if_broken(was, form.number, form.mark, result)
  }

  claim changes_only_assessment(state, old state, id)

  NewCorrection { kind, number, mark, reason } = form
  var file = access.assessment_file(state, viewer, id)
  spec fetched = file
  correction = Correction { mark, reason, signed: Signature { by: viewer.id, at: now } }
  file.assessment.correct(Question { kind, number }, correction) catch why { fail explain(why) }
  reply = save(edit state, file)
  prove if kind is :item and fetched.assessment.has_given_samples(fetched.instrument.value) {
    reopening.reopens_if_broken(fetched, number, mark, reply)
  } by {
    reopening.correction_reopens(fetched, file, number, correction, reply)
  }

  reply
}

pub data NewSittingCorrection is Json { date: Date, new_date: Date, reason: Remark? }

pub fn correct_sitting(
  edit state: State,
  viewer: Viewer,
  now: Moment,
  id: Str,
  form: NewSittingCorrection,
) -> Status {
  claim succeeds
    == (may_see_assessment(old state, viewer, id)
      and file_of(old state, id) is some(was)
      and was.assessment.may_move(form.date, form.new_date)
      and not age.is_in_future(form.new_date, now)
      and was.pupil.born <= form.new_date)

  claim if succeeds {
    file_of(old state, id) is some(was)
      and file_of(state, id) is some(saved)
      and saved == AssessmentFile { ..was, assessment: saved.assessment }
      and saved.assessment.moves(was.assessment, SittingCorrection {
        from: form.date,
        to: form.new_date,
        reason: form.reason,
        signed: Signature { by: viewer.id, at: now },
        earlier_birth_changes: was.pupil.birth_changes.size,
      })
      and result == Status.of(saved)
  }

  claim if succeeds {
    file_of(old state, id) is some(was)
      and file_of(state, id) is some(saved)
      and saved.assessment.start == start_due(saved, was.assessment.start)
  }

  claim changes_only_assessment(state, old state, id)

  var file = access.assessment_file(state, viewer, id)
  correction = SittingCorrection {
    from: form.date,
    to: form.new_date,
    reason: form.reason,
    signed: Signature { by: viewer.id, at: now },
    earlier_birth_changes: file.pupil.birth_changes.size,
  }

  move_sitting(edit file, correction)
  save(edit state, file)
}

fn move_sitting(edit file: AssessmentFile, correction: SittingCorrection) {
  claim succeeds
    == ((old file).assessment.may_move(correction.from, correction.to)
      and not age.is_in_future(correction.to, correction.signed.at)
      and file.pupil.born <= correction.to)
  claim identical(file, AssessmentFile { ..old file, assessment: file.assessment })
  claim if succeeds { file.assessment.moves((old file).assessment, correction) }
  claim if succeeds {
    file.assessment.start == start_due(file, (old file).assessment.start)
  }

  file.assessment.correct_sitting(correction, file.pupil.born) catch why { fail explain(why) }
  prove file.assessment.has_given_an_item() == (old file).assessment.has_given_an_item()
  if new_start(file) is some(start) { file.assessment.move_start(start) }
}

pub data NewStart is Json { starting_item: Int, reason: Remark }

pub fn change_start(
  edit state: State,
  viewer: Viewer,
  now: Moment,
  id: Str,
  form: NewStart,
) -> Status {
  claim succeeds
    == (may_see_assessment(old state, viewer, id)
      and file_of(old state, id) is some(was)
      and was.assessment.may_start_at(was.instrument.value, form.starting_item))

  claim if succeeds {
    file_of(old state, id) is some(was)
      and file_of(state, id) is some(saved)
      and saved == AssessmentFile { ..was, assessment: saved.assessment }
      and saved.assessment.restarts(was.assessment, form.starting_item, form.reason, Signature {
        by: viewer.id,
        at: now,
      })
      and result == Status.of(saved)
  }

  claim changes_only_assessment(state, old state, id)

  NewStart { starting_item, reason } = form
  var file = access.assessment_file(state, viewer, id)
  signed = Signature { by: viewer.id, at: now }
  file.assessment.change_start(file.instrument.value, starting_item, reason, signed) catch why {
    fail explain(why)
  }

  save(edit state, file)
}

fn save(edit state: State, file: AssessmentFile) -> Status {
  claim changes_only_assessment(state, old state, file.id)
  claim if file_of(old state, file.id) is some(was)
      and identical(file, AssessmentFile { ..was, assessment: file.assessment })
      and file.assessment.instrument_id == was.assessment.instrument_id {
    file_of(state, file.id) is some(saved) and identical(saved, file)
  }

  claim result == Status.of(file)

  state.assessments.put(file.id, Private(file.pupil_id, file.assessment))
  Status.of(file)
}

fn explain(refusal: Refusal) -> error.Error {
  match refusal {
    :finished => error.conflict("testing is over", code: "finished")
    :not_next(next) => error.conflict("{next.kind} {next.number} comes next", code: "not_next")
    :not_first_sitting => error.conflict(
      "the first mark needs the date that the assessment began with",
      code: "wrong_date",
    )
    :before_last_sitting =>
      error.conflict("there has been a sitting after that date", code: "wrong_date")
    :not_given => error.conflict("that hasn't been given", code: "not_given")
    :same_mark => error.conflict("it already has that mark", code: "same_mark")
    :no_such_sitting => error.conflict("no mark has that date", code: "no_such_sitting")
    :same_date => error.conflict("it already has that date", code: "same_date")
    :future_date => error.bad_request("that date is in the future", code: "future_date")
    :before_birth => error.conflict("the pupil wasn't born yet", code: "before_birth")
    :passes_sitting => error.conflict("that would pass another sitting", code: "wrong_date")
    :fixed_start => error.conflict("that test's start can't be chosen", code: "fixed_start")
    :no_such_item => error.conflict("that test has no such item", code: "no_such_item")
    :too_late => error.conflict("the floor has been found", code: "too_late")
    :same_start => error.conflict("that's the starting item already", code: "same_start")
    :not_lower =>
      error.conflict("that isn't below every item that has been marked", code: "not_lower")
    :too_many_corrections => error.conflict(
      "an assessment can have at most {max_corrections} corrections",
      code: "too_many_corrections",
    )
  }
}
