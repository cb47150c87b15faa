// Adding a pupil, and amending one. Each takes the request's body and edits the stored data, so
// that its claims reach from one to the other. Keep logic here, and not in the handlers.
import error
import json { Json }
import time { Date }
import server/private_rows { Private }
import ./access { may_see_pupil, sees_match, Viewer }
import ./age
import ./assessment { Signature }
import ./start_by_age
import ./state { BirthChange, NameChange, Pupil, State }
import ./text { Name }

const max_changes = 100

pub data PupilForm is Json { name: Name, born: Date, is_namesake: Bool = false }

fn PupilForm.checked(self, now: Moment) -> Pupil {
  error.check(
    not age.is_in_future(@born, now),
    "that birth date is in the future",
    code: "future_date",
  )
  Pupil { name: @name, born: @born }
}

// An error's own message can't hold text, so main.stet's `error_reply` fills in the id.
fn duplicate_of(id: Text) -> error.Error {
  refusal = error.conflict("that pupil is on record", code: "duplicate_pupil")
  error.with_sentence(refusal, `pupil {id} has that name and birth date`, [("id", id)])
}

spec fn is_on_record(state: State, viewer: Viewer, form: PupilForm) -> Bool {
  any id: Text { sees_match(state, viewer, id, form.name, form.born) }
}

// Whether that pupil would come to match another, whom they don't match now.
spec fn makes_new_match(state: State, viewer: Viewer, id: Str, form: PupilForm) -> Bool {
  was = state.pupil(id) else return false
  any other: Text {
    other != id
      and sees_match(state, viewer, other, form.name, form.born)
      and not sees_match(state, viewer, other, was.name, was.born)
  }
}

fn refuse_duplicate(state: State, viewer: Viewer, pupil: Pupil) {
  if access.first_match(state, viewer, pupil) is some(id) { fail duplicate_of(id) }
}

pub fn add_pupil(edit state: State, viewer: Viewer, now: Moment, new_id: Str, form: PupilForm) {
  claim succeeds
    == (not age.is_in_future(form.born, now)
      and (form.is_namesake or not is_on_record(old state, viewer, form)))

  claim if succeeds {
    state.pupil(new_id) == Pupil { name: form.name, born: form.born }
      and state.pupils.row(new_id)?.owner == viewer.id
  }

  claim if fails error.Error(e) and e.code == "duplicate_pupil" {
    is_on_record(old state, viewer, form)
  }

  claim if fails { identical(state, old state) }
  claim state.pupils.differs_only_at((old state).pupils, new_id)

  pupil = form.checked(now)
  if not form.is_namesake { refuse_duplicate(state, viewer, pupil) }
  state.pupils.insert(new_id, Private(viewer.id, pupil))
}

pub fn amend_pupil(edit state: State, viewer: Viewer, now: Moment, id: Str, form: PupilForm) {
  claim succeeds
    == (may_see_pupil(old state, viewer, id)
      and not age.is_in_future(form.born, now)
      and (old state).has_no_sitting_before(id, form.born)
      and (old state).pupil(id) is some(was)
      and (was.born == form.born or was.birth_changes.size < 100)
      and (was.name == form.name or was.name_changes.size < 100)
      and (form.is_namesake or not makes_new_match(old state, viewer, id, form)))

  claim if succeeds {
    (old state).pupil(id) is some(was)
      and state.pupil(id) is some(saved)
      and saved.name == form.name
      and saved.born == form.born
      and saved.continues(was, Signature { by: viewer.id, at: now })
      and state.has_no_stale_start(id)
  }

  claim if fails error.Error(e) and e.code == "duplicate_pupil" {
    makes_new_match(old state, viewer, id, form)
  }

  claim if fails { identical(state, old state) }

  // The pupil keeps their teacher, and no other pupil changes.
  claim state.pupils.row(id)?.owner == (old state).pupils.row(id)?.owner
  claim state.pupils.differs_only_at((old state).pupils, id)

  file = access.pupil_file(state, viewer, id)
  Pupil { name, born, .. } = form.checked(now)
  if was_assessed_before(state, viewer, id, born) {
    fail error.conflict("the pupil was assessed before that date", code: "before_birth")
  }

  pupil = amended(file.pupil, name, born, Signature { by: viewer.id, at: now })

  // With the same key, any pupil who matches did so already. With a new one, none of them did.
  if not form.is_namesake and pupil.match_key() != file.pupil.match_key() {
    refuse_duplicate(state, viewer, pupil)
  }

  state.pupils.put(id, Private(file.teacher_id, pupil))
  start_by_age.refresh_starts(edit state, viewer, id)
}

// That pupil with this name and birth date, and a record of each that changed.
fn amended(was: Pupil, name: Name, born: Date, signed: Signature) -> Pupil {
  claim succeeds
    == ((was.born == born or was.birth_changes.size < 100)
      and (was.name == name or was.name_changes.size < 100))
  claim if succeeds {
    result.name == name and result.born == born and result.continues(was, signed)
  }

  claim if fails error.Error(e) { e.code == "too_many_corrections" }

  var pupil = Pupil { ..was, name, born }
  if born != was.born {
    refuse_if_at_quota("a birth date", was.birth_changes.size)
    pupil.birth_changes.push(BirthChange { from: was.born, to: born, signed })
  }

  if name != was.name {
    refuse_if_at_quota("a name", was.name_changes.size)
    pupil.name_changes.push(NameChange { from: was.name, to: name, signed })
  }

  pupil
}

// A pupil's birth date and their name each have a quota of their own.
fn refuse_if_at_quota(detail: Literal, changes_made: Size) {
  if changes_made >= max_changes {
    fail error.conflict(
      "{detail} can change at most {max_changes} times",
      code: "too_many_corrections",
    )
  }
}

fn was_assessed_before(state: State, viewer: Viewer, pupil_id: Str, date: Date) -> Bool {
  claim if may_see_pupil(state, viewer, pupil_id) {
    succeeds and result != state.has_no_sitting_before(pupil_id, date)
  }

  ids = state.assessments.all_with_key(it => it.pupil, pupil_id).keys()
  for done, id in ids {
    invariant every at in 0..done {
      state.assessment(ids[at]) is some(earlier) and date <= earlier.first_sitting
    }

    if access.assessment_file(state, viewer, id).assessment.first_sitting < date { return true }
  }

  false
}
