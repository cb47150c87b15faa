// Proves that what a teacher is told about a pupil or an assessment, whether it's a reply or a
// refusal, doesn't depend on other teachers' records.
import error
import ../access { AssessmentFile, Viewer }
import ../assessment_changes as changes {
  NewCorrection, NewMark, NewSittingCorrection, NewStart, Opening,
}
import ../pupil_changes { PupilForm }
import ../state { Pupil, State }
import ../status { Status }

pub type Ask =
  | pupil
  | assessment
  | begin(new_id: Text, form: Opening)
  | mark(NewMark)
  | correct(NewCorrection)
  | correct_sitting(NewSittingCorrection)
  | change_start(NewStart)
  | add(PupilForm)
  | amend(PupilForm)

type Told = pupil(Pupil) | assessment(AssessmentFile) | status(Status) | refusal(error.Error)

fn reply_to(edit state: State, viewer: Viewer, now: Moment, id: Str, ask: Ask) -> Told {
  match ask {
    :pupil => :pupil(access.pupil_file(state, viewer, id).pupil)
    :assessment => :assessment(access.assessment_file(state, viewer, id))
    :begin(new_id, form) => :status(changes.begin(edit state, viewer, now, id, new_id, form))
    :mark(form) => :status(changes.add_mark(edit state, viewer, now, id, form))
    :correct(form) => :status(changes.correct(edit state, viewer, now, id, form))
    :correct_sitting(form) => :status(changes.correct_sitting(edit state, viewer, now, id, form))
    :change_start(form) => :status(changes.change_start(edit state, viewer, now, id, form))
    :add(form) => {
      pupil_changes.add_pupil(edit state, viewer, now, id, form)
      :pupil(access.pupil_file(state, viewer, id).pupil)
    }
    :amend(form) => {
      pupil_changes.amend_pupil(edit state, viewer, now, id, form)
      :pupil(access.pupil_file(state, viewer, id).pupil)
    }
  }
}

fn outcome_of(edit state: State, viewer: Viewer, now: Moment, id: Str, ask: Ask) -> Told {
  reply_to(edit state, viewer, now, id, ask) catch refusal { :refusal(refusal) }
}

// This doesn't use access.stet, or a mistake there would change the rule along with the code.
spec fn has_records_of(state: State, other: State, teacher: Str) -> Bool {
  every id: Text {
    (if other.pupils.row(id)?.owner == teacher { state.pupils.row(id) == other.pupils.row(id) })
      and if other.assessments.row(id) is some(row)
          and other.pupils.row(row.owner)?.owner == teacher {
            state.assessments.row(id) == row
          }
  }
}

// The index of matching pupils spans teachers, but what a teacher finds in it is their own.
proof fn same_match(one: State, other: State, viewer: Viewer, pupil: Pupil) {
  require not viewer.is_coordinator
  require has_records_of(one, other, viewer.id) and has_records_of(other, one, viewer.id)
  claim access.first_match(one, viewer, pupil) == access.first_match(other, viewer, pupil)
}

// The two schools have the same tests, and the same records of this teacher's. All else may differ.
pub fn other_teachers_records_change_nothing(
  edit one: State,
  edit other: State,
  viewer: Viewer,
  now: Moment,
  id: Str,
  ask: Ask,
) -> ProofOnly<Bool> fails nothing {
  claim result

  spec look_alike = not viewer.is_coordinator
    and (every test_id: Text { one.catalog.row(test_id) == other.catalog.row(test_id) })
    and has_records_of(one, other, viewer.id)
    and has_records_of(other, one, viewer.id)

  prove every pupil: Pupil {
    if look_alike {
      access.first_match(one, viewer, pupil) == access.first_match(other, viewer, pupil)
    }
  } by {
    if look_alike { same_match(one, other, viewer, pupil) }
  }

  in_one = outcome_of(edit one, viewer, now, id, ask)
  in_other = outcome_of(edit other, viewer, now, id, ask)

  // An amendment has the most ways to end, so it's quicker to prove by itself.
  prove if look_alike and ask is :amend(_) { identical(in_one, in_other) }
  prove if look_alike { identical(in_one, in_other) } by { cases ask }
  proof_only(if look_alike { identical(in_one, in_other) })
}
