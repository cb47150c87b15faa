// Who may see and change a pupil's records: their teacher, and any coordinator. Handlers can look
// inside those rows only through these functions.

import error
import time { Date }
import server/http
import server/private_rows
import server/saved_state { Tx }
import ./state { coordinator_role, Pupil, State }
import ./assessment { Assessment }
import ./instrument { Instrument }
import ./text

// Who is asking.
pub check Viewer { pub readonly id: Text, pub readonly is_coordinator: Bool }

pub fn viewer_for(caller: http.SignedIn<Text>) -> Viewer {
  claim result.id == caller.id and result.is_coordinator == (caller.role >= coordinator_role)

  Viewer { id: caller.id, is_coordinator: caller.role >= coordinator_role }
}

// Who a change is for, which a handler can't set.
pub fn writer_for(tx: Tx) -> Viewer {
  claim result.id == tx.user_id and result.is_coordinator == (tx.role >= coordinator_role)

  Viewer { id: tx.user_id, is_coordinator: tx.role >= coordinator_role }
}

// A pupil whom the viewer may work with. It's the key to the rest of that pupil's records.
pub check PupilFile {
  pub readonly id: Text,
  pub readonly teacher_id: Text,
  pub readonly pupil: Pupil,
}

pub spec fn may_see_pupil(state: State, viewer: Viewer, id: Str) -> Bool {
  state.pupils.row(id) is some(row) and (viewer.is_coordinator or row.owner == viewer.id)
}

pub spec fn may_see_assessment(state: State, viewer: Viewer, id: Str) -> Bool {
  state.assessments.row(id) is some(row) and may_see_pupil(state, viewer, row.owner)
}

// Another teacher's pupil gets 404, as if they didn't exist.
pub fn pupil_file(state: State, viewer: Viewer, id: Str) -> PupilFile {
  claim succeeds == may_see_pupil(state, viewer, id)
  claim if succeeds {
    result.id == id
      and state.pupils.row(id)?.owner == result.teacher_id
      and state.pupil(id) == result.pupil
  }

  stored = error.found(state.pupils.get(id))
  reader = private_rows.read_as(if viewer.is_coordinator { stored.owner } else { viewer.id })
  PupilFile { id, teacher_id: stored.owner, pupil: error.found(stored.read(reader)) }
}

// Whether the viewer may see that pupil, and they have this name and this birth date.
pub spec fn sees_match(state: State, viewer: Viewer, id: Str, name: Str, born: Date) -> Bool {
  may_see_pupil(state, viewer, id)
    and state.pupil(id) is some(pupil)
    and pupil.born == born
    and text.name_key(pupil.name) == text.name_key(name)
}

// The id of the first pupil in the viewer's list who matches this one. Another teacher's pupil is
// passed over, as if they didn't exist.
pub fn first_match(state: State, viewer: Viewer, pupil: Pupil) -> Text? {
  claim if result is some(id) { sees_match(state, viewer, id, pupil.name, pupil.born) }
  claim every id: Text {
    if sees_match(state, viewer, id, pupil.name, pupil.born) {
      result is some(first) and first <= id
    }
  }

  ids = state.pupils.all_with_key(it => it.matching, pupil.match_key()).keys()
  prove every id: Text {
    if sees_match(state, viewer, id, pupil.name, pupil.born) { ids.has(id) }
  }

  prove ids.is_sorted()
  ids.first_where(id => viewer.is_coordinator or state.pupils.get(id)?.owner == viewer.id)
}

// An assessment, with its pupil and its test.
pub data AssessmentFile {
  id: Text,
  assessment: Assessment,
  pupil_id: Text,
  pupil: Pupil,
  instrument: Frozen<Instrument>,
}

// The assessment that's stored under this id, with its own pupil and its own test.
pub spec fn file_of(state: State, id: Str) -> AssessmentFile? {
  pupil_id = try state.assessments.row(id)?.owner
  assessment = try state.assessment(id)
  pupil = try state.pupil(pupil_id)
  published = try state.catalog.row(assessment.instrument_id)
  AssessmentFile { id, assessment, pupil_id, pupil, instrument: published.instrument }
}

pub fn assessment_file(state: State, viewer: Viewer, id: Str) -> AssessmentFile {
  claim succeeds == may_see_assessment(state, viewer, id)
  claim if succeeds { file_of(state, id) is some(file) and identical(result, file) }

  stored = error.found(state.assessments.get(id))
  file = pupil_file(state, viewer, stored.owner)
  assessment = stored.read(private_rows.read_as(file.id)) else panic("it's that pupil's")
  published = state.catalog.get(assessment.instrument_id) else panic("a test is never removed")
  AssessmentFile {
    id,
    assessment,
    pupil_id: file.id,
    pupil: file.pupil,
    instrument: published.instrument,
  }
}
