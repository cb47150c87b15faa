// The routes for pupils.
import error
import json { Json }
import time { Date }
import server/http { Request, Response, SignedIn, Staff }
import server/private_rows { Private }
import server/verbs { Verbs }
import ./access { Viewer }
import ./paging { Page, PageWanted }
import ./pupil_changes { PupilForm }
import ./state { coordinator_role, database, State }

pub fn add_routes(edit router: http.Router<Text>) {
  router.read("GET /pupils", list)
  router.read("GET /pupils/:id", show)
  router.write("POST /pupils", add)
  router.write("PUT /pupils/:id", amend)
  router.write("PUT /pupils/:id/teacher", hand_over)
  router.write("DELETE /pupils/:id", erase)
}

data PupilView is Json { id: Text, name: Text, born: Date, teacher_id: Text }

fn view_of(state: State, viewer: Viewer, id: Str) -> PupilView {
  file = access.pupil_file(state, viewer, id)
  PupilView { id, name: file.pupil.name, born: file.pupil.born, teacher_id: file.teacher_id }
}

fn list(caller: SignedIn<Text>, request: Request, wanted: PageWanted) -> Page<PupilView> {
  database.read(request, state => {
    viewer = access.viewer_for(caller)
    if viewer.is_coordinator {
      Page(
        state.pupils.all().page(wanted.from, wanted.limit, (id, _) => view_of(state, viewer, id))
      )
    } else {
      own = state.pupils.all_with_key(it => it.teacher, viewer.id)
      Page(own.page(wanted.from, wanted.limit, (id, _) => view_of(state, viewer, id)))
    }
  })
}

fn show(caller: SignedIn<Text>, request: Request, id: Str) -> PupilView {
  database.read(request, state => view_of(state, access.viewer_for(caller), id))
}

fn add(caller: SignedIn<Text>, request: Request, form: PupilForm) -> Response {
  database.write(request, caller, (state, tx) => {
    (viewer, id) = (access.writer_for(tx), tx.new_id())
    pupil_changes.add_pupil(edit state, viewer, tx.now, id, form)
    http.json_of(201, view_of(state, viewer, id))
  })
}

fn amend(caller: SignedIn<Text>, request: Request, id: Str, form: PupilForm) -> Response {
  database.write(request, caller, (state, tx) => {
    viewer = access.writer_for(tx)
    pupil_changes.amend_pupil(edit state, viewer, tx.now, id, form)
    http.json_of(200, view_of(state, viewer, id))
  })
}

data Handover is Json { teacher_id: Text }

fn hand_over(caller: Staff<Text>, request: Request, id: Str, form: Handover) -> Response {
  database.write(request, caller, (state, tx) => {
    viewer = access.writer_for(tx)
    file = access.pupil_file(state, viewer, id)

    // Until an invitation is accepted, anyone who has its code could become that teacher.
    is_active = tx.members.get(form.teacher_id) is some(teacher)
      and not teacher.disabled
      and not teacher.invited
    error.check(is_active, "no active teacher has that id", code: "no_such_teacher")

    state.pupils.put(id, Private(form.teacher_id, file.pupil))
    tx.withhold_stored_responses(file.teacher_id)
    http.json_of(200, view_of(state, viewer, id))
  })
}

fn erase(caller: Staff<Text>, request: Request, id: Str) -> Response {
  database.write(request, caller, (state, tx) => {
    file = access.pupil_file(state, access.writer_for(tx), id)
    erase_assessments(edit state, id)
    state.pupils.remove(id)

    // Any of these may have a stored reply about the pupil. Earlier teachers' went at the handover.
    for member in tx.members.list().items {
      if member.id == file.teacher_id or member.role >= coordinator_role {
        tx.withhold_stored_responses(member.id)
      }
    }

    http.empty(204)
  })
}

fn erase_assessments(edit state: State, pupil_id: Str) {
  claim state.assessments.count_by(it => it.pupil, pupil_id) == 0
  claim every id: Text {
    was = (old state).assessments.row(id)
    state.assessments.row(id) == if was?.owner == pupil_id { none } else { was }
  }

  ids = state.assessments.all_with_key(it => it.pupil, pupil_id).keys()
  for done, id in ids {
    invariant state.assessments.rows_with(it => it.pupil, pupil_id).size() == ids.size - done
    invariant every other: Text {
      state.assessments.row(other)
        == if ids[..done].has(other) { none } else { (old state).assessments.row(other) }
    }

    state.assessments.remove(id)
  }
}
