// The routes by which a teacher assesses a pupil.
import error
import server/http { Request, Response, SignedIn }
import server/verbs { Verbs }
import ./access
import ./assessment_changes as changes {
  NewCorrection, NewMark, NewSittingCorrection, NewStart, Opening,
}
import ./state { database }
import ./status { Status }

pub fn add_routes(edit router: http.Router<Text>) {
  router.write("POST /pupils/:id/assessments", begin)
  router.read("GET /assessments/:id", show)
  router.write("DELETE /assessments/:id", discard)
  router.write("POST /assessments/:id/marks", add_mark)
  router.write("POST /assessments/:id/corrections", correct)
  router.write("POST /assessments/:id/sitting_corrections", correct_sitting)
  router.write("POST /assessments/:id/start_changes", change_start)
}

fn begin(caller: SignedIn<Text>, request: Request, id: Str, form: Opening) -> Response {
  database.write(request, caller, (state, tx) => {
    new_id = tx.new_id()
    http.json_of(201, changes.begin(edit state, access.writer_for(tx), tx.now, id, new_id, form))
  })
}

fn show(caller: SignedIn<Text>, request: Request, id: Str) -> Status {
  database.read(request, state => {
    Status.of(access.assessment_file(state, access.viewer_for(caller), id))
  })
}

// For an assessment that was begun by mistake, or for a day on which the child was away.
fn discard(caller: SignedIn<Text>, request: Request, id: Str) -> Response {
  database.write(request, caller, (state, tx) => {
    file = access.assessment_file(state, access.writer_for(tx), id)
    if not file.assessment.path.is_empty() {
      fail error.conflict("an assessment that has marks is kept", code: "has_marks")
    }

    state.assessments.remove(id)
    http.empty(204)
  })
}

fn add_mark(caller: SignedIn<Text>, request: Request, id: Str, form: NewMark) -> Response {
  database.write(request, caller, (state, tx) => {
    http.json_of(200, changes.add_mark(edit state, access.writer_for(tx), tx.now, id, form))
  })
}

fn correct(caller: SignedIn<Text>, request: Request, id: Str, form: NewCorrection) -> Response {
  database.write(request, caller, (state, tx) => {
    http.json_of(200, changes.correct(edit state, access.writer_for(tx), tx.now, id, form))
  })
}

fn correct_sitting(
  caller: SignedIn<Text>,
  request: Request,
  id: Str,
  form: NewSittingCorrection,
) -> Response {
  database.write(request, caller, (state, tx) => {
    http.json_of(200, changes.correct_sitting(edit state, access.writer_for(tx), tx.now, id, form))
  })
}

fn change_start(caller: SignedIn<Text>, request: Request, id: Str, form: NewStart) -> Response {
  database.write(request, caller, (state, tx) => {
    http.json_of(200, changes.change_start(edit state, access.writer_for(tx), tx.now, id, form))
  })
}
