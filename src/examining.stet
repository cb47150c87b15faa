// The routes by which a teacher assesses a pupil.
import error
import json { Json }
import time { Date }
import server/http { Request, Response, SignedIn }
import server/private_rows { Private }
import server/verbs { Verbs }
import ./access
import ./assessment {
  Assessment, Correction, Kind, max_corrections, Question, Refusal, Signature, Step,
}
import ./changes { Opening }
import ./instrument { Instrument }
import ./routing { Mark }
import ./state { database }
import ./status { Status }
import ./text { Remark }

pub fn add_routes(edit router: http.Router<Text>) {
  router.write("POST /pupils/:id/assessments", begin)
  router.read("GET /assessments/:id", show)
  router.write("DELETE /assessments/:id", discard)
  router.write("POST /assessments/:id/marks", add_mark)
  router.write("POST /assessments/:id/corrections", correct)
}

fn begin(caller: SignedIn<Text>, request: Request, id: Str, form: Opening) -> Response {
  database.write(request, caller, (state, tx) => {
    new_id = tx.new_id()
    http.json_of(201, changes.begin(edit state, access.writer_for(tx), tx.now, id, new_id, form))
  })
}

fn show(caller: SignedIn<Text>, request: Request, id: Str) -> Status {
  database.read(request, state => {
    Status.of(access.assessment_file(state, access.viewer_for(caller), id))
  })
}

// For an assessment that was begun by mistake, or for a day on which the child was away.
fn discard(caller: SignedIn<Text>, request: Request, id: Str) -> Response {
  database.write(request, caller, (state, tx) => {
    file = access.assessment_file(state, access.writer_for(tx), id)
    if not file.assessment.path.is_empty() {
      fail error.conflict("an assessment that has marks is kept", code: "has_marks")
    }

    state.assessments.remove(id)
    http.empty(204)
  })
}

// A mark names its question, so one that's sent twice can't land on the question after.
data NewMark is Json { kind: Kind = :item, number: Int, mark: Mark, date: Date, note: Remark? }

fn add_mark(caller: SignedIn<Text>, request: Request, id: Str, form: NewMark) -> Response {
  NewMark { kind, number, mark, date, note } = form
  revise(caller, request, id, (assessment, instrument, signed) => {
    changes.refuse_future(date, signed.at)
    question = Question { kind, number }
    assessment.record(instrument, Step { question, date, first_mark: mark, note, signed })
  })
}

data NewCorrection is Json { kind: Kind = :item, number: Int, mark: Mark, reason: Remark? }

fn correct(caller: SignedIn<Text>, request: Request, id: Str, form: NewCorrection) -> Response {
  NewCorrection { kind, number, mark, reason } = form
  revise(caller, request, id, (assessment, _, signed) => {
    assessment.correct(Question { kind, number }, Correction { mark, reason, signed })
  })
}

// Edits an assessment in one change, and replies with where it then stands.
fn revise(
  caller: SignedIn<Text>,
  request: Request,
  id: Str,
  change: pure fn(edit Assessment, Instrument, Signature) fails Refusal | error.Error,
) -> Response {
  database.write(request, caller, (state, tx) => {
    var file = access.assessment_file(state, access.writer_for(tx), id)
    signed = Signature { by: tx.user_id, at: tx.now }
    change(edit file.assessment, file.instrument.value, signed) catch Refusal(why) {
      fail explain(why)
    }

    state.assessments.put(id, Private(file.pupil_id, file.assessment))
    http.json_of(200, Status.of(file))
  })
}

fn explain(refusal: Refusal) -> error.Error {
  match refusal {
    :finished => error.conflict("testing is over", code: "finished")
    :not_next(next) => error.conflict("{next.kind} {next.number} comes next", code: "not_next")
    :not_first_sitting => error.conflict(
      "the first mark needs the date that the assessment began with",
      code: "wrong_date",
    )
    :before_last_sitting =>
      error.conflict("there has been a sitting after that date", code: "wrong_date")
    :not_given => error.conflict("that hasn't been given", code: "not_given")
    :same_mark => error.conflict("it already has that mark", code: "same_mark")
    :too_many_corrections => error.conflict(
      "an assessment can have at most {max_corrections} corrections",
      code: "too_many_corrections",
    )
  }
}
