// The routes that report on assessments.
import format
import json { Json }
import time { Date }
import server/http { Request, SignedIn }
import server/members { Members }
import server/verbs { Verbs }
import ./access
import ./assessment { Kind, Signature, Step }
import ./paging { Page, PageWanted }
import ./routing { Mark }
import ./state { database }
import ./status { Status }

pub fn add_routes(edit router: http.Router<Text>) {
  router.read("GET /pupils/:id/assessments", list)
  router.read("GET /assessments/:id/report", report)
}

fn list(caller: SignedIn<Text>, request: Request, id: Str, wanted: PageWanted) -> Page<Status> {
  database.read(request, state => {
    viewer = access.viewer_for(caller)
    file = access.pupil_file(state, viewer, id)
    rows = state.assessments.all_with_key(it => it.pupil, file.id)
    Page(rows.page(wanted.from, wanted.limit, (key, _) => {
      Status.of(access.assessment_file(state, viewer, key))
    }))
  })
}

data Recorded { by: Text, at: Moment }

data CorrectionView { mark: Mark, reason: Text?, recorded: Recorded }
CorrectionView is Json { writes_null = true }

data StepView {
  kind: Kind,
  number: Int,
  mark: Mark,
  first_mark: Mark,
  note: Text?,
  recorded: Recorded,
  corrections: List<CorrectionView>,
}

StepView is Json { writes_null = true }

data Sitting is Json { date: Date, path: List<StepView> }

data Report is Json {
  pupil_name: Text,
  born: Date,
  test_name: Text,
  status: format.Flat<Status>,
  sittings: List<Sitting>,
}

fn report(caller: SignedIn<Text>, request: Request, id: Str) -> Report {
  file = database.read(request, state => {
    access.assessment_file(state, access.viewer_for(caller), id)
  })

  staff = database.members()  // This is read second, so that it has everyone whom the file names.
  var sittings = List<Sitting>()
  for steps in file.assessment.path.chunks_by(step => step.date) {
    sittings.push(Sitting { date: steps[0].date, path: steps.map(step => view_of(step, staff)) })
  }

  Report {
    pupil_name: file.pupil.name,
    born: file.pupil.born,
    test_name: file.instrument.name,
    status: format.Flat { value: Status.of(file) },
    sittings,
  }
}

fn view_of(step: Step, staff: Members) -> StepView {
  StepView {
    kind: step.question.kind,
    number: step.question.number,
    mark: step.mark(),
    first_mark: step.first_mark,
    note: step.note,
    recorded: recorded(step.signed, staff),
    corrections: step.corrections.map(it => {
      CorrectionView { mark: it.mark, reason: it.reason, recorded: recorded(it.signed, staff) }
    }),
  }
}

fn recorded(signed: Signature, staff: Members) -> Recorded {
  member = staff.get(signed.by) else panic("an account is never removed")
  Recorded { by: member.name, at: signed.at }
}
