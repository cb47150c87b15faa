// The routes that report on assessments.
import format
import json { Json }
import time { Date }
import server/http { Request, SignedIn }
import server/members { Members }
import server/verbs { Verbs }
import ./access { AssessmentFile }
import ./assessment { Kind, Question, Signature, SittingCorrection, StartChange, Step }
import ./paging { Page, PageWanted }
import ./routing { Mark }
import ./state { BirthChange, database }
import ./status { Status }

pub fn add_routes(edit router: http.Router<Text>) {
  router.read("GET /pupils/:id/assessments", list)
  router.read("GET /assessments/:id/report", report)
}

fn list(caller: SignedIn<Text>, request: Request, id: Str, wanted: PageWanted) -> Page<Status> {
  database.read(request, state => {
    viewer = access.viewer_for(caller)
    file = access.pupil_file(state, viewer, id)
    rows = state.assessments.all_with_key(it => it.pupil, file.id)
    Page(rows.page(wanted.from, wanted.limit, (key, _) => {
      Status.of(access.assessment_file(state, viewer, key))
    }))
  })
}

data Recorded { by: Text, at: Moment }

data CorrectionView { mark: Mark, reason: Text?, recorded: Recorded }
CorrectionView is Json { writes_null = true }

// An item's part in the raw score.
type CountsAs = credited | scored | above_ceiling

data StepView {
  kind: Kind,
  number: Int,
  mark: Mark,
  counts_as: CountsAs?,
  first_mark: Mark,
  first_date: Date,
  note: Text?,
  recorded: Recorded,
  corrections: List<CorrectionView>,
}

StepView is Json { writes_null = true }

data Sitting is Json { date: Date, path: List<StepView> }

type DateKind = birth | sitting

data DateChange { kind: DateKind, from: Date, to: Date, reason: Text?, recorded: Recorded }
DateChange is Json { writes_null = true }

data StartChangeView { from: Int?, to: Int, after_steps: Int, reason: Text, recorded: Recorded }
StartChangeView is Json { writes_null = true }

data NameChangeView { from: Text, to: Text, recorded: Recorded }

data Report is Json {
  pupil_name: Text,
  born: Date,
  test_name: Text,
  status: format.Flat<Status>,
  sittings: List<Sitting>,
  date_changes: List<DateChange>,
  start_changes: List<StartChangeView>,
  name_changes: List<NameChangeView>,
}

fn report(caller: SignedIn<Text>, request: Request, id: Str) -> Report {
  file = database.read(request, state => {
    access.assessment_file(state, access.viewer_for(caller), id)
  })

  staff = database.members()  // This is read second, so that it has everyone whom the file names.
  status = Status.of(file)
  Report {
    pupil_name: file.pupil.name,
    born: file.pupil.born,
    test_name: file.instrument.name,
    status: format.Flat { value: status },
    sittings: sittings_of(file.assessment.path, status, staff),
    date_changes: date_changes_of(file, staff),
    start_changes: start_changes_of(file.assessment.start_changes, staff),
    name_changes: name_changes_of(file, staff),
  }
}

fn sittings_of(path: [Step], status: Status, staff: Members) -> List<Sitting> {
  // Each run of steps that share a date is one sitting, with those steps in the order given.
  spec days = path.chunks_by(step => step.date)
  claim result.size == days.size and every at, steps in days { result[at].shows(steps, status) }

  path.chunks_by(step => step.date).map(steps => sitting_of(steps, status, staff))
}

spec fn Sitting.shows(self, steps: [Step], status: Status) -> Bool {
  @path.size == steps.size
    and every at, step in steps { @date == step.date and @path[at].shows(step, status) }
}

fn sitting_of(steps: [Step], status: Status, staff: Members) -> Sitting {
  claim if every step in steps { step.date == steps[0].date } { result.shows(steps, status) }

  Sitting { date: steps[0].date, path: steps.map(step => view_of(step, status, staff)) }
}

spec fn StepView.shows(self, step: Step, status: Status) -> Bool {
  (@kind, @number) == (step.question.kind, step.question.number)
    and (@first_mark, @mark) == (step.first_mark, step.mark())
    and @counts_as == counts_as(step.question, status)
    and @first_date == step.first_date()
    and @note == step.note
    and @recorded.at == step.signed.at
    and @corrections.size == step.corrections.size
    and every at, made in step.corrections {
      shown = @corrections[at]
      shown.mark == made.mark
        and shown.reason == made.reason
        and shown.recorded.at == made.signed.at
    }
}

fn view_of(step: Step, status: Status, staff: Members) -> StepView {
  claim result.shows(step, status)

  StepView {
    kind: step.question.kind,
    number: step.question.number,
    mark: step.mark(),
    counts_as: counts_as(step.question, status),
    first_mark: step.first_mark,
    first_date: step.first_date(),
    note: step.note,
    recorded: recorded(step.signed, staff),
    corrections: step.corrections.map(it => {
      CorrectionView { mark: it.mark, reason: it.reason, recorded: recorded(it.signed, staff) }
    }),
  }
}

fn counts_as(question: Question, status: Status) -> CountsAs? {
  claim if question.kind is :item
      and status.floor is some(floor)
      and status.ceiling is some(ceiling) {
    (result == :credited) == (question.number < floor.item)
      and (result == :scored) == (floor.item <= question.number <= ceiling.item)
      and result is not none
  } else {
    result is none
  }

  if question.kind is :sample { return none }

  (floor, ceiling) = (try status.floor, try status.ceiling)
  if question.number < floor.item {
    :credited
  } else if question.number <= ceiling.item {
    :scored
  } else {
    :above_ceiling
  }
}

fn date_changes_of(file: AssessmentFile, staff: Members) -> List<DateChange> {
  spec births = file.pupil.birth_changes[file.assessment.earlier_birth_changes..]
  spec moves = file.assessment.sitting_corrections
  claim result.size == births.size + moves.size
  claim every made in births {
    any shown in result { shown.shows_birth(made) }
  }

  claim every made in moves {
    any shown in result { shown.shows_sitting(made) }
  }

  claim every shown in result {
    (any made in births { shown.shows_birth(made) })
      or any made in moves { shown.shows_sitting(made) }
  }

  left_out = file.assessment.earlier_birth_changes
  var changes = file.pupil.birth_changes[left_out..].map(made => {
    BirthChange { from, to, signed } = made
    DateChange { kind: :birth, from, to, reason: none, recorded: recorded(signed, staff) }
  })

  // Each goes after the sitting corrections and the changes of birth date that came before it.
  for earlier, made in file.assessment.sitting_corrections {
    SittingCorrection { from, to, reason, signed, earlier_birth_changes } = made
    change = DateChange { kind: :sitting, from, to, reason, recorded: recorded(signed, staff) }
    changes.insert(earlier + earlier_birth_changes - left_out, change)
  }

  changes
}

spec fn DateChange.shows_sitting(self, made: SittingCorrection) -> Bool {
  @kind == :sitting
    and (@from, @to) == (made.from, made.to)
    and @reason == made.reason
    and @recorded.at == made.signed.at
}

spec fn DateChange.shows_birth(self, made: BirthChange) -> Bool {
  @kind == :birth
    and (@from, @to) == (made.from, made.to)
    and @reason is none
    and @recorded.at == made.signed.at
}

fn start_changes_of(choices: [StartChange], staff: Members) -> List<StartChangeView> {
  claim result.size == choices.size and every at, made in choices {
    shown = result[at]
    shown.from == made.from
      and (shown.to, shown.after_steps) == (made.to, made.after_steps)
      and shown.reason == made.reason
      and shown.recorded.at == made.signed.at
  }

  choices.map(made => {
    StartChange { from, to, after_steps, reason, signed } = made
    StartChangeView { from, to, after_steps, reason, recorded: recorded(signed, staff) }
  })
}

fn name_changes_of(file: AssessmentFile, staff: Members) -> List<NameChangeView> {
  spec since_begun = file.pupil.name_changes[file.assessment.earlier_name_changes..]
  claim result.size == since_begun.size and every at, made in since_begun {
    shown = result[at]
    shown.from == made.from and shown.to == made.to and shown.recorded.at == made.signed.at
  }

  file.pupil.name_changes[file.assessment.earlier_name_changes..].map(made => {
    NameChangeView { from: made.from, to: made.to, recorded: recorded(made.signed, staff) }
  })
}

fn recorded(signed: Signature, staff: Members) -> Recorded {
  member = staff.get(signed.by) else panic("an account is never removed")
  Recorded { by: member.name, at: signed.at }
}
