// Where an assessment stands, as its teacher is told: what to give next, or else the scores.
import json { Json }
import time { Date }
import ./access { AssessmentFile }
import ./age
import ./assessment { Assessment, Kind, Question }
import ./instrument { Instrument, Percentile, table_has_every_score, tables_for }
import ./routing { Boundary, Mark, Progress, Score }
import ./state { Pupil }

pub type Stage = samples | seeking_floor | seeking_ceiling | complete
pub data Age { years: Int, months: Int }

pub data Prompt { kind: Kind, number: Int, prompt: Text, answer: Text? }
pub Prompt is Json { writes_null = true }

// Whether these are the words of the very sample or item that it names.
pub spec fn Prompt.quotes(self, instrument: Instrument) -> Bool {
  source = match @kind {
    :sample => instrument.samples.get(@number - 1)
    :item => instrument.items.get(@number - 1)
  }

  source is some(item) and @prompt == item.prompt and @answer == item.answer
}

pub data Scores {
  credited: Int,
  correct: Int,
  spoiled: Int,
  raw: Int,
  standard_score: Int?,
  percentile: Percentile?,
}

pub Scores is Json { writes_null = true }

// Why a score may mislead, or is missing. A warning changes nothing else. A reply lists them in
// this order.
pub type Warning =
  | long_gap
  | no_table
  | start_not_for_age
  | too_many_spoiled
  | correct_above_ceiling
  | some_spoiled
  | outgrew_table

pub data Status {
  id: Text,
  pupil_id: Text,
  test_id: Text,
  first_sitting: Date,
  age: Age,
  starting_item: Int,
  is_start_chosen: Bool,
  stage: Stage,
  next: Prompt?,
  floor: Boundary?,
  ceiling: Boundary?,
  scores: Scores?,
  warnings: List<Warning>,
}

pub Status is Json { writes_null = true }

// Whether testing is over, and three or more of the items from floor to ceiling are spoiled, or
// all.
spec fn Status.has_too_many_spoiled(self) -> Bool {
  @scores is some(scores)
    and @floor is some(floor)
    and @ceiling is some(ceiling)
    and (scores.spoiled >= 3 or scores.spoiled == ceiling.item - floor.item + 1)
}

pub fn Status.of(file: AssessmentFile) -> Status {
  spec due = file.assessment.next(file.instrument.value)
  spec progress = file.assessment.progress(file.instrument.value)

  claim result.id == file.id
    and result.pupil_id == file.pupil_id
    and result.test_id == file.assessment.instrument_id
    and result.first_sitting == file.assessment.first_sitting
    and result.starting_item == file.assessment.start
    and result.is_start_chosen == (file.assessment.start_changes.size > 0)

  claim result.next?.kind == due?.kind and result.next?.number == due?.number
  claim if result.next is some(shown) { shown.quotes(file.instrument.value) }
  claim result.stage == match progress {
    _ if due?.kind == :sample => Stage.samples
    :seeking_floor(_) => :seeking_floor
    :seeking_ceiling(_, _) => :seeking_ceiling
    :complete(_) => :complete
  }

  // A teacher is never told to stop while there's something to give, or left with nothing to give.
  claim (result.stage is :complete) == (result.next is none)

  claim match progress {
    :seeking_floor(_) => result.floor is none and result.ceiling is none and result.scores is none
    :seeking_ceiling(floor, _) =>
      result.floor == floor and result.ceiling is none and result.scores is none
    :complete(score) => result.floor == score.floor
      and result.ceiling == score.ceiling
      and result.scores is some(Scores { credited, correct, spoiled, raw, .. })
      and (credited, correct, spoiled, raw)
        == (score.credited, score.correct, score.spoiled, score.raw)
  }

  claim age.in_months(file.pupil.born, file.assessment.first_sitting) is some(whole)
    and result.age.years * 12 + result.age.months == whole
    and 0 <= result.age.months < 12
  claim if result.scores is some(scores)
      and age.in_months(file.pupil.born, file.assessment.first_sitting) is some(whole) {
    row = if result.has_too_many_spoiled() {
      none
    } else {
      file.instrument.value.look_up(whole, scores.raw)
    }

    scores.standard_score == row?.standard_score and scores.percentile == row?.percentile
  }

  // Nobody is ranked against other children without having answered an item.
  claim if result.scores?.standard_score is not none or result.scores?.percentile is not none {
    any mark in file.assessment.sheet(file.instrument.items.size) {
      mark == :correct or mark == :incorrect
    }
  }

  claim result.warnings.has(:long_gap)
    == (file.assessment.path.last() is some(last)
      and last.date.day_number() - file.assessment.first_sitting.day_number() > 30)
  claim if age.in_months(file.pupil.born, file.assessment.first_sitting) is some(whole) {
    result.warnings.has(:no_table) == (tables_for(file.instrument.scoring_tables, whole) == 0)
      and result.warnings.has(:start_not_for_age)
        == (file.instrument.value.starting_item(whole) != result.starting_item)
  }

  claim result.warnings.has(:too_many_spoiled) == result.has_too_many_spoiled()
  claim result.warnings.has(:correct_above_ceiling)
    == (result.ceiling is some(ceiling) and any step in file.assessment.path {
      step.question.kind is :item
        and step.question.number > ceiling.item
        and step.mark() == :correct
    })

  claim result.warnings.has(:some_spoiled)
    == (result.scores is not none
      and not result.warnings.has(:too_many_spoiled)
      and result.floor is some(floor)
      and any step in file.assessment.path {
        step.question.kind is :item
          and step.question.number >= floor.item
          and step.mark() == :spoiled
      })

  claim result.warnings.has(:outgrew_table)
    == (file.assessment.path.last() is some(last)
      and age.in_months(file.pupil.born, file.assessment.first_sitting) is some(at_first)
      and age.in_months(file.pupil.born, last.date) is some(at_last)
      and any norms in file.instrument.scoring_tables {
        norms.months.from <= at_first <= norms.months.to < at_last
      })

  claim every at in 1..result.warnings.size {
    Int(result.warnings[at - 1]) < Int(result.warnings[at])
  }

  // A standard score is missing just when a warning says why. Only sound tests are published.
  claim if result.stage is :complete and file.instrument.value.is_sound() {
    (result.scores?.standard_score is none)
      == (result.warnings.has(:no_table) or result.warnings.has(:too_many_spoiled))
  }

  AssessmentFile { assessment, instrument, .. } = file
  months = months_old(file.pupil, assessment.first_sitting)
  next = assessment.next(instrument.value)
  reached = assessment.progress(instrument.value)
  score = if reached is :complete(it) { some(it) } else { none }
  if score is some(it) {
    proof table_has_every_score(instrument.value, months, it.raw)
  }

  Status {
    id: file.id,
    pupil_id: file.pupil_id,
    test_id: assessment.instrument_id,
    first_sitting: assessment.first_sitting,
    age: Age { years: months / 12, months: months % 12 },
    starting_item: assessment.start,
    is_start_chosen: assessment.is_start_chosen(),
    stage: stage_of(next, reached),
    next: next.map(question => prompt_for(instrument.value, question)),
    floor: if reached is :seeking_ceiling(floor, _) { floor } else { score?.floor },
    ceiling: score?.ceiling,
    scores: score.map(it => scores_for(instrument.value, months, it)),
    warnings: Warning.all.filter(warning => warning.holds(file, months, score)),
  }
}

fn months_old(pupil: Pupil, sitting: Date) -> Int {
  age.in_months(pupil.born, sitting) else panic("no pupil is born after a sitting")
}

fn stage_of(next: Question?, progress: Progress) -> Stage {
  if next?.kind == :sample { return :samples }

  match progress {
    :seeking_floor(_) => :seeking_floor
    :seeking_ceiling(_, _) => :seeking_ceiling
    :complete(_) => :complete
  }
}

// `months` is the age at the first sitting, and `final_score` is none until testing is complete.
fn Warning.holds(self, file: AssessmentFile, months: Int, final_score: Score?) -> Bool {
  AssessmentFile { assessment, pupil, instrument, .. } = file
  match self {
    :long_gap => assessment.last_sitting().day_number() - assessment.first_sitting.day_number() > 30
    :no_table => not instrument.value.has_table(months)
    :start_not_for_age => instrument.value.starting_item(months) != assessment.start
    :too_many_spoiled => final_score is some(score) and has_too_many_spoiled(score)
    :correct_above_ceiling => final_score is some(score)
      and has_mark(assessment, :correct, item => item > score.ceiling.item)
    :some_spoiled => final_score is some(score)
      and not has_too_many_spoiled(score)
      and has_mark(assessment, :spoiled, item => item >= score.floor.item)
    :outgrew_table =>
      instrument.value.is_table_outgrown(months, months_old(pupil, assessment.last_sitting()))
  }
}

fn prompt_for(instrument: Instrument, question: Question) -> Prompt {
  Question { kind, number } = question
  item = match kind {
    :sample => instrument.samples[number - 1]
    :item => instrument.items[number - 1]
  }

  Prompt { kind, number, prompt: item.prompt, answer: item.answer }
}

// The code for `Status.has_too_many_spoiled`. A spoiled item earns no point, so with this many the
// raw score understates the child.
fn has_too_many_spoiled(score: Score) -> Bool {
  score.spoiled >= min(3, score.ceiling.item - score.floor.item + 1)
}

// Whether any item whose number passes `is_in_range` has that mark.
fn has_mark(assessment: Assessment, mark: Mark, is_in_range: fn(Int) -> Bool) -> Bool {
  assessment.path.any(step => {
    step.question.kind is :item and is_in_range(step.question.number) and step.mark() == mark
  })
}

fn scores_for(instrument: Instrument, months: Int, score: Score) -> Scores {
  Score { credited, correct, spoiled, raw, .. } = score

  // There's also no row if a mended date has put the child outside the tables.
  row = if has_too_many_spoiled(score) { none } else { instrument.look_up(months, raw) }
  Scores {
    credited,
    correct,
    spoiled,
    raw,
    standard_score: row?.standard_score,
    percentile: row?.percentile,
  }
}
