// Where an assessment stands, as its teacher is told: what to give next, or else the scores.
import json { Json }
import time { Date }
import ./access { AssessmentFile }
import ./age
import ./assessment { Kind, Question }
import ./instrument { Instrument, Percentile }
import ./routing { Boundary, Score }

pub type Stage = samples | seeking_floor | seeking_ceiling | complete
pub data Age { years: Int, months: Int }

pub data Prompt { kind: Kind, number: Int, prompt: Text, answer: Text? }
pub Prompt is Json { writes_null = true }

pub data Scores {
  credited: Int,
  correct: Int,
  spoiled: Int,
  raw: Int,
  standard_score: Int?,
  percentile: Percentile?,
}

pub Scores is Json { writes_null = true }

pub data Status {
  id: Text,
  pupil_id: Text,
  test_id: Text,
  first_sitting: Date,
  age: Age,
  starting_item: Int,
  stage: Stage,
  next: Prompt?,
  floor: Boundary?,
  ceiling: Boundary?,
  scores: Scores?,
}

pub Status is Json { writes_null = true }

pub fn Status.of(file: AssessmentFile) -> Status {
  claim result.next?.kind == file.assessment.next(file.instrument.value)?.kind
  claim result.next?.number == file.assessment.next(file.instrument.value)?.number
  claim age.in_months(file.pupil.born, file.assessment.first_sitting) is some(whole)
    and result.age.years * 12 + result.age.months == whole
    and 0 <= result.age.months < 12
  claim (result.scores is not none)
    == (file.assessment.progress(file.instrument.value) is :complete(_))
  claim if file.assessment.progress(file.instrument.value) is :complete(score) {
    result.floor == score.floor
      and result.ceiling == score.ceiling
      and result.scores?.raw == score.raw
  }

  claim if result.scores is some(scores)
      and age.in_months(file.pupil.born, file.assessment.first_sitting) is some(whole) {
    scores.standard_score == file.instrument.value.look_up(whole, scores.raw)?.standard_score
  }

  AssessmentFile { assessment, instrument, .. } = file
  months = age.in_months(file.pupil.born, assessment.first_sitting)
    else panic("no pupil is born after a sitting")
  next = assessment.next(instrument.value)
  var status = Status {
    id: file.id,
    pupil_id: file.pupil_id,
    test_id: assessment.instrument_id,
    first_sitting: assessment.first_sitting,
    age: Age { years: months / 12, months: months % 12 },
    starting_item: assessment.start,
    stage: if next?.kind == :sample { :samples } else { :seeking_floor },
    next: next.map(question => prompt_for(instrument.value, question)),
    floor: none,
    ceiling: none,
    scores: none,
  }

  match assessment.progress(instrument.value) {
    :seeking_floor(_) => {}
    :seeking_ceiling(floor, _) => {
      status.stage = :seeking_ceiling
      status.floor = floor
    }
    :complete(score) => {
      status.stage = :complete
      status.floor = score.floor
      status.ceiling = score.ceiling
      status.scores = scores_for(instrument.value, months, score)
    }
  }

  status
}

fn prompt_for(instrument: Instrument, question: Question) -> Prompt {
  Question { kind, number } = question
  item = match kind {
    :sample => instrument.samples[number - 1]
    :item => instrument.items[number - 1]
  }

  Prompt { kind, number, prompt: item.prompt, answer: item.answer }
}

fn scores_for(instrument: Instrument, months: Int, score: Score) -> Scores {
  Score { credited, correct, spoiled, raw, .. } = score

  // There's no row if a mended birth date has put the child outside the tables.
  row = instrument.look_up(months, raw)
  Scores {
    credited,
    correct,
    spoiled,
    raw,
    standard_score: row?.standard_score,
    percentile: row?.percentile,
  }
}
