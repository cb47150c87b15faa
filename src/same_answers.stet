// Proves what a change of start, a spoiled item or the day of a sitting can do to the score of a
// child who otherwise gives the same answers. Nothing calls this code.
import time { Date }
import ./access { AssessmentFile }
import ./age
import ./assessment { Assessment, Question }
import ./instrument { Instrument, same_table_until_outgrown }
import ./routing { all_given, has_run, is_ceiling, is_floor, Mark, progress, Rules }
import ./status { Status }

// Whether each item that's on both sheets has the same mark on both.
pub spec fn agree(one: [Mark?], other: [Mark?]) -> Bool {
  one.size == other.size
    and every at in 0..one.size { one[at] is none or other[at] is none or one[at] == other[at] }
}

pub spec fn answer_alike(one: Assessment, other: Assessment, instrument: Instrument) -> Bool {
  agree(one.sheet(instrument.items.size), other.sheet(instrument.items.size))
}

// However often the start of `changed` was changed, it ends as one that began at the last choice.
pub proof fn only_the_last_choice_matters(
  changed: Assessment,
  direct: Assessment,
  instrument: Instrument,
) {
  require changed.start_changes.last()?.to == direct.start, direct.start <= instrument.items.size
  require answer_alike(changed, direct, instrument)

  spec size = instrument.items.size
  claim if progress(changed.sheet(size), changed.rules(instrument)) is :complete(one)
      and progress(direct.sheet(size), direct.rules(instrument)) is :complete(other) {
    one.floor.item == other.floor.item
      and one.ceiling.item == other.ceiling.item
      and one.raw == other.raw
  }

  rules = direct.rules(instrument)
  lower_start_scores_no_more(changed.sheet(size), rules, direct.sheet(size), rules)
  lower_start_scores_no_more(direct.sheet(size), rules, changed.sheet(size), rules)
}

// `changed` is `was` after a change of start. `kept` has any start that `was` has marked, which
// includes every start that it gave an item from, as `Assessment.record` claims.
pub proof fn a_change_never_raises_the_score(
  was: Assessment,
  changed: Assessment,
  kept: Assessment,
  instrument: Instrument,
) {
  require changed.keeps_record_of(was), changed.start != was.start
  require any step in was.path {
    step.question == Question { kind: :item, number: kept.start }
  }

  require kept.start <= instrument.items.size, answer_alike(changed, kept, instrument)

  spec size = instrument.items.size
  claim if progress(changed.sheet(size), changed.rules(instrument)) is :complete(one)
      and progress(kept.sheet(size), kept.rules(instrument)) is :complete(other) {
    one.raw <= other.raw
  }

  lower_start_scores_no_more(
    changed.sheet(size),
    changed.rules(instrument),
    kept.sheet(size),
    kept.rules(instrument),
  )
}

// `answers` has the marks in `file`, but anything at all for an item that's spoiled or not given.
// Unless there's a warning about spoiled items, it too is finished, and with the same raw score.
pub proof fn spoiled_items_cost_nothing_unless_warned(
  file: AssessmentFile,
  reply: Status,
  answers: [Mark?],
) {
  spec marks = file.assessment.sheet(file.instrument.items.size)
  spec rules = file.assessment.rules(file.instrument.value)

  require reply == Status.of(file)
  require file.assessment.start <= answers.size == marks.size
  require every at, mark in marks { mark is none or mark == :spoiled or answers[at] == mark }

  claim if reply.stage is :complete
      and not reply.warnings.has(:some_spoiled)
      and not reply.warnings.has(:too_many_spoiled) {
    progress(answers, rules) is :complete(unspoiled) and reply.scores?.raw == unspoiled.raw
  }

  prove file.assessment.progress(file.instrument.value) == progress(marks, rules)
  items_below_the_floor_change_nothing(marks, answers, rules)
}

proof fn items_below_the_floor_change_nothing(marks: [Mark?], other: [Mark?], rules: Rules) {
  require marks.size == other.size <= 1000

  claim if rules.start <= marks.size
      and progress(marks, rules) is :complete(one)
      and agree_from(marks, other, one.floor.item) {
    progress(other, rules) is :complete(same) and same.raw == one.raw
  }

  if rules.start <= marks.size
      and progress(marks, rules) is :complete(one)
      and agree_from(marks, other, one.floor.item) {
    prove every first in one.floor.item..=marks.size {
      every last in first..=marks.size {
        if all_given(marks, first, last) { marks[first - 1..last] == other[first - 1..last] }
      }
    }

    prove is_floor(other, rules, one.floor)
    prove is_ceiling(other, rules, one.floor.item, one.ceiling)
  }
}

// Whether `other` has each of the marks from that item up.
spec fn agree_from(marks: [Mark?], other: [Mark?], item: Int) -> Bool {
  every at, mark in marks { at + 1 < item or mark is none or other.get(at) == some(mark) }
}

// Unless there's a warning, the child's age on any day from the first sitting to the last gives the
// standard score and the percentile that they got.
pub proof fn the_day_changes_no_score_unless_warned(
  file: AssessmentFile,
  reply: Status,
  day: Date,
) {
  require reply == Status.of(file), file.instrument.value.is_sound()
  require file.assessment.path.last() is some(last) and reply.first_sitting <= day <= last.date

  claim if reply.scores is some(scores)
      and scores.standard_score is not none
      and not reply.warnings.has(:outgrew_table) {
    age.in_months(file.pupil.born, day) is some(months)
      and file.instrument.value.look_up(months, scores.raw) is some(row)
      and scores.standard_score == row.standard_score
      and scores.percentile == row.percentile
  }

  if age.in_months(file.pupil.born, reply.first_sitting) is some(at_first)
      and age.in_months(file.pupil.born, day) is some(on_day)
      and age.in_months(file.pupil.born, file.assessment.last_sitting()) is some(at_last)
      and reply.scores is some(scores) {
    same_table_until_outgrown(file.instrument.value, at_first, on_day, scores.raw)
  }
}

proof fn lower_start_scores_no_more(low: [Mark?], low_rules: Rules, high: [Mark?], rules: Rules) {
  require low_rules == Rules { ..rules, start: low_rules.start }
  require low_rules.start <= rules.start <= high.size <= 1000, agree(low, high)

  claim if progress(low, low_rules) is :complete(one)
      and progress(high, rules) is :complete(other) {
    one.floor.item <= other.floor.item
      and one.ceiling.item <= other.ceiling.item
      and one.raw <= other.raw
  }

  if progress(low, low_rules) is :complete(one) and progress(high, rules) is :complete(other) {
    // Otherwise the higher search would have passed the run at which the lower one stopped.
    if one.floor.item > other.floor.item {
      shares_runs(low, high, one.floor.item, low_rules.start, :correct, rules.floor_run)
    }

    prove one.floor.item <= other.floor.item

    // And here the lower search would have passed the higher one's run of misses.
    if one.ceiling.item > other.ceiling.item {
      shares_runs(high, low, other.floor.item, other.ceiling.item, :incorrect, rules.ceiling_run)
    }

    // What both count is the same, and all that's below it is credited from the higher start.
    if other.floor.item <= one.ceiling.item {
      (from, to) = (other.floor.item - 1, one.ceiling.item)
      prove low[from..to] == high[from..to]
      prove one.correct == count_correct(low, one.credited, from) + count_correct(low, from, to)
      prove other.correct
        == count_correct(high, from, to) + count_correct(high, to, other.ceiling.item)
    }
  }
}

spec fn count_correct(marks: [Mark?], from: Int, to: Int) -> Int {
  if 0 <= from <= to <= marks.size { marks[from..to].count(mark => mark == :correct) } else { 0 }
}

proof fn shares_runs(one: [Mark?], other: [Mark?], from: Int, to: Int, mark: Mark, length: Int) {
  require agree(one, other), all_given(other, from, to), has_run(one, from, to, mark, length)

  claim has_run(other, from, to, mark, length)
}
