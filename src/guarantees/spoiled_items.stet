// Proves that a spoiled item can't change a raw score without a warning.
import ../access { AssessmentFile }
import ../routing { all_given, is_ceiling, is_floor, Mark, progress, Rules }
import ../status { Status }

// `answers` has the marks in `file`, but anything at all for an item that's spoiled or not given.
// Unless there's a warning about spoiled items, it too is finished, and with the same raw score.
pub proof fn spoiled_items_cost_nothing_unless_warned(
  file: AssessmentFile,
  reply: Status,
  answers: [Mark?],
) {
  spec marks = file.assessment.sheet(file.instrument.items.size)
  spec rules = file.assessment.rules(file.instrument.value)

  require reply == Status.of(file)
  require file.assessment.start <= answers.size == marks.size
  require every at, mark in marks { mark is none or mark == :spoiled or answers[at] == mark }

  claim if reply.stage is :complete
      and not reply.warnings.has(:some_spoiled)
      and not reply.warnings.has(:too_many_spoiled) {
    progress(answers, rules) is :complete(unspoiled) and reply.scores?.raw == unspoiled.raw
  }

  prove file.assessment.progress(file.instrument.value) == progress(marks, rules)
  items_below_the_floor_change_nothing(marks, answers, rules)
}

proof fn items_below_the_floor_change_nothing(marks: [Mark?], other: [Mark?], rules: Rules) {
  require marks.size == other.size <= 1000

  claim if rules.start <= marks.size
      and progress(marks, rules) is :complete(one)
      and agree_from(marks, other, one.floor.item) {
    progress(other, rules) is :complete(same) and same.raw == one.raw
  }

  if rules.start <= marks.size
      and progress(marks, rules) is :complete(one)
      and agree_from(marks, other, one.floor.item) {
    prove every first in one.floor.item..=marks.size {
      every last in first..=marks.size {
        if all_given(marks, first, last) { marks[first - 1..last] == other[first - 1..last] }
      }
    }

    prove is_floor(other, rules, one.floor)
    prove is_ceiling(other, rules, one.floor.item, one.ceiling)
  }
}

// Whether `other` has each of the marks from that item up.
spec fn agree_from(marks: [Mark?], other: [Mark?], item: Int) -> Bool {
  every at, mark in marks { at + 1 < item or mark is none or other.get(at) == some(mark) }
}
