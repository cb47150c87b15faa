// What it means for a correction to reopen testing. `assessment_changes.correct` claims this of its
// reply.
import ./access { AssessmentFile }
import ./assessment { Correction, Question }
import ./routing { breaks_ceiling, breaks_floor, Mark }
import ./status { Stage, Status }

spec fn resumes_at(reply: Status, stage: Stage, item: Int) -> Bool {
  reply.stage == stage
    and reply.next?.kind == :item
    and reply.next?.number == item
    and reply.ceiling is none
    and reply.scores is none
}

// Whether `reply` withdraws the scores and names the item to go on with, if changing that item's
// mark in `was` breaks a run.
pub spec fn reopens_if_broken(was: AssessmentFile, item: Int, mark: Mark, reply: Status) -> Bool {
  marks = was.assessment.sheet(was.instrument.items.size)
  rules = was.assessment.rules(was.instrument.value)
  every next in 1..=marks.size {
    (if breaks_floor(marks, rules, item, mark, next) { resumes_at(reply, :seeking_floor, next) })
      and (if breaks_ceiling(marks, rules, item, mark, next) {
        resumes_at(reply, :seeking_ceiling, next)
      })
  }
}

pub proof fn correction_reopens(
  was: AssessmentFile,
  saved: AssessmentFile,
  item: Int,
  correction: Correction,
  reply: Status,
) {
  spec question = Question { kind: :item, number: item }

  require saved == AssessmentFile { ..was, assessment: saved.assessment }
  require was.assessment.has_given_samples(was.instrument.value)
  require was.assessment.may_correct(question, correction.mark)
  require saved.assessment.corrects(was.assessment, question, correction)
  require reply == Status.of(saved)

  claim reopens_if_broken(was, item, correction.mark, reply)

  (size, mark) = (was.instrument.items.size, correction.mark)
  marks = was.assessment.sheet(size)
  rules = was.assessment.rules(was.instrument.value)
  prove saved.assessment.sheet(size) == marks.with_item_at(item - 1, mark)
  prove saved.assessment.has_given_samples(was.instrument.value)
  prove every next in 1..=size {
    if breaks_floor(marks, rules, item, mark, next) { resumes_at(reply, :seeking_floor, next) }
  } by {
    routing.broken_floor_reopens(marks, rules, item, mark, next)
  }

  prove every next in 1..=size {
    if breaks_ceiling(marks, rules, item, mark, next) { resumes_at(reply, :seeking_ceiling, next) }
  } by {
    routing.broken_ceiling_reopens(marks, rules, item, mark, next)
  }
}
