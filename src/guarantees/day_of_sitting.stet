// Proves that it makes no difference which sitting the age is taken from, unless there's a warning.
import time { Date }
import ../access { AssessmentFile }
import ../age
import ../instrument { same_table_until_outgrown }
import ../status { Status }

// Unless there's a warning, the child's age on any day from the first sitting to the last gives the
// standard score and the percentile that they got.
pub proof fn the_day_changes_no_score_unless_warned(
  file: AssessmentFile,
  reply: Status,
  day: Date,
) {
  require reply == Status.of(file), file.instrument.value.is_sound()
  require file.assessment.path.last() is some(last) and reply.first_sitting <= day <= last.date

  claim if reply.scores is some(scores)
      and scores.standard_score is not none
      and not reply.warnings.has(:outgrew_table) {
    age.in_months(file.pupil.born, day) is some(months)
      and file.instrument.value.look_up(months, scores.raw) is some(row)
      and scores.standard_score == row.standard_score
      and scores.percentile == row.percentile
  }

  if age.in_months(file.pupil.born, reply.first_sitting) is some(at_first)
      and age.in_months(file.pupil.born, day) is some(on_day)
      and age.in_months(file.pupil.born, file.assessment.last_sitting()) is some(at_last)
      and reply.scores is some(scores) {
    same_table_until_outgrown(file.instrument.value, at_first, on_day, scores.raw)
  }
}
