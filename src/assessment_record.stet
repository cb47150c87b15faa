// How an assessment's record is protected. `keeps_record_of` says what one change may do to it, and
// that's enforced twice: `Assessment` claims it of every method, and the store's rule "no mark,
// date or start is lost or rewritten" checks it of every row that's saved.
//
// A spec function never runs, so the store's rule calls the `check_` function beside it, which is
// proved to give the same answer. Keep the two apart, or one slip would change both.
part of assessment

// Whether this could be `earlier` after one change. Steps and corrections of marks may have been
// added, one sitting may have moved if that's on record, and the start may have moved as
// `keeps_starts_of` allows. Everything else is as it was.
pub spec fn Assessment.keeps_record_of(self, earlier: Assessment) -> Bool {
  identical(self, Assessment {
    ..earlier,
    first_sitting: @first_sitting,
    start: @start,
    path: @path,
    sitting_corrections: @sitting_corrections,
    start_changes: @start_changes,
  })
    and earlier.sitting_corrections.is_prefix_of(@sitting_corrections)
    and @sitting_corrections.size <= earlier.sitting_corrections.size + 1
    and @first_sitting == @date_since(earlier, earlier.first_sitting)
    and @keeps_starts_of(earlier)
    and @path.size >= earlier.path.size
    and every at, was in earlier.path {
      step = @path[at]
      was == Step {
        ..step,
        date: was.date,
        original_date: was.original_date,
        corrections: was.corrections,
      }
        and step.date == @date_since(earlier, was.date)
        and step.first_date() == was.first_date()
        and was.corrections.is_prefix_of(step.corrections)
    }
}

// The code for `keeps_record_of`.
pub fn Assessment.check_keeps_record_of(self, earlier: Assessment) -> Bool {
  claim result == @keeps_record_of(earlier)

  @instrument_id == earlier.instrument_id
    and @earlier_birth_changes == earlier.earlier_birth_changes
    and @earlier_name_changes == earlier.earlier_name_changes
    and @sitting_corrections.first_items(earlier.sitting_corrections.size)
      == earlier.sitting_corrections
    and @sitting_corrections.size <= earlier.sitting_corrections.size + 1
    and @first_sitting == @date_since(earlier, earlier.first_sitting)
    and @check_keeps_starts_of(earlier)
    and @path.size >= earlier.path.size
    and every at, step in earlier.path {
      @path[at].continues(step) and @path[at].date == @date_since(earlier, step.date)
    }
}

// Whether this is `earlier`, but for its current date and any corrections that have been added.
fn Step.continues(self, earlier: Step) -> Bool {
  @first_date() == earlier.first_date()
    and earlier == Step {
      ..self,
      date: earlier.date,
      original_date: earlier.original_date,
      corrections: @corrections.first_items(earlier.corrections.size),
    }
}

// What the record says has become of one of `earlier`'s dates.
fn Assessment.date_since(self, earlier: Assessment, date: Date) -> Date {
  correction = @sitting_corrections.get(earlier.sitting_corrections.size) else return date
  if date == correction.from { correction.to } else { date }
}

// A start moves only with the age, or by one choice that's on record and below every marked item.
spec fn Assessment.keeps_starts_of(self, earlier: Assessment) -> Bool {
  earlier.start_changes.is_prefix_of(@start_changes)
    and @start_changes.size <= earlier.start_changes.size + 1
    and if @start_changes.get(earlier.start_changes.size) is some(made) {
      made.from == earlier.start
        and made.to == @start
        and made.after_steps == earlier.path.size
        and earlier.has_marked_only_above(@start)
    } else {
      @start == earlier.start or earlier.start_follows_age()
    }
}

// The code for `keeps_starts_of`.
fn Assessment.check_keeps_starts_of(self, earlier: Assessment) -> Bool {
  claim result == @keeps_starts_of(earlier)

  known = earlier.start_changes.size
  if @start_changes.first_items(known) != earlier.start_changes { return false }

  match @start_changes[known..] {
    [] => @start == earlier.start or earlier.start_follows_age()
    [made] => made.from == earlier.start
      and made.to == @start
      and made.after_steps == earlier.path.size
      and earlier.check_marked_only_above(@start)
    else => false
  }
}

// Whether this is `earlier` with nothing but steps and corrections of marks added.
pub spec fn Assessment.only_adds_to(self, earlier: Assessment) -> Bool {
  @keeps_record_of(earlier)
    and @start == earlier.start
    and @sitting_corrections == earlier.sitting_corrections
    and @start_changes == earlier.start_changes
}
