// One child's way through one test: the samples, then the items, over one or more sittings.
// assessment_record.stet says how its record is protected.
part assessment_record

import time { Date }
import server/store
import ./age
import ./instrument { Instrument, Positive }
import ./routing { Mark, Progress, Rules }
import ./text { Remark }

pub const max_corrections = 1000

// Samples and items are each numbered from 1.
pub type Kind = sample | item
pub data Question { kind: Kind, number: Int }

// Which member recorded something, and when.
pub data Signature { by: Text, at: Moment }

pub data Correction { mark: Mark, reason: Remark?, signed: Signature }

// Moves a whole sitting. `earlier_birth_changes` places it among the pupil's changes of birth date.
pub data SittingCorrection {
  from: Date,
  to: Date,
  reason: Remark?,
  signed: Signature,
  earlier_birth_changes: Size,
}

// Someone's choice of where to start. For a choice at the beginning, `from` is the item for the
// age, if there was one. `after_steps` is how many samples and items had been marked.
pub data StartChange {
  from: Positive?,
  to: Positive,
  after_steps: Size,
  reason: Remark,
  signed: Signature,
}

// A question that was given. A sitting is the steps that share a date.
pub data Step {
  question: Question,
  date: Date,
  first_mark: Mark,
  note: Remark?,
  signed: Signature,
  corrections: List<Correction> = [],
  original_date: Date? = none,  // none until its sitting is first moved
}

// The date that it was sent with.
pub fn Step.first_date(self) -> Date {
  claim if @original_date is none { result == @date }

  @original_date else @date
}

pub fn Step.mark(self) -> Mark {
  claim if @corrections.is_empty() {
    result == @first_mark
  } else {
    result == @corrections[@corrections.size - 1].mark
  }

  @corrections.last()?.mark else @first_mark
}

// Methods that take an Instrument need the one that `instrument_id` names.
pub type Assessment {
  pub readonly instrument_id: Text,
  pub readonly first_sitting: Date,
  pub readonly start: Positive,
  pub readonly path: List<Step> = [],

  // How often the pupil's birth date and name had changed when this was begun. The clock can't say
  // which came first, since it may be set back.
  pub readonly earlier_birth_changes: Size = 0,
  pub readonly earlier_name_changes: Size = 0,
  pub readonly sitting_corrections: List<SittingCorrection> = [],
  pub readonly start_changes: List<StartChange> = [],
}
  // Nothing is given twice.
  // allow(slow-guard): A test has at most 1,100 questions.
  claim every later in 0..@path.size {
    every earlier in 0..later { @path[earlier].question != @path[later].question }
  }

  // The sittings are in order, and begin on `first_sitting`.
  claim @path.is_empty() or @path[0].date == @first_sitting
  claim every step in @path { @first_sitting <= step.date }
  claim every at in 1..@path.size { @path[at - 1].date <= @path[at].date }

  // A chosen start stays put.
  claim if @start_changes.last() is some(latest) { @start == latest.to }

  // Whatever is done to an assessment, its record of what happened only grows.
  claim every method { @keeps_record_of(old self) }

pub Assessment is store.Row

// Where an assessment begins.
pub type Start = for_age(Positive) | chosen(StartChange)

// How often a pupil's birth date and name have changed so far.
pub data ChangeCounts { births: Size = 0, names: Size = 0 }

pub fn Assessment.new(
  instrument_id: Str,
  first_sitting: Date,
  start: Start,
  earlier: ChangeCounts = ChangeCounts {},
) -> Assessment {
  Assessment {
    instrument_id,
    first_sitting,
    start: match start {
      :for_age(item) => item
      :chosen(choice) => choice.to
    },
    start_changes: if start is :chosen(choice) { [choice] } else { [] },
    earlier_birth_changes: earlier.births,
    earlier_name_changes: earlier.names,
  }
}

// Returns `item`, if the test lets someone choose to start there.
pub fn checked_start(instrument: Instrument, item: Int) -> Positive {
  claim succeeds == instrument.allows_start(item)
  claim if succeeds { result == item }

  if instrument.fixed_start { fail Refusal.fixed_start }
  if item < 1 or item > instrument.items.size { fail Refusal.no_such_item }
  item
}

pub fn Assessment.last_sitting(self) -> Date { @path.last()?.date else @first_sitting }

pub fn Assessment.is_start_chosen(self) -> Bool { not @start_changes.is_empty() }

fn Assessment.has_given(self, question: Question) -> Bool {
  @path.any(step => step.question == question)
}

pub fn Assessment.has_given_an_item(self) -> Bool {
  claim result == any number: Int { @has_given(Question { kind: :item, number }) }

  prove every step in @path {
    if step.question.kind is :item {
      @has_given(Question { kind: :item, number: step.question.number })
    }
  }

  @path.any(step => step.question.kind is :item)
}

// Whether a mended date still moves the start. Samples are the same for every age.
pub fn Assessment.start_follows_age(self) -> Bool {
  not @is_start_chosen() and not @has_given_an_item()
}

pub fn Assessment.move_start(edit self, start: Positive) {
  proved require @start_follows_age()
  claim identical(self, Assessment { ..old self, start })

  @start = start
}

// Each item's mark as it stands. Samples have no part in it.
pub spec fn Assessment.sheet(self, item_count: Size) -> [Mark?] {
  range_list(0, item_count).map(at => @mark_of(at + 1))
}

spec fn Assessment.mark_of(self, item: Int) -> Mark? {
  at = try @path.find_where(step => step.question.kind is :item and step.question.number == item)
  @path[at].mark()
}

// The code for `sheet`.
fn Assessment.build_sheet(self, item_count: Size) -> List<Mark?> {
  claim result == @sheet(item_count)
  claim result.size == item_count
  claim every step in @path {
    if step.question.kind is :item {
      1 <= step.question.number <= item_count and result[step.question.number - 1] == step.mark()
    }
  }

  claim every at in 0..item_count {
    if result[at] is not none { @has_given(Question { kind: :item, number: at + 1 }) }
  }

  var marks = List<Mark?>.filled(item_count, none)
  for step in @path {
    if step.question.kind is :item { marks[step.question.number - 1] = step.mark() }
  }

  marks
}

pub spec fn Assessment.rules(self, instrument: Instrument) -> Rules {
  Rules { start: @start, floor_run: instrument.floor_run, ceiling_run: instrument.ceiling_run }
}

pub fn Assessment.progress(self, instrument: Instrument) -> Progress {
  claim result == routing.progress(@sheet(instrument.items.size), @rules(instrument))

  rules = Rules {
    start: @start,
    floor_run: instrument.floor_run,
    ceiling_run: instrument.ceiling_run,
  }

  routing.progress(@build_sheet(instrument.items.size), rules)
}

pub spec fn Assessment.has_given_samples(self, instrument: Instrument) -> Bool {
  every number in 1..=instrument.samples.size { @has_given(Question { kind: :sample, number }) }
}

// Returns none when testing is over.
pub fn Assessment.next(self, instrument: Instrument) -> Question? {
  claim if result is some(question) { not @has_given(question) }
  claim (result?.kind == :sample) == any number in 1..=instrument.samples.size {
    not @has_given(Question { kind: :sample, number })
  }

  claim if result is some(Question { kind: :sample, number }) {
    1 <= number <= instrument.samples.size
      and every earlier in 1..number { @has_given(Question { kind: :sample, number: earlier }) }
  }

  claim if result is some(Question { kind: :item, number }) {
    match @progress(instrument) {
      :seeking_floor(next) | :seeking_ceiling(_, next) => number == next
      :complete(_) => false
    }
  }

  claim if result is none { @progress(instrument) is :complete(_) }

  for number in 1..=instrument.samples.size {
    sample = Question { kind: :sample, number }
    if not @has_given(sample) { return sample }
  }

  match @progress(instrument) {
    :seeking_floor(number) | :seeking_ceiling(_, number) => Question { kind: :item, number }
    :complete(_) => none
  }
}

pub type Refusal =
  | finished
  | not_next(Question)
  | not_first_sitting
  | before_last_sitting
  | not_given
  | same_mark
  | too_many_corrections
  | no_such_sitting
  | same_date
  | future_date
  | before_birth
  | passes_sitting
  | fixed_start
  | no_such_item
  | too_late
  | same_start
  | not_lower

// The first mark has the date that the assessment began with, and no later one goes back in time.
pub spec fn Assessment.may_sit_on(self, date: Date) -> Bool {
  if @path.is_empty() { date == @first_sitting } else { date >= @path[@path.size - 1].date }
}

pub fn Assessment.record(edit self, instrument: Instrument, step: Step) {
  claim @path == if succeeds { old @path + [step] } else { old @path }
  claim succeeds
    == ((old self).next(instrument) == step.question and (old self).may_sit_on(step.date))

  // No other item is given until the starting item has been.
  claim if succeeds and step.question.kind is :item {
    @has_given(Question { kind: :item, number: @start })
  }

  next = @next(instrument) else fail Refusal.finished
  if step.question != next { fail Refusal.not_next(next) }
  if @path.last() is some(last) {
    if step.date < last.date { fail Refusal.before_last_sitting }
  } else if step.date != @first_sitting {
    // The starting item was chosen for the child's age on that day.
    fail Refusal.not_first_sitting
  }

  @path.push(step)
}

// Corrections of marks and of sittings, and choices of start, share the quota in README.md.
spec fn Assessment.is_under_quota(self) -> Bool {
  @path.sum(step => step.corrections.size) + @sitting_corrections.size + @start_changes.size < 1000
}

fn Assessment.refuse_if_at_quota(self) {
  made = @path.sum(step => step.corrections.size) + @sitting_corrections.size + @start_changes.size
  if made >= max_corrections { fail Refusal.too_many_corrections }
}

// Any mark that was given can be changed to another.
pub spec fn Assessment.may_correct(self, question: Question, mark: Mark) -> Bool {
  (any step in @path { step.question == question and step.mark() != mark }) and @is_under_quota()
}

// Whether this is `earlier` with that correction added to that question, and no other mark changed.
pub spec fn Assessment.corrects(
  self,
  earlier: Assessment,
  question: Question,
  correction: Correction,
) -> Bool {
  @only_adds_to(earlier) and @path.size == earlier.path.size and every at, was in earlier.path {
    if was.question == question {
      @path[at].corrections == was.corrections + [correction]
        and @path[at].mark() == correction.mark
    } else {
      @path[at] == was
    }
  }
}

// The path stays as it was given, and the earlier mark stays on record.
pub fn Assessment.correct(edit self, question: Question, correction: Correction) {
  claim succeeds == (old self).may_correct(question, correction.mark)
  claim if succeeds { @corrects(old self, question, correction) } else { identical(self, old self) }

  at = @path.find_where(step => step.question == question) else fail Refusal.not_given
  if @path[at].mark() == correction.mark { fail Refusal.same_mark }
  @refuse_if_at_quota()

  @path[at].corrections.push(correction)
}

// A sitting can move to any other day from the sitting before it to the one after.
pub spec fn Assessment.may_move(self, from: Date, to: Date) -> Bool {
  (any step in @path { step.date == from })
    and to != from
    and (every step in @path {
      (if step.date < from { step.date <= to }) and (if step.date > from { step.date >= to })
    })
    and @is_under_quota()
}

// Whether this is `earlier` with that sitting moved, and every step as it was but for its date.
pub spec fn Assessment.moves(self, earlier: Assessment, correction: SittingCorrection) -> Bool {
  @keeps_record_of(earlier)
    and @sitting_corrections == earlier.sitting_corrections + [correction]
    and @start_changes == earlier.start_changes
    and @path.size == earlier.path.size
    and every at, was in earlier.path {
      @path[at].corrections == was.corrections
        and @path[at].date == if was.date == correction.from { correction.to } else { was.date }
    }
}

// `born` is the pupil's birth date.
pub fn Assessment.correct_sitting(edit self, correction: SittingCorrection, born: Date) {
  claim succeeds
    == ((old self).may_move(correction.from, correction.to)
      and not age.is_in_future(correction.to, correction.signed.at)
      and born <= correction.to)
  claim if succeeds {
    @moves(old self, correction) and @start == old @start
  } else {
    identical(self, old self)
  }

  SittingCorrection { from, to, signed, .. } = correction
  if not @path.any(step => step.date == from) { fail Refusal.no_such_sitting }
  if to == from { fail Refusal.same_date }
  if age.is_in_future(to, signed.at) { fail Refusal.future_date }
  if to < born { fail Refusal.before_birth }
  if @path.any(step => from < step.date < to or to < step.date < from) {
    fail Refusal.passes_sitting
  }

  @refuse_if_at_quota()

  @path = @path.map(step => {
    if step.date == from {
      Step { ..step, date: to, original_date: step.first_date() }
    } else {
      step
    }
  })

  if @first_sitting == from { @first_sitting = to }
  @sitting_corrections.push(correction)
}

// Whether every item that has been marked is above this one.
pub spec fn Assessment.has_marked_only_above(self, item: Int) -> Bool {
  every step in @path {
    if step.question.kind is :item { item < step.question.number }
  }
}

// The code for `has_marked_only_above`.
fn Assessment.check_marked_only_above(self, item: Int) -> Bool {
  claim result == @has_marked_only_above(item)

  @path.all(step => step.question.kind is :sample or item < step.question.number)
}

// While the floor is sought, the start can change to any other item below those that are marked.
pub spec fn Assessment.may_start_at(self, instrument: Instrument, item: Int) -> Bool {
  instrument.allows_start(item)
    and @progress(instrument) is :seeking_floor(_)
    and item != @start
    and @has_marked_only_above(item)
    and @is_under_quota()
}

// Whether this is `earlier` with that choice of start added, and every step just as it was.
pub spec fn Assessment.restarts(
  self,
  earlier: Assessment,
  item: Int,
  reason: Str,
  signed: Signature,
) -> Bool {
  @keeps_record_of(earlier)
    and @path == earlier.path
    and @sitting_corrections == earlier.sitting_corrections
    and @start == item
    and @start_changes.size == earlier.start_changes.size + 1
    and @start_changes.last() is some(made)
    and made.reason == reason
    and made.signed == signed
}

pub fn Assessment.change_start(
  edit self,
  instrument: Instrument,
  item: Int,
  reason: Remark,
  signed: Signature,
) {
  claim succeeds == (old self).may_start_at(instrument, item)
  claim if succeeds { @restarts(old self, item, reason, signed) } else { identical(self, old self) }

  to = checked_start(instrument, item)
  if @progress(instrument) is not :seeking_floor(_) { fail Refusal.too_late }
  if to == @start { fail Refusal.same_start }
  if not @check_marked_only_above(to) { fail Refusal.not_lower }
  @refuse_if_at_quota()

  @start_changes.push(StartChange { from: @start, to, after_steps: @path.size, reason, signed })
  @start = to
}
