// One child's way through one test: the samples, then the items, over one or more sittings.
import time { Date }
import server/store
import ./instrument { Instrument, Positive }
import ./routing { Mark, Progress, Rules }
import ./text { Remark }

pub const max_corrections = 1000

// Samples and items are each numbered from 1.
pub type Kind = sample | item
pub data Question { kind: Kind, number: Int }

// Which member recorded something, and when.
pub data Signature { by: Text, at: Moment }

pub data Correction { mark: Mark, reason: Remark?, signed: Signature }

// A question that was given. A sitting is the steps that share a date.
pub data Step {
  question: Question,
  date: Date,
  first_mark: Mark,
  note: Remark?,
  signed: Signature,
  corrections: List<Correction> = [],
}

pub fn Step.mark(self) -> Mark {
  claim if @corrections.is_empty() {
    result == @first_mark
  } else {
    result == @corrections[@corrections.size - 1].mark
  }

  @corrections.last()?.mark else @first_mark
}

// Methods that take an Instrument need the one that `instrument_id` names.
pub type Assessment {
  pub readonly instrument_id: Text,
  pub readonly first_sitting: Date,
  pub readonly start: Positive,
  pub readonly path: List<Step> = [],

  // How often the pupil's birth date had changed when this was begun. The clock can't say which
  // came first, since it may be set back.
  pub readonly earlier_birth_changes: Size = 0,
}
  // Nothing is given twice.
  // allow(slow-guard): A test has at most 1,100 questions.
  claim every later in 0..@path.size {
    every earlier in 0..later { @path[earlier].question != @path[later].question }
  }

  // Whatever is done to an assessment, its record of what happened only grows.
  claim every method { @keeps_record_of(old self) }

pub Assessment is store.Row

pub fn Assessment.new(
  instrument_id: Str,
  first_sitting: Date,
  start: Positive,
  earlier_birth_changes: Size = 0,
) -> Assessment {
  Assessment { instrument_id, first_sitting, start, earlier_birth_changes }
}

fn Assessment.has_given(self, question: Question) -> Bool {
  @path.any(step => step.question == question)
}

// From then on, `start` is part of the record. Samples are the same for every age.
pub fn Assessment.has_given_an_item(self) -> Bool {
  claim result == any number: Int { @has_given(Question { kind: :item, number }) }

  prove every step in @path {
    if step.question.kind is :item {
      @has_given(Question { kind: :item, number: step.question.number })
    }
  }

  @path.any(step => step.question.kind is :item)
}

pub fn Assessment.move_start(edit self, start: Positive) {
  proved require not @has_given_an_item()
  claim identical(self, Assessment { ..old self, start })

  @start = start
}

// Each item's mark as it stands. Samples have no part in it.
pub spec fn Assessment.sheet(self, item_count: Size) -> [Mark?] {
  range_list(0, item_count).map(at => @mark_of(at + 1))
}

spec fn Assessment.mark_of(self, item: Int) -> Mark? {
  at = try @path.find_where(step => step.question.kind is :item and step.question.number == item)
  @path[at].mark()
}

fn Assessment.marks(self, item_count: Size) -> List<Mark?> {
  claim result.size == item_count
  claim every step in @path {
    if step.question.kind is :item {
      1 <= step.question.number <= item_count and result[step.question.number - 1] == step.mark()
    }
  }

  claim every at in 0..item_count {
    if result[at] is not none { @has_given(Question { kind: :item, number: at + 1 }) }
  }

  claim result == @sheet(item_count)

  var marks = List<Mark?>.filled(item_count, none)
  for step in @path {
    if step.question.kind is :item { marks[step.question.number - 1] = step.mark() }
  }

  marks
}

pub spec fn Assessment.rules(self, instrument: Instrument) -> Rules {
  Rules { start: @start, floor_run: instrument.floor_run, ceiling_run: instrument.ceiling_run }
}

pub fn Assessment.progress(self, instrument: Instrument) -> Progress {
  claim result == routing.progress(@sheet(instrument.items.size), @rules(instrument))

  rules = Rules {
    start: @start,
    floor_run: instrument.floor_run,
    ceiling_run: instrument.ceiling_run,
  }

  routing.progress(@marks(instrument.items.size), rules)
}

pub spec fn Assessment.has_given_samples(self, instrument: Instrument) -> Bool {
  every number in 1..=instrument.samples.size { @has_given(Question { kind: :sample, number }) }
}

// Returns none when testing is over.
pub fn Assessment.next(self, instrument: Instrument) -> Question? {
  claim if result is some(question) { not @has_given(question) }
  claim (result?.kind == :sample) == any number in 1..=instrument.samples.size {
    not @has_given(Question { kind: :sample, number })
  }

  claim if result is some(Question { kind: :sample, number }) {
    1 <= number <= instrument.samples.size
      and every earlier in 1..number { @has_given(Question { kind: :sample, number: earlier }) }
  }

  claim if result is some(Question { kind: :item, number }) {
    match @progress(instrument) {
      :seeking_floor(next) | :seeking_ceiling(_, next) => number == next
      :complete(_) => false
    }
  }

  claim if result is none { @progress(instrument) is :complete(_) }

  for number in 1..=instrument.samples.size {
    sample = Question { kind: :sample, number }
    if not @has_given(sample) { return sample }
  }

  match @progress(instrument) {
    :seeking_floor(number) | :seeking_ceiling(_, number) => Question { kind: :item, number }
    :complete(_) => none
  }
}

pub type Refusal =
  | finished
  | not_next(Question)
  | not_first_sitting
  | before_last_sitting
  | not_given
  | same_mark
  | too_many_corrections

// The first mark has the date that the assessment began with, and no later one goes back in time.
pub spec fn Assessment.may_sit_on(self, date: Date) -> Bool {
  if @path.is_empty() { date == @first_sitting } else { date >= @path[@path.size - 1].date }
}

pub fn Assessment.record(edit self, instrument: Instrument, step: Step) {
  claim @path == if succeeds { old @path + [step] } else { old @path }
  claim succeeds
    == ((old self).next(instrument) == step.question and (old self).may_sit_on(step.date))

  next = @next(instrument) else fail Refusal.finished
  if step.question != next { fail Refusal.not_next(next) }
  if @path.last() is some(last) {
    if step.date < last.date { fail Refusal.before_last_sitting }
  } else if step.date != @first_sitting {
    // The starting item was chosen for the child's age on that day.
    fail Refusal.not_first_sitting
  }

  @path.push(step)
}

// Any mark that was given can be changed to another, up to the quota in README.md.
pub spec fn Assessment.may_correct(self, question: Question, mark: Mark) -> Bool {
  (any step in @path { step.question == question and step.mark() != mark })
    and @path.sum(step => step.corrections.size) < 1000
}

// Whether this is `earlier` with that correction added to that question, and no other mark changed.
pub spec fn Assessment.corrects(
  self,
  earlier: Assessment,
  question: Question,
  correction: Correction,
) -> Bool {
  @only_adds_to(earlier) and @path.size == earlier.path.size and every at, was in earlier.path {
    if was.question == question {
      @path[at].corrections == was.corrections + [correction]
        and @path[at].mark() == correction.mark
    } else {
      @path[at] == was
    }
  }
}

// The path stays as it was given, and the earlier mark stays on record.
pub fn Assessment.correct(edit self, question: Question, correction: Correction) {
  claim succeeds == (old self).may_correct(question, correction.mark)
  claim if succeeds { @corrects(old self, question, correction) } else { identical(self, old self) }

  at = @path.find_where(step => step.question == question) else fail Refusal.not_given
  if @path[at].mark() == correction.mark { fail Refusal.same_mark }
  if @path.sum(step => step.corrections.size) >= max_corrections {
    fail Refusal.too_many_corrections
  }

  @path[at].corrections.push(correction)
}

// Whether this is `earlier` with nothing but steps and corrections added.
pub spec fn Assessment.only_adds_to(self, earlier: Assessment) -> Bool {
  @keeps_record_of(earlier) and @start == earlier.start
}

// The same, except that the start may have moved if no item had been given.
pub spec fn Assessment.keeps_record_of(self, earlier: Assessment) -> Bool {
  identical(self, Assessment { ..earlier, start: @start, path: @path })
    and (@start == earlier.start or not earlier.has_given_an_item())
    and @path.size >= earlier.path.size
    and every at, was in earlier.path {
      @path[at] == Step { ..was, corrections: @path[at].corrections }
        and was.corrections.is_prefix_of(@path[at].corrections)
    }
}

pub fn Assessment.continues(self, earlier: Assessment) -> Bool {
  claim result == @keeps_record_of(earlier)

  @instrument_id == earlier.instrument_id
    and @first_sitting == earlier.first_sitting
    and @earlier_birth_changes == earlier.earlier_birth_changes
    and (@start == earlier.start or not earlier.has_given_an_item())
    and @path.size >= earlier.path.size
    and every at, step in earlier.path { @path[at].continues(step) }
}

fn Step.continues(self, earlier: Step) -> Bool {
  earlier == Step { ..self, corrections: @corrections.first_items(earlier.corrections.size) }
}
