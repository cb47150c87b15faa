// Proves what a change of start can do to the score of a child who gives the same answers.
import ../assessment { Assessment, Question }
import ../instrument { Instrument }
import ../routing { all_given, has_run, Mark, progress, Rules }

// Whether each item that's on both sheets has the same mark on both.
pub spec fn agree(one: [Mark?], other: [Mark?]) -> Bool {
  one.size == other.size
    and every at in 0..one.size { one[at] is none or other[at] is none or one[at] == other[at] }
}

pub spec fn answer_alike(one: Assessment, other: Assessment, instrument: Instrument) -> Bool {
  agree(one.sheet(instrument.items.size), other.sheet(instrument.items.size))
}

// However often the start of `changed` was changed, it ends as one that began at the last choice.
pub proof fn only_the_last_choice_matters(
  changed: Assessment,
  direct: Assessment,
  instrument: Instrument,
) {
  require changed.start_changes.last()?.to == direct.start, direct.start <= instrument.items.size
  require answer_alike(changed, direct, instrument)

  spec size = instrument.items.size
  claim if progress(changed.sheet(size), changed.rules(instrument)) is :complete(one)
      and progress(direct.sheet(size), direct.rules(instrument)) is :complete(other) {
    one.floor.item == other.floor.item
      and one.ceiling.item == other.ceiling.item
      and one.raw == other.raw
  }

  rules = direct.rules(instrument)
  lower_start_scores_no_more(changed.sheet(size), rules, direct.sheet(size), rules)
  lower_start_scores_no_more(direct.sheet(size), rules, changed.sheet(size), rules)
}

// `changed` is `was` after a change of start. `kept` has any start that `was` has marked, which
// includes every start that it gave an item from, as `Assessment.record` claims.
pub proof fn a_change_never_raises_the_score(
  was: Assessment,
  changed: Assessment,
  kept: Assessment,
  instrument: Instrument,
) {
  require changed.keeps_record_of(was), changed.start != was.start
  require any step in was.path {
    step.question == Question { kind: :item, number: kept.start }
  }

  require kept.start <= instrument.items.size, answer_alike(changed, kept, instrument)

  spec size = instrument.items.size
  claim if progress(changed.sheet(size), changed.rules(instrument)) is :complete(one)
      and progress(kept.sheet(size), kept.rules(instrument)) is :complete(other) {
    one.raw <= other.raw
  }

  lower_start_scores_no_more(
    changed.sheet(size),
    changed.rules(instrument),
    kept.sheet(size),
    kept.rules(instrument),
  )
}

proof fn lower_start_scores_no_more(low: [Mark?], low_rules: Rules, high: [Mark?], rules: Rules) {
  require low_rules == Rules { ..rules, start: low_rules.start }
  require low_rules.start <= rules.start <= high.size <= 1000, agree(low, high)

  claim if progress(low, low_rules) is :complete(one)
      and progress(high, rules) is :complete(other) {
    one.floor.item <= other.floor.item
      and one.ceiling.item <= other.ceiling.item
      and one.raw <= other.raw
  }

  if progress(low, low_rules) is :complete(one) and progress(high, rules) is :complete(other) {
    // Otherwise the higher search would have passed the run at which the lower one stopped.
    if one.floor.item > other.floor.item {
      shares_runs(low, high, one.floor.item, low_rules.start, :correct, rules.floor_run)
    }

    prove one.floor.item <= other.floor.item

    // And here the lower search would have passed the higher one's run of misses.
    if one.ceiling.item > other.ceiling.item {
      shares_runs(high, low, other.floor.item, other.ceiling.item, :incorrect, rules.ceiling_run)
    }

    // What both count is the same, and all that's below it is credited from the higher start.
    if other.floor.item <= one.ceiling.item {
      (from, to) = (other.floor.item - 1, one.ceiling.item)
      prove low[from..to] == high[from..to]
      prove one.correct == count_correct(low, one.credited, from) + count_correct(low, from, to)
      prove other.correct
        == count_correct(high, from, to) + count_correct(high, to, other.ceiling.item)
    }
  }
}

spec fn count_correct(marks: [Mark?], from: Int, to: Int) -> Int {
  if 0 <= from <= to <= marks.size { marks[from..to].count(mark => mark == :correct) } else { 0 }
}

proof fn shares_runs(one: [Mark?], other: [Mark?], from: Int, to: Int, mark: Mark, length: Int) {
  require agree(one, other), all_given(other, from, to), has_run(one, from, to, mark, length)

  claim has_run(other, from, to, mark, length)
}
