// A test as a coordinator supplies it. The code calls it an instrument, to keep it apart from its
// own tests. Every range here includes both of its ends.
import json { Json }
import ./text { Name, Passage }

pub type Months = Int where 0 <= it <= 150 * 12
pub type Positive = Int where it >= 1
pub type Tenths = Decimal(1)
pub type Percentile = Tenths where 0 <= it <= 100

// `answer` tells the teacher what to accept.
pub data Item { prompt: Passage, answer: Passage? }

pub data Ages { from: Months, to: Months } where from <= to, "must not end before it begins"
pub data StartingPoint { months: Ages, item: Positive }

pub data RawScores { from: Int, to: Int }
  where 0 <= from <= to, "must not be negative, or end before it begins"

pub data ScoreRow { raw: RawScores, standard_score: Int, percentile: Percentile? }
pub data ScoringTable { months: Ages, rows: List<ScoreRow> }

pub type Samples = List<Item> where it.size <= 100, "must have at most 100 samples"
pub type Items = List<Item> where 1 <= it.size <= 1000, "must have 1 to 1,000 items"

pub data Instrument is Json {
  name: Name,
  floor_run: Positive,
  ceiling_run: Positive,
  samples: Samples = [],
  items: Items,
  starting_points: List<StartingPoint>,
  scoring_tables: List<ScoringTable>,
  fixed_start: Bool = false,  // Its manual forbids choosing where to start.
}

fn Ages.has(self, months: Int) -> Bool { @from <= months <= @to }
fn RawScores.has(self, raw: Int) -> Bool { @from <= raw <= @to }

// Returns none if the test isn't for this age.
pub fn Instrument.starting_item(self, age: Int) -> Positive? {
  claim (result is none)
    == every point in @starting_points { age < point.months.from or age > point.months.to }
  claim if result is some(item) {
    any point in @starting_points {
      point.months.from <= age <= point.months.to and point.item == item
    }
  }

  @starting_points.first_where(point => point.months.has(age))?.item
}

// Whether someone may choose to start at this item.
pub fn Instrument.allows_start(self, item: Int) -> Bool {
  not @fixed_start and 1 <= item <= @items.size
}

pub fn Instrument.has_table(self, age: Int) -> Bool {
  claim result == (tables_for(@scoring_tables, age) > 0)

  @scoring_tables.any(norms => norms.months.has(age))
}

// Whether there's a table for `age`, and it ends before `later_age`.
pub fn Instrument.is_table_outgrown(self, age: Int, later_age: Int) -> Bool {
  @scoring_tables.any(norms => norms.months.has(age) and norms.months.to < later_age)
}

// Returns none if no table has this age and raw score. It never falls back on a nearby one.
pub fn Instrument.look_up(self, age: Int, raw: Int) -> ScoreRow? {
  claim if result is some(row) {
    row.raw.from <= raw <= row.raw.to and any norms in @scoring_tables {
      norms.months.from <= age <= norms.months.to and norms.rows.has(row)
    }
  }

  claim if result is none {
    every norms in @scoring_tables {
      if norms.months.from <= age <= norms.months.to {
        every row in norms.rows { raw < row.raw.from or raw > row.raw.to }
      }
    }
  }

  for norms in @scoring_tables {
    if norms.months.has(age) and norms.rows.first_where(row => row.raw.has(raw)) is some(found) {
      return found
    }
  }

  none
}

// Tables are numbered from 1.
pub type Flaw =
  | run_too_long
  | no_starting_points
  | start_past_end(item: Int)
  | two_starting_points(age: Int)
  | two_tables(age: Int)
  | no_table(age: Int)
  | row_past_end(table_number: Int)
  | no_row(table_number: Int, raw: Int)
  | two_rows(table_number: Int, raw: Int)
  | standard_score_falls(table_number: Int, raw: Int)
  | percentile_falls(table_number: Int, raw: Int)

pub spec fn starting_points_for(points: [StartingPoint], age: Int) -> Int {
  points.count(point => point.months.from <= age <= point.months.to)
}

pub spec fn tables_for(tables: [ScoringTable], age: Int) -> Int {
  tables.count(norms => norms.months.from <= age <= norms.months.to)
}

pub spec fn rows_for(rows: [ScoreRow], raw: Int) -> Int {
  rows.count(row => row.raw.from <= raw <= row.raw.to)
}

// Whether each raw score that a child could get has one row, and no other score has any.
pub spec fn has_each_score_once(rows: [ScoreRow], top_score: Int) -> Bool {
  (every row in rows { row.raw.to <= top_score })
    and every raw in 0..=top_score { rows_for(rows, raw) == 1 }
}

pub spec fn ScoreRow.ranks_below(self, other: ScoreRow) -> Bool {
  @standard_score < other.standard_score
    or (@percentile is some(own) and other.percentile is some(others) and own < others)
}

pub spec fn never_falls(rows: [ScoreRow]) -> Bool {
  every low in rows {
    every high in rows {
      if low.raw.to < high.raw.from { not high.ranks_below(low) }
    }
  }
}

// Every published test is sound. This leaves out `never_falls`, since saved data may have a test
// that was published before tables were checked for that.
pub spec fn Instrument.is_sound(self) -> Bool {
  @floor_run <= @items.size
    and @ceiling_run <= @items.size
    and @starting_points.size > 0
    and (every point in @starting_points { point.item <= @items.size })
    and (every norms in @scoring_tables { has_each_score_once(norms.rows, @items.size) })
    and every age: Int {
      starting_points_for(@starting_points, age) <= tables_for(@scoring_tables, age) <= 1
    }
}

// Returns the first thing that could leave a child with no starting item or score, or with two, or
// else the first table that scores a better child lower.
pub fn Instrument.flaw(self) -> Flaw? {
  claim (result is none)
    == (@is_sound() and every norms in @scoring_tables { never_falls(norms.rows) })

  if max(@floor_run, @ceiling_run) > @items.size { return :run_too_long }
  if @starting_points.is_empty() { return :no_starting_points }
  for point in @starting_points {
    if point.item > @items.size { return :start_past_end(point.item) }
  }

  var scored = Set<Int>(), started = Set<Int>()
  for at, norms in @scoring_tables {
    invariant every n: Int {
      tables_for(@scoring_tables[..at], n) == if scored.has(n) { 1 } else { 0 }
    }

    for age in norms.months.from..=norms.months.to {
      invariant every n: Int {
        tables_for(@scoring_tables[..at], n) + (if norms.months.from <= n < age { 1 } else { 0 })
          == if scored.has(n) { 1 } else { 0 }
      }

      if scored.has(age) { return :two_tables(age) }

      scored.add(age)
    }

    if norms.flaw(at + 1, @items.size) is some(flaw) { return flaw }
  }

  for at, point in @starting_points {
    invariant every n: Int {
      starting_points_for(@starting_points[..at], n) == if started.has(n) { 1 } else { 0 }
    }

    invariant every n in started { scored.has(n) }

    for age in point.months.from..=point.months.to {
      invariant every n: Int {
        starting_points_for(@starting_points[..at], n)
            + (if point.months.from <= n < age { 1 } else { 0 })
          == if started.has(n) { 1 } else { 0 }
      }

      if started.has(age) { return :two_starting_points(age) }
      if not scored.has(age) { return :no_table(age) }
      started.add(age)
    }
  }

  for at, norms in @scoring_tables {
    if norms.first_fall(at + 1, @items.size) is some(flaw) { return flaw }
  }

  none
}

fn ScoringTable.flaw(self, number: Int, top_score: Size) -> Flaw? {
  claim (result is none) == has_each_score_once(@rows, top_score)

  rows = @rows.sorted_by(each => each.raw.from)
  var next = 0  // the lowest raw score that has no row yet
  for at, row in rows {
    invariant every i in 0..at { rows[i].raw.to < next }
    invariant every raw in 0..=top_score {
      rows_for(rows[..at], raw) == if raw < next { 1 } else { 0 }
    }

    if row.raw.to > top_score { return :row_past_end(number) }
    if row.raw.from < next {
      prove rows_for(rows[..at + 1], row.raw.from) == 2
      return :two_rows(number, row.raw.from)
    }

    if row.raw.from > next {
      prove rows_for(rows, next) == 0
      return :no_row(number, next)
    }

    next = row.raw.to + 1
  }

  if next <= top_score { :no_row(number, next) } else { none }
}

fn ScoringTable.first_fall(self, number: Int, top_score: Size) -> Flaw? {
  proved require has_each_score_once(@rows, top_score)
  claim (result is none) == never_falls(@rows)

  rows = @rows.sorted_by(each => each.raw.from)
  var highest: Percentile? = none  // so far, since a row may have none
  for at, row in rows {
    invariant never_falls(rows[..at])
    invariant every i in 0..at { rows[i].standard_score <= rows[at - 1].standard_score }
    invariant every i in 0..at {
      if rows[i].percentile is some(p) { highest is some(h) and p <= h }
    }

    invariant highest is none or any i in 0..at { rows[i].percentile == highest }

    // This row's first raw score is in no other, so it lies wholly above the rows before it.
    prove rows_for(rows, row.raw.from) == 1
    prove every i in 0..at { rows[i].raw.to < row.raw.from }

    if at > 0 and row.standard_score < rows[at - 1].standard_score {
      return :standard_score_falls(number, row.raw.from)
    }

    if row.percentile is some(percentile) {
      if highest is some(earlier) and percentile < earlier {
        return :percentile_falls(number, row.raw.from)
      }

      highest = percentile
    }
  }

  none
}

// A child who can begin an accepted test has one place to start, and one score whatever they
// answer.
pub proof fn accepted_test_scores_every_child(instrument: Instrument, age: Int, raw: Int) {
  require instrument.flaw() is none, instrument.starting_item(age) is not none
  require 0 <= raw <= instrument.items.size

  claim starting_points_for(instrument.starting_points, age) == 1
  claim tables_for(instrument.scoring_tables, age) == 1
  claim every norms in instrument.scoring_tables { rows_for(norms.rows, raw) == 1 }
  claim instrument.starting_item(age) is some(item) and item <= instrument.items.size
  claim instrument.look_up(age, raw) is not none
}

// On an accepted test, no child is ranked below one of the same age who has a lower raw score.
pub proof fn more_never_scores_less(instrument: Instrument, age: Int, low: Int, high: Int) {
  require instrument.flaw() is none, low < high

  claim if instrument.look_up(age, low) is some(worse)
      and instrument.look_up(age, high) is some(better) {
    worse.standard_score <= better.standard_score
      and if worse.percentile is some(lower) and better.percentile is some(higher) {
        lower <= higher
      }
  }

  tables = instrument.scoring_tables
  prove tables_for(tables, age) <= 1
  if tables.find_where(norms => norms.months.has(age)) is some(at)
      and instrument.look_up(age, low) is some(worse)
      and instrument.look_up(age, high) is some(better) {
    // Both rows come from the one table for that age, and are the same or else don't overlap.
    prove tables_for(tables[at + 1..], age) == 0
    rows = tables[at].rows
    prove rows.has(worse) and rows.has(better)
    prove rows_for(rows, low) == 1 and rows_for(rows, better.raw.from) == 1
    prove worse == better or worse.raw.to < better.raw.from
  }
}

pub proof fn table_has_every_score(instrument: Instrument, age: Int, raw: Int) {
  claim if instrument.is_sound() and 0 <= raw <= instrument.items.size {
    (instrument.look_up(age, raw) is not none) == instrument.has_table(age)
  }
}

pub proof fn same_table_until_outgrown(instrument: Instrument, age: Int, later_age: Int, raw: Int) {
  require instrument.is_sound(), age <= later_age

  claim if instrument.has_table(age) and not instrument.is_table_outgrown(age, later_age) {
    instrument.look_up(later_age, raw) == instrument.look_up(age, raw)
  }

  tables = instrument.scoring_tables
  if tables.find_where(norms => norms.months.has(age)) is some(at)
      and tables[at].months.has(later_age) {
    // No other table has either age.
    prove tables_for(tables, age) <= 1 and tables_for(tables, later_age) <= 1
    rows = tables[at].rows
    prove rows_for(rows, raw) <= 1
    prove if instrument.look_up(later_age, raw) is some(row) { rows.has(row) }
  }
}
