// A test as a coordinator supplies it. The code calls it an instrument, to keep it apart from its
// own tests. Every range here includes both of its ends.
import json { Json }
import ./text { Name, Passage }

pub type Months = Int where 0 <= it <= 150 * 12
pub type Positive = Int where it >= 1
pub type Tenths = Decimal(1)
pub type Percentile = Tenths where 0 <= it <= 100

// `answer` tells the teacher what to accept.
pub data Item { prompt: Passage, answer: Passage? }

pub data Ages { from: Months, to: Months } where from <= to, "must not end before it begins"
pub data StartingPoint { months: Ages, item: Positive }

pub data RawScores { from: Int, to: Int }
  where 0 <= from <= to, "must not be negative, or end before it begins"

pub data ScoreRow { raw: RawScores, standard_score: Int, percentile: Percentile? }
pub data ScoringTable { months: Ages, rows: List<ScoreRow> }

pub type Samples = List<Item> where it.size <= 100, "must have at most 100 samples"
pub type Items = List<Item> where 1 <= it.size <= 1000, "must have 1 to 1,000 items"

pub data Instrument is Json {
  name: Name,
  floor_run: Positive,
  ceiling_run: Positive,
  samples: Samples = [],
  items: Items,
  starting_points: List<StartingPoint>,
  scoring_tables: List<ScoringTable>,
}

fn Ages.has(self, months: Int) -> Bool { @from <= months <= @to }
fn RawScores.has(self, raw: Int) -> Bool { @from <= raw <= @to }

// Returns none if the test isn't for this age.
pub fn Instrument.starting_item(self, age: Int) -> Positive? {
  claim (result is none)
    == every point in @starting_points { age < point.months.from or age > point.months.to }
  claim if result is some(item) {
    any point in @starting_points {
      point.months.from <= age <= point.months.to and point.item == item
    }
  }

  @starting_points.first_where(point => point.months.has(age))?.item
}

// Returns none if no table has this age and raw score. It never falls back on a nearby one.
pub fn Instrument.look_up(self, age: Int, raw: Int) -> ScoreRow? {
  claim if result is some(row) {
    row.raw.from <= raw <= row.raw.to and any norms in @scoring_tables {
      norms.months.from <= age <= norms.months.to and norms.rows.has(row)
    }
  }

  claim if result is none {
    every norms in @scoring_tables {
      if norms.months.from <= age <= norms.months.to {
        every row in norms.rows { raw < row.raw.from or raw > row.raw.to }
      }
    }
  }

  for norms in @scoring_tables {
    if norms.months.has(age) and norms.rows.first_where(row => row.raw.has(raw)) is some(found) {
      return found
    }
  }

  none
}

// Tables are numbered from 1.
pub type Flaw =
  | run_too_long
  | no_starting_points
  | start_past_end(item: Int)
  | two_starting_points(age: Int)
  | two_tables(age: Int)
  | no_table(age: Int)
  | row_past_end(table_number: Int)
  | no_row(table_number: Int, raw: Int)
  | two_rows(table_number: Int, raw: Int)

// Returns the first thing that could leave a child with no starting item or score, or with two.
pub fn Instrument.flaw(self) -> Flaw? {
  claim if result is none {
    every point in @starting_points { point.item <= @items.size }
  }

  if max(@floor_run, @ceiling_run) > @items.size { return :run_too_long }
  if @starting_points.is_empty() { return :no_starting_points }
  for point in @starting_points {
    if point.item > @items.size { return :start_past_end(point.item) }
  }

  var scored = Set<Int>(), started = Set<Int>()
  for at, norms in @scoring_tables {
    for age in norms.months.from..=norms.months.to {
      if scored.has(age) { return :two_tables(age) }
      scored.add(age)
    }

    if norms.flaw(at + 1, @items.size) is some(flaw) { return flaw }
  }

  for point in @starting_points {
    for age in point.months.from..=point.months.to {
      if started.has(age) { return :two_starting_points(age) }
      if not scored.has(age) { return :no_table(age) }
      started.add(age)
    }
  }

  none
}

fn ScoringTable.flaw(self, number: Int, top_score: Int) -> Flaw? {
  var next = 0  // the lowest raw score that has no row yet
  for row in @rows.sorted_by(each => each.raw.from) {
    if row.raw.to > top_score { return :row_past_end(number) }
    if row.raw.from < next { return :two_rows(number, row.raw.from) }
    if row.raw.from > next { return :no_row(number, next) }
    next = row.raw.to + 1
  }

  if next <= top_score { :no_row(number, next) } else { none }
}
