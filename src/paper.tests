// The model of the service: what a teacher would do with the documents and a paper form. It shares
// no code with the service, and has to stay that way. against_paper.tests compares the two.
import json { Json }
import time { Date }

pub const today = Date { year: 2027, month: 3, day: 1 }

// A test. Each age in months has a table of its own if it's in `scored_ages`.
pub data Manual {
  samples: Int,
  items: Int,
  floor_run: Int,
  ceiling_run: Int,
  starts: Map<Int, Int>,
  scored_ages: List<Int>,
  fixed_start: Bool,
}

// No two rows are alike, so a score from the wrong one shows.
pub fn standard_score(age: Int, raw: Int) -> Int { age * 100 + raw }
pub fn percentile(age: Int, raw: Int) -> F64 { F64(raw * 50 + age % 50) / 10.0 }

pub data Next { kind: Text, number: Int, prompt: Text, answer: Text }

pub fn question(kind: Str, number: Int) -> Next {
  Next { kind, number, prompt: "ask {kind} {number}", answer: "answer {kind} {number}" }
}

pub data Age { years: Int, months: Int }
pub data Edge { item: Int, is_established: Bool }

pub data Totals {
  credited: Int,
  correct: Int,
  spoiled: Int,
  raw: Int,
  standard_score: Int?,
  percentile: F64?,
}

pub data Summary is Json {
  first_sitting: Date,
  age: Age,
  starting_item: Int,
  is_start_chosen: Bool,
  stage: Text = "complete",
  next: Next? = none,
  floor: Edge? = none,
  ceiling: Edge? = none,
  scores: Totals? = none,
  warnings: List<Text>,
}

// `marks` has the first mark, and then each correction.
pub data Line { date: Date, first_date: Date, kind: Text, number: Int, marks: List<Text> }

pub data DateChange is Json { kind: Text, from: Date, to: Date, reason: Text? = none }

pub data NameChange is Json { from: Text, to: Text }

pub data StartChange is Json { from: Int?, to: Int, after_steps: Int, reason: Text }

pub data Form {
  manual: Manual,
  born: Date,
  first_sitting: Date,
  start: Int,
  name: Text = "Pip",
  lines: List<Line> = [],
  date_changes: List<DateChange> = [],
  name_changes: List<NameChange> = [],
  start_changes: List<StartChange> = [],
}

// Counts the monthly birthdays that have come.
pub fn months_old(born: Date, date: Date) -> Int {
  var year: Int = born.year, month: Int = born.month, months = 0
  loop {
    year += month / 12
    month = month % 12 + 1
    if year * 10_000 + month * 100 + born.day > date.year * 10_000 + date.month * 100 + date.day {
      return months
    }

    months += 1
  }
}

fn Form.find(self, kind: Str, number: Int) -> Int? {
  @lines.find_where(line => line.kind == kind and line.number == number)
}

// Returns the first letter of each of these items' marks, as in "ccsi".
fn Form.letters(self, from: Int, to: Int) -> Text {
  lines = @lines.filter(line => line.kind == "item" and from <= line.number <= to)
  lines
    .sorted_by(line => line.number)
    .map(line => "{line.marks[line.marks.size - 1][..1]}")
    .join("")
}

fn Form.has_run(self, from: Int, to: Int, run: Str) -> Bool {
  @letters(from, to).replace("s", "").contains(run)
}

// The warnings that come first, none of which has to wait until testing is over.
fn Form.early_warnings(self, months: Int) -> List<Text> {
  var warnings = List<Text>()
  last_in_time = @first_sitting.plus_days(30) else panic("that's the end of the calendar")
  if @lines.any(line => line.date > last_in_time) { warnings.push("long_gap") }
  if not @manual.scored_ages.has(months) { warnings.push("no_table") }
  if @manual.starts.get(months) != @start { warnings.push("start_not_for_age") }
  warnings
}

pub fn Form.summary(self) -> Summary {
  var summary = @work_through()

  // Each table is for just one month of age.
  months = months_old(@born, @first_sitting)
  if @manual.scored_ages.has(months) and @lines.any(line => months_old(@born, line.date) > months) {
    summary.warnings.push("outgrew_table")
  }

  summary
}

fn Form.work_through(self) -> Summary {
  months = months_old(@born, @first_sitting)
  age = Age { years: months / 12, months: months % 12 }
  warnings = @early_warnings(months)
  var known = Summary {
    first_sitting: @first_sitting,
    age,
    starting_item: @start,
    is_start_chosen: @start_changes.size > 0,
    warnings,
  }

  for number in 1..=@manual.samples {
    if @find("sample", number) is none {
      return Summary { ..known, stage: "samples", next: question("sample", number) }
    }
  }

  var floor = @start + 1
  while known.floor is none {
    floor -= 1
    if @find("item", floor) is none {
      return Summary { ..known, stage: "seeking_floor", next: question("item", floor) }
    }

    is_established = @has_run(floor, @start, "c".repeat(@manual.floor_run))
    if is_established or floor == 1 { known.floor = Edge { item: floor, is_established } }
  }

  var ceiling = floor - 1
  while known.ceiling is none {
    ceiling += 1
    if @find("item", ceiling) is none {
      return Summary { ..known, stage: "seeking_ceiling", next: question("item", ceiling) }
    }

    is_established = @has_run(floor, ceiling, "i".repeat(@manual.ceiling_run))
    if is_established or ceiling == @manual.items {
      known.ceiling = Edge { item: ceiling, is_established }
    }
  }

  counted = @letters(floor, ceiling)
  raw = floor - 1 + counted.count("c")
  has_too_many_spoiled = counted.count("s") >= 3 or counted.replace("s", "").is_empty()
  if has_too_many_spoiled { known.warnings.push("too_many_spoiled") }
  if @letters(ceiling + 1, @manual.items).contains("c") {
    known.warnings.push("correct_above_ceiling")
  }

  if not has_too_many_spoiled and @letters(floor, @manual.items).contains("s") {
    known.warnings.push("some_spoiled")
  }

  is_scored = @manual.scored_ages.has(months) and not has_too_many_spoiled
  known.scores = Totals {
    credited: floor - 1,
    correct: counted.count("c"),
    spoiled: counted.count("s"),
    raw,
    standard_score: if is_scored { standard_score(months, raw) } else { none },
    percentile: if is_scored { percentile(months, raw) } else { none },
  }

  known
}

// What the report should say that a line counts as.
pub fn Summary.counts_as(self, line: Line) -> Text? {
  if line.kind == "sample" or @stage != "complete" { return none }
  if line.number > (try @ceiling).item { return "above_ceiling" }
  if line.number <= (try @scores).credited { "credited" } else { "scored" }
}

// The refusal that any choice of this start should get, at the beginning or later.
pub fn Manual.forbids(self, item: Int) -> Text? {
  if @fixed_start { return "409 fixed_start" }
  if 1 <= item <= @items { none } else { "409 no_such_item" }
}

// This and the next four return "200", or else the refusal that the service should give.
pub fn Form.mark(edit self, kind: Str, number: Int, mark: Str, date: Date) -> Text {
  if date > today { return "400 future_date" }
  next = @summary().next else return "409 finished"
  if next != question(kind, number) { return "409 not_next" }
  if @lines.is_empty() and date != @first_sitting { return "409 wrong_date" }
  if @lines.any(line => line.date > date) { return "409 wrong_date" }
  @lines.push(Line { date, first_date: date, kind, number, marks: [mark] })
  "200"
}

pub fn Form.correct(edit self, kind: Str, number: Int, mark: Str) -> Text {
  at = @find(kind, number) else return "409 not_given"
  if @lines[at].marks.last() is some(latest) and latest == mark { return "409 same_mark" }
  @lines[at].marks.push(mark)
  "200"
}

pub fn Form.amend(edit self, born: Date, name: Str) -> Text {
  if born > today { return "400 future_date" }
  if born > @first_sitting { return "409 before_birth" }
  if born != @born {
    @date_changes.push(DateChange { kind: "birth", from: @born, to: born })
  }

  if name != @name { @name_changes.push(NameChange { from: @name, to: name }) }

  @born = born
  @name = name
  @follow_age()
  "200"
}

pub fn Form.move(edit self, from: Date, to: Date, reason: Str) -> Text {
  if @lines.all(line => line.date != from) { return "409 no_such_sitting" }
  if from == to { return "409 same_date" }
  if to > today { return "400 future_date" }
  if to < @born { return "409 before_birth" }
  lines = @lines.map(line => Line { ..line, date: if line.date == from { to } else { line.date } })
  if not lines.map(line => line.date).is_sorted() { return "409 wrong_date" }

  @lines = lines
  @date_changes.push(DateChange { kind: "sitting", from, to, reason })
  @first_sitting = @lines[0].date
  @follow_age()
  "200"
}

pub fn Form.change_start(edit self, item: Int, reason: Str) -> Text {
  if @manual.forbids(item) is some(refusal) { return refusal }
  if @summary().stage is "seeking_ceiling" | "complete" { return "409 too_late" }
  if item == @start { return "409 same_start" }
  if @letters(1, item) != "" { return "409 not_lower" }
  @start_changes.push(StartChange { from: @start, to: item, after_steps: @lines.size, reason })
  @start = item
  "200"
}

fn Form.follow_age(edit self) {
  if @start_changes.is_empty() and @lines.all(line => line.kind == "sample") {
    @start = @manual.starts.get(months_old(@born, @first_sitting)) else @start
  }
}
