// Takes the server and the paper form through the same drawn marks, corrections and changes of
// date, name or start, on a drawn test, and compares them after each request.
import json { Json }
import random { Rng }
import time { Date }
import server/scenarios { kill, Reply, start, TestClient }
import ./fixtures { day }
import ./paper { DateChange, Form, Line, Manual, NameChange, StartChange, Summary }
import ./school { amend, Desk, enroll, log_in, refusal, with_server }

with scenarios

fn draw_manual(edit rng: Rng) -> Manual {
  items = rng.between(1, 14)
  var starts = Map<Int, Int>()
  for age in 83..=85 { starts[age] = rng.between(1, items) }
  Manual {
    samples: rng.below(3),
    items,
    floor_run: rng.between(1, min(items, 3)),
    ceiling_run: rng.between(1, min(items, 3)),
    starts,
    scored_ages: [85, 82, 84, 83],
    fixed_start: rng.chance(0.2),
  }
}

data Range { from: Int, to: Int }
data Item { prompt: Text, answer: Text }
data Point { months: Range, item: Int }
data Row { raw: Range, standard_score: Int, percentile: F64 }
data Norms { months: Range, rows: List<Row> }

data Definition is Json {
  name: Text,
  floor_run: Int,
  ceiling_run: Int,
  samples: List<Item>,
  items: List<Item>,
  starting_points: List<Point>,
  scoring_tables: List<Norms>,
  fixed_start: Bool,
}

fn just(n: Int) -> Range { Range { from: n, to: n } }

fn items(kind: Str, count: Int) -> List<Item> {
  List.filled_by(count, at => {
    question = paper.question(kind, at + 1)
    Item { prompt: question.prompt, answer: question.answer }
  })
}

fn definition_of(manual: Manual) -> Definition {
  Definition {
    name: "Drawn",
    floor_run: manual.floor_run,
    ceiling_run: manual.ceiling_run,
    fixed_start: manual.fixed_start,
    samples: items("sample", manual.samples),
    items: items("item", manual.items),
    starting_points: manual.starts.map((age, item) => Point { months: just(age), item }),
    scoring_tables: manual.scored_ages.map(age => Norms {
      months: just(age),
      rows: List.filled_by(manual.items + 1, raw => Row {
        raw: just(raw),
        standard_score: paper.standard_score(age, raw),
        percentile: paper.percentile(age, raw),
      }),
    }),
  }
}

fn pick(edit rng: Rng, words: Str) -> Text {
  choices = words.words().list()
  choices[rng.below(choices.size)]
}

// These lie around the ends of months, where an age is easiest to get wrong. Every pupil begins as
// Pip, so those who share one are namesakes.
const birth_dates = "2019-12-31 2020-01-30 2020-01-31 2020-02-01 2020-02-28 2020-02-29 2020-03-31"

const first_sittings =
  "2026-12-31 2027-01-30 2027-01-31 2027-02-01 2027-02-27 2027-02-28 2027-03-01"

// Tries pupils and days, some with a chosen start, until one can begin.
fn begin(edit rng: Rng, teacher: TestClient) -> (Desk, Form) {
  manual = draw_manual(edit rng)
  test_id = teacher.post("/tests", json.encode(definition_of(manual))).text_at("id")
  loop {
    born = pick(edit rng, birth_dates)
    date = pick(edit rng, first_sittings)

    // An amendment that comes before the assessment is no part of its report.
    pupil = enroll(teacher, pick(edit rng, "{born} {born} 2019-06-01"))
    expect amend(teacher, pupil, "Pip", born, is_namesake: true).status() == 200
    from = manual.starts.get(paper.months_old(day(born), day(date)))
    var form = Form { manual, born: day(born), first_sitting: day(date), start: from else 0 }
    (reply, refused) = if rng.chance(0.1) {
      to = rng.between(0, manual.items + 1)
      form.start = to
      form.start_changes.push(StartChange { from, to, after_steps: 0, reason: "speech delay" })
      (school.begin_at(teacher, pupil, test_id, to, date), manual.forbids(to))
    } else {
      (
        school.begin(teacher, pupil, test_id, date),
        if from is none { some("409 age_out_of_range") } else { none },
      )
    }

    if refused is none {
      expect json.decode<Summary>(reply.body) == form.summary()
      return (Desk.of(teacher, reply), form)
    }

    expect refusal(reply) == refused
  }
}

fn outcome(reply: Reply) -> Text {
  if reply.status() == 200 { "200" } else { refusal(reply) }
}

fn any_question(edit rng: Rng, form: Form) -> (Text, Int) {
  kind = pick(edit rng, "sample item")
  (kind, rng.between(0, form.manual.items + 1))
}

fn days_after(date: Date, days: Int) -> Date { Date.from_day_number(date.day_number() + days) }

// Mostly marks what's next, on the day of the last mark, and leans toward the run that's sought.
fn give_mark(edit rng: Rng, desk: Desk, edit form: Form) -> Reply {
  (kind, number) = if form.summary().next is some(next) and rng.chance(0.9) {
    (next.kind, next.number)
  } else {
    any_question(edit rng, form)
  }

  sought = if number <= form.start { "correct" } else { "incorrect" }
  mark = pick(edit rng, "{sought} {sought} correct incorrect incorrect spoiled")
  last_day = form.lines.last()?.date else form.first_sitting
  date = if rng.chance(0.05) {
    days_after(form.first_sitting, rng.between(30, 31))
  } else {
    days_after(last_day, if rng.chance(0.3) { rng.between(-1, 2) } else { 0 })
  }

  reply = Desk { ..desk, date: "{date}" }.mark(number, mark, kind)
  wanted = form.mark(kind, number, mark, date)
  expect outcome(reply) == wanted
  if wanted == "200" { expect json.decode<Summary>(reply.body) == form.summary() }
  reply
}

fn correct_mark(edit rng: Rng, desk: Desk, edit form: Form) -> Reply {
  (kind, number) = if rng.choice(form.lines) is some(line) and rng.chance(0.9) {
    (line.kind, line.number)
  } else {
    any_question(edit rng, form)
  }

  mark = pick(edit rng, "correct correct incorrect incorrect spoiled")
  reply = desk.correct(number, mark, kind)
  wanted = form.correct(kind, number, mark)
  expect outcome(reply) == wanted
  if wanted == "200" { expect json.decode<Summary>(reply.body) == form.summary() }
  reply
}

fn amend_pupil(edit rng: Rng, desk: Desk, edit form: Form) -> Reply {
  born = pick(edit rng, "{birth_dates} 2027-01-31 2027-03-01 2027-03-02")
  name = pick(edit rng, "Pip Pip PIP Sam")
  reply = amend(desk.teacher, desk.pupil, name, born, is_namesake: true)
  wanted = form.amend(day(born), name)
  expect outcome(reply) == wanted
  reply
}

// Mostly moves a sitting that there is, to or near another, or to where the age may be different.
fn move_sitting(edit rng: Rng, desk: Desk, edit form: Form) -> Reply {
  days = [form.first_sitting] + form.lines.map(line => line.date)
  from = days_after(days[rng.below(days.size)], if rng.chance(0.1) { 1 } else { 0 })
  to = match rng.below(8) {
    0 => days_after(form.born, rng.between(-1, 0))
    1..=3 => day(pick(edit rng, "{first_sittings} 2027-03-02"))
    else => days_after(days[rng.below(days.size)], rng.between(-1, 1))
  }

  reason = "typo {rng.below(100)}"
  reply = desk.move("{from}", "{to}", reason)
  wanted = form.move(from, to, reason)
  expect outcome(reply) == wanted
  if wanted == "200" { expect json.decode<Summary>(reply.body) == form.summary() }
  reply
}

// Mostly drops back.
fn change_start(edit rng: Rng, desk: Desk, edit form: Form) -> Reply {
  item = rng.between(0, if rng.chance(0.7) { form.start } else { form.manual.items + 1 })
  reason = "hunch {rng.below(100)}"
  reply = desk.change_start(item, reason)
  wanted = form.change_start(item, reason)
  expect outcome(reply) == wanted
  if wanted == "200" { expect json.decode<Summary>(reply.body) == form.summary() }
  reply
}

data Corrected { mark: Text }

data Step {
  kind: Text,
  number: Int,
  first_date: Date,
  first_mark: Text,
  mark: Text,
  counts_as: Text?,
  corrections: List<Corrected>,
}

data Sitting is Json { date: Date, path: List<Step> }

fn count_sittings(form: Form) -> Int { Set.of(form.lines.map(line => "{line.date}")).size }

fn expect_same_report(desk: Desk, form: Form) {
  report = desk.report()
  summary = form.summary()
  expect json.decode<Summary>(report.body) == summary
  expect report.text_at("born") == "{form.born}" and report.text_at("pupil_name") == form.name
  expect json.decode<List<NameChange>>(report.json_at("name_changes")) == form.name_changes
  expect json.decode<List<DateChange>>(report.json_at("date_changes")) == form.date_changes
  expect json.decode<List<StartChange>>(report.json_at("start_changes")) == form.start_changes

  sittings = json.decode<List<Sitting>>(report.json_at("sittings"))
  expect sittings.size == count_sittings(form)

  var lines = List<Line>()
  for sitting in sittings {
    for step in sitting.path {
      marks = [step.first_mark] + step.corrections.map(it => it.mark)
      expect marks.last() == step.mark
      Step { kind, number, first_date, .. } = step
      line = Line { date: sitting.date, first_date, kind, number, marks }
      expect step.counts_as == summary.counts_as(line)
      lines.push(line)
    }
  }

  expect lines == form.lines
}

// Returns each outcome and each change of stage that it met.
fn compare(seed: Int) -> Set<Text> {
  var rng = random.new(seed), met = Set<Text>()
  (desk, blank) = begin(edit rng, log_in("cora"))
  var form = copy blank
  if form.start_changes.size > 0 { met.add("a choice at the beginning") }
  for _ in 0..54 {
    (stage, first_item, sittings) = (form.summary().stage, form.start, count_sittings(form))
    reply = match rng.below(14) {
      12 => change_start(edit rng, desk, edit form)
      13 if stage == "seeking_floor" => change_start(edit rng, desk, edit form)
      10..=11 => move_sitting(edit rng, desk, edit form)
      0 => amend_pupil(edit rng, desk, edit form)
      1..=2 if form.lines.all(line => line.kind == "sample") => {
        amend_pupil(edit rng, desk, edit form)
      }
      1..=3 => correct_mark(edit rng, desk, edit form)
      4..=8 if stage == "complete" => correct_mark(edit rng, desk, edit form)
      else => give_mark(edit rng, desk, edit form)
    }

    expect_same_report(desk, form)
    met.add(outcome(reply))
    if form.start != first_item {
      if form.start_changes.is_empty() and form.date_changes.last() is some(cause) {
        met.add("a new start by {cause.kind}")
      } else if form.lines.any(line => line.kind == "item") {
        met.add("a drop back")
      }
    }

    if count_sittings(form) < sittings { met.add("a merge") }
    met.add("{stage} to {form.summary().stage}")
    met.extend(form.summary().warnings)
    if form.summary().scores is some(scores) { met.add("{scores.spoiled} spoiled") }
  }

  kill()
  start([])
  expect_same_report(desk, form)
  expect json.decode<Summary>(desk.status().body) == form.summary()
  listed = desk.teacher.get("{desk.pupil}/assessments").json_at("items")
  expect json.decode<List<Summary>>(listed) == [form.summary()]
  met
}

test "the server agrees with the paper form" (seed: Int) {
  set_time_limit(5m)
  with_server(() => { _ = compare(seed) })
}

test "the drawn requests meet each refusal and warning, and reopen testing in each way" {
  set_time_limit(5m)
  with_server(() => {
    var met = Set<Text>()
    for seed in 0..48 { met.add_all(compare(seed)) }
    for wanted in [
      "complete to seeking_floor",
      "complete to seeking_ceiling",
      "seeking_ceiling to seeking_floor",
      "seeking_floor to complete",
      "a new start by birth",
      "a new start by sitting",
      "a choice at the beginning",
      "a drop back",
      "a merge",
      "2 spoiled",
      "3 spoiled",
      "long_gap",
      "no_table",
      "start_not_for_age",
      "too_many_spoiled",
      "correct_above_ceiling",
      "some_spoiled",
      "outgrew_table",
      "400 future_date",
      "409 finished",
      "409 not_next",
      "409 wrong_date",
      "409 not_given",
      "409 same_mark",
      "409 before_birth",
      "409 no_such_sitting",
      "409 same_date",
      "409 fixed_start",
      "409 no_such_item",
      "409 too_late",
      "409 same_start",
      "409 not_lower",
    ] {
      expect met.has(wanted)
    }
  })
}
