// These tests break each rule in `State.rules` on purpose. The routes never do, so nothing else
// would notice if a rule were weakened or removed.
import ./assessment {
  ChangeCounts, Correction, Question, Signature, SittingCorrection, StartChange, Step,
}
import ./fixtures { day, opposites }
import ./instrument { Positive }
import ./routing { Mark }

// Returns the first rule that `user_id` would break by this edit, starting from a State in which
// Ann teaches Pip, and has marked one answer. Cora is the coordinator.
fn broken_rule(user_id: Str, make_edit: fn(edit State)) -> Text? {
  var before = State {}
  put_pupil(edit before, "pip", "ann")
  before.catalog.put("opposites", Published { instrument: Frozen.of(opposites()) })
  put_assessment(edit before, "pip", marked([:correct]))
  role = if user_id == "cora" { coordinator_role } else { 0 }
  var after = copy before, tx = saved_state.fake_tx(user_id, signed.at, role)
  make_edit(edit after)
  saved_state.run_rules(before, after, edit tx)
  tx.broken_rule.map(rule => "{rule.text()}")
}

fn is_allowed(user_id: Str, make_edit: fn(edit State)) -> Bool {
  broken_rule(user_id, make_edit) is none
}

fn put_pupil(edit state: State, id: Str, teacher: Str) {
  state.pupils.put(id, Private(teacher, Pupil { name: "Pip", born: day("2020-03-02") }))
}

fn ann_changed_birth_to(born: Str) -> BirthChange {
  BirthChange { from: day("2020-03-02"), to: day(born), signed }
}

fn put_pip(edit state: State, born: Str, birth_changes: List<BirthChange>) {
  state.pupils.put("pip", Private("ann", Pupil { name: "Pip", born: day(born), birth_changes }))
}

fn amend_birth(edit state: State, born: Str) {
  put_pip(edit state, born, [ann_changed_birth_to(born)])
}

fn put_assessment(edit state: State, pupil: Str, taken: Assessment, id: Str = "first") {
  state.assessments.put(id, Private(pupil, taken))
}

const signed = Signature { by: "ann", at: day("2027-03-02").start_of_day() }

fn marked(marks: [Mark], start: Positive = 4) -> Assessment {
  date = day("2027-03-01")
  var taken = Assessment("opposites", date, :for_age(start))
  for first_mark in marks {
    question = taken.next(opposites()) else panic("testing is over")
    taken.record(opposites(), Step { question, date, first_mark, note: none, signed })
  }

  taken
}

test "a teacher changes only their own pupils" {
  expect is_allowed("bo", state => put_pupil(edit state, "new", "bo"))
  expect is_allowed("cora", state => put_pupil(edit state, "pip", "bo"))
  expect not is_allowed("bo", state => put_pupil(edit state, "pip", "bo"))
  expect not is_allowed("bo", state => put_pupil(edit state, "new", "ann"))
  expect not is_allowed("bo", state => state.pupils.remove("pip"))
}

test "a teacher has at most 10,000 pupils" {
  expect is_allowed("ann", state => for i in 1..10_000 { put_pupil(edit state, "{i}", "ann") })
  expect not is_allowed("ann", state => for i in 0..10_000 { put_pupil(edit state, "{i}", "ann") })
}

fn retire(edit state: State) {
  _ = state.catalog.update("opposites", row => { row.is_retired = true })
}

test "only a coordinator changes the catalog" {
  expect is_allowed("cora", retire)
  expect not is_allowed("ann", retire)
}

test "a published test never changes" {
  easier = Published { instrument: Frozen.of(Instrument { ..opposites(), floor_run: 1 }) }
  expect is_allowed("cora", state => state.catalog.put("easier", easier))
  expect not is_allowed("cora", state => state.catalog.put("opposites", easier))
  expect not is_allowed("cora", state => state.catalog.remove("opposites"))
}

test "a teacher assesses only their own pupils" {
  further = marked([:correct, :incorrect])
  expect is_allowed(each("ann", "cora"), state => put_assessment(edit state, "pip", further))
  expect not is_allowed("bo", state => put_assessment(edit state, "pip", further))
  expect not is_allowed("bo", state => put_assessment(edit state, "pip", further, "second"))
}

test "no mark, date or start is lost or rewritten" {
  var corrected = marked([:correct])
  corrected.correct(
    Question { kind: :sample, number: 1 },
    Correction { mark: :spoiled, reason: none, signed },
  )
  expect is_allowed("ann", state => put_assessment(edit state, "pip", corrected))
  expect not marked([:correct]).check_keeps_record_of(corrected)

  expect not is_allowed("cora", state => put_assessment(edit state, "pip", marked([:spoiled])))
  expect not is_allowed("cora", state => put_assessment(edit state, "pip", marked([])))
  expect not is_allowed("cora", state => state.assessments.remove("first"))
  expect not is_allowed("cora", state => {
    put_pupil(edit state, "other", "ann")
    put_assessment(edit state, "other", marked([:correct]))
  })
}

test "every assessment has a pupil" {
  expect broken_rule("cora", state => put_assessment(edit state, "nobody", marked([]), "second"))
    == "every assessment has a pupil"
  expect not is_allowed("cora", state => state.pupils.remove("pip"))
}

test "a pupil has at most 1,000 assessments" {
  (added, fits) = each((999, true), (1000, false))
  expect fits == is_allowed("ann", state => {
    for i in 0..added { put_assessment(edit state, "pip", marked([]), "{i}") }
  })
}

test "only a coordinator erases a pupil" {
  (user_id, may) = each(("cora", true), ("ann", false))
  expect may == is_allowed(user_id, state => {
    state.assessments.remove("first")
    state.pupils.remove("pip")
  })
}

test "no flawed test is published" {
  unscored = Published { instrument: Frozen.of(Instrument { ..opposites(), scoring_tables: [] }) }
  expect broken_rule("cora", state => state.catalog.put("unscored", unscored))
    == "no flawed test is published"
}

test "an assessment starts at the item for the age" {
  // Pip turns seven on 2 March.
  (date, right, wrong) = each(("2027-03-01", 4, 6), ("2027-03-02", 6, 4))
  expect is_allowed("ann", state => {
    put_assessment(edit state, "pip", Assessment("opposites", day(date), :for_age(right)), "second")
  })

  expect broken_rule("ann", state => {
    put_assessment(edit state, "pip", Assessment("opposites", day(date), :for_age(wrong)), "second")
  }) == "an assessment starts at the item for the age"
}

test "a start moves only to the item for the age" {
  expect broken_rule("ann", state => put_assessment(edit state, "pip", marked([:correct], 6)))
    == "an assessment starts at the item for the age"
  expect is_allowed("ann", state => {
    amend_birth(edit state, "2020-03-01")
    put_assessment(edit state, "pip", marked([:correct], 6))
  })
}

test "no pupil is born after a sitting" {
  expect is_allowed("ann", state => amend_birth(edit state, "2027-03-01"))
  expect broken_rule("ann", state => amend_birth(edit state, "2027-03-02"))
    == "no pupil is born after a sitting"
}

test "a start follows the birth date until an item is given" {
  // Pip is six, and starts at item 4. Seven starts at item 6, and four has no starting point.
  expect is_allowed("ann", state => amend_birth(edit state, "2021-03-01"))
  expect is_allowed("ann", state => amend_birth(edit state, "2023-03-01"))
  expect broken_rule("ann", state => amend_birth(edit state, "2020-03-01"))
    == "a start follows the birth date until an item is given"

  expect is_allowed("ann", state => {
    put_assessment(edit state, "pip", marked([:correct, :correct]))
    amend_birth(edit state, "2020-03-01")
  })
}

test "every change of birth date is recorded" {
  change = ann_changed_birth_to("2021-03-01")
  expect is_allowed("ann", state => put_pip(edit state, "2021-03-01", [change]))

  untrue = [
    BirthChange { ..change, from: day("2020-03-03") },
    BirthChange { ..change, to: day("2021-03-02") },
    BirthChange { ..change, signed: Signature { ..signed, by: "cora" } },
    BirthChange { ..change, signed: Signature { ..signed, at: signed.at + 1s } },
  ]

  rule = "every change of birth date or name is recorded"
  expect broken_rule("ann", state => put_pip(edit state, "2021-03-01", [each(untrue)])) == rule
  expect broken_rule("ann", state => put_pip(edit state, "2021-03-01", [])) == rule
  expect broken_rule("ann", state => put_pip(edit state, "2020-03-02", [change])) == rule

  amended = Pupil { name: "Pip", born: change.to, birth_changes: [change] }
  expect not Pupil { ..amended, birth_changes: [] }.continues(amended, signed)
  expect broken_rule("ann", state => state.pupils.put("new", Private("ann", amended))) == rule
}

test "an assessment begins with the count of birth changes, and keeps it" {
  ahead = Assessment("opposites", day("2027-03-01"), :for_age(4), ChangeCounts { births: 1 })
  expect broken_rule("ann", state => put_assessment(edit state, "pip", ahead, "second"))
    == "an assessment begins with the counts of birth and name changes"
  expect not ahead.check_keeps_record_of(marked([]))
}

fn rename_pip(edit state: State, name: Name, name_changes: List<NameChange>, id: Str = "pip") {
  state.pupils.put(id, Private("ann", Pupil { name, born: day("2020-03-02"), name_changes }))
}

test "every change of name is recorded" {
  change = NameChange { from: "Pip", to: "PIP", signed }
  expect is_allowed("ann", state => rename_pip(edit state, "PIP", [change]))

  untrue = each(
    NameChange { ..change, from: "Sam" },
    NameChange { ..change, to: "Sam" },
    NameChange { ..change, signed: Signature { ..signed, by: "cora" } },
    NameChange { ..change, signed: Signature { ..signed, at: signed.at + 1s } },
  )

  rule = "every change of birth date or name is recorded"
  expect broken_rule("ann", state => rename_pip(edit state, "PIP", [untrue])) == rule
  expect broken_rule("ann", state => rename_pip(edit state, "PIP", [])) == rule
  expect broken_rule("ann", state => rename_pip(edit state, "Pip", [change])) == rule
  expect broken_rule("ann", state => rename_pip(edit state, "PIP", [change], "new")) == rule

  renamed = Pupil { name: "PIP", born: day("2020-03-02"), name_changes: [change] }
  expect not Pupil { ..renamed, name_changes: [] }.continues(renamed, signed)
}

test "an assessment begins with the count of name changes, and keeps it" {
  ahead = Assessment("opposites", day("2027-03-01"), :for_age(4), ChangeCounts { names: 1 })
  expect broken_rule("ann", state => put_assessment(edit state, "pip", ahead, "second"))
    == "an assessment begins with the counts of birth and name changes"
  expect not ahead.check_keeps_record_of(marked([]))
}

fn move_to(date: Str) -> SittingCorrection {
  SittingCorrection {
    from: day("2027-03-01"),
    to: day(date),
    reason: none,
    signed,
    earlier_birth_changes: 0,
  }
}

fn broken_by_move(correction: SittingCorrection, start: Positive = 4) -> Text? {
  var moved = marked([:correct], start)
  moved.correct_sitting(correction, born: day("1900-01-01"))
  broken_rule("ann", state => put_assessment(edit state, "pip", moved))
}

test "a sitting correction says who made it and when" {
  correction = move_to("2027-02-28")
  expect broken_by_move(correction) is none

  untrue = each(
    SittingCorrection { ..correction, signed: Signature { ..signed, by: "cora" } },
    SittingCorrection { ..correction, signed: Signature { ..signed, at: signed.at + 1s } },
    SittingCorrection { ..correction, earlier_birth_changes: 1 },
  )
  expect broken_by_move(untrue) == "a sitting correction says who made it and when"
}

test "no sitting is before the birth" {
  expect broken_by_move(move_to("2020-03-02")) is none
  expect broken_by_move(move_to("2020-03-01")) == "no sitting is before the birth"
}

test "a start follows the first sitting until an item is given" {
  expect broken_by_move(move_to("2027-03-02"), start: 6) is none
  expect broken_by_move(move_to("2027-03-02"))
    == "a start follows the first sitting until an item is given"
}

const choice = StartChange { from: 4, to: 2, after_steps: 0, reason: "speech delay", signed }

fn begin_at(edit state: State, made: StartChange, test_id: Str = "opposites") {
  begun = Assessment(test_id, day("2027-03-01"), :chosen(made))
  put_assessment(edit state, "pip", begun, "second")
}

test "a choice of start is signed, and the test allows it" {
  expect is_allowed("ann", state => begin_at(edit state, choice))

  rule = "a choice of start is signed, and the test allows it"
  by_cora = StartChange { ..choice, signed: Signature { ..signed, by: "cora" } }
  for untrue in [
    by_cora,
    StartChange { ..choice, signed: Signature { ..signed, at: signed.at + 1s } },
    StartChange { ..choice, to: 13 },
  ] {
    expect broken_rule("ann", state => begin_at(edit state, untrue)) == rule
  }

  var changed = marked([:correct])
  changed.change_start(opposites(), 2, "too hard", signed)
  expect is_allowed("ann", state => put_assessment(edit state, "pip", changed))
  expect broken_rule("cora", state => put_assessment(edit state, "pip", changed)) == rule

  // A second choice can't hide behind the first.
  changed.change_start(opposites(), 3, "too easy", by_cora.signed)
  expect broken_rule("ann", state => put_assessment(edit state, "pip", changed, "second")) == rule

  fixed_start = each(false, true)
  broken = broken_rule("cora", state => {
    instrument = Frozen.of(Instrument { ..opposites(), fixed_start })
    state.catalog.put("other", Published { instrument })
    begin_at(edit state, by_cora, "other")
  })

  expect broken == if fixed_start { some(rule) } else { none }
}
