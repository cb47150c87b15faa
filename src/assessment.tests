import ./fixtures { day, opposites }

const sample = Question { kind: :sample, number: 1 }

fn item(number: Int) -> Question { Question { kind: :item, number } }

fn by_ann() -> Signature { Signature { by: "ann", at: Moment.epoch() } }

fn fresh() -> Assessment { Assessment("opposites", day("2027-03-01"), :for_age(6)) }

fn Assessment.give(edit self, question: Question, mark: Mark, date: Str = "2027-03-01") {
  @record(opposites(), Step {
    question,
    date: day(date),
    first_mark: mark,
    note: none,
    signed: by_ann(),
  })
}

// Gives these marks to whatever comes next.
fn Assessment.follow(edit self, marks: [Mark]) {
  for mark in marks {
    @give(@next(opposites()) else panic("testing is over"), mark)
  }
}

fn Assessment.raw(self) -> Int? {
  if @progress(opposites()) is :complete(score) { score.raw } else { none }
}

// The floor is items 4 to 6, and the ceiling is 7 to 9.
fn finished(sample_mark: Mark = :correct) -> Assessment {
  var taken = fresh()
  taken.follow([sample_mark, :correct, :correct, :correct, :incorrect, :incorrect, :incorrect])
  taken
}

test "the sample comes first, and its mark changes nothing" {
  taken = finished(each(Mark.all))
  expect taken.path.map(step => step.question) == [sample] + [6, 5, 4, 7, 8, 9].map(item)
  expect taken.raw() == 6
}

test "only the next question can be marked" {
  var taken = fresh()
  expect taken.give(item(6), :correct) fails :not_next(Question { kind: :sample, number: 1 })
  taken.follow([:correct, :spoiled])
  expect taken.give(item(6), :correct) fails :not_next(Question { kind: :item, number: 5 })

  taken = finished()
  expect taken.give(item(10), :correct) fails :finished
}

test "sittings begin on the first day, and only go forward" {
  var taken = fresh()
  expect taken.give(sample, :correct, each("2027-02-28", "2027-03-02")) fails :not_first_sitting
  taken.give(sample, :correct)
  taken.give(item(6), :correct, "2027-03-04")
  expect taken.give(item(5), :correct, "2027-03-03") fails :before_last_sitting
  taken.give(item(5), :correct, "2027-03-04")
}

fn Assessment.change(edit self, question: Question, mark: Mark) {
  @correct(question, Correction { mark, reason: none, signed: by_ann() })
}

test "a correction that breaks the floor reopens testing below it" {
  var taken = finished()
  taken.change(item(each(4..=6)), each(:incorrect, :spoiled))
  expect taken.next(opposites()) == item(3) and taken.raw() is none
}

test "a correction that breaks the ceiling reopens testing above it" {
  var taken = finished()
  taken.change(item(each(7..=9)), each(:correct, :spoiled))
  expect taken.next(opposites()) == item(10) and taken.raw() is none
}

test "with both runs broken, the floor is mended first" {
  var taken = finished()
  taken.change(item(7), :correct)
  taken.change(item(6), :incorrect)
  taken.follow([:correct, :incorrect])
  expect taken.path.last_items(2).map(step => step.question) == [item(3), item(10)]
  expect taken.raw() == 6
}

test "a correction outside the runs only changes the score" {
  var taken = fresh()
  taken.follow([:correct, :correct, :correct, :correct, :incorrect, :correct])
  taken.follow([:incorrect, :incorrect, :incorrect])
  taken.change(sample, :incorrect)
  expect taken.raw() == 7
  taken.change(item(7), :correct)
  expect taken.raw() == 8
}

test "a correction that completes a run of misses ends testing" {
  var taken = fresh()
  taken.follow([:correct, :correct, :correct, :correct, :incorrect, :correct, :incorrect, :correct])
  taken.change(item(8), :incorrect)
  expect taken.next(opposites()) is none and taken.raw() == 6
}

test "a broken ceiling needs no more items if those already given make another" {
  var taken = Assessment("opposites", day("2027-03-01"), :for_age(8))
  taken.follow([
    :correct,
    :incorrect,
    :incorrect,
    :incorrect,
    :incorrect,
    :correct,
    :correct,
    :correct,
  ])
  expect taken.raw() == 4
  taken.change(item(5), :correct)
  expect taken.raw() == 5
}

test "a correction has to change a mark that was given, and has a quota" {
  var taken = finished()
  expect taken.change(item(each(-1, 0, 3, 13)), :correct) fails :not_given
  expect taken.change(item(6), :correct) fails :same_mark
  for i in 0..1000 {
    taken.change(item(6), if i % 2 == 0 { :incorrect } else { :correct })
  }

  expect taken.change(item(7), :correct) fails :too_many_corrections
}

test "each run has its own length, and a test needn't have samples" {
  uneven = Instrument { ..opposites(), floor_run: 1, ceiling_run: 2, samples: [] }
  var taken = fresh()
  while taken.next(uneven) is some(question) {
    first_mark: Mark = if question.number <= 6 { :correct } else { :incorrect }
    step = Step { question, date: taken.first_sitting, first_mark, note: none, signed: by_ann() }
    taken.record(uneven, step)
  }

  expect taken.path.map(step => step.question.number) == [6, 7, 8]
}

test "the start is part of the record once an item is given" {
  var taken = fresh()
  taken.follow([:correct])
  expect Assessment { ..taken, start: 4 }.check_keeps_record_of(taken)
  taken.follow([:spoiled])
  expect not Assessment { ..taken, start: 4 }.check_keeps_record_of(taken)
}

fn Assessment.move(edit self, from: Str, to: Str) {
  signed = Signature { by: "ann", at: day("2027-04-01").start_of_day() }
  @correct_sitting(
    SittingCorrection {
      from: day(from),
      to: day(to),
      reason: none,
      signed,
      earlier_birth_changes: 0,
    },
    day("2020-03-01"),
  )
}

fn in_three_sittings() -> Assessment {
  var taken = fresh()
  taken.give(sample, :correct)
  taken.give(item(6), :correct, "2027-03-04")
  taken.give(item(5), :correct, "2027-03-04")
  taken.give(item(4), :correct, "2027-03-08")
  taken
}

test "a whole sitting moves, as far as its neighbor and no further" {
  var taken = in_three_sittings()
  expect taken.move("2027-03-01", "2027-03-08") fails :passes_sitting
  expect taken.move("2027-03-08", "2027-03-01") fails :passes_sitting

  taken.move("2027-03-04", "2027-03-08")
  expect taken.path.map(step => step.date.day) == [1, 8, 8, 8]
  taken.move("2027-03-01", "2027-03-08")
  taken.move("2027-03-08", "2027-03-09")
  expect taken.first_sitting == day("2027-03-09")
  expect taken.path.map(step => step.date.day) == [9, 9, 9, 9]
  expect taken.path.map(step => step.first_date().day) == [1, 4, 4, 8]
}

test "corrections of marks and of sittings share one quota" {
  var taken = finished()
  for _ in 0..250 {
    taken.change(item(6), :incorrect)
    taken.move("2027-03-01", "2027-03-02")
    taken.change(item(6), :correct)
    taken.move("2027-03-02", "2027-03-01")
  }

  expect taken.change(item(7), :correct) fails :too_many_corrections
  expect taken.move("2027-03-01", "2027-03-02") fails :too_many_corrections
}

test "a date moves only as the record says" {
  before = in_three_sittings()
  var moved = copy before
  moved.move("2027-03-04", "2027-03-05")
  expect moved.check_keeps_record_of(before) and not before.check_keeps_record_of(moved)

  unrecorded = Assessment { ..moved, sitting_corrections: [] }
  unmoved = Assessment { ..moved, path: before.path }
  forgetful = Assessment {
    ..moved,
    path: moved.path.map(step => Step { ..step, original_date: none }),
  }

  for untrue in [unrecorded, unmoved, forgetful] { expect not untrue.check_keeps_record_of(before) }

  expect not unrecorded.check_keeps_record_of(moved)
  expect not Assessment { ..fresh(), first_sitting: day("2027-03-02") }.check_keeps_record_of(
    fresh()
  )
}

fn Assessment.start_at(edit self, item: Int) {
  @change_start(opposites(), item, "too hard", by_ann())
}

test "every choice of start counts toward the quota, which is the last refusal tried" {
  choice = StartChange { from: 6, to: 6, after_steps: 0, reason: "usual", signed: by_ann() }
  var taken = Assessment("opposites", day("2027-03-01"), :chosen(choice))
  taken.follow([:correct, :spoiled])
  taken.change(sample, :incorrect)
  taken.move("2027-03-01", "2027-03-02")
  for i in 0..997 { taken.start_at(1 + i % 2) }

  expect taken.start_at(1) fails :same_start
  expect taken.start_at(6) fails :not_lower
  expect taken.start_at(2) fails :too_many_corrections
  expect taken.change(sample, :correct) fails :too_many_corrections
  expect taken.move("2027-03-02", "2027-03-01") fails :too_many_corrections
}

test "a start changes only as the record says" {
  var before = fresh()
  before.follow([:correct, :incorrect])
  var dropped = copy before
  dropped.start_at(3)
  expect dropped.check_keeps_record_of(before) and not before.check_keeps_record_of(dropped)

  made = dropped.start_changes[0]
  for start_changes in [
    List<StartChange>(),
    [StartChange { ..made, from: 5 }],
    [StartChange { ..made, after_steps: 1 }],
    [made, made],
  ] {
    expect not Assessment { ..dropped, start_changes }.check_keeps_record_of(before)
  }

  raised = Assessment { ..before, start: 7, start_changes: [StartChange { ..made, to: 7 }] }
  expect not raised.check_keeps_record_of(before)

  reworded = Assessment { ..dropped, start_changes: [StartChange { ..made, reason: "absent" }] }
  expect not reworded.check_keeps_record_of(dropped)
}
