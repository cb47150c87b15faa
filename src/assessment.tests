import ./fixtures { day, opposites }

const sample = Question { kind: :sample, number: 1 }

fn item(number: Int) -> Question { Question { kind: :item, number } }

fn by_ann() -> Signature { Signature { by: "ann", at: Moment.epoch() } }

fn fresh() -> Assessment { Assessment("opposites", day("2027-03-01"), 6) }

fn Assessment.give(edit self, question: Question, mark: Mark, date: Str = "2027-03-01") {
  @record(opposites(), Step {
    question,
    date: day(date),
    first_mark: mark,
    note: none,
    signed: by_ann(),
  })
}

// Gives these marks to whatever comes next.
fn Assessment.follow(edit self, marks: [Mark]) {
  for mark in marks {
    @give(@next(opposites()) else panic("testing is over"), mark)
  }
}

fn Assessment.raw(self) -> Int? {
  if @progress(opposites()) is :complete(score) { score.raw } else { none }
}

// The floor is items 4 to 6, and the ceiling is 7 to 9.
fn finished(sample_mark: Mark = :correct) -> Assessment {
  var taken = fresh()
  taken.follow([sample_mark, :correct, :correct, :correct, :incorrect, :incorrect, :incorrect])
  taken
}

test "the sample comes first, and its mark changes nothing" {
  taken = finished(each(Mark.all))
  expect taken.path.map(step => step.question) == [sample] + [6, 5, 4, 7, 8, 9].map(item)
  expect taken.raw() == 6
}

test "only the next question can be marked" {
  var taken = fresh()
  expect taken.give(item(6), :correct) fails :not_next(Question { kind: :sample, number: 1 })
  taken.follow([:correct, :spoiled])
  expect taken.give(item(6), :correct) fails :not_next(Question { kind: :item, number: 5 })

  taken = finished()
  expect taken.give(item(10), :correct) fails :finished
}

test "sittings begin on the first day, and only go forward" {
  var taken = fresh()
  expect taken.give(sample, :correct, each("2027-02-28", "2027-03-02")) fails :not_first_sitting
  taken.give(sample, :correct)
  taken.give(item(6), :correct, "2027-03-04")
  expect taken.give(item(5), :correct, "2027-03-03") fails :before_last_sitting
  taken.give(item(5), :correct, "2027-03-04")
}
