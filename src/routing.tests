// Reads one character for each item: + is correct, - is incorrect, s is spoiled, and . isn't given.
fn sheet(text: Str) -> List<Mark?> {
  text.bytes.map(letter => match letter {
    '+' => some(Mark.correct)
    '-' => some(Mark.incorrect)
    's' => some(Mark.spoiled)
    else => none
  })
}

fn threes(start: Int) -> Rules { Rules { start, floor_run: 3, ceiling_run: 3 } }

data Outcome { path: List<Int>, floor: Int, ceiling: Int, raw: Int }

// Tests a child who would give these answers.
fn examine(answers: [Mark?], rules: Rules) -> Outcome {
  var marks = List<Mark?>.filled(answers.size, none), path = List<Int>()
  loop {
    match progress(marks, rules) {
      :seeking_floor(next) | :seeking_ceiling(_, next) => {
        marks[next - 1] = answers[next - 1] else panic("item {next} shouldn't be given")
        path.push(next)
      }
      :complete(score) => {
        return Outcome {
          path,
          floor: score.floor.item,
          ceiling: score.ceiling.item,
          raw: score.raw,
        }
      }
    }
  }
}

test "it goes back to the floor, and then on to the ceiling" {
  expect examine(sheet("..+++-++-+---.."), threes(7))
    == Outcome { path: [7, 6, 5, 4, 3, 8, 9, 10, 11, 12, 13], floor: 3, ceiling: 13, raw: 8 }
}

test "misses on the way down can be the ceiling, and nothing above it counts" {
  expect examine(sheet(".+++---+.."), threes(8))
    == Outcome { path: [8, 7, 6, 5, 4, 3, 2], floor: 2, ceiling: 7, raw: 4 }
}

test "a spoiled item neither adds to a run nor breaks it" {
  expect examine(sheet(".+s++-s--."), threes(5))
    == Outcome { path: [5, 4, 3, 2, 6, 7, 8, 9], floor: 2, ceiling: 9, raw: 4 }
}

test "the ends of the test stand in for runs that never came" {
  expect progress(sheet("+-s+-"), threes(2)) == :complete(Score {
    floor: Boundary { item: 1, is_established: false },
    ceiling: Boundary { item: 5, is_established: false },
    credited: 0,
    correct: 2,
    spoiled: 1,
    raw: 2,
  })

  expect examine(sheet("-----."), threes(5)).raw == 0
  expect examine(sheet(".+++++"), threes(4)).raw == 6
  expect examine(sheet("s"), threes(1)).raw == 0
}

// What a teacher would do with SPEC.md and a paper form. It shares no code with `progress`.
fn on_paper(answers: Str, rules: Rules) -> Outcome {
  (successes, misses) = ("+".repeat(rules.floor_run), "-".repeat(rules.ceiling_run))
  var floor = rules.start, path: List<Int> = [floor]
  while floor > 1 and not answers[floor - 1..rules.start].replace("s", "").contains(successes) {
    floor -= 1
    path.push(floor)
  }

  var ceiling = floor
  while ceiling < answers.size
      and not answers[floor - 1..ceiling].replace("s", "").contains(misses) {
    ceiling += 1
    path.push_unique(ceiling)
  }

  Outcome { path, floor, ceiling, raw: floor - 1 + answers[floor - 1..ceiling].count("+") }
}

test "every child on a test of seven items gets what the paper form gives" {
  for code in 0..3.pow(7) {
    var answers = ""
    for at in 0..7 { answers.add(["+", "-", "s"][code / 3.pow(at) % 3]) }
    for start in 1..=7 {
      for (floor_run, ceiling_run) in [(1, 1), (2, 3), (3, 2)] {
        rules = Rules { start, floor_run, ceiling_run }
        expect examine(sheet(answers), rules) == on_paper(answers, rules)
      }
    }
  }
}

test "a right answer in place of any other never lowers the score" {
  for code in 0..3.pow(7) {
    answers = List.filled_by(7, at => some(Mark.all[code / 3.pow(at) % 3]))
    for start in 1..=7 {
      rules = Rules { start, floor_run: 2, ceiling_run: 2 }
      raw = examine(answers, rules).raw
      for at in 0..7 {
        var better = copy answers
        better[at] = :correct
        expect examine(better, rules).raw >= raw
      }
    }
  }
}
