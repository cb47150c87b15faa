// Finds the floor, the ceiling, the next item and the raw score. They depend only on the marks as
// they stand, and are never stored, so a correction can't leave one of them out of date.
//
// Items are numbered from 1. `marks[n - 1]` is item n's mark, or none if it hasn't been given.

// A spoiled item neither adds to a run nor breaks it.
pub type Mark = correct | incorrect | spoiled

// Where testing starts, and how many successes make a floor and how many misses a ceiling.
pub data Rules { start: Int, floor_run: Int, ceiling_run: Int }
  where start >= 1 and floor_run >= 1 and ceiling_run >= 1

// A floor is the lowest item of its run, and a ceiling is the highest. If the items ran out before
// there was a run, it's the test's first or last item, and isn't established.
pub data Boundary { item: Int, is_established: Bool }

type Search = needs(Int) | found(Boundary)

pub spec fn all_given(marks: [Mark?], first: Int, last: Int) -> Bool {
  1 <= first and last <= marks.size and every at in first - 1..last { marks[at] is not none }
}

// Whether items `first` to `last` are `length` or more of `mark`, with only spoiled items between.
pub spec fn is_run(marks: [Mark?], first: Int, last: Int, mark: Mark, length: Int) -> Bool {
  1 <= first <= last <= marks.size
    and (every at in first - 1..last { marks[at] == mark or marks[at] == :spoiled })
    and marks[first - 1..last].count(each => each == mark) >= length
}

pub spec fn has_run(marks: [Mark?], from: Int, to: Int, mark: Mark, length: Int) -> Bool {
  any first in from..=to {
    any last in from..=to { is_run(marks, first, last, mark, length) }
  }
}

// Going down from the start, `floor` is where a run of successes is first complete.
pub spec fn is_floor(marks: [Mark?], rules: Rules, floor: Boundary) -> Bool {
  floor.item <= rules.start
    and all_given(marks, floor.item, rules.start)
    and not has_run(marks, floor.item + 1, rules.start, :correct, rules.floor_run)
    and floor.is_established == has_run(marks, floor.item, rules.start, :correct, rules.floor_run)
    and (floor.is_established or floor.item == 1)
}

// Going up from item `floor`, `ceiling` is where a run of misses is first complete.
pub spec fn is_ceiling(marks: [Mark?], rules: Rules, floor: Int, ceiling: Boundary) -> Bool {
  floor <= ceiling.item
    and all_given(marks, floor, ceiling.item)
    and not has_run(marks, floor, ceiling.item - 1, :incorrect, rules.ceiling_run)
    and ceiling.is_established == has_run(marks, floor, ceiling.item, :incorrect, rules.ceiling_run)
    and (ceiling.is_established or ceiling.item == marks.size)
}

fn find_floor(marks: [Mark?], rules: Rules) -> Search {
  require rules.start <= marks.size
  claim if result is :found(floor) { is_floor(marks, rules, floor) }
  claim if result is :needs(item) {
    1 <= item <= rules.start
      and marks[item - 1] is none
      and all_given(marks, item + 1, rules.start)
      and not has_run(marks, item + 1, rules.start, :correct, rules.floor_run)
  }

  var successes = 0
  spec var top = rules.start  // the highest item of the run so far
  for at in reverse 0..rules.start {
    // Any new run has to lie in this stretch, which ends at the start or just below a miss.
    invariant every i in at..top { marks[i] == :correct or marks[i] == :spoiled }
    invariant top == rules.start or marks[top] == :incorrect
    invariant successes == marks[at..top].count(each => each == :correct)
    invariant successes < rules.floor_run

    item = at + 1
    mark = marks[at] else return :needs(item)
    match mark {
      :correct => successes += 1
      :incorrect => {
        successes = 0
        spec top = at
      }
      :spoiled => {}
    }

    if successes == rules.floor_run {
      prove is_run(marks, item, top, :correct, rules.floor_run)
      return :found(Boundary { item, is_established: true })
    }
  }

  :found(Boundary { item: 1, is_established: false })
}

fn find_ceiling(marks: [Mark?], rules: Rules, floor: Int) -> Search {
  require 1 <= floor <= marks.size
  claim if result is :found(ceiling) { is_ceiling(marks, rules, floor, ceiling) }
  claim if result is :needs(item) {
    floor <= item <= marks.size
      and marks[item - 1] is none
      and all_given(marks, floor, item - 1)
      and not has_run(marks, floor, item - 1, :incorrect, rules.ceiling_run)
  }

  var misses = 0
  spec var below = floor - 1  // the item below the run so far
  for at in floor - 1..marks.size {
    invariant below == floor - 1 or marks[below - 1] == :correct
    invariant every i in below..at { marks[i] == :incorrect or marks[i] == :spoiled }
    invariant misses == marks[below..at].count(each => each == :incorrect)
    invariant misses < rules.ceiling_run
    invariant not has_run(marks, floor, at, :incorrect, rules.ceiling_run)

    item = at + 1
    mark = marks[at] else return :needs(item)
    match mark {
      :incorrect => misses += 1
      :correct => {
        misses = 0
        spec below = item
      }
      :spoiled => {}
    }

    if misses == rules.ceiling_run {
      prove is_run(marks, below + 1, item, :incorrect, rules.ceiling_run)
      return :found(Boundary { item, is_established: true })
    }
  }

  :found(Boundary { item: marks.size, is_established: false })
}

// `correct` and `spoiled` count the items from floor to ceiling.
pub data Score {
  floor: Boundary,
  ceiling: Boundary,
  credited: Int,
  correct: Int,
  spoiled: Int,
  raw: Int,
}

pub type Progress =
  | seeking_floor(next: Int)
  | seeking_ceiling(floor: Boundary, next: Int)
  | complete(Score)

pub fn progress(marks: [Mark?], rules: Rules) -> Progress {
  require rules.start <= marks.size

  // Backward, skipping nothing, for as long as there's no run of successes.
  claim if result is :seeking_floor(next) {
    1 <= next <= rules.start
      and marks[next - 1] is none
      and all_given(marks, next + 1, rules.start)
      and not has_run(marks, next + 1, rules.start, :correct, rules.floor_run)
  }

  // Then forward, for as long as there's no run of misses.
  claim if result is :seeking_ceiling(floor, next) {
    is_floor(marks, rules, floor)
      and rules.start < next <= marks.size
      and marks[next - 1] is none
      and all_given(marks, floor.item, next - 1)
      and not has_run(marks, floor.item, next - 1, :incorrect, rules.ceiling_run)
  }

  claim if result is :complete(Score { floor, ceiling, credited, correct, spoiled, raw }) {
    is_floor(marks, rules, floor)
      and is_ceiling(marks, rules, floor.item, ceiling)
      and credited == floor.item - 1
      and correct == marks[floor.item - 1..ceiling.item].count(mark => mark == :correct)
      and spoiled == marks[floor.item - 1..ceiling.item].count(mark => mark == :spoiled)
      and raw == credited + correct
  }

  // No right answer up to the ceiling goes uncounted, and nobody scores more than there are items.
  claim if result is :complete(score) {
    marks[..score.ceiling.item].count(mark => mark == :correct) <= score.raw <= marks.size
  }

  floor = match find_floor(marks, rules) {
    :needs(item) => return :seeking_floor(item)
    :found(boundary) => boundary
  }

  ceiling = match find_ceiling(marks, rules, floor.item) {
    :needs(item) => return :seeking_ceiling(floor, item)
    :found(boundary) => boundary
  }

  credited = floor.item - 1
  counted = marks[credited..ceiling.item]
  correct = counted.count(mark => mark == :correct)
  spoiled = counted.count(mark => mark == :spoiled)
  :complete(Score { floor, ceiling, credited, correct, spoiled, raw: credited + correct })
}

// Whether changing that item's mark leaves no run of successes from the start down to `next`, which
// is the nearest item below that hasn't been given.
pub spec fn breaks_floor(marks: [Mark?], rules: Rules, item: Int, mark: Mark, next: Int) -> Bool {
  1 <= next < item <= rules.start
    and all_given(marks, next + 1, rules.start)
    and marks[next - 1] is none
    and not has_run(
      marks.with_item_at(item - 1, mark),
      next + 1,
      rules.start,
      :correct,
      rules.floor_run,
    )
}

// Whether there was a run of misses above the floor, and changing that item's mark leaves none from
// there up to `next`, the nearest item that hasn't been given. Misses below the floor don't matter.
pub spec fn breaks_ceiling(marks: [Mark?], rules: Rules, item: Int, mark: Mark, next: Int) -> Bool {
  1 <= item < next <= marks.size and marks[next - 1] is none and any floor: Boundary {
    is_floor(marks, rules, floor)
      and all_given(marks, floor.item, next - 1)
      and has_run(marks, floor.item, next - 1, :incorrect, rules.ceiling_run)
      and not has_run(
        marks.with_item_at(item - 1, mark),
        floor.item,
        next - 1,
        :incorrect,
        rules.ceiling_run,
      )
  }
}

pub proof fn broken_floor_reopens(marks: [Mark?], rules: Rules, item: Int, mark: Mark, next: Int) {
  require marks.size <= 1000, breaks_floor(marks, rules, item, mark, next)

  claim progress(marks.with_item_at(item - 1, mark), rules) is :seeking_floor(named)
    and named == next
}

pub proof fn broken_ceiling_reopens(
  marks: [Mark?],
  rules: Rules,
  item: Int,
  mark: Mark,
  next: Int,
) {
  require marks.size <= 1000, breaks_ceiling(marks, rules, item, mark, next)

  spec corrected = marks.with_item_at(item - 1, mark)
  claim progress(corrected, rules) is :seeking_ceiling(_, named) and named == next

  // Only a better mark can break a run of misses. That breaks no run of successes, so the floor
  // can't drop to take in the misses below it.
  prove every first in 1..=marks.size {
    every last in first..=marks.size {
      if is_run(marks, first, last, :incorrect, rules.ceiling_run)
          and (mark == :incorrect or marks[item - 1] == :correct or marks[item - 1] == mark) {
        is_run(corrected, first, last, :incorrect, rules.ceiling_run)
      }
    }
  }

  prove every first in 1..=marks.size {
    every last in first..=marks.size {
      if is_run(marks, first, last, :correct, rules.floor_run) {
        is_run(corrected, first, last, :correct, rules.floor_run)
      }
    }
  }
}

// So that `breaks_floor` and `breaks_ceiling` can't be narrowed unnoticed: each covers a finished
// assessment that's left with no such run between the floor and the ceiling that it reported.
pub proof fn losing_a_reported_run_breaks_it(marks: [Mark?], rules: Rules, item: Int, mark: Mark) {
  require rules.start <= marks.size <= 1000, all_given(marks, item, item)

  spec corrected = marks.with_item_at(item - 1, mark)
  claim if progress(marks, rules) is :complete(Score { floor, .. })
      and floor.item > 1
      and marks[floor.item - 2] is none
      and not has_run(corrected, floor.item, rules.start, :correct, rules.floor_run) {
    breaks_floor(marks, rules, item, mark, floor.item - 1)
  }

  claim if progress(marks, rules) is :complete(Score { floor, ceiling, .. })
      and ceiling.item < marks.size
      and marks[ceiling.item] is none
      and not has_run(corrected, floor.item, ceiling.item, :incorrect, rules.ceiling_run) {
    breaks_ceiling(marks, rules, item, mark, ceiling.item + 1)
  }
}
