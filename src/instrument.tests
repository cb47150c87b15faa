import ./fixtures { opposites }

test "the starting item goes by age" {
  expect [59, 60, 83, 84, 107, 108].map(age => opposites().starting_item(age))
    == [none, 4, 4, 6, 6, none]
}

test "a score comes from the table for the age, and the row for the raw score" {
  expect opposites().look_up(83, 6)?.standard_score == 100
  expect opposites().look_up(83, 7)?.standard_score == 115
  expect opposites().look_up(84, 6)?.standard_score == 85
  expect opposites().look_up(108, 6) is none
}

fn flaw_after(change: fn(edit Instrument)) -> Flaw? {
  var changed = opposites()
  change(edit changed)
  changed.flaw()
}

test "runs and starting points have to fit the items" {
  expect flaw_after(it => { it.floor_run = 12 }) is none
  expect flaw_after(it => { it.floor_run = 13 }) == :run_too_long
  expect flaw_after(it => { it.ceiling_run = 13 }) == :run_too_long
  expect flaw_after(it => it.starting_points.clear()) == :no_starting_points
  expect flaw_after(it => { it.starting_points[1].item = 12 }) is none
  expect flaw_after(it => { it.starting_points[1].item = 13 }) == :start_past_end(13)
}

test "each age has one starting point and one table" {
  expect flaw_after(it => { it.starting_points[0].months.to = 84 }) == :two_starting_points(84)
  expect flaw_after(it => { it.scoring_tables[0].months.to = 84 }) == :two_tables(84)
  expect flaw_after(it => { it.scoring_tables[0].months.to = 82 }) == :no_table(83)
}

test "each raw score has one row" {
  expect flaw_after(it => it.scoring_tables[1].rows.clear()) == :no_row(2, 0)
  expect flaw_after(it => { it.scoring_tables[0].rows[1].raw.to = 5 }) == :no_row(1, 6)
  expect flaw_after(it => { it.scoring_tables[0].rows[1].raw.to = 7 }) == :two_rows(1, 7)
  expect flaw_after(it => { it.scoring_tables[0].rows[2].raw.to = 11 }) == :no_row(1, 12)
  expect flaw_after(it => { it.scoring_tables[0].rows[2].raw.to = 13 }) == :row_past_end(1)
}

test "a fall is found in rows of any order, and after every other flaw" {
  expect flaw_after(it => {
    it.scoring_tables[0].rows[2].standard_score = 99
    it.scoring_tables[0].rows.reverse()
  }) == :standard_score_falls(1, 7)

  expect flaw_after(it => {
    it.scoring_tables[0].rows[0].standard_score = 185
    it.scoring_tables[1].rows.clear()
  }) == :no_row(2, 0)

  expect flaw_after(it => {
    it.scoring_tables[0].rows[0].percentile = 61
    it.starting_points[1].months.to = 108
  }) == :no_table(108)
}

test "starting points, tables and rows may come in any order" {
  expect flaw_after(it => {
    it.starting_points.reverse()
    it.scoring_tables.reverse()
    it.scoring_tables[0].rows.reverse()
  }) is none
}

test "whatever a coordinator sends can be checked" (sent: Instrument) { _ = sent.flaw() }
