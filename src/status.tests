// Tests of the warnings, and of when a standard score is withheld.
import server/scenarios
import ./fixtures { opposites }
import ./instrument { Ages, RawScores, ScoreRow, ScoringTable, StartingPoint }
import ./school {
  after_the_sample, after_the_usual_run, assess_from, begin, Desk, enroll, hire, log_in, with_pip,
  with_server,
}

with scenarios

test "a child whose items were all spoiled gets no standard score" {
  with_server(() => {
    done = after_the_sample().follow("s".repeat(12))
    expect done.json_at("scores")
      == `{"credited":0,"correct":0,"spoiled":12,"raw":0,"standard_score":null,"percentile":null}`
    expect done.json_at("warnings") == `["too_many_spoiled"]`
  })
}

test "three spoiled items withhold the standard score, and two don't" {
  with_server(() => {
    desk = after_the_sample()
    unfinished = desk.follow("+s++s-s-")
    expect unfinished.int_at("next.number") == 11 and unfinished.json_at("warnings") == "[]"

    done = desk.follow("-")
    expect done.int_at("floor.item") == 3 and done.int_at("ceiling.item") == 11
    expect done.json_at("scores")
      == `{"credited":2,"correct":3,"spoiled":3,"raw":5,"standard_score":null,"percentile":null}`
    expect done.json_at("warnings") == `["too_many_spoiled"]`

    mended = desk.correct(7, "correct")
    expect mended.int_at("scores.raw") == 6 and mended.int_at("scores.standard_score") == 85
    expect mended.json_at("warnings") == `["some_spoiled"]`
  })
}

test "on a test of one or two items, it takes all of them to be spoiled" {
  (marks, is_scored) = each(("s", false), ("ss", false), ("s-", true), ("-s", true), ("-", true))
  with_server(() => {
    ages = Ages { from: 60, to: 107 }
    row = ScoreRow { raw: RawScores { from: 0, to: marks.size }, standard_score: 70, percentile: 2 }
    short = Instrument {
      name: "Short",
      floor_run: 1,
      ceiling_run: marks.size,
      items: opposites().items.first_items(marks.size),
      starting_points: [StartingPoint { months: ages, item: 1 }],
      scoring_tables: [ScoringTable { months: ages, rows: [row] }],
    }

    teacher = log_in("cora")
    test_id = teacher.post("/tests", json.encode(short)).text_at("id")
    pupil = enroll(teacher, "2020-03-01")
    done = Desk.of(teacher, begin(teacher, pupil, test_id)).follow(marks)
    expect done.json_at("scores.standard_score") == if is_scored { "70" } else { "null" }
  })
}

test "a child who's given the items 34 months after the sample is scored with a warning" {
  with_server(() => {
    desk = Desk(hire("ann").0, born: "2019-03-01", date: "2024-03-02")
    expect desk.follow("+").json_at("warnings") == "[]"

    done = Desk { ..desk, date: "2027-01-02" }.follow("+++---")
    expect done.int_at("age.years") == 5 and done.int_at("scores.standard_score") == 100
    for reply in [done, desk.status(), desk.report()] {
      expect reply.json_at("warnings") == `["long_gap","outgrew_table"]`
    }

    expect desk.teacher.get("{desk.pupil}/assessments").json_at("items.0.warnings")
      == `["long_gap","outgrew_table"]`
  })
}

test "the warnings follow an amended birth date" {
  (born, standard_score, warnings) = each(
    ("2019-03-01", "85", "[]"),
    ("2020-03-01", "100", `["start_not_for_age"]`),
    ("2010-03-01", "null", `["no_table","start_not_for_age"]`),
  )
  with_server(() => {
    desk = after_the_usual_run()
    expect desk.amend_birth(born).status() == 200

    shown = desk.report()
    expect shown.int_at("scores.raw") == 6
    expect shown.json_at("scores.standard_score") == standard_score
    expect shown.json_at("warnings") == warnings
  })
}

test "four warnings can hold at once, and none stops the test" {
  with_server(() => {
    desk = Desk { ..after_the_sample(), date: "2026-04-02" }
    expect desk.amend_birth("2010-03-01").status() == 200
    expect desk.follow("s".repeat(12)).json_at("warnings")
      == `["long_gap","no_table","start_not_for_age","too_many_spoiled"]`
  })
}

test "a right answer above the ceiling earns nothing, and brings a warning" {
  with_server(() => {
    desk = after_the_sample()
    expect desk.follow("+---s").json_at("warnings") == "[]"

    done = desk.follow("s")
    expect done.int_at("ceiling.item") == 5 and done.int_at("scores.raw") == 0
    expect done.json_at("warnings") == `["correct_above_ceiling","some_spoiled"]`

    expect desk.amend_birth("2020-03-01").status() == 200
    expect desk.report().json_at("warnings")
      == `["start_not_for_age","correct_above_ceiling","some_spoiled"]`
    expect desk.correct(6, each("incorrect", "spoiled")).json_at("warnings")
      == `["start_not_for_age","some_spoiled"]`
  })
}

test "a spoiled item that lowers the score brings a warning, and one below the floor doesn't" {
  with_server(() => {
    desk = after_the_sample()
    expect desk.follow("+s+++--").json_at("warnings") == "[]"

    done = desk.follow("-")
    expect done.int_at("floor.item") == 3 and done.int_at("ceiling.item") == 10
    expect done.int_at("scores.raw") == 6 and done.int_at("scores.standard_score") == 85
    expect done.json_at("warnings") == `["some_spoiled"]`

    mended = desk.correct(5, "correct")
    expect mended.int_at("floor.item") == 4 and mended.json_at("warnings") == "[]"
    expect mended.int_at("scores.raw") == 7 and mended.int_at("scores.standard_score") == 100

    for reply in [desk.correct(3, "spoiled"), desk.correct(1, "spoiled", "sample")] {
      expect reply.int_at("scores.raw") == 7 and reply.json_at("warnings") == "[]"
    }
  })
}

test "a spoiled item above the ceiling brings a warning too" {
  with_server(() => {
    teacher = hire("ann").0
    done = assess_from(teacher, enroll(teacher, "2019-03-01"), 10, "2026-03-02").follow("+s---+++")
    expect done.int_at("floor.item") == 4 and done.int_at("ceiling.item") == 9
    expect done.int_at("scores.raw") == 6 and done.int_at("scores.spoiled") == 0
    expect done.json_at("warnings") == `["start_not_for_age","some_spoiled"]`
  })
}

test "a child who outgrows their table after the sample keeps its score, with a warning" {
  with_server(() => {
    desk = Desk(hire("ann").0, born: "2019-03-01", date: "2026-02-27")
    expect desk.follow("+").json_at("warnings") == "[]"

    later = Desk { ..desk, date: "2026-03-27" }
    expect later.mark(4, "correct").json_at("warnings") == `["outgrew_table"]`
    expect later.follow("++++---").int_at("scores.raw") == 6

    for (reply, standard_score, warnings) in [
      (desk.report(), 100, `["outgrew_table"]`),
      (desk.move("2026-03-27", "2026-02-28"), 100, "[]"),
      (desk.move("2026-02-28", "2026-03-30"), 100, `["long_gap","outgrew_table"]`),
      (desk.move("2026-02-27", "2026-03-01"), 85, `["start_not_for_age"]`),
    ] {
      expect reply.int_at("scores.standard_score") == standard_score
      expect reply.json_at("warnings") == warnings
    }
  })
}

test "a child can outgrow the last table, but not one that they never had" {
  with_server(() => {
    desk = Desk(hire("ann").0, born: "2017-03-15", date: "2026-03-02")
    _ = desk.follow("+")
    expect Desk { ..desk, date: "2026-03-14" }.mark(6, "correct").json_at("warnings") == "[]"
    expect Desk { ..desk, date: "2026-03-15" }.mark(5, "correct").json_at("warnings")
      == `["outgrew_table"]`

    // The second of these grows into the first table.
    expect desk.amend_birth(each("2010-03-15", "2021-03-15")).status() == 200
    expect desk.status().json_at("warnings") == `["no_table","start_not_for_age"]`
  })
}

test "the warnings that hold at any stage and those of a finished test are listed in one order" {
  with_pip((ann, pip) => {
    desk = assess_from(ann, pip, 11, "2026-02-01")
    _ = desk.follow("++s")
    expect desk.change_start(3).status() == 200

    done = Desk { ..desk, date: "2026-03-05" }.follow("+++---")
    expect done.int_at("floor.item") == 1 and done.int_at("ceiling.item") == 6
    expect done.int_at("scores.raw") == 3 and done.int_at("scores.standard_score") == 85
    expect done.json_at("warnings")
      == `["long_gap","start_not_for_age","correct_above_ceiling","some_spoiled","outgrew_table"]`
  })
}
