import server/scenarios
import ./fixtures { opposites }
import ./instrument { Ages, RawScores, ScoreRow, ScoringTable, StartingPoint }
import ./school { after_the_sample, begin, Desk, enroll, log_in, with_server }

with scenarios

test "a child whose items were all spoiled gets no standard score" {
  with_server(() => {
    done = after_the_sample().follow("s".repeat(12))
    expect done.json_at("scores")
      == `{"credited":0,"correct":0,"spoiled":12,"raw":0,"standard_score":null,"percentile":null}`
  })
}

test "three spoiled items withhold the standard score, and two don't" {
  with_server(() => {
    desk = after_the_sample()
    expect desk.follow("+s++s-s-").int_at("next.number") == 11

    done = desk.follow("-")
    expect done.int_at("floor.item") == 3 and done.int_at("ceiling.item") == 11
    expect done.json_at("scores")
      == `{"credited":2,"correct":3,"spoiled":3,"raw":5,"standard_score":null,"percentile":null}`

    mended = desk.correct(7, "correct")
    expect mended.int_at("scores.raw") == 6 and mended.int_at("scores.standard_score") == 85
  })
}

test "on a test of one or two items, it takes all of them to be spoiled" {
  (marks, is_scored) = each(("s", false), ("ss", false), ("s-", true), ("-s", true), ("-", true))
  with_server(() => {
    ages = Ages { from: 60, to: 107 }
    row = ScoreRow { raw: RawScores { from: 0, to: marks.size }, standard_score: 70, percentile: 2 }
    short = Instrument {
      name: "Short",
      floor_run: 1,
      ceiling_run: marks.size,
      items: opposites().items.first_items(marks.size),
      starting_points: [StartingPoint { months: ages, item: 1 }],
      scoring_tables: [ScoringTable { months: ages, rows: [row] }],
    }

    teacher = log_in("cora")
    test_id = teacher.post("/tests", json.encode(short)).text_at("id")
    pupil = enroll(teacher, "2020-03-01")
    id = begin(teacher, pupil, test_id).text_at("id")
    done = Desk { teacher, pupil, path: "/assessments/{id}" }.follow(marks)
    expect done.json_at("scores.standard_score") == if is_scored { "70" } else { "null" }
  })
}
