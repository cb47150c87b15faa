// Tests of publishing and retiring a test.
import server/scenarios { Reply }
import ./fixtures { opposites, opposites_json }
import ./instrument { ScoreRow }
import ./school { hire, log_in, publish_opposites, refusal, with_server }

with scenarios

test "a coordinator publishes and retires a test, and a teacher only reads it" {
  with_server(() => {
    (ann, id) = (hire("ann").0, publish_opposites())
    expect ann.post("/tests", opposites_json).status() == 403
    expect ann.post("/tests/{id}/retire", "").status() == 403
    expect json.decode<Instrument>(ann.get("/tests/{id}").json_at("definition")) == opposites()

    expect log_in("cora").post("/tests/{id}/retire", "").status() == 200
    expect ann.get("/tests").json_at("items.0")
      == json.encode(Summary { id, name: "Opposites", is_retired: true })
  })
}

test "a test with a mistake in it is refused, with the reason" {
  with_server(() => {
    cora = log_in("cora")
    gap = cora.post("/tests", opposites_json.replace(`"from": 4,`, `"from": 5,`))
    expect refusal(gap) == "400 flawed_test"
    expect gap.text_at("message") == "scoring table 1 has no row for a raw score of 4"

    for (right, wrong, field) in [
      (`"floor_run": 3`, `"floor_run": 0`, "floor_run"),
      (`"to": 83`, `"to": 59`, "starting_points[0].months"),
      (`"percentile": 16`, `"percentile": 101`, "scoring_tables[0].rows[0].percentile"),
    ] {
      expect cora.post("/tests", opposites_json.replace(right, wrong)).text_at("field") == field
    }

    expect cora.get("/tests").int_at("items.size") == 0
  })
}

// The second table's rows are 70 at percentile 2.3, 85 at 16, and 100 at 50.
fn publish_with_second_table(change: fn(edit List<ScoreRow>)) -> Reply {
  var changed = opposites()
  change(edit changed.scoring_tables[1].rows)
  log_in("cora").post("/tests", json.encode(changed))
}

fn expect_fall(reply: Reply, measure: Str, raw: Int) {
  expect reply.status() == 400 and reply.text_at("error") == "flawed_test"
  expect reply.text_at("message") == "scoring table 2's {measure} falls at a raw score of {raw}"
}

test "a table whose standard score or percentile falls is refused" {
  with_server(() => {
    expect_fall(
      publish_with_second_table(rows => { rows[0].standard_score = 170 }),
      "standard score",
      4,
    )
    expect_fall(publish_with_second_table(rows => { rows[0].percentile = 23 }), "percentile", 4)

    across_a_gap = publish_with_second_table(rows => {
      rows[0].percentile = 60
      rows[1].percentile = none
    })

    expect_fall(across_a_gap, "percentile", 7)
    expect log_in("cora").get("/tests").int_at("items.size") == 0
  })
}

test "a table's rows may be in any order, have equal scores or lack a percentile" {
  with_server(() => {
    for reply in [
      publish_with_second_table(rows => rows.reverse()),
      publish_with_second_table(rows => { rows[0] = ScoreRow { ..rows[1], raw: rows[0].raw } }),
      publish_with_second_table(rows => { rows[1].percentile = none }),
    ] {
      expect reply.status() == 201
    }
  })
}
