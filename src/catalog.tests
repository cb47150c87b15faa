import server/scenarios
import ./fixtures { opposites, opposites_json }
import ./school { hire, log_in, publish_opposites, refusal, with_server }

with scenarios

test "a coordinator publishes and retires a test, and a teacher only reads it" {
  with_server(() => {
    (ann, id) = (hire("ann").0, publish_opposites())
    expect ann.post("/tests", opposites_json).status() == 403
    expect ann.post("/tests/{id}/retire", "").status() == 403
    expect json.decode<Instrument>(ann.get("/tests/{id}").json_at("definition")) == opposites()

    expect log_in("cora").post("/tests/{id}/retire", "").status() == 200
    expect ann.get("/tests").json_at("items.0")
      == json.encode(Summary { id, name: "Opposites", is_retired: true })
  })
}

test "a test with a mistake in it is refused, with the reason" {
  with_server(() => {
    cora = log_in("cora")
    gap = cora.post("/tests", opposites_json.replace(`"from": 4,`, `"from": 5,`))
    expect refusal(gap) == "400 flawed_test"
    expect gap.text_at("message") == "scoring table 1 has no row for a raw score of 4"

    for (right, wrong, field) in [
      (`"floor_run": 3`, `"floor_run": 0`, "floor_run"),
      (`"to": 83`, `"to": 59`, "starting_points[0].months"),
      (`"percentile": 16`, `"percentile": 101`, "scoring_tables[0].rows[0].percentile"),
    ] {
      expect cora.post("/tests", opposites_json.replace(right, wrong)).text_at("field") == field
    }

    expect cora.get("/tests").int_at("items.size") == 0
  })
}
