// Tests that the service can use data that an earlier build saved, though no route would save the
// same today. That build, of commit a1c6adc, wrote earlier_data/. It accepted a table whose scores
// fall, kept no record of a change of name, and told İ from i. The data has:
// - The example test, with a standard score of 170 typed for 70.
// - Four pupils born on 2019-03-01: Pip Lee, Aydın, İpek and ipek.
// - An assessment of Pip, with item 3 spoiled and a birthday after the sample. Pip's name was
//   "Pip Lea" at the time.
import json { Json }
import server/scenarios { TestClient, write_file }
import ./main as service
import ./school { add_pupil, amend, appoint, begin, Desk, refusal }

with scenarios

const saved = embed "earlier_data/"

fn with_earlier_data(scene: fn(TestClient)) {
  scenarios.run(service.main, autostart: false, () => {
    for (name, contents) in saved { write_file("data/{name}", contents) }
    scene(appoint("cora"))
  })
}

fn pips_desk(teacher: TestClient) -> Desk {
  pupil = "/pupils/{teacher.get("/pupils").text_at("items.0.id")}"
  id = teacher.get("{pupil}/assessments").text_at("items.0.id")
  Desk.of(teacher, teacher.get("/assessments/{id}"))
}

test "a test that was published with a table that falls can still be used and retired" {
  with_earlier_data(cora => {
    id = cora.get("/tests").text_at("items.0.id")
    shown = cora.get("/tests/{id}")
    expect shown.int_at("definition.scoring_tables.1.rows.0.standard_score") == 170
    expect refusal(cora.post("/tests", shown.json_at("definition"))) == "400 flawed_test"

    begun = Desk.of(cora, begin(cora, pips_desk(cora).pupil, id))
    expect begun.follow("+------").int_at("scores.standard_score") == 170
    expect cora.post("/tests/{id}/retire", "").status() == 200
  })
}

test "a saved assessment has its scores and warnings, and lists only later changes of name" {
  with_earlier_data(cora => {
    desk = pips_desk(cora)
    shown = desk.report()
    expect shown.int_at("scores.raw") == 5 and shown.int_at("scores.standard_score") == 100
    expect shown.json_at("warnings") == `["some_spoiled","outgrew_table"]`
    expect shown.json_at("name_changes") == "[]"

    expect amend(cora, desk.pupil, "Sam Roe").status() == 200
    expect desk.report().text_at("name_changes.0.from") == "Pip Lee"
  })
}

data Pupil is Json { id: Text, name: Text }

test "saved pupils who match both stay, and a duplicate of a saved pupil is refused" {
  with_earlier_data(cora => {
    pupils = json.decode<List<Pupil>>(cora.get("/pupils").json_at("items"))
    expect pupils.map(it => it.name) == ["Pip Lee", "Aydın", "İpek", "ipek"]

    refused = add_pupil(cora, "AYDIN")
    expect refusal(refused) == "409 duplicate_pupil" and refused.contains(pupils[1].id)
    expect amend(cora, "/pupils/{pupils[3].id}", "IPEK").status() == 200
  })
}
