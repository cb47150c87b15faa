// Tests of data that an earlier build saved. earlier_data/ was written by that of commit a1c6adc.
// It has the example test with 170 typed for 70, and four pupils born on 2019-03-01. The first was
// assessed as "Pip Lea", with item 3 spoiled and a birthday after the sample, and then renamed.
import json { Json }
import server/scenarios { TestClient, write_file }
import ./main as service
import ./school { add_pupil, amend, appoint, begin, Desk, refusal }

with scenarios

const saved = embed "earlier_data/"

fn with_earlier_data(scene: fn(TestClient)) {
  scenarios.run(service.main, autostart: false, () => {
    for (name, contents) in saved { write_file("data/{name}", contents) }
    scene(appoint("cora"))
  })
}

fn pips_desk(teacher: TestClient) -> Desk {
  pupil = "/pupils/{teacher.get("/pupils").text_at("items.0.id")}"
  id = teacher.get("{pupil}/assessments").text_at("items.0.id")
  Desk.of(teacher, teacher.get("/assessments/{id}"))
}

test "a test that was published with a table that falls can still be used and retired" {
  with_earlier_data(cora => {
    id = cora.get("/tests").text_at("items.0.id")
    shown = cora.get("/tests/{id}")
    expect shown.int_at("definition.scoring_tables.1.rows.0.standard_score") == 170
    expect refusal(cora.post("/tests", shown.json_at("definition"))) == "400 flawed_test"

    begun = Desk.of(cora, begin(cora, pips_desk(cora).pupil, id))
    expect begun.follow("+------").int_at("scores.standard_score") == 170
    expect cora.post("/tests/{id}/retire", "").status() == 200
  })
}

test "a saved assessment keeps its scores, gains the new warnings and lists later changes of name" {
  with_earlier_data(cora => {
    desk = pips_desk(cora)
    shown = desk.report()
    expect shown.int_at("scores.raw") == 5 and shown.int_at("scores.standard_score") == 100
    expect shown.json_at("warnings") == `["some_spoiled","outgrew_table"]`
    expect shown.json_at("name_changes") == "[]"

    expect amend(cora, desk.pupil, "Sam Roe").status() == 200
    expect desk.report().text_at("name_changes.0.from") == "Pip Lee"
  })
}

data Pupil is Json { id: Text, name: Text }

test "saved pupils stay, even if they now match, and are matched the new way" {
  with_earlier_data(cora => {
    pupils = json.decode<List<Pupil>>(cora.get("/pupils").json_at("items"))
    expect pupils.map(it => it.name) == ["Pip Lee", "Aydın", "İpek", "ipek"]

    refused = add_pupil(cora, "AYDIN")
    expect refusal(refused) == "409 duplicate_pupil" and refused.contains(pupils[1].id)
    expect amend(cora, "/pupils/{pupils[3].id}", "IPEK").status() == 200
  })
}
