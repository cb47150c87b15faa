// Tests of amending a pupil's name, and of what a report then shows.
import json { Json }
import server/scenarios { kill, Reply, start }
import ./school { begin, Desk, hire, log_in, publish_opposites, refusal, with_server }

with scenarios

const birthday = "2019-03-01"
const pip = `{"name":"Pip Lee","born":"2019-03-01"}`

data Recorded { by: Text }
data Change is Json { from: Text, to: Text, recorded: Recorded }

// Returns one line for each of a report's name changes.
fn name_changes(report: Reply) -> List<Text> {
  json.decode<List<Change>>(report.json_at("name_changes"))
    .map(it => { "{it.from} to {it.to} by {it.recorded.by}" })
}

fn assess(desk: Desk) -> Desk {
  id = begin(desk.teacher, desk.pupil, publish_opposites(), desk.date).text_at("id")
  Desk { ..desk, path: "/assessments/{id}" }
}

// Ann has added Pip Lee, and begun an assessment.
fn with_pip(scene: fn(Desk)) {
  with_server(() => {
    teacher = hire("ann").0
    pupil = "/pupils/{teacher.post("/pupils", pip).text_at("id")}"
    scene(assess(Desk { teacher, pupil, path: "", date: "2026-03-02" }))
  })
}

test "a report shows each change of name since its assessment was begun" {
  with_pip(desk => {
    _ = desk.follow("++++---")
    expect desk.report().json_at("name_changes") == "[]"

    for _ in 0..2 { expect desk.amend(birthday, "Sam Roe").status() == 200 }
    expect Desk { ..desk, teacher: log_in("cora") }.amend(birthday, "SAM ROE").status() == 200
    shown = desk.report()
    expect name_changes(shown) == ["Pip Lee to Sam Roe by ann", "Sam Roe to SAM ROE by cora"]
    expect shown.is_time_near("name_changes.1.recorded.at", 0s)
    expect shown.json_at("date_changes") == "[]"

    kill()
    start([])
    expect desk.report().body == shown.body

    later = assess(desk)
    expect later.report().json_at("name_changes") == "[]"
    expect desk.teacher.post("/pupils", pip).status() == 201

    expect desk.amend(birthday, "SAM ROE ").status() == 200
    expect name_changes(later.report()) == ["SAM ROE to SAM ROE  by ann"]
    expect desk.report().int_at("name_changes.size") == 3
  })
}

test "a name may change 100 times, and the birth date after that" {
  with_pip(desk => {
    for i in 1..=100 { expect desk.amend(birthday, "Pip {i}").status() == 200 }
    before = desk.report().body
    expect refusal(desk.amend("2019-03-02", "Sam Roe")) == "409 too_many_corrections"
    expect desk.teacher.post("/pupils", pip).status() == 201
    expect refusal(desk.amend(birthday, "Pip Lee")) == "409 too_many_corrections"
    expect desk.report().body == before

    expect desk.amend("2019-03-02", "Pip 100").status() == 200
    shown = desk.report()
    expect shown.int_at("name_changes.size") == 100 and shown.int_at("date_changes.size") == 1
  })
}
