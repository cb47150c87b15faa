// Tests of mending a birth date or a sitting's date, and of what a report then shows.
import json { Json }
import server/scenarios { Reply }
import ./school { after_the_usual_run, begin, Desk, log_in, refusal, with_server }

with scenarios

data Recorded { by: Text }
data Change is Json { kind: Text, from: Text, to: Text, reason: Text?, recorded: Recorded }

// Returns one line for each of a report's date changes.
fn date_changes(report: Reply) -> List<Text> {
  json.decode<List<Change>>(report.json_at("date_changes")).map(it => {
    "{it.kind} {it.from} to {it.to} by {it.recorded.by}: {it.reason else "no reason"}"
  })
}

test "a report shows each change of birth date since its assessment was begun" {
  with_server(() => {
    desk = after_the_usual_run()
    expect desk.report().json_at("date_changes") == "[]"

    expect Desk { ..desk, teacher: log_in("cora") }.amend("2020-03-01").status() == 200
    first = "birth 2019-03-01 to 2020-03-01 by cora: no reason"
    expect desk.report().int_at("scores.standard_score") == 100
    expect date_changes(desk.report()) == [first]
    expect desk.report().json_at("date_changes.0.reason") == "null"

    expect desk.amend("2020-03-01", name: "Philippa").status() == 200
    expect date_changes(desk.report()) == [first]

    for born in ["2010-03-01", "2019-03-01"] { expect desk.amend(born).status() == 200 }
    shown = desk.report()
    expect shown.int_at("scores.standard_score") == 85 and shown.json_at("warnings") == "[]"
    expect date_changes(shown) == [
      first,
      "birth 2020-03-01 to 2010-03-01 by ann: no reason",
      "birth 2010-03-01 to 2019-03-01 by ann: no reason",
    ]

    id = begin(desk.teacher, desk.pupil, shown.text_at("test_id")).text_at("id")
    later = Desk { ..desk, path: "/assessments/{id}" }
    expect later.report().json_at("date_changes") == "[]"
    expect desk.amend("2019-03-02").status() == 200
    expect date_changes(later.report()) == ["birth 2019-03-01 to 2019-03-02 by ann: no reason"]
  })
}

test "a birth date may change 100 times, and the name after that" {
  with_server(() => {
    desk = after_the_usual_run()
    for i in 1..=100 { expect desk.amend("2019-03-0{1 + i % 2}").status() == 200 }
    expect refusal(desk.amend("2019-03-02")) == "409 too_many_corrections"
    expect desk.amend("2019-03-01", name: "Philippa").text_at("name") == "Philippa"
    expect desk.report().int_at("date_changes.size") == 100
  })
}
