// Tests of a report's path, and of a pupil's list of assessments.
import server/scenarios { day, Reply, wait }
import ./report_lines { counted_path }
import ./school { begin, Desk, hand_over, hire, log_in, publish_opposites, with_pip, with_server }

with scenarios

// Returns one line for each sitting.
fn paths(reply: Reply) -> List<Text> {
  json.decode<List<Sitting>>(reply.json_at("sittings")).map(sitting => {
    steps = sitting.path.map(step => "{step.kind} {step.number} {step.mark}")
    "{sitting.date}: {steps.join(", ")}"
  })
}

test "a report has each sitting's path, with who marked and who corrected" {
  with_server(() => {
    (bo, bo_id) = hire("bo")
    var desk = Desk(hire("ann").0)
    _ = desk.follow("-+")
    spoiled = `{"number":5,"mark":"spoiled","date":"2027-03-01","note":"fire bell"}`
    expect desk.teacher.post("{desk.path}/marks", spoiled).status() == 200

    wait(day * 3)
    expect hand_over(log_in("cora"), desk.pupil, bo_id).status() == 200
    expect desk.report().status() == 404

    desk = Desk { ..desk, teacher: bo, date: "2027-03-04" }
    _ = desk.follow("++---")
    expect desk.correct(6, "incorrect").status() == 200
    _ = desk.follow("+")

    shown = bo.get("{desk.path}/report")
    expect paths(shown) == [
      "2027-03-01: sample 1 incorrect, item 6 incorrect, item 5 spoiled",
      "2027-03-04: item 4 correct, item 3 correct, item 7 incorrect, item 8 incorrect, "
        + "item 9 incorrect, item 2 correct",
    ]
    expect shown.int_at("floor.item") == 2 and shown.int_at("ceiling.item") == 8
    expect shown.int_at("scores.raw") == 4 and shown.text_at("test_name") == "Opposites"
    expect shown.text_at("sittings.0.path.2.note") == "fire bell"

    corrected = "sittings.0.path.1"
    expect shown.text_at("{corrected}.first_mark") == "correct"
    expect shown.text_at("{corrected}.recorded.by") == "ann"
    expect shown.text_at("{corrected}.corrections.0.reason") == "misheard"
    expect shown.text_at("{corrected}.corrections.0.recorded.by") == "bo"
  })
}

test "a pupil's list has their own assessments, oldest first" {
  with_server(() => {
    desk = Desk(hire("ann").0)
    _ = desk.follow("++++---")
    _ = begin(desk.teacher, desk.pupil, publish_opposites())
    _ = Desk(desk.teacher)

    listed = desk.teacher.get("{desk.pupil}/assessments")
    expect listed.int_at("items.size") == 2
    expect listed.int_at("items.0.scores.raw") == 6 and listed.text_at("items.1.stage") == "samples"
  })
}

data Listed is Json { id: Text }

fn listed_ids(page: Reply) -> List<Text> {
  json.decode<List<Listed>>(page.json_at("items")).map(it => it.id)
}

test "a page has 50 assessments, unless it asks for 1 to 200" {
  with_pip((ann, pip) => {
    test_id = publish_opposites()
    var ids = List<Text>()
    for _ in 0..51 {
      ids.push(begin(ann, pip, test_id, "2026-03-02").text_at("id"))
    }

    first = ann.get("{pip}/assessments")
    last = ann.get("{pip}/assessments?from={first.text_at("next")}")
    expect listed_ids(first) == ids[..50]
    expect listed_ids(last) == ids[50..] and last.json_at("next") == "null"

    expect listed_ids(ann.get("{pip}/assessments?limit=200")) == ids
    for limit in [0, 201] {
      expect ann.get("{pip}/assessments?limit={limit}").status() == 400
    }
  })
}

test "a finished report says what each item counts as" {
  with_server(() => {
    desk = Desk(hire("ann").0)
    _ = desk.follow("+++-+++")
    expect desk.correct(4, "correct").text_at("stage") == "seeking_ceiling"
    expect counted_path(desk.report()) == "1 null, 6 null, 5 null, 4 null, 3 null, 2 null, 1 null"
    expect desk.report().json_at("sittings.0.path.1.counts_as") == "null"

    _ = desk.follow("--+-")
    expect desk.correct(9, "incorrect").int_at("scores.raw") == 6
    expect counted_path(desk.report())
      == "1 null, 6 scored, 5 scored, 4 scored, 3 credited, 2 credited, 1 credited, "
        + "7 scored, 8 scored, 9 scored, 10 above_ceiling"
  })
}
