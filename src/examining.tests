// Tests of beginning an assessment, marking, correcting and discarding.
import json
import tasks
import server/scenarios { day, wait }
import ./school {
  after_the_sample, Desk, enroll, hire, log_in, publish_opposites, refusal, with_server,
}

with scenarios

test "a teacher is led from the sample to the floor, the ceiling and the scores" {
  with_server(() => {
    desk = Desk(hire("ann").0)
    expect desk.status().text_at("stage") == "samples"

    first = desk.follow("+")
    expect first.text_at("stage") == "seeking_floor"
    expect first.json_at("next") == `{"kind":"item","number":6,"prompt":"early","answer":"late"}`
    expect desk.mark(7, "correct").text_at("message") == "item 6 comes next"

    climbing = desk.follow("-+++")
    expect climbing.text_at("stage") == "seeking_ceiling" and climbing.int_at("next.number") == 7
    expect climbing.json_at("floor") == `{"item":3,"is_established":true}`
    expect climbing.json_at("scores") == "null"

    done = desk.follow("+-s--")
    expect done.text_at("stage") == "complete" and done.json_at("next") == "null"
    expect done.int_at("floor.item") == 3 and done.int_at("ceiling.item") == 11
    expect done.json_at("scores")
      == `{"credited":2,"correct":4,"spoiled":1,"raw":6,"standard_score":85,"percentile":16.0}`
    expect refusal(desk.mark(12, "correct")) == "409 finished"
  })
}

test "a child who turns seven between sittings is started and scored as six" {
  with_server(() => {
    var desk = Desk(hire("ann").0, born: "2020-03-02")
    expect desk.follow("++++").int_at("starting_item") == 4

    desk.date = "2027-03-03"
    expect refusal(desk.mark(5, "incorrect")) == "400 future_date"
    wait(day * 2)
    done = desk.follow("---")
    expect done.json_at("age") == `{"years":6,"months":11}`
    expect done.int_at("scores.raw") == 4 and done.int_at("scores.standard_score") == 100
  })
}

test "an assessment needs a test that's in use, and a day on which the pupil was of its age" {
  with_server(() => {
    (ann, id) = (hire("ann").0, publish_opposites())
    pupil = enroll(ann, "2022-03-01")
    expect refusal(school.begin(ann, pupil, "nothing")) == "400 no_such_test"
    expect refusal(school.begin(ann, pupil, id, "2027-03-02")) == "400 future_date"
    expect refusal(school.begin(ann, pupil, id, "2022-02-28")) == "409 before_birth"
    expect refusal(school.begin(ann, pupil, id, "2027-02-28")) == "409 age_out_of_range"

    desk = Desk.of(ann, school.begin(ann, pupil, id))
    expect log_in("cora").post("/tests/{id}/retire", "").status() == 200
    expect refusal(school.begin(ann, pupil, id)) == "409 retired"
    expect desk.follow("++++---").text_at("stage") == "complete"
  })
}

test "a mark's note may have 500 bytes" {
  with_server(() => {
    (desk, longest) = (after_the_sample(), "n".repeat(500))
    mark = json.object().put("number", 6).put("mark", "correct").put("date", desk.date)
    marks = "{desk.path}/marks"
    expect desk.teacher.post(marks, mark.put("note", "{longest}n").finish()).status() == 400
    expect desk.status().int_at("next.number") == 6

    expect desk.teacher.post(marks, mark.put("note", longest).finish()).status() == 200
    expect desk.report().text_at("sittings.0.path.1.note") == longest
  })
}

test "a correction that breaks a run withdraws the scores until testing ends again" {
  with_server(() => {
    desk = Desk(hire("ann").0)
    expect desk.follow("++++---").int_at("scores.raw") == 6
    expect refusal(desk.correct(10, "correct")) == "409 not_given"

    reopened = desk.teacher.post("{desk.path}/corrections", `{"number":7,"mark":"correct"}`)
    expect reopened.text_at("stage") == "seeking_ceiling" and reopened.int_at("next.number") == 10
    expect reopened.json_at("scores") == "null" and reopened.json_at("ceiling") == "null"
    expect refusal(desk.correct(7, "correct")) == "409 same_mark"
    expect desk.follow("-").int_at("scores.raw") == 7
  })
}

test "a broken ceiling reopens testing, though a correction has left misses below the floor" {
  with_server(() => {
    desk = Desk(hire("ann").0)
    expect desk.follow("++-+---").int_at("ceiling.item") == 3
    expect desk.correct(5, "correct").int_at("floor.item") == 4
    expect desk.follow("---").int_at("ceiling.item") == 9

    reopened = desk.correct(8, "correct")
    expect reopened.text_at("stage") == "seeking_ceiling" and reopened.int_at("next.number") == 10
    expect reopened.json_at("scores") == "null"
  })
}

test "an assessment can be discarded until it has a mark" {
  with_server(() => {
    ann = hire("ann").0
    (unused, used) = (Desk(ann), Desk(ann))
    _ = used.follow("+")
    expect refusal(ann.delete(used.path)) == "409 has_marks"
    expect ann.delete(unused.path).status() == 204 and ann.get(unused.path).status() == 404
  })
}

test "when two people mark the same item at once, only one mark is taken" {
  with_server(() => {
    ann = Desk(hire("ann").0)
    desks = [ann, Desk { ..ann, teacher: log_in("cora") }]
    _ = ann.follow("+")
    statuses =
      simulate(only: [], () => tasks.map_index(2, i => desks[i].mark(6, "correct").status()))
    expect statuses.sorted() == [200, 409] and ann.status().int_at("next.number") == 5
  })
}

test "a mark and a correction at the same time are both kept" {
  with_server(() => {
    desk = Desk(hire("ann").0)
    _ = desk.follow("++++--")
    replies = simulate(only: [], () => tasks.map_index(2, i => {
      if i == 0 { desk.mark(9, "incorrect") } else { desk.correct(7, "correct") }
    }))

    expect replies.all(reply => reply.status() == 200) and desk.status().int_at("next.number") == 10
  })
}

test "whatever fails, an acknowledged mark is kept and a retry doesn't add another" {
  with_server(() => {
    desk = Desk(hire("ann").0)
    _ = desk.follow("+")
    keyed = desk.with_key("item-6")
    reply = simulate(() => keyed.mark(6, "correct"))
    if reply.end is :status(200) { expect desk.status().int_at("next.number") == 5 }

    expect keyed.mark(6, "correct").status() == 200
    expect desk.report().int_at("sittings.0.path.size") == 2
  })
}
