// Tests of choosing where to start, and of what a report then shows.
import json
import tasks
import server/scenarios { kill, Reply, start }
import ./report_lines { counted_path, start_changes }
import ./school {
  after_the_sample, assess_from, begin, begin_at, Desk, enroll, hire, log_in, publish_opposites,
  refusal, with_server,
}

with scenarios

const date = "2026-03-02"

// By default the pupil has just turned seven, and their age starts at item 6.
fn begun_at(item: Int, born: Str = "2019-03-01") -> Desk {
  teacher = hire("ann").0
  assess_from(teacher, enroll(teacher, born), item, date)
}

// The floor, the ceiling and the raw score.
fn outcome(reply: Reply) -> (Int, Int, Int) {
  (reply.int_at("floor.item"), reply.int_at("ceiling.item"), reply.int_at("scores.raw"))
}

test "a child begins at a chosen item, and is scored by the table for their age" {
  with_server(() => {
    desk = begun_at(3)
    expect desk.status().text_at("next.kind") == "sample"
    expect desk.status().json_at("is_start_chosen") == "true"

    done = desk.follow("+++++---")
    expect outcome(done) == (1, 7, 4) and done.int_at("scores.standard_score") == 85
    expect done.json_at("warnings") == `["start_not_for_age"]`
    expect counted_path(desk.report())
      == "1 null, 3 scored, 2 scored, 1 scored, 4 scored, 5 scored, 6 scored, 7 scored"
    expect start_changes(desk.report()) == ["6 to 3 after 0 by ann: speech delay"]

    shown = desk.report()
    kill()
    start([])
    expect desk.report().body == shown.body
  })
}

test "a child who's too old for a test's starting points may begin at a chosen item" {
  with_server(() => {
    desk = begun_at(10, born: "2012-03-01")
    (ann, test_id) = (desk.teacher, desk.status().text_at("test_id"))
    expect refusal(begin(ann, desk.pupil, test_id, date)) == "409 age_out_of_range"

    done = desk.follow("+++++-")
    expect outcome(done) == (8, 12, 11) and done.json_at("scores.standard_score") == "null"
    expect done.json_at("warnings") == `["no_table","start_not_for_age"]`
    expect desk.report().json_at("start_changes.0.from") == "null"
    expect start_changes(desk.report()) == ["none to 10 after 0 by ann: speech delay"]

    unborn = enroll(ann, "2026-06-01")
    expect refusal(begin_at(ann, unborn, test_id, 10, date)) == "409 before_birth"
  })
}

test "choosing the age's own item is on record, and a mended date doesn't move it" {
  with_server(() => {
    desk = begun_at(6)
    expect desk.follow("+").json_at("warnings") == "[]"
    expect desk.move(date, "2026-02-28").int_at("starting_item") == 6
    expect desk.amend_birth("2020-03-01").status() == 200
    expect desk.status().int_at("next.number") == 6
    expect desk.status().json_at("warnings") == `["start_not_for_age"]`
    expect start_changes(desk.report()) == ["6 to 6 after 0 by ann: speech delay"]
  })
}

test "an assessment with a chosen start can be discarded until it has a mark" {
  with_server(() => {
    desk = begun_at(3)
    expect desk.teacher.delete(desk.path).status() == 204
  })
}

test "a choice at the beginning needs an item and a reason, and the usual refusals come first" {
  with_server(() => {
    (ann, test_id) = (hire("ann").0, publish_opposites())
    pupil = enroll(ann, "2019-03-01")
    opening = json.object().put("test_id", test_id).put("date", date)
    for body in [
      opening.put("starting_item", 3),
      opening.put("reason", "speech delay"),
      opening.put("starting_item", 3).put("reason", " "),
    ] {
      expect ann.post("{pupil}/assessments", body.finish()).status() == 400
    }

    for item in [-1, 0, 13] {
      expect refusal(begin_at(ann, pupil, test_id, item)) == "409 no_such_item"
    }

    expect begin_at(hire("bo").0, pupil, test_id, 13).status() == 404
    expect refusal(begin_at(ann, pupil, test_id, 13, "2099-01-01")) == "400 future_date"
    expect refusal(begin_at(ann, pupil, test_id, 13, "2019-02-28")) == "409 before_birth"
    expect log_in("cora").post("/tests/{test_id}/retire", "").status() == 200
    expect refusal(begin_at(ann, pupil, test_id, 13)) == "409 retired"
    expect ann.get("{pupil}/assessments").int_at("items.size") == 0
  })
}

test "a test with a fixed start refuses every choice" {
  with_server(() => {
    (ann, test_id) = (hire("ann").0, school.publish_with_fixed_start())
    expect ann.get("/tests/{test_id}").json_at("definition.fixed_start") == "true"
    expect ann.get("/tests/{publish_opposites()}").json_at("definition.fixed_start") == "false"

    (pupil, too_old) = (enroll(ann, "2019-03-01"), enroll(ann, "2012-03-01"))
    for item in [3, 6, 13] {
      expect refusal(begin_at(ann, pupil, test_id, item, date)) == "409 fixed_start"
      expect refusal(begin_at(ann, too_old, test_id, item, date)) == "409 fixed_start"
    }

    expect ann.get("{pupil}/assessments").int_at("items.size") == 0

    begun = begin(ann, pupil, test_id, date)
    expect begun.int_at("starting_item") == 6 and begun.json_at("is_start_chosen") == "false"
    desk = Desk.of(ann, begun)
    for item in [3, 6, 13] { expect refusal(desk.change_start(item)) == "409 fixed_start" }
    expect start_changes(desk.report()).is_empty()
  })
}

test "after a drop back, the items that were jumped over are given, and the earlier marks count" {
  with_server(() => {
    desk = begun_at(10)
    _ = desk.follow("+--")
    dropped = desk.change_start(5)
    expect dropped.status() == 200 and dropped.body == desk.status().body

    done = desk.follow("+++++-")
    expect outcome(done) == (3, 10, 7) and done.int_at("scores.standard_score") == 100
    expect counted_path(desk.report())
      == "1 null, 10 scored, 9 scored, 5 scored, 4 scored, 3 scored, 6 scored, 7 scored, 8 scored"
    expect start_changes(desk.report())
      == ["6 to 10 after 0 by ann: speech delay", "10 to 5 after 3 by ann: too hard"]

    expect desk.correct(9, "correct").int_at("next.number") == 11
    expect counted_path(desk.report())
      == "1 null, 10 null, 9 null, 5 null, 4 null, 3 null, 6 null, 7 null, 8 null"
  })
}

test "testing may end before it gets back to the items that were given first" {
  with_server(() => {
    desk = begun_at(11)
    _ = desk.follow("++-")
    expect desk.change_start(3).status() == 200

    done = desk.follow("+++---")
    expect outcome(done) == (1, 6, 3) and done.int_at("scores.standard_score") == 70
    expect done.json_at("warnings") == `["start_not_for_age","correct_above_ceiling"]`
    expect counted_path(desk.report())
      == "1 null, 11 above_ceiling, 10 above_ceiling, "
        + "3 scored, 2 scored, 1 scored, 4 scored, 5 scored, 6 scored"

    reopened = desk.correct(5, "correct")
    expect reopened.int_at("next.number") == 7
    expect reopened.json_at("warnings") == `["start_not_for_age"]`
  })
}

test "a change of start that's refused leaves the report as it was" {
  with_server(() => {
    desk = after_the_sample()
    _ = desk.follow("--")
    (before, stranger) = (desk.report().body, Desk { ..desk, teacher: hire("bo").0 })
    for (item, wanted) in [
      (0, "409 no_such_item"),
      (13, "409 no_such_item"),
      (6, "409 same_start"),
      (5, "409 not_lower"),
      (7, "409 not_lower"),
    ] {
      expect refusal(desk.change_start(item)) == wanted
    }

    for body in [
      `{"starting_item":2}`,
      `{"starting_item":2,"reason":" "}`,
      `{"reason":"too hard"}`,
    ] {
      expect desk.teacher.post("{desk.path}/start_changes", body).status() == 400
    }

    for item in 0..=13 { expect stranger.change_start(item).status() == 404 }
    expect desk.report().body == before

    expect desk.change_start(1).status() == 200
    expect Desk { ..desk, teacher: log_in("cora") }.change_start(4, "too easy").status() == 200
    expect desk.follow("+++").int_at("next.number") == 7
    for item in [1, 4, 7] { expect refusal(desk.change_start(item)) == "409 too_late" }
    expect refusal(desk.change_start(13)) == "409 no_such_item"
    expect start_changes(desk.report())
      == ["6 to 1 after 3 by ann: too hard", "1 to 4 after 3 by cora: too easy"]
  })
}

test "until an item is marked the start can go anywhere, and no mended date moves it back" {
  with_server(() => {
    desk = Desk(hire("ann").0, born: "2019-03-01", date)
    expect desk.status().json_at("is_start_chosen") == "false"
    expect desk.change_start(8).text_at("next.kind") == "sample"

    _ = desk.follow("+")
    expect desk.amend_birth("2020-03-01").status() == 200
    expect desk.status().int_at("starting_item") == 8 and desk.status().int_at("next.number") == 8
    expect desk.move(date, "2026-02-28").int_at("starting_item") == 8

    changed = desk.change_start(4)
    expect changed.json_at("warnings") == "[]" and changed.json_at("is_start_chosen") == "true"
    expect start_changes(desk.report())
      == ["6 to 8 after 0 by ann: too hard", "8 to 4 after 1 by ann: too hard"]
  })
}

test "a start that only followed a mended date isn't listed" {
  with_server(() => {
    desk = after_the_sample()
    expect desk.move(date, "2026-02-28").json_at("is_start_chosen") == "false"
    expect desk.change_start(2).status() == 200
    expect start_changes(desk.report()) == ["4 to 2 after 1 by ann: too hard"]
  })
}

test "a correction that reopens the floor allows a drop back, and marks above it make no floor" {
  with_server(() => {
    desk = after_the_sample()
    _ = desk.follow("+++---")
    expect refusal(desk.change_start(2)) == "409 too_late"
    expect desk.correct(5, "incorrect").int_at("next.number") == 3
    expect desk.change_start(3).status() == 200
    expect desk.follow("++").int_at("next.number") == 1
    expect outcome(desk.follow("+")) == (1, 9, 5)
  })
}

test "when an item is marked as the start is moved above it, only one of the two is taken" {
  with_server(() => {
    desk = after_the_sample()
    replies = simulate(only: [], () => tasks.map_index(2, i => {
      if i == 0 { desk.mark(6, "correct") } else { desk.change_start(8) }
    }))

    was_marked = replies[0].status() == 200
    expect replies.filter(reply => reply.status() != 200).map(refusal)
      == [if was_marked { "409 not_lower" } else { "409 not_next" }]
    expect desk.status().int_at("next.number") == if was_marked { 5 } else { 8 }
  })
}

test "two choices and an amendment at the same time leave an unbroken record of the start" {
  with_server(() => {
    desk = after_the_sample()
    desks = [desk, Desk { ..desk, teacher: log_in("cora") }]
    replies = simulate(only: [], () => tasks.map_index(3, i => {
      if i < 2 { desks[i].change_start(2 + i) } else { desk.amend_birth("2020-03-01") }
    }))

    shown = desk.report()
    expect replies.all(reply => reply.status() == 200) and shown.int_at("start_changes.size") == 2
    expect shown.int_at("start_changes.1.from") == shown.int_at("start_changes.0.to")
    expect shown.int_at("starting_item") == shown.int_at("start_changes.1.to")
  })
}

test "whatever fails, a start and the record of its choice are saved together, and once" {
  with_server(() => {
    desk = after_the_sample()
    keyed = desk.with_key("drop")
    reply = simulate(() => keyed.change_start(3))
    shown = desk.report()
    is_saved = shown.int_at("starting_item") == 3
    expect shown.int_at("start_changes.size") == if is_saved { 1 } else { 0 }
    if reply.end is :status(200) { expect is_saved }

    expect keyed.change_start(3).status() == 200
    expect desk.report().int_at("start_changes.size") == 1
  })
}
