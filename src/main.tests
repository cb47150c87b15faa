// Tests of the whole server: races, failures, and who may send each request.
import json
import tasks
import server/access_test { Customer }
import server/request_search
import server/scenarios { anonymous, Reply }
import server/two_worlds
import ./school { after_the_sample, after_the_usual_run, Desk, hire, log_in, refusal, with_server }

with scenarios

test "when two people mark the same item at once, only one mark is taken" {
  with_server(() => {
    ann = Desk(hire("ann").0)
    desks = [ann, Desk { ..ann, teacher: log_in("cora") }]
    _ = ann.follow("+")
    statuses =
      simulate(only: [], () => tasks.map_index(2, i => desks[i].mark(6, "correct").status()))
    expect statuses.sorted() == [200, 409] and ann.status().int_at("next.number") == 5
  })
}

test "a mark and a correction at the same time are both kept" {
  with_server(() => {
    desk = Desk(hire("ann").0)
    _ = desk.follow("++++--")
    replies = simulate(only: [], () => tasks.map_index(2, i => {
      if i == 0 { desk.mark(9, "incorrect") } else { desk.correct(7, "correct") }
    }))

    expect replies.all(reply => reply.status() == 200) and desk.status().int_at("next.number") == 10
  })
}

test "a move and an amendment at the same time can't put a sitting before the birth" {
  with_server(() => {
    desk = after_the_usual_run()
    replies = simulate(only: [], () => tasks.map_index(2, i => {
      if i == 0 { desk.move("2026-03-02", "2026-02-01") } else { desk.amend_birth("2026-02-15") }
    }))

    expect replies.filter(reply => reply.status() != 200).map(refusal) == ["409 before_birth"]
    expect desk.report().int_at("date_changes.size") == 1
  })
}

test "a mark on a sitting that's being moved goes with it, or else begins a new one" {
  with_server(() => {
    desk = Desk { ..after_the_sample(), date: "2026-12-02" }
    _ = desk.follow("+")
    replies = simulate(only: [], () => tasks.map_index(2, i => {
      if i == 0 { desk.mark(5, "correct") } else { desk.move("2026-12-02", "2026-03-02") }
    }))

    expect replies.all(reply => reply.status() == 200)
    was_marked_first = replies[1].int_at("next.number") == 4
    expect desk.report().int_at("sittings.0.path.size") == if was_marked_first { 3 } else { 2 }
    expect desk.status().int_at("next.number") == 4
  })
}

test "when an item is marked as the start is moved above it, only one of the two is taken" {
  with_server(() => {
    desk = after_the_sample()
    replies = simulate(only: [], () => tasks.map_index(2, i => {
      if i == 0 { desk.mark(6, "correct") } else { desk.change_start(8) }
    }))

    was_marked = replies[0].status() == 200
    expect replies.filter(reply => reply.status() != 200).map(refusal)
      == [if was_marked { "409 not_lower" } else { "409 not_next" }]
    expect desk.status().int_at("next.number") == if was_marked { 5 } else { 8 }
  })
}

test "two choices and an amendment at the same time leave an unbroken record of the start" {
  with_server(() => {
    desk = after_the_sample()
    desks = [desk, Desk { ..desk, teacher: log_in("cora") }]
    replies = simulate(only: [], () => tasks.map_index(3, i => {
      if i < 2 { desks[i].change_start(2 + i) } else { desk.amend_birth("2020-03-01") }
    }))

    shown = desk.report()
    expect replies.all(reply => reply.status() == 200) and shown.int_at("start_changes.size") == 2
    expect shown.int_at("start_changes.1.from") == shown.int_at("start_changes.0.to")
    expect shown.int_at("starting_item") == shown.int_at("start_changes.1.to")
  })
}

test "whatever fails, a start and the record of its choice are saved together, and once" {
  with_server(() => {
    desk = after_the_sample()
    keyed = desk.with_key("drop")
    reply = simulate(() => keyed.change_start(3))
    shown = desk.report()
    is_saved = shown.int_at("starting_item") == 3
    expect shown.int_at("start_changes.size") == if is_saved { 1 } else { 0 }
    if reply.end is :status(200) { expect is_saved }

    expect keyed.change_start(3).status() == 200
    expect desk.report().int_at("start_changes.size") == 1
  })
}

test "whatever fails, a date and the record of its change are saved together, and once" {
  is_birth = each(true, false)
  with_server(() => {
    desk = after_the_usual_run()
    keyed = desk.with_key("mend")
    reply = simulate(() => make_younger(keyed, is_birth))
    shown = desk.report()
    is_saved = shown.int_at("age.years") == 6
    expect shown.int_at("date_changes.size") == if is_saved { 1 } else { 0 }
    if reply.end is :status(200) { expect is_saved }

    expect make_younger(keyed, is_birth).status() == 200
    expect desk.report().int_at("date_changes.size") == 1
  })
}

fn make_younger(desk: Desk, is_birth: Bool) -> Reply {
  if is_birth { desk.amend_birth("2020-03-01") } else { desk.move("2026-03-02", "2026-02-28") }
}

test "whatever fails, an acknowledged mark is kept and a retry doesn't add another" {
  with_server(() => {
    desk = Desk(hire("ann").0)
    _ = desk.follow("+")
    keyed = desk.with_key("item-6")
    reply = simulate(() => keyed.mark(6, "correct"))
    if reply.end is :status(200) { expect desk.status().int_at("next.number") == 5 }

    expect keyed.mark(6, "correct").status() == 200
    expect desk.report().int_at("sittings.0.path.size") == 2
  })
}

// What the server keeps apart is teachers. The next three tests find each route by themselves.
fn set_up_teacher(name: Str) -> Customer {
  (teacher, spare) = (hire(name).0, log_in(name))
  desk = Desk(teacher)
  _ = desk.change_start(5, "{name} knows the child")
  _ = desk.follow("+++++---")
  for mark in ["spoiled", "incorrect", "correct"] { _ = desk.correct(9, mark) }
  spoiled = json.object().put("number", 10).put("mark", "spoiled").put("date", desk.date)
  _ = teacher.post("{desk.path}/marks", spoiled.put("note", "{name} misread it").finish())
  _ = desk.move(desk.date, "2027-02-28", "{name} mistyped it")
  _ = school.begin_at(teacher, desk.pupil, desk.status().text_at("test_id"), 3)
  for is_fixed in [true, false] { _ = school.publish_with_fixed_start(is_fixed) }
  _ = teacher.delete(Desk(teacher).path)
  Customer {
    people: [teacher],
    staff: [log_in("cora")],
    staff_only: ["/teachers/*", "POST /tests/*", "PUT /pupils/:id/teacher", "DELETE /pupils/:id"],
    leavers: [(spare, spare.new_request("POST", "/logout", ""))],
  }
}

test "each route keeps teachers apart" {
  set_time_limit(5m)

  // Every teacher may read and use every published test. An invitation needs no session, and works
  // for whoever was handed it until it's withdrawn, which accounts.tests tries.
  access_test.run(with_server, set_up_teacher, [
    :shared_reply("GET /tests"),
    :shared("GET /tests/:id"),
    :shared_input("POST /pupils/:id/assessments", "test_id"),
    :shared_input("POST /join", "code"),
    :outlives_removal("POST /join"),
  ])
}

test "no sequence of requests breaks a rule" (seed: request_search.Seed) {
  request_search.run(with_server, seed, set_up_teacher)
}

test "no other teacher can tell that Ann has a new pupil" {
  set_time_limit(5m)
  two_worlds.run(with_server, worlds => {
    (ann, bo) = (set_up_teacher("ann").people[0], set_up_teacher("bo").people[0])
    pip = `{"name":"Pip","born":"2020-03-01"}`
    _ = worlds.secretly(owner: ann, outsiders: [bo, anonymous()], () => ann.post("/pupils", pip))

    // Bo guesses the name and the birth date, by an amendment and then by adding the pupil.
    own = school.enroll(bo, "2020-03-01")
    for guess in [pip, pip.replace("Pip", "Sam")] { _ = bo.put(own, guess) }
    for _ in 0..2 { _ = bo.post("/pupils", pip) }
  })
}

// By default, Ann is one miss short of the ceiling when she acts. Bo's made-up requests wouldn't
// name the right item, so he also sends those that would be accepted in just one of the two worlds.
fn expect_hidden(act: concurrent fn(Desk) -> Reply, marks: Str = "++++--") {
  two_worlds.run(with_server, worlds => {
    (ann, bo) = (Desk(hire("ann").0), set_up_teacher("bo").people[0])
    test_id = ann.follow(marks).text_at("test_id")
    secret = worlds.secretly(owner: ann.teacher, outsiders: [bo, anonymous()], () => act(ann))
    expect secret.status() is 200 | 201

    prying = Desk { ..Desk.of(bo, secret), date: ann.date }
    _ = prying.mark(1, "correct", "sample")
    for item in 8..=10 {
      _ = prying.mark(item, "incorrect")
      _ = prying.correct(item, "correct")
    }

    for date in ["2027-03-01", "2027-02-28"] { _ = prying.move(date, date) }
    for item in 3..=4 { _ = prying.change_start(item) }
    _ = school.begin(bo, ann.pupil, test_id)
    _ = school.begin_at(bo, ann.pupil, test_id, 3)
    _ = school.begin(bo, school.enroll(bo, "2020-03-01"), test_id)
  })
}

test "no other teacher can tell that Ann has begun an assessment" {
  set_time_limit(5m)
  expect_hidden(desk => school.begin(desk.teacher, desk.pupil, desk.status().text_at("test_id")))
}

test "no other teacher can tell that Ann has given a mark" {
  set_time_limit(5m)
  expect_hidden(desk => desk.mark(9, "incorrect"))
}

test "no other teacher can tell that Ann has corrected a mark" {
  set_time_limit(5m)
  expect_hidden(desk => desk.correct(8, "correct"))
}

test "no other teacher can tell that Ann has moved a sitting" {
  set_time_limit(5m)
  expect_hidden(desk => desk.move("2027-03-01", "2027-02-28"))
}

test "no other teacher can tell that Ann has changed a start" {
  set_time_limit(5m)
  expect_hidden(desk => desk.change_start(3), "+--")
}
