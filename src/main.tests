// Tests across every route: who may send each request, what another teacher can learn from the
// replies, and whether any sequence of requests breaks one of the store's rules.
import json
import server/access_test { Customer }
import server/request_search
import server/scenarios { anonymous, Reply }
import server/two_worlds
import ./school { Desk, hire, log_in, with_server }

with scenarios

// What the server keeps apart is teachers. The next three tests find each route by themselves.
fn set_up_teacher(name: Str) -> Customer {
  (teacher, spare) = (hire(name).0, log_in(name))
  desk = Desk(teacher)
  _ = desk.change_start(5, "{name} knows the child")
  _ = desk.follow("+++++---")
  for mark in ["spoiled", "incorrect", "correct"] { _ = desk.correct(9, mark) }
  spoiled = json.object().put("number", 10).put("mark", "spoiled").put("date", desk.date)
  _ = teacher.post("{desk.path}/marks", spoiled.put("note", "{name} misread it").finish())
  _ = desk.move(desk.date, "2027-02-28", "{name} mistyped it")
  _ = school.begin_at(teacher, desk.pupil, desk.status().text_at("test_id"), 3)
  for is_fixed in [true, false] { _ = school.publish_with_fixed_start(is_fixed) }
  _ = teacher.delete(Desk(teacher).path)
  Customer {
    people: [teacher],
    staff: [log_in("cora")],
    staff_only: ["/teachers/*", "POST /tests/*", "PUT /pupils/:id/teacher", "DELETE /pupils/:id"],
    leavers: [(spare, spare.new_request("POST", "/logout", ""))],
  }
}

test "each route keeps teachers apart" {
  set_time_limit(5m)

  // Every teacher may read and use every published test. An invitation needs no session, and works
  // for whoever was handed it until it's withdrawn, which accounts.tests tries.
  access_test.run(with_server, set_up_teacher, [
    :shared_reply("GET /tests"),
    :shared("GET /tests/:id"),
    :shared_input("POST /pupils/:id/assessments", "test_id"),
    :shared_input("POST /join", "code"),
    :outlives_removal("POST /join"),
  ])
}

test "no sequence of requests breaks a rule" (seed: request_search.Seed) {
  request_search.run(with_server, seed, set_up_teacher)
}

test "no other teacher can tell that Ann has a new pupil" {
  set_time_limit(5m)
  two_worlds.run(with_server, worlds => {
    (ann, bo) = (set_up_teacher("ann").people[0], set_up_teacher("bo").people[0])
    pip = `{"name":"Pip","born":"2020-03-01"}`
    _ = worlds.secretly(owner: ann, outsiders: [bo, anonymous()], () => ann.post("/pupils", pip))

    // Bo guesses the name and the birth date, by an amendment and then by adding the pupil.
    own = school.enroll(bo, "2020-03-01")
    for guess in [pip, pip.replace("Pip", "Sam")] { _ = bo.put(own, guess) }
    for _ in 0..2 { _ = bo.post("/pupils", pip) }
  })
}

// By default, Ann is one miss short of the ceiling when she acts. Bo's made-up requests wouldn't
// name the right item, so he also sends those that would be accepted in just one of the two worlds.
fn expect_hidden(act: concurrent fn(Desk) -> Reply, marks: Str = "++++--") {
  two_worlds.run(with_server, worlds => {
    (ann, bo) = (Desk(hire("ann").0), set_up_teacher("bo").people[0])
    test_id = ann.follow(marks).text_at("test_id")
    secret = worlds.secretly(owner: ann.teacher, outsiders: [bo, anonymous()], () => act(ann))
    expect secret.status() is 200 | 201

    prying = Desk { ..Desk.of(bo, secret), date: ann.date }
    _ = prying.mark(1, "correct", "sample")
    for item in 8..=10 {
      _ = prying.mark(item, "incorrect")
      _ = prying.correct(item, "correct")
    }

    for date in ["2027-03-01", "2027-02-28"] { _ = prying.move(date, date) }
    for item in 3..=4 { _ = prying.change_start(item) }
    _ = school.begin(bo, ann.pupil, test_id)
    _ = school.begin_at(bo, ann.pupil, test_id, 3)
    _ = school.begin(bo, school.enroll(bo, "2020-03-01"), test_id)
  })
}

test "no other teacher can tell that Ann has begun an assessment" {
  set_time_limit(5m)
  expect_hidden(desk => school.begin(desk.teacher, desk.pupil, desk.status().text_at("test_id")))
}

test "no other teacher can tell that Ann has given a mark" {
  set_time_limit(5m)
  expect_hidden(desk => desk.mark(9, "incorrect"))
}

test "no other teacher can tell that Ann has corrected a mark" {
  set_time_limit(5m)
  expect_hidden(desk => desk.correct(8, "correct"))
}

test "no other teacher can tell that Ann has moved a sitting" {
  set_time_limit(5m)
  expect_hidden(desk => desk.move("2027-03-01", "2027-02-28"))
}

test "no other teacher can tell that Ann has changed a start" {
  set_time_limit(5m)
  expect_hidden(desk => desk.change_start(3), "+--")
}
