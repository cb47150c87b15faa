// Tests of adding, listing, handing over and erasing pupils. Amendments are in dates.tests and
// names.tests, and the check for duplicates is in duplicates.tests.
import server/scenarios { anonymous, served_routes }
import ./school { add_pupil, appoint, Desk, enroll, hire, invite, log_in, refusal, with_server }

with scenarios

test "it takes a login to add a pupil" {
  with_server(() => {
    pupil = `{"name":"Pip","born":"2020-03-02"}`
    expect anonymous().post("/pupils", pupil).status() == 401
    expect log_in("cora").post("/pupils", pupil).text_at("born") == "2020-03-02"
  })
}

test "a pupil needs a name and a real birth date, and both can be mended" {
  with_server(() => {
    (ann, _) = hire("ann")
    expect ann.post("/pupils", `{"name":" ","born":"2020-03-02"}`).status() == 400
    expect ann.post("/pupils", `{"name":"Pip","born":"2021-02-29"}`).status() == 400
    expect refusal(ann.post("/pupils", `{"name":"Pip","born":"2027-03-02"}`)) == "400 future_date"

    pupil = enroll(ann, "2020-03-02")
    expect refusal(ann.put(pupil, `{"name":"Pip","born":"9999-12-31"}`)) == "400 future_date"
    expect log_in("cora").put(pupil, `{"name":"Pip","born":"2020-02-03"}`).status() == 200
    expect ann.get(pupil).text_at("born") == "2020-02-03"
  })
}

test "a name may have 200 bytes" {
  with_server(() => {
    (ann, longest) = (hire("ann").0, "\u{e9}".repeat(100))
    expect add_pupil(ann, longest).status() == 201
    expect add_pupil(ann, "{longest}a").status() == 400
  })
}

test "a teacher sees their own pupils, and a coordinator sees them all" {
  with_server(() => {
    (ann, bo, cora) = (hire("ann").0, hire("bo").0, log_in("cora"))
    pupil = enroll(ann, "2020-03-02")
    _ = enroll(bo, "2020-03-02")
    expect bo.get(pupil).status() == 404
    expect bo.get("/pupils").int_at("items.size") == 1

    first = cora.get("/pupils?limit=1")
    second = cora.get("/pupils?limit=1&from={first.text_at("next")}")
    expect first.text_at("items.0.name") == "pupil of ann"
    expect second.text_at("items.0.name") == "pupil of bo" and second.json_at("next") == "null"
  })
}

test "a coordinator hands a pupil over, but only to an active teacher" {
  with_server(() => {
    ((ann, ann_id), (bo, bo_id), cora) = (hire("ann"), hire("bo"), log_in("cora"))
    pupil = enroll(ann, "2020-03-02")
    expect school.hand_over(ann, pupil, bo_id).status() == 403
    expect school.hand_over(cora, pupil, bo_id).status() == 200
    expect ann.get(pupil).status() == 404 and bo.get(pupil).status() == 200

    expect cora.delete("/teachers/{ann_id}").status() == 204
    for id in [ann_id, invite("cy").text_at("id"), "nobody"] {
      expect refusal(school.hand_over(cora, pupil, id)) == "400 no_such_teacher"
    }
  })
}

test "a coordinator erases a pupil with their assessments, and nobody else's" {
  with_server(() => {
    (ann, cora) = (hire("ann").0, log_in("cora"))
    (leaving, staying) = (Desk(ann), Desk(ann))
    _ = leaving.follow("++")
    expect ann.delete(leaving.pupil).status() == 403
    expect cora.delete(leaving.pupil).status() == 204
    expect cora.get(leaving.pupil).status() == 404 and cora.get(leaving.path).status() == 404
    expect staying.status().status() == 200
  })
}

test "a teacher who has lost a pupil can't get the scores by repeating a request" {
  is_erased = each(false, true)
  with_server(() => {
    (desk, bo_id, cora) = (Desk(hire("ann").0), hire("bo").1, log_in("cora"))
    _ = desk.follow("++++--")
    keyed = desk.with_key("item-9")
    expect keyed.mark(9, "incorrect").int_at("scores.raw") == 6

    if is_erased {
      expect cora.delete(desk.pupil).status() == 204
    } else {
      expect school.hand_over(cora, desk.pupil, bo_id).status() == 200
    }

    expect refusal(keyed.mark(9, "incorrect")) == "409 already_done"
  })
}

test "a coordinator can't get an erased pupil's name by repeating a request" {
  with_server(() => {
    (ann, bo_id, cora) = (hire("ann").0, hire("bo").1, log_in("cora"))
    (pupil, keyed) = (enroll(ann, "2020-03-02"), cora.with_header("idempotency-key", "to-bo"))
    expect school.hand_over(keyed, pupil, bo_id).contains("pupil of ann")

    expect cora.delete(pupil).status() == 204
    expect not school.hand_over(keyed, pupil, bo_id).contains("pupil of ann")
  })
}

// A body that the route would accept, once the sample has been given.
fn body_for(route: Str, desk: Desk, teacher_id: Str) -> Text {
  test_id = desk.status().text_at("test_id")
  match route {
    "/pupils" | "/pupils/:id" => `{"name":"Pip","born":"2020-03-01"}`
    "/pupils/:id/teacher" => school.handover_body(teacher_id)
    "/pupils/:id/assessments" =>
      json.object().put("test_id", test_id).put("date", desk.date).finish()
    "/assessments/:id/marks" => `{"number":6,"mark":"correct","date":"2027-03-01"}`
    "/assessments/:id/corrections" => `{"kind":"sample","number":1,"mark":"spoiled"}`
    "/assessments/:id/sitting_corrections" => `{"date":"2027-03-01","new_date":"2027-02-28"}`
    "/assessments/:id/start_changes" => `{"starting_item":3,"reason":"speech delay"}`
    else => panic("add a body for {route}")
  }
}

test "whoever wrote about a pupil, and by whatever route, no repeat shows them once erased" {
  name = each("ann", "cora", "dana")
  with_server(() => {
    _ = appoint("dana", rank: 2)
    ((ann, ann_id), cora, writer) = (hire("ann"), log_in("cora"), log_in(name))
    for at, (method, route) in served_routes() {
      if method is "GET" | "HEAD" | "DELETE" { continue }
      if not (route.starts_with("/pupils") or route.starts_with("/assessments")) { continue }
      if name == "ann" and route == "/pupils/:id/teacher" { continue }

      desk = Desk(ann)
      _ = desk.follow("+")
      path = route.replace("/pupils/:id", desk.pupil).replace("/assessments/:id", desk.path)
      keyed = writer.with_header("idempotency-key", "write-{at}")
      write = keyed.new_request(method, path, body_for(route, desk, ann_id))
      first = write.send()
      expect first.status() is 200 | 201 and write.send().body == first.body

      // The erasure itself can still be retried.
      pupil = if route == "/pupils" { "/pupils/{first.text_at("id")}" } else { desk.pupil }
      eraser = cora.with_header("idempotency-key", "erase-{at}")
      for _ in 0..2 { expect eraser.delete(pupil).status() == 204 }

      repeat = write.send()
      expect repeat.status() == 409 and repeat.text_at("error") == "already_done"
    }
  })
}
