// Tests of the check for a pupil who's added twice.
import json
import tasks
import server/scenarios { kill, Reply, start, TestClient }
import ./school {
  assess, assess_from, begin, hire, log_in, publish_opposites, refusal, with_server,
}

with scenarios

const birthday = "2019-03-01"

fn form(name: Str, born: Str, is_namesake: Bool?) -> Text {
  body = json.object().put("name", name).put("born", born)
  if is_namesake is some(flag) { body.put("is_namesake", flag).finish() } else { body.finish() }
}

fn add(teacher: TestClient, name: Str, born: Str = birthday, is_namesake: Bool? = none) -> Reply {
  teacher.post("/pupils", form(name, born, is_namesake))
}

fn amend(
  teacher: TestClient,
  id: Str,
  name: Str,
  born: Str = birthday,
  is_namesake: Bool? = none,
) -> Reply {
  teacher.put("/pupils/{id}", form(name, born, is_namesake))
}

fn new_id(reply: Reply) -> Text {
  expect reply.status() == 201
  reply.text_at("id")
}

fn expect_duplicate(reply: Reply, of: Str) {
  expect refusal(reply) == "409 duplicate_pupil"
  expect reply.text_at("message") == "pupil {of} has that name and birth date"
}

fn count_pupils(teacher: TestClient) -> Int { teacher.get("/pupils").int_at("items.size") }

// Ann has added Pip Lee. The scene is given her, and Pip's id.
fn with_pip(scene: fn(TestClient, Str)) {
  with_server(() => {
    (ann, _) = hire("ann")
    scene(ann, new_id(add(ann, "Pip Lee")))
  })
}

test "a pupil who's on record is refused, however the name is typed, and after a restart" {
  with_pip((ann, pip) => {
    for name in ["Pip Lee", " pip  LEE ", "Pip\tLee"] { expect_duplicate(add(ann, name), of: pip) }
    expect count_pupils(ann) == 1

    kill()
    start([])
    expect_duplicate(add(ann, "Pip Lee"), of: pip)
  })
}

test "a pupil with another birth date or another spelling is added" {
  with_pip((ann, _) => {
    expect add(ann, "Pip Lee", "2019-03-02").status() == 201
    for name in ["Pip Lea", "PipLee", "Pip-Lee", "Pip", "Pip Lee\u{0}"] {
      expect add(ann, name).status() == 201
    }

    zoe = new_id(add(ann, "Zoë Ng"))
    expect_duplicate(add(ann, "ZOË NG"), of: zoe)
    expect add(ann, "Zoe Ng").status() == 201
  })
}

test "a Turkish i, a curly apostrophe or an invisible character doesn't make a new pupil" {
  with_pip((ann, pip) => {
    for (saved, typed) in [
      ("Aydın", "AYDIN"),
      ("İpek", "ipek"),
      ("Işık", "IŞIK"),
      ("O'Neil", "O’Neil"),
    ] {
      id = new_id(add(ann, saved))
      expect_duplicate(add(ann, typed), of: id)
      expect ann.get("/pupils/{id}").text_at("name") == saved
    }

    for pasted in ["Pip Lee\u{200b}", "Pip Lee \u{200b}", "\u{feff}Pip Lee", "Pip L\u{ad}ee"] {
      expect_duplicate(add(ann, pasted), of: pip)
    }

    for name in ["Isik", "ONeil", "Pip-Lee"] { expect add(ann, name).status() == 201 }
  })
}

test "a namesake is added as typed, and a refusal names whichever is listed first" {
  with_pip((ann, pip) => {
    second = add(ann, "PIP LEE", is_namesake: true)
    expect new_id(second) != pip and second.text_at("name") == "PIP LEE"
    expect add(ann, " pip\tlee", is_namesake: true).text_at("name") == " pip\tlee"

    listed = ann.get("/pupils")
    expect not second.contains("namesake") and not listed.contains("namesake")
    expect_duplicate(add(ann, "Pip Lee", is_namesake: false), of: listed.text_at("items.0.id"))

    unsure = `{"name":"Pip Lee","born":"2019-03-01","is_namesake":"yes"}`
    expect ann.post("/pupils", unsure).status() == 400
  })
}

test "a retry gets its first reply, and another key is refused" {
  with_pip((ann, _) => {
    keyed = ann.with_header("idempotency-key", "one")
    sam = new_id(add(keyed, "Sam Roe"))
    expect new_id(add(keyed, "Sam Roe")) == sam

    // The refusal doesn't use up its key.
    other = ann.with_header("idempotency-key", "two")
    for _ in 0..2 { expect_duplicate(add(other, "Sam Roe"), of: sam) }
    expect new_id(add(other, "Sam Roe", is_namesake: true)) != sam
  })
}

test "an erased pupil matches nobody" {
  with_pip((ann, pip) => {
    expect log_in("cora").delete("/pupils/{pip}").status() == 204
    expect new_id(add(ann, "Pip Lee")) != pip
  })
}

test "a teacher's pupil is compared with their own, and a coordinator's with everyone's" {
  with_pip((ann, pip) => {
    (bo, cora) = (hire("bo").0, log_in("cora"))
    bos_pip = new_id(add(bo, "Pip Lee"))
    expect_duplicate(add(bo, "Pip Lee"), of: bos_pip)
    expect_duplicate(add(ann, "Pip Lee"), of: pip)
    expect_duplicate(add(cora, "Pip Lee"), of: cora.get("/pupils").text_at("items.0.id"))
  })
}

test "a pupil who's handed over is matched for their new teacher, and not their old one" {
  with_pip((ann, pip) => {
    (bo, bo_id) = hire("bo")
    expect add(bo, "Pip Lee").status() == 201

    handover = json.object().put("teacher_id", bo_id).finish()
    expect log_in("cora").put("/pupils/{pip}/teacher", handover).status() == 200
    expect_duplicate(add(bo, "Pip Lee"), of: pip)
    expect add(ann, "Pip Lee").status() == 201
  })
}

test "two pupils who match already can still be amended and tested" {
  with_pip((ann, pip) => {
    second = new_id(add(ann, "PIP LEE", is_namesake: true))
    expect amend(ann, second, "pip lee").text_at("name") == "pip lee"
    expect amend(ann, pip, "Pip  Lee").status() == 200
    expect begin(ann, "/pupils/{second}", publish_opposites()).status() == 201

    unsure = `{"name":"Pip Lee","born":"2019-03-01","is_namesake":"yes"}`
    expect ann.put("/pupils/{second}", unsure).status() == 400

    // Being a namesake isn't saved, so it doesn't excuse a new match, or the old one once it's
    // lost.
    sam = new_id(add(ann, "Sam Roe"))
    expect_duplicate(amend(ann, second, "Sam Roe"), of: sam)
    expect amend(ann, second, "Pip Lea").status() == 200
    expect_duplicate(amend(ann, second, "Pip Lee"), of: pip)
  })
}

test "an amendment that would make a duplicate saves nothing, unless it's for a namesake" {
  with_pip((ann, pip) => {
    other = new_id(add(ann, "Pip Lee", "2019-01-03"))
    desk = assess(ann, "/pupils/{other}", "2026-03-02")

    expect_duplicate(amend(ann, other, "Pip Lee"), of: pip)
    expect ann.get(desk.pupil).text_at("born") == "2019-01-03"
    expect desk.report().int_at("date_changes.size") == 0

    expect amend(ann, other, "Pip Lee", is_namesake: true).status() == 200
    expect desk.report().int_at("date_changes.size") == 1
  })
}

test "nobody matches themselves, and an amended pupil is matched by their new name" {
  with_pip((ann, pip) => {
    for name in ["PIP LEE", "Philippa Lee"] { expect amend(ann, pip, name).status() == 200 }
    expect add(ann, "Pip Lee").status() == 201
    expect_duplicate(add(ann, "philippa lee"), of: pip)
  })
}

test "an amendment's other refusals come first" {
  with_pip((ann, _) => {
    other = new_id(add(ann, "Pip Lee", "2018-03-01"))
    _ = assess_from(ann, "/pupils/{other}", 1, "2019-02-01").follow("+")
    expect refusal(amend(ann, other, "Pip Lee")) == "409 before_birth"

    sam = new_id(add(ann, "Sam Roe", "2017-01-01"))
    for i in 1..=100 {
      expect amend(ann, sam, "Sam Roe", "2017-01-0{1 + i % 2}").status() == 200
    }

    expect refusal(amend(ann, sam, "Pip Lee")) == "409 too_many_corrections"

    bos_pupil = new_id(add(hire("bo").0, "Kit Orr"))
    for id in [bos_pupil, "nobody"] { expect amend(ann, id, "Pip Lee").status() == 404 }
  })
}

test "a teacher's amendment is compared with their own pupils, and a coordinator's with all" {
  with_pip((_, pip) => {
    (bo, _) = hire("bo")
    sam = new_id(add(bo, "Sam Roe"))
    expect_duplicate(amend(log_in("cora"), sam, "Pip Lee"), of: pip)
    expect amend(bo, sam, "Pip Lee").status() == 200
  })
}

test "when two additions and an amendment give one name at once, only one is taken" {
  with_pip((ann, pip) => {
    replies = simulate(only: [], () => tasks.map_index(3, i => {
      if i < 2 { add(ann, "Sam Roe") } else { amend(ann, pip, "SAM ROE") }
    }))

    [taken] = replies.filter(reply => reply.status() != 409) else panic("just one should be taken")
    for reply in replies {
      if reply.status() == 409 { expect_duplicate(reply, of: taken.text_at("id")) }
    }

    expect count_pupils(ann) == if taken.status() == 201 { 2 } else { 1 }
  })
}

test "whatever fails, a pupil who's sent again is on record just once" {
  has_key = each(true, false)
  with_pip((ann, _) => {
    sender = if has_key { ann.with_header("idempotency-key", "sam") } else { ann }
    first = simulate(() => add(sender, "Sam Roe"))
    is_saved = count_pupils(ann) == 2
    if first.end is :status(201) { expect is_saved }

    expect add(sender, "Sam Roe").status() == if is_saved and not has_key { 409 } else { 201 }
    expect count_pupils(ann) == 2
  })
}
