// Tests of the check for a pupil who's added twice.
import tasks
import server/scenarios { kill, Reply, start, TestClient }
import ./school {
  add_pupil, amend, assess, assess_from, begin, hand_over, hire, log_in, new_pupil,
  publish_opposites, refusal, with_pip,
}

with scenarios

// `of` is the path of the pupil whom the refusal should name.
fn expect_duplicate(reply: Reply, of: Str) {
  id = of.trim_prefix("/pupils/")
  expect refusal(reply) == "409 duplicate_pupil"
  expect reply.text_at("message") == "pupil {id} has that name and birth date"
}

fn first_listed(teacher: TestClient) -> Text {
  "/pupils/{teacher.get("/pupils").text_at("items.0.id")}"
}

fn count_pupils(teacher: TestClient) -> Int { teacher.get("/pupils").int_at("items.size") }

test "a pupil who's on record is refused, however the name is typed, and after a restart" {
  with_pip((ann, pip) => {
    for name in ["Pip Lee", " pip  LEE ", "Pip\tLee"] {
      expect_duplicate(add_pupil(ann, name), of: pip)
    }

    expect count_pupils(ann) == 1

    kill()
    start([])
    expect_duplicate(add_pupil(ann, "Pip Lee"), of: pip)
  })
}

test "a pupil with another birth date or another spelling is added" {
  with_pip((ann, _) => {
    expect add_pupil(ann, "Pip Lee", "2019-03-02").status() == 201
    for name in ["Pip Lea", "PipLee", "Pip-Lee", "Pip", "Pip Lee\u{0}"] {
      expect add_pupil(ann, name).status() == 201
    }

    zoe = new_pupil(add_pupil(ann, "Zoë Ng"))
    expect_duplicate(add_pupil(ann, "ZOË NG"), of: zoe)
    expect add_pupil(ann, "Zoe Ng").status() == 201
  })
}

test "a Turkish i, a curly apostrophe or an invisible character doesn't make a new pupil" {
  with_pip((ann, pip) => {
    for (saved, typed) in [
      ("Aydın", "AYDIN"),
      ("İpek", "ipek"),
      ("Işık", "IŞIK"),
      ("O'Neil", "O’Neil"),
    ] {
      pupil = new_pupil(add_pupil(ann, saved))
      expect_duplicate(add_pupil(ann, typed), of: pupil)
      expect ann.get(pupil).text_at("name") == saved
    }

    for pasted in ["Pip Lee\u{200b}", "Pip Lee \u{200b}", "\u{feff}Pip Lee", "Pip L\u{ad}ee"] {
      expect_duplicate(add_pupil(ann, pasted), of: pip)
    }

    for name in ["Isik", "ONeil", "Pip-Lee"] { expect add_pupil(ann, name).status() == 201 }
  })
}

test "a namesake is added as typed, and a refusal names whichever is listed first" {
  with_pip((ann, pip) => {
    second = add_pupil(ann, "PIP LEE", is_namesake: true)
    expect new_pupil(second) != pip and second.text_at("name") == "PIP LEE"
    expect add_pupil(ann, " pip\tlee", is_namesake: true).text_at("name") == " pip\tlee"

    listed = ann.get("/pupils")
    expect not second.contains("namesake") and not listed.contains("namesake")
    expect_duplicate(add_pupil(ann, "Pip Lee", is_namesake: false), of: first_listed(ann))

    unsure = `{"name":"Pip Lee","born":"2019-03-01","is_namesake":"yes"}`
    expect ann.post("/pupils", unsure).status() == 400
  })
}

test "a retry gets its first reply, and another key is refused" {
  with_pip((ann, _) => {
    keyed = ann.with_header("idempotency-key", "one")
    sam = new_pupil(add_pupil(keyed, "Sam Roe"))
    expect new_pupil(add_pupil(keyed, "Sam Roe")) == sam

    // The refusal doesn't use up its key.
    other = ann.with_header("idempotency-key", "two")
    for _ in 0..2 { expect_duplicate(add_pupil(other, "Sam Roe"), of: sam) }
    expect new_pupil(add_pupil(other, "Sam Roe", is_namesake: true)) != sam
  })
}

test "an erased pupil matches nobody" {
  with_pip((ann, pip) => {
    expect log_in("cora").delete(pip).status() == 204
    expect new_pupil(add_pupil(ann, "Pip Lee")) != pip
  })
}

test "a teacher's pupil is compared with their own, and a coordinator's with everyone's" {
  with_pip((ann, pip) => {
    (bo, cora) = (hire("bo").0, log_in("cora"))
    bos_pip = new_pupil(add_pupil(bo, "Pip Lee"))
    expect_duplicate(add_pupil(bo, "Pip Lee"), of: bos_pip)
    expect_duplicate(add_pupil(ann, "Pip Lee"), of: pip)
    expect_duplicate(add_pupil(cora, "Pip Lee"), of: first_listed(cora))
  })
}

test "a pupil who's handed over is matched for their new teacher, and not their old one" {
  with_pip((ann, pip) => {
    (bo, bo_id) = hire("bo")
    expect add_pupil(bo, "Pip Lee").status() == 201

    expect hand_over(log_in("cora"), pip, bo_id).status() == 200
    expect_duplicate(add_pupil(bo, "Pip Lee"), of: pip)
    expect add_pupil(ann, "Pip Lee").status() == 201
  })
}

test "two pupils who match already can still be amended and tested" {
  with_pip((ann, pip) => {
    second = new_pupil(add_pupil(ann, "PIP LEE", is_namesake: true))
    expect amend(ann, second, "pip lee").text_at("name") == "pip lee"
    expect amend(ann, pip, "Pip  Lee").status() == 200
    expect begin(ann, second, publish_opposites()).status() == 201

    unsure = `{"name":"Pip Lee","born":"2019-03-01","is_namesake":"yes"}`
    expect ann.put(second, unsure).status() == 400

    // Being a namesake isn't saved, so it doesn't excuse a new match, or the old one once it's
    // lost.
    sam = new_pupil(add_pupil(ann, "Sam Roe"))
    expect_duplicate(amend(ann, second, "Sam Roe"), of: sam)
    expect amend(ann, second, "Pip Lea").status() == 200
    expect_duplicate(amend(ann, second, "Pip Lee"), of: pip)
  })
}

test "an amendment that would make a duplicate saves nothing, unless it's for a namesake" {
  with_pip((ann, pip) => {
    other = new_pupil(add_pupil(ann, "Pip Lee", "2019-01-03"))
    desk = assess(ann, other, "2026-03-02")

    expect_duplicate(amend(ann, other, "Pip Lee"), of: pip)
    expect ann.get(desk.pupil).text_at("born") == "2019-01-03"
    expect desk.report().int_at("date_changes.size") == 0

    expect amend(ann, other, "Pip Lee", is_namesake: true).status() == 200
    expect desk.report().int_at("date_changes.size") == 1
  })
}

test "nobody matches themselves, and an amended pupil is matched by their new name" {
  with_pip((ann, pip) => {
    for name in ["PIP LEE", "Philippa Lee"] { expect amend(ann, pip, name).status() == 200 }
    expect add_pupil(ann, "Pip Lee").status() == 201
    expect_duplicate(add_pupil(ann, "philippa lee"), of: pip)
  })
}

test "an amendment's other refusals come first" {
  with_pip((ann, _) => {
    other = new_pupil(add_pupil(ann, "Pip Lee", "2018-03-01"))
    _ = assess_from(ann, other, 1, "2019-02-01").follow("+")
    expect refusal(amend(ann, other, "Pip Lee")) == "409 before_birth"

    sam = new_pupil(add_pupil(ann, "Sam Roe", "2017-01-01"))
    for i in 1..=100 {
      expect amend(ann, sam, "Sam Roe", "2017-01-0{1 + i % 2}").status() == 200
    }

    expect refusal(amend(ann, sam, "Pip Lee")) == "409 too_many_corrections"

    bos_pupil = new_pupil(add_pupil(hire("bo").0, "Kit Orr"))
    for pupil in [bos_pupil, "/pupils/nobody"] {
      expect amend(ann, pupil, "Pip Lee").status() == 404
    }
  })
}

test "a teacher's amendment is compared with their own pupils, and a coordinator's with all" {
  with_pip((_, pip) => {
    (bo, _) = hire("bo")
    sam = new_pupil(add_pupil(bo, "Sam Roe"))
    expect_duplicate(amend(log_in("cora"), sam, "Pip Lee"), of: pip)
    expect amend(bo, sam, "Pip Lee").status() == 200
  })
}

test "when two additions and an amendment give one name at once, only one is taken" {
  with_pip((ann, pip) => {
    replies = simulate(only: [], () => tasks.map_index(3, i => {
      if i < 2 { add_pupil(ann, "Sam Roe") } else { amend(ann, pip, "SAM ROE") }
    }))

    [taken] = replies.filter(reply => reply.status() != 409) else panic("just one should be taken")
    for reply in replies {
      if reply.status() == 409 { expect_duplicate(reply, of: "/pupils/{taken.text_at("id")}") }
    }

    expect count_pupils(ann) == if taken.status() == 201 { 2 } else { 1 }
  })
}

test "whatever fails, a pupil who's sent again is on record just once" {
  has_key = each(true, false)
  with_pip((ann, _) => {
    sender = if has_key { ann.with_header("idempotency-key", "sam") } else { ann }
    first = simulate(() => add_pupil(sender, "Sam Roe"))
    is_saved = count_pupils(ann) == 2
    if first.end is :status(201) { expect is_saved }

    expect add_pupil(sender, "Sam Roe").status() == if is_saved and not has_key { 409 } else { 201 }
    expect count_pupils(ann) == 2
  })
}
