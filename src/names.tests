// Tests of amending a pupil's name, and of what a report then shows.
import tasks
import server/scenarios { count_files_containing, day, kill, start, wait }
import ./report_lines { name_changes }
import ./school { add_pupil, amend, assess, Desk, hand_over, hire, log_in, refusal, with_pip }

with scenarios

const date = "2026-03-02"

test "a report shows each change of name since its assessment was begun" {
  with_pip((ann, pip) => {
    desk = assess(ann, pip, date)
    _ = desk.follow("++++---")
    expect desk.report().json_at("name_changes") == "[]"

    for _ in 0..2 { expect amend(ann, pip, "Sam Roe").status() == 200 }
    expect amend(log_in("cora"), pip, "SAM ROE").status() == 200
    shown = desk.report()
    expect name_changes(shown) == ["Pip Lee to Sam Roe by ann", "Sam Roe to SAM ROE by cora"]
    expect shown.is_time_near("name_changes.1.recorded.at", 0s)
    expect shown.json_at("date_changes") == "[]"

    kill()
    start([])
    expect desk.report().body == shown.body

    later = assess(ann, pip, date)
    expect later.report().json_at("name_changes") == "[]"
    expect add_pupil(ann, "Pip Lee").status() == 201

    expect amend(ann, pip, "SAM ROE ").status() == 200
    expect name_changes(later.report()) == ["SAM ROE to SAM ROE  by ann"]
    expect desk.report().int_at("name_changes.size") == 3
  })
}

test "a name may change 100 times, and the birth date after that" {
  with_pip((ann, pip) => {
    desk = assess(ann, pip, date)
    for i in 1..=100 { expect amend(ann, pip, "Pip {i}").status() == 200 }
    before = desk.report().body
    expect refusal(amend(ann, pip, "Sam Roe", "2019-03-02")) == "409 too_many_corrections"
    expect add_pupil(ann, "Pip Lee").status() == 201
    expect refusal(amend(ann, pip, "Pip Lee")) == "409 too_many_corrections"
    expect desk.report().body == before

    expect amend(ann, pip, "Pip 100", "2019-03-02").status() == 200
    shown = desk.report()
    expect shown.int_at("name_changes.size") == 100 and shown.int_at("date_changes.size") == 1
  })
}

test "changes from before an assessment use up both quotas, and aren't in its report" {
  with_pip((ann, pip) => {
    for i in 1..=100 {
      expect amend(ann, pip, "Pip {i}", "2019-03-0{1 + i % 2}").status() == 200
    }

    shown = assess(ann, pip, date).report()
    expect shown.json_at("name_changes") == "[]" and shown.json_at("date_changes") == "[]"

    for (name, born, message) in [
      ("Sam Roe", "2019-03-01", "a name can change at most 100 times"),
      ("Pip 100", "2019-03-02", "a birth date can change at most 100 times"),
      ("Sam Roe", "2019-03-02", "a birth date can change at most 100 times"),
    ] {
      refused = amend(ann, pip, name, born)
      expect refusal(refused) == "409 too_many_corrections"
      expect refused.text_at("message") == message
    }

    expect amend(ann, pip, "Pip 100", "2019-03-01").status() == 200
  })
}

test "old names go with a pupil who's handed over, and are erased with them" {
  with_pip((ann, pip) => {
    desk = assess(ann, pip, date)
    ((bo, bo_id), cora) = (hire("bo"), log_in("cora"))
    keyed = ann.with_header("idempotency-key", "rename")
    expect amend(keyed, pip, "Sam Roe").status() == 200
    expect amend(ann, pip, "Kit Orr").status() == 200

    expect hand_over(cora, pip, bo_id).status() == 200
    expect name_changes(Desk { ..desk, teacher: bo }.report())
      == ["Pip Lee to Sam Roe by ann", "Sam Roe to Kit Orr by ann"]

    expect count_files_containing("Pip Lee") > 0 and cora.delete(pip).status() == 204
    wait(day * 3)
    for name in ["Pip Lee", "Sam Roe", "Kit Orr"] { expect count_files_containing(name) == 0 }
  })
}

test "two changes of name at the same time leave an unbroken record" {
  with_pip((ann, pip) => {
    desk = assess(ann, pip, date)
    callers = [ann, log_in("cora")]
    replies = simulate(only: [], () => tasks.map_index(2, i => amend(callers[i], pip, "Sam {i}")))
    shown = desk.report()
    expect replies.all(reply => reply.status() == 200)
    expect name_changes(shown)
      == if shown.text_at("pupil_name") == "Sam 1" {
        ["Pip Lee to Sam 0 by ann", "Sam 0 to Sam 1 by cora"]
      } else {
        ["Pip Lee to Sam 1 by cora", "Sam 1 to Sam 0 by ann"]
      }
  })
}

test "whatever fails, a name and the record of its change are saved together, and once" {
  with_pip((ann, pip) => {
    desk = assess(ann, pip, date)
    reply = simulate(() => amend(ann, pip, "Sam Roe"))
    shown = desk.report()
    is_saved = shown.text_at("pupil_name") == "Sam Roe"
    expect shown.int_at("name_changes.size") == if is_saved { 1 } else { 0 }
    if reply.end is :status(200) { expect is_saved }

    expect amend(ann, pip, "Sam Roe").status() == 200
    expect name_changes(desk.report()) == ["Pip Lee to Sam Roe by ann"]
  })
}
