// Tests of mending a birth date or a sitting's date, and of what a report then shows.
import tasks
import server/scenarios { day, kill, move_clock, Reply, start, wait }
import ./report_lines { date_changes }
import ./school {
  after_the_sample, after_the_usual_run, amend, assess, assess_from, begin, Desk, hire, log_in,
  refusal, with_pip, with_server,
}

with scenarios

test "a child whose birth date is mended before any item starts at the item for their age" {
  samples = each("", "+")
  with_server(() => {
    desk = Desk(hire("ann").0)
    expect desk.follow(samples).int_at("starting_item") == 6

    expect desk.amend_birth("2022-03-01").status() == 200
    if samples.is_empty() { _ = desk.follow("+") }
    expect desk.status().int_at("next.number") == 4

    // From item 6, this child would have a floor at 4, and credit for the two misses below it.
    expect desk.follow("+--+++---").int_at("scores.raw") == 4
  })
}

test "mending a birth date changes the scoring table, and not the path" {
  with_server(() => {
    desk = Desk(hire("ann").0)
    expect desk.follow("++++---").int_at("scores.standard_score") == 85

    expect desk.amend_birth("2021-03-01").status() == 200
    expect desk.status().int_at("scores.standard_score") == 100
    expect desk.status().int_at("starting_item") == 6

    expect desk.amend_birth("2027-03-01").status() == 200
    expect desk.status().json_at("scores.standard_score") == "null"
    expect desk.status().int_at("scores.raw") == 6

    wait(day)
    unborn = desk.amend_birth("2027-03-02")
    expect refusal(unborn) == "409 before_birth"
  })
}

test "a birth date can't be after the day that an unmarked assessment began, until it's discarded" {
  with_pip((ann, pip) => {
    desk = assess(ann, pip, "2026-03-02")
    expect refusal(amend(ann, pip, "Pip Lee", "2026-03-03")) == "409 before_birth"
    expect ann.delete(desk.path).status() == 204
    expect amend(ann, pip, "Pip Lee", "2026-03-03").status() == 200
  })
}

test "one amendment reaches each assessment, and moves only a start that still follows the age" {
  with_pip((ann, pip) => {
    date = "2026-03-02"
    (waiting, under_way) = (assess(ann, pip, date), assess(ann, pip, date))
    chosen = assess_from(ann, pip, 6, date)
    for (desk, marks) in [(waiting, "+"), (under_way, "++"), (chosen, "+")] {
      _ = desk.follow(marks)
    }

    expect amend(ann, pip, "Pippa Lee", "2020-03-01").status() == 200
    for (shown, starting_item, warnings) in [
      (waiting.report(), 4, "[]"),
      (under_way.report(), 6, `["start_not_for_age"]`),
      (chosen.report(), 6, `["start_not_for_age"]`),
    ] {
      expect shown.int_at("starting_item") == starting_item
      expect shown.json_at("warnings") == warnings
      expect shown.int_at("date_changes.size") == 1 and shown.int_at("name_changes.size") == 1
    }
  })
}

test "a report shows each change of birth date since its assessment was begun" {
  with_server(() => {
    desk = after_the_usual_run()
    expect desk.report().json_at("date_changes") == "[]"

    expect Desk { ..desk, teacher: log_in("cora") }.amend_birth("2020-03-01").status() == 200
    first = "birth 2019-03-01 to 2020-03-01 by cora: no reason"
    expect desk.report().int_at("scores.standard_score") == 100
    expect date_changes(desk.report()) == [first]
    expect desk.report().json_at("date_changes.0.reason") == "null"

    expect amend(desk.teacher, desk.pupil, "Philippa", "2020-03-01").status() == 200
    expect date_changes(desk.report()) == [first]

    for born in ["2010-03-01", "2019-03-01"] { expect desk.amend_birth(born).status() == 200 }
    shown = desk.report()
    expect shown.int_at("scores.standard_score") == 85 and shown.json_at("warnings") == "[]"
    expect date_changes(shown) == [
      first,
      "birth 2020-03-01 to 2010-03-01 by ann: no reason",
      "birth 2010-03-01 to 2019-03-01 by ann: no reason",
    ]

    later = Desk.of(desk.teacher, begin(desk.teacher, desk.pupil, shown.text_at("test_id")))
    expect later.report().json_at("date_changes") == "[]"
    expect desk.amend_birth("2019-03-02").status() == 200
    expect date_changes(later.report()) == ["birth 2019-03-01 to 2019-03-02 by ann: no reason"]
  })
}

test "a birth date may change 100 times, and the name after that" {
  with_server(() => {
    desk = after_the_usual_run()
    for i in 1..=100 {
      expect desk.amend_birth("2019-03-0{1 + i % 2}").status() == 200
    }

    expect refusal(desk.amend_birth("2019-03-02")) == "409 too_many_corrections"
    expect amend(desk.teacher, desk.pupil, "Philippa", "2019-03-01").text_at("name") == "Philippa"
    expect desk.report().int_at("date_changes.size") == 100
  })
}

test "a mistyped sitting is moved to its true date, and testing goes on" {
  with_server(() => {
    desk = after_the_sample()
    expect Desk { ..desk, date: "2026-12-02" }.follow("+").json_at("warnings") == `["long_gap"]`
    expect refusal(desk.mark(5, "correct")) == "409 wrong_date"

    moved = desk.move("2026-12-02", "2026-03-02", "typo")
    expect moved.status() == 200 and moved.body == desk.status().body
    expect moved.json_at("warnings") == "[]"
    expect desk.mark(5, "correct").status() == 200

    shown = desk.report()
    expect shown.int_at("sittings.size") == 1 and shown.int_at("sittings.0.path.size") == 3
    expect shown.text_at("sittings.0.date") == "2026-03-02"
    for at, (number, first_date) in [(1, "2026-03-02"), (6, "2026-12-02"), (5, "2026-03-02")] {
      expect shown.int_at("sittings.0.path.{at}.number") == number
      expect shown.text_at("sittings.0.path.{at}.first_date") == first_date
    }

    expect date_changes(shown) == ["sitting 2026-12-02 to 2026-03-02 by ann: typo"]

    kill()
    start([])
    expect desk.report().body == shown.body
  })
}

test "a move that's refused leaves the report as it was" {
  with_server(() => {
    desk = after_the_usual_run()
    (before, stranger) = (desk.report().body, Desk { ..desk, teacher: hire("bo").0 })
    for (date, new_date, wanted) in [
      ("2026-03-03", "2026-03-02", "409 no_such_sitting"),
      ("2099-01-01", "2099-01-01", "409 no_such_sitting"),
      ("2026-03-04", "2026-03-04", "409 same_date"),
      ("2026-03-02", "2099-01-01", "400 future_date"),
      ("2026-03-04", "2019-02-28", "409 before_birth"),
      ("2026-03-02", "2026-03-05", "409 wrong_date"),
      ("2026-03-04", "2026-03-01", "409 wrong_date"),
    ] {
      expect refusal(desk.move(date, new_date)) == wanted
      expect stranger.move(date, new_date).status() == 404
    }

    expect stranger.move("2026-03-04", "2026-03-03").status() == 404
    expect desk.move("2026-03-04", "2026-03-03", " ").status() == 400
    expect desk.report().body == before

    // The day that an assessment began with isn't a sitting until it has a mark.
    expect refusal(Desk(desk.teacher).move("2027-03-01", "2027-02-28")) == "409 no_such_sitting"
  })
}

test "moving the first sitting changes the age and the table, and not the path" {
  with_server(() => {
    desk = after_the_usual_run()
    moved = desk.move("2026-03-02", "2026-02-28")
    expect moved.text_at("first_sitting") == "2026-02-28"
    expect moved.json_at("age") == `{"years":6,"months":11}` and moved.int_at("starting_item") == 6
    expect moved.int_at("scores.raw") == 6 and moved.int_at("scores.standard_score") == 100
    expect moved.json_at("warnings") == `["start_not_for_age","outgrew_table"]`
    expect refusal(desk.amend_birth("2026-03-01")) == "409 before_birth"

    expect desk.move("2026-02-28", "2019-03-01").json_at("age") == `{"years":0,"months":0}`
  })
}

test "moving the first sitting before any item moves the starting item" {
  with_server(() => {
    moved = after_the_sample().move("2026-03-02", "2026-02-28")
    expect moved.int_at("starting_item") == 4 and moved.int_at("next.number") == 4
    expect moved.json_at("warnings") == "[]"
  })
}

test "a gap is long from 31 days, and a step keeps its first date through every move" {
  with_server(() => {
    desk = after_the_usual_run()
    expect desk.move("2026-03-04", "2026-04-01").json_at("warnings") == "[]"
    expect desk.move("2026-04-01", "2026-04-02").json_at("warnings") == `["long_gap"]`

    shown = desk.report()
    expect shown.int_at("scores.standard_score") == 85
    expect shown.text_at("sittings.1.date") == "2026-04-02"
    expect shown.int_at("sittings.1.path.0.number") == 7
    expect shown.text_at("sittings.1.path.0.first_date") == "2026-03-04"
  })
}

test "sittings that have been merged move as one, and each step keeps its own first date" {
  with_server(() => {
    desk = after_the_usual_run()
    expect desk.move("2026-03-04", "2026-03-02").status() == 200
    expect desk.move("2026-03-02", "2026-03-04").status() == 200

    shown = desk.report()
    expect shown.int_at("sittings.size") == 1 and shown.int_at("sittings.0.path.size") == 7
    expect shown.text_at("sittings.0.date") == "2026-03-04"
    expect shown.text_at("first_sitting") == "2026-03-04"
    for at in 0..7 {
      first_date = if at < 4 { "2026-03-02" } else { "2026-03-04" }
      expect shown.text_at("sittings.0.path.{at}.first_date") == first_date
    }
  })
}

test "date changes are listed in the order they were made, though the clock is set back" {
  with_server(() => {
    desk = after_the_usual_run()
    expect desk.move("2026-03-04", "2026-03-05").status() == 200
    move_clock(day * -1)
    expect desk.amend_birth("2019-02-01").status() == 200
    move_clock(day * -1)
    expect Desk { ..desk, teacher: log_in("cora") }.move("2026-03-02", "2026-03-05").status() == 200
    expect date_changes(desk.report()) == [
      "sitting 2026-03-04 to 2026-03-05 by ann: no reason",
      "birth 2019-03-01 to 2019-02-01 by ann: no reason",
      "sitting 2026-03-02 to 2026-03-05 by cora: no reason",
    ]
  })
}

test "a move and an amendment at the same time can't put a sitting before the birth" {
  with_server(() => {
    desk = after_the_usual_run()
    replies = simulate(only: [], () => tasks.map_index(2, i => {
      if i == 0 { desk.move("2026-03-02", "2026-02-01") } else { desk.amend_birth("2026-02-15") }
    }))

    expect replies.filter(reply => reply.status() != 200).map(refusal) == ["409 before_birth"]
    expect desk.report().int_at("date_changes.size") == 1
  })
}

test "a mark on a sitting that's being moved goes with it, or else begins a new one" {
  with_server(() => {
    desk = Desk { ..after_the_sample(), date: "2026-12-02" }
    _ = desk.follow("+")
    replies = simulate(only: [], () => tasks.map_index(2, i => {
      if i == 0 { desk.mark(5, "correct") } else { desk.move("2026-12-02", "2026-03-02") }
    }))

    expect replies.all(reply => reply.status() == 200)
    was_marked_first = replies[1].int_at("next.number") == 4
    expect desk.report().int_at("sittings.0.path.size") == if was_marked_first { 3 } else { 2 }
    expect desk.status().int_at("next.number") == 4
  })
}

test "whatever fails, a date and the record of its change are saved together, and once" {
  is_birth = each(true, false)
  with_server(() => {
    desk = after_the_usual_run()
    keyed = desk.with_key("mend")
    reply = simulate(() => make_younger(keyed, is_birth))
    shown = desk.report()
    is_saved = shown.int_at("age.years") == 6
    expect shown.int_at("date_changes.size") == if is_saved { 1 } else { 0 }
    if reply.end is :status(200) { expect is_saved }

    expect make_younger(keyed, is_birth).status() == 200
    expect desk.report().int_at("date_changes.size") == 1
  })
}

fn make_younger(desk: Desk, is_birth: Bool) -> Reply {
  if is_birth { desk.amend_birth("2020-03-01") } else { desk.move("2026-03-02", "2026-02-28") }
}
