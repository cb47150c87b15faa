// Tests of invitations, dismissals and passwords.
import server/scenarios { anonymous, start }
import ./school { accept, appoint, assess, Desk, hand_over, hire, refusal, with_pip, with_server }

with scenarios

test "an invitation works once" {
  with_server(() => {
    invitation = school.invite("ann")
    expect accept(invitation, "ann password").status() == 204
    expect refusal(accept(invitation, "another password")) == "403 bad_code"
    expect refusal(school.invite("ann")) == "409 taken"
    expect school.log_in("cora").get("/teachers").text_at("items.1.name") == "ann"
  })
}

test "dismissing someone withdraws their invitation" {
  with_server(() => {
    invitation = school.invite("ann")
    expect school.log_in("cora").delete("/teachers/{invitation.text_at("id")}").status() == 204
    expect refusal(accept(invitation, "ann password")) == "403 bad_code"
  })
}

test "only a coordinator invites and dismisses" {
  with_server(() => {
    (ann, ann_id) = hire("ann")
    expect ann.post("/teachers", `{"name":"bo"}`).status() == 403
    expect ann.delete("/teachers/{ann_id}").status() == 403
    expect school.log_in("cora").delete("/teachers/{ann_id}").status() == 204
    expect ann.post("/pupils", `{"name":"Pip","born":"2020-03-02"}`).status() == 401
  })
}

test "a dismissed teacher keeps their account's name, and it stays on their marks" {
  with_pip((ann, pip) => {
    desk = assess(ann, pip, "2026-03-02")
    _ = desk.follow("++++---")
    (shown, cora) = (desk.report(), school.log_in("cora"))
    expect shown.text_at("sittings.0.path.6.recorded.by") == "ann"

    expect cora.delete("/teachers/{ann.get(pip).text_at("teacher_id")}").status() == 204
    listed = cora.get("/teachers")
    expect listed.text_at("items.1.name") == "ann" and listed.json_at("items.1.shut") == "true"
    expect refusal(school.invite("ann")) == "409 taken"

    (bo, bo_id) = hire("bo")
    expect hand_over(cora, pip, bo_id).status() == 200
    expect Desk { ..desk, teacher: bo }.report().body == shown.body
  })
}

test "a coordinator who has left can be shut out by one of higher rank, and by nobody else" {
  with_server(() => {
    (cora, desk) = (school.log_in("cora"), Desk(hire("ann").0))
    _ = Desk { ..desk, teacher: cora }.follow("+")
    cora_path = "/teachers/{cora.get("/teachers").text_at("items.0.id")}"
    for peer in [cora, appoint("dana")] {
      expect refusal(peer.delete(cora_path)) == "403 outranked"
    }

    eve = appoint("eve", rank: 2)
    expect eve.delete(cora_path).status() == 204
    expect cora.get(desk.pupil).status() == 401
    expect refusal(anonymous().post("/login", `{"name":"cora","password":"cora password"}`))
      == "403 shut_out"

    // Settings that still name her don't let her back in, and her name stays on her marks.
    start(["COORDINATOR_NAME=cora", "COORDINATOR_PASSWORD=cora password"])
    expect anonymous().post("/login", `{"name":"cora","password":"cora password"}`).status() == 403
    expect eve.get("{desk.path}/report").text_at("sittings.0.path.0.recorded.by") == "cora"
  })
}

test "a new password replaces the old one" {
  with_server(() => {
    (ann, _) = hire("ann")
    expect ann.put("/password", `{"old_password":"ann password","new_password":"a better one"}`)
        .status()
      == 200
    expect anonymous().post("/login", `{"name":"ann","password":"ann password"}`).status() == 401
    expect anonymous().post("/login", `{"name":"ann","password":"a better one"}`).status() == 200
  })
}
