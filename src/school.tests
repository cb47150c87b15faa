// Helpers for the tests that run the real server, on a simulated network, disk and clock. Each
// begins on 2027-03-01, with Cora as the coordinator.
import json
import server/scenarios { Reply, TestClient, anonymous, as_user, start }
import ./fixtures { opposites_json }
import ./main as service

pub fn with_server(scene: fn()) {
  scenarios.run(
    service.main,
    settings: ["COORDINATOR_NAME=cora", "COORDINATOR_PASSWORD=cora password"],
    scene,
  )
}

pub fn log_in(name: Str) -> TestClient {
  as_user(name)
    .with_login(anonymous().post("/login", "name={name}&password={name}+password", :form))
}

// Restarts the server, as its operator would to add a coordinator.
pub fn appoint(name: Str, rank: Int = 1) -> TestClient {
  start([
    "COORDINATOR_NAME={name}",
    "COORDINATOR_PASSWORD={name} password",
    "COORDINATOR_RANK={rank}",
  ])
  log_in(name)
}

pub fn invite(name: Str) -> Reply {
  log_in("cora").post("/teachers", json.object().put("name", name).finish())
}

pub fn accept(invitation: Reply, password: Str) -> Reply {
  code = invitation.text_at("code")
  anonymous().post("/join", json.object().put("code", code).put("password", password).finish())
}

// Returns a new teacher, logged in, and their id.
pub fn hire(name: Str) -> (TestClient, Text) {
  invitation = invite(name)
  expect accept(invitation, "{name} password").status() == 204
  (log_in(name), invitation.text_at("id"))
}

// Returns the status and the error's code, as in "409 not_next".
pub fn refusal(reply: Reply) -> Text { "{reply.status()} {reply.text_at("error")}" }

const pips_birth = "2019-03-01"

fn pupil_body(name: Str, born: Str, is_namesake: Bool?) -> Text {
  body = json.object().put("name", name).put("born", born)
  if is_namesake is some(flag) { body.put("is_namesake", flag).finish() } else { body.finish() }
}

pub fn add_pupil(
  teacher: TestClient,
  name: Str,
  born: Str = pips_birth,
  is_namesake: Bool? = none,
) -> Reply {
  teacher.post("/pupils", pupil_body(name, born, is_namesake))
}

// Returns the path of the pupil who was just added, which is how the other helpers name a pupil.
pub fn new_pupil(reply: Reply) -> Text {
  expect reply.status() == 201
  "/pupils/{reply.text_at("id")}"
}

// Adds a pupil whose name doesn't matter. All whom a teacher enrolls are namesakes.
pub fn enroll(teacher: TestClient, born: Str) -> Text {
  new_pupil(add_pupil(teacher, "pupil of {teacher.name}", born, is_namesake: true))
}

// Runs a scene in which Ann has added Pip Lee, born on 2019-03-01. It's given her, and Pip's path.
pub fn with_pip(scene: fn(TestClient, Str)) {
  with_server(() => {
    (ann, _) = hire("ann")
    scene(ann, new_pupil(add_pupil(ann, "Pip Lee")))
  })
}

pub fn amend(
  teacher: TestClient,
  pupil: Str,
  name: Str,
  born: Str = pips_birth,
  is_namesake: Bool? = none,
) -> Reply {
  teacher.put(pupil, pupil_body(name, born, is_namesake))
}

pub fn handover_body(teacher_id: Str) -> Text {
  json.object().put("teacher_id", teacher_id).finish()
}

pub fn hand_over(caller: TestClient, pupil: Str, teacher_id: Str) -> Reply {
  caller.put("{pupil}/teacher", handover_body(teacher_id))
}

// Returns the test's id.
pub fn publish_opposites() -> Text { log_in("cora").post("/tests", opposites_json).text_at("id") }

pub fn publish_with_fixed_start(is_fixed: Bool = true) -> Text {
  definition =
    opposites_json.replace(`"floor_run"`, `"fixed_start": ` + "{is_fixed}" + `, "floor_run"`)
  log_in("cora").post("/tests", definition).text_at("id")
}

pub fn begin(teacher: TestClient, pupil: Str, test_id: Str, date: Str = "2027-03-01") -> Reply {
  teacher.post(
    "{pupil}/assessments",
    json.object().put("test_id", test_id).put("date", date).finish(),
  )
}

pub fn begin_at(
  teacher: TestClient,
  pupil: Str,
  test_id: Str,
  item: Int,
  date: Str = "2027-03-01",
) -> Reply {
  body = json.object().put("test_id", test_id).put("date", date).put("starting_item", item)
  teacher.post("{pupil}/assessments", body.put("reason", "speech delay").finish())
}

// A teacher, the paths of the pupil and the assessment that they're working on, and the date that
// they give to marks.
pub data Desk { teacher: TestClient, pupil: Text, path: Text, date: Text = "2027-03-01" }

// The desk for the assessment that a reply is about, on the day of its first sitting.
pub fn Desk.of(teacher: TestClient, reply: Reply) -> Desk {
  expect reply.status() is 200 | 201
  Desk {
    teacher,
    pupil: "/pupils/{reply.text_at("pupil_id")}",
    path: "/assessments/{reply.text_at("id")}",
    date: reply.text_at("first_sitting"),
  }
}

// Begins to assess that pupil with the example test.
pub fn assess(teacher: TestClient, pupil: Str, date: Str = "2027-03-01") -> Desk {
  Desk.of(teacher, begin(teacher, pupil, publish_opposites(), date))
}

// Like `assess`, but starts at a chosen item.
pub fn assess_from(teacher: TestClient, pupil: Str, item: Int, date: Str = "2027-03-01") -> Desk {
  Desk.of(teacher, begin_at(teacher, pupil, publish_opposites(), item, date))
}

// Begins to assess a new pupil. By default it's their seventh birthday, so they start at item 6.
pub fn Desk.new(teacher: TestClient, born: Str = "2020-03-01", date: Str = "2027-03-01") -> Desk {
  assess(teacher, enroll(teacher, born), date)
}

// The same desk, with that idempotency key on each request.
pub fn Desk.with_key(self, key: Str) -> Desk {
  Desk { ..self, teacher: @teacher.with_header("idempotency-key", key) }
}

// Ann gave the sample a year ago, the day after her pupil turned seven. Item 6 is next.
pub fn after_the_sample() -> Desk {
  desk = Desk(hire("ann").0, born: "2019-03-01", date: "2026-03-02")
  _ = desk.follow("+")
  desk
}

// The same child has finished in a second sitting, with a raw score of 6 and a standard one of 85.
pub fn after_the_usual_run() -> Desk {
  desk = after_the_sample()
  _ = desk.follow("+++")
  _ = Desk { ..desk, date: "2026-03-04" }.follow("---")
  desk
}

pub fn Desk.status(self) -> Reply { @teacher.get(@path) }

pub fn Desk.report(self) -> Reply { @teacher.get("{@path}/report") }

// An amendment has to give a name too, so this also names the pupil Pip.
pub fn Desk.amend_birth(self, born: Str) -> Reply { amend(@teacher, @pupil, "Pip", born) }

pub fn Desk.mark(self, number: Int, mark: Str, kind: Str = "item") -> Reply {
  body = json.object().put("kind", kind).put("number", number).put("mark", mark).put("date", @date)
  @teacher.post("{@path}/marks", body.finish())
}

pub fn Desk.correct(self, number: Int, mark: Str, kind: Str = "item") -> Reply {
  body = json.object().put("kind", kind).put("number", number).put("mark", mark)
  @teacher.post("{@path}/corrections", body.put("reason", "misheard").finish())
}

pub fn Desk.move(self, date: Str, new_date: Str, reason: Str? = none) -> Reply {
  body = json.object().put("date", date).put("new_date", new_date)
  explained = if reason is some(words) { body.put("reason", words) } else { body }
  @teacher.post("{@path}/sitting_corrections", explained.finish())
}

pub fn Desk.change_start(self, item: Int, reason: Str = "too hard") -> Reply {
  body = json.object().put("starting_item", item).put("reason", reason)
  @teacher.post("{@path}/start_changes", body.finish())
}

// Gives these marks to whatever comes next: + is correct, - is incorrect and s is spoiled.
pub fn Desk.follow(self, marks: Str) -> Reply {
  var reply = @status()
  for letter in marks.bytes {
    mark = match letter {
      '+' => "correct"
      '-' => "incorrect"
      else => "spoiled"
    }

    reply = @mark(reply.int_at("next.number"), mark, reply.text_at("next.kind"))
    expect reply.status() == 200
  }

  reply
}
