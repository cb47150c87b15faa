// Takes the built server to each of its limits, kills it, and checks what it has kept. PROGRAM is
// the server's path, and URL is where it listens.
import exec
import json { Json }
import settings
import web
import /src/instrument { Ages, Instrument, Item, RawScores, ScoreRow, ScoringTable, StartingPoint }

data Session is Json { token: Text }
data Saved is Json { id: Text }
data Question { kind: Text, number: Int }
data Scores { raw: Int, standard_score: Int }
data Status is Json { next: Question? }
data Sitting { path: List<Question> }
data DateChange { kind: Text }
data StartChange { to: Int }
data NameChange { to: Text }

data Report is Json {
  scores: Scores,
  sittings: List<Sitting>,
  date_changes: List<DateChange>,
  start_changes: List<StartChange>,
  name_changes: List<NameChange>,
}

const date = "2024-05-06"

// Starts the server, and waits until it says that it's ready.
fn start() -> exec.Child {
  program = settings.program("PROGRAM") else panic("PROGRAM isn't set")
  options = exec.Start {
    output: :pipe,
    error: :inherit,
    overrides: exec.any_environment(),
    settings: [
      exec.EnvVar { name: "COORDINATOR_NAME", value: "cora" },
      exec.EnvVar { name: "COORDINATOR_PASSWORD", value: "a long password" },
    ],
  }

  :started(server) = exec.start(program, options) else panic("the server didn't start")
  if Exec.stream(server, :output)?.next() is none { panic("the server didn't start") }
  server
}

// Its JSON is just under the limit of 4 MiB.
fn largest_test() -> Instrument {
  item = Item { prompt: "p".repeat(2000), answer: "a" }
  rows = List.filled_by(1001, raw => {
    ScoreRow { raw: RawScores { from: raw, to: raw }, standard_score: raw / 5, percentile: none }
  })

  Instrument {
    name: "Largest",
    floor_run: 8,
    ceiling_run: 8,
    samples: List.filled(100, item),
    items: List.filled(1000, item),
    starting_points: [StartingPoint { months: Ages { from: 60, to: 95 }, item: 500 }],
    scoring_tables: List.filled_by(38, i => {
      ScoringTable { months: Ages { from: 60 + i, to: 60 + i }, rows }
    }),
  }
}

// A child who gets every other item right makes no run, and so is given them all.
fn give(api: web.Client, id: Str, next: Question) -> Status {
  mark = if next.number % 2 == 0 { "correct" } else { "incorrect" }
  body = json.object().put("kind", next.kind).put("number", next.number).put("mark", mark)
  api.post_json<Status>("/assessments/{id}/marks", body.put("date", date).finish())
}

// The child above gets these from any start.
const expected_scores = Scores { raw: 500, standard_score: 100 }

// Returns the assessment's id.
fn give_every_item(api: web.Client, pupil_id: Str, test_id: Str) -> Text {
  opening = json.object().put("test_id", test_id).put("date", date).finish()
  id = api.post_json<Saved>("/pupils/{pupil_id}/assessments", opening).id

  var status = api.get_json<Status>("/assessments/{id}")
  while status.next is some(next) { status = give(api, id, next) }

  id
}

fn check_every_item_was_kept(report: Report) {
  if report.sittings[0].path.size != 1100 { panic("some marks are lost") }
  if report.scores != expected_scores { panic("the scores are wrong") }
}

// What a report should list, in order.
data Changes { date_kinds: List<Text>, names: List<Text> }

// Moves the sitting 1,000 times, and amends the birth date and the name 100 times. Each date goes
// back and forth, and ends where it began.
fn change_dates_and_name(api: web.Client, pupil_id: Str, id: Str) -> Changes {
  (days, births) = ([date, "2024-05-07"], ["2018-01-30", "2018-01-31"])
  names = List.filled_by(100, i => "{i}".pad_start(200, 'i'))
  var date_kinds = List<Text>()
  for i in 0..1000 {
    move = json.object().put("date", days[i % 2]).put("new_date", days[1 - i % 2])
    explained = move.put("reason", "r".repeat(500)).finish()
    _ = api.post_json<Saved>("/assessments/{id}/sitting_corrections", explained)
    date_kinds.push("sitting")
    if i % 10 == 0 {
      pupil = json.object().put("name", names[i / 10]).put("born", births[i / 10 % 2]).finish()
      amendment = web.Request { method: "PUT", body: :bytes("application/json", pupil) }
      _ = api.request("/pupils/{pupil_id}", amendment)
      date_kinds.push("birth")
    }
  }

  Changes { date_kinds, names }
}

fn check_changes_were_kept(report: Report, made: Changes) {
  if report.date_changes.map(it => it.kind) != made.date_kinds {
    panic("the date changes are wrong")
  }

  if report.name_changes.map(it => it.to) != made.names { panic("the name changes are wrong") }
}

fn choice_of(item: Int) -> json.Writer {
  json.object().put("starting_item", item).put("reason", "r".repeat(500))
}

// Begins at the last item, and drops back by one after each. Returns the assessment's id.
fn drop_all_the_way(api: web.Client, pupil_id: Str, test_id: Str) -> Text {
  opening = choice_of(1000).put("test_id", test_id).put("date", date).finish()
  id = api.post_json<Saved>("/pupils/{pupil_id}/assessments", opening).id

  var status = api.get_json<Status>("/assessments/{id}")
  while status.next is some(next) {
    status = give(api, id, next)
    if status.next is some(below) and below.kind == "item" and below.number < 1000 {
      choice = choice_of(below.number).finish()
      status = api.post_json<Status>("/assessments/{id}/start_changes", choice)
    }
  }

  id
}

fn check_drops_were_kept(report: Report) {
  if report.sittings[0].path.size != 1100 { panic("a drop back lost some marks") }
  if report.start_changes.map(it => it.to) != List.filled_by(1000, i => 1000 - i) {
    panic("the start changes are wrong")
  }

  if report.scores != expected_scores { panic("the scores after a drop back are wrong") }
}

// Adds a pupil with the longest name, and returns the reply's status.
fn add_pupil(api: web.Client, letter: Str, is_namesake: Bool) -> u16? {
  pupil = json.object().put("name", letter.repeat(100)).put("born", "2019-03-01")
  body = pupil.put("is_namesake", is_namesake).finish()
  addition = web.Request { method: "POST", body: :bytes("application/json", body) }
  api.send("/pupils", addition).status()
}

// With Pip, these leave room for one more pupil.
fn fill_roll_with_namesakes(api: web.Client) {
  for _ in 0..9998 {
    if add_pupil(api, "ë", is_namesake: true) != 201 { panic("a namesake was refused") }
  }
}

fn check_only_a_duplicate_is_refused(api: web.Client) {
  if add_pupil(api, "Ë", is_namesake: false) != 409 { panic("a duplicate wasn't refused") }
  if add_pupil(api, "é", is_namesake: false) != 201 { panic("a new pupil was refused") }
}

fn log_in() -> web.Client {
  url = settings.url("URL") else panic("URL isn't set")
  var api = web.Client { site: web.site(url) }
  token = api.post_json<Session>("/login", `{"name":"cora","password":"a long password"}`).token
  api.auth = web.bearer_from_secret(copy token, url)
  api
}

fn main() {
  var server = start()
  api = log_in()
  test_id = api.post_json<Saved>("/tests", json.encode(largest_test())).id
  pupil_id = api.post_json<Saved>("/pupils", `{"name":"Pip","born":"2018-01-31"}`).id

  longest_id = give_every_item(api, pupil_id, test_id)
  changes = change_dates_and_name(api, pupil_id, longest_id)
  dropped_id = drop_all_the_way(api, pupil_id, test_id)
  fill_roll_with_namesakes(api)

  _ = exec.stop(server, :kill, 0s)
  server = start()

  longest = api.get_json<Report>("/assessments/{longest_id}/report")
  check_every_item_was_kept(longest)
  check_changes_were_kept(longest, changes)
  check_drops_were_kept(api.get_json<Report>("/assessments/{dropped_id}/report"))
  check_only_a_duplicate_is_refused(api)

  if exec.stop(server, :term, 10s) is not :exited(0) { panic("the server didn't stop cleanly") }
}
