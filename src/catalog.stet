// The routes for the tests that coordinators publish.
import error
import json { Json }
import server/http { Request, Response, SignedIn, Staff }
import server/verbs { Verbs }
import ./instrument { Flaw, Instrument }
import ./paging { Page, PageWanted }
import ./state { database, Published }

pub fn add_routes(edit router: http.Router<Text>) {
  router.read("GET /tests", list)
  router.read("GET /tests/:id", show)
  router.write("POST /tests/:id/retire", retire)

  // Scoring tables can have tens of thousands of rows.
  router.with(
    http.Options { max_body: 4 << 20, cpu: 2s },
    group => group.write("POST /tests", publish),
  )
}

data Summary is Json { id: Text, name: Text, is_retired: Bool }
data Detail is Json { id: Text, is_retired: Bool, definition: Instrument }

fn summary_of(id: Str, published: Published) -> Summary {
  Summary { id, name: published.instrument.name, is_retired: published.is_retired }
}

fn list(_: SignedIn<Text>, request: Request, wanted: PageWanted) -> Page<Summary> {
  database.read(request, state => {
    Page(state.catalog.all().page(wanted.from, wanted.limit, (id, row) => summary_of(id, row)))
  })
}

fn show(_: SignedIn<Text>, request: Request, id: Str) -> Detail {
  database.read(request, state => {
    published = error.found(state.catalog.get(id))
    Detail { id, is_retired: published.is_retired, definition: published.instrument.value }
  })
}

fn publish(caller: Staff<Text>, request: Request, sent: Instrument) -> Response {
  if sent.flaw() is some(flaw) { fail error.bad_request(explain(flaw), code: "flawed_test") }
  published = Published { instrument: Frozen.of(sent) }
  database.write(request, caller, (state, tx) => {
    id = tx.new_id()
    state.catalog.insert(id, published)
    http.json_of(201, summary_of(id, published))
  })
}

fn explain(flaw: Flaw) -> error.Sentence {
  match flaw {
    :run_too_long => "a run can't be longer than the test"
    :no_starting_points => "a test needs a starting point"
    :start_past_end(item) => "there's no item {item} to start at"
    :two_starting_points(age) => "there are two starting points for {age} months"
    :two_tables(age) => "there are two scoring tables for {age} months"
    :no_table(age) => "there's a starting point for {age} months, but no scoring table"
    :row_past_end(number) => "scoring table {number} has a raw score above the number of items"
    :no_row(number, raw) => "scoring table {number} has no row for a raw score of {raw}"
    :two_rows(number, raw) => "scoring table {number} has two rows for a raw score of {raw}"
    :standard_score_falls(number, raw) =>
      "scoring table {number}'s standard score falls at a raw score of {raw}"
    :percentile_falls(number, raw) =>
      "scoring table {number}'s percentile falls at a raw score of {raw}"
  }
}

fn retire(caller: Staff<Text>, request: Request, id: Str) -> Response {
  database.write(request, caller, (state, _) => {
    retired = Published { ..error.found(state.catalog.get(id)), is_retired: true }
    state.catalog.put(id, retired)
    http.json_of(200, summary_of(id, retired))
  })
}
