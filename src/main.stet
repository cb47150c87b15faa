// A service that guides a teacher through an oral test, and scores it. NOTES.md lists the rules
// that must always hold, and README.md says what checks each of them.

import cores
import error
import json
import settings
import system
import server/auth
import server/config
import server/http
import server/members
import server/private_rows
import server/saved_state
import ./access
import ./accounts
import ./catalog
import ./examining
import ./pupils
import ./reports
import ./state { coordinator_role, database }

// These hold only proofs, and nothing calls them. They're imported so that their claims count among
// this program's, and are proved whenever it is.
import ./guarantees/changed_start
import ./guarantees/day_of_sitting
import ./guarantees/privacy
import ./guarantees/spoiled_items

// Handlers can only read a pupil's records through access.stet, whose claims say for whom.
claim never uses private_rows.read_as except [
  access.pupil_file,
  access.assessment_file,
  state.State.rules,
]

fn add_routes(edit router: http.Router<Text>) {
  accounts.add_routes(edit router)
  catalog.add_routes(edit router)
  pupils.add_routes(edit router)
  examining.add_routes(edit router)
  reports.add_routes(edit router)
  router.health("/healthz", () => true)
}

fn sign_in(request: http.SignInRequest) -> auth.SignIn<Text> {
  members.identify_caller(request, database.members())
}

// The library's reply leaves out an error's values, and a duplicate's message has to give the id.
fn error_reply(request: http.Request, failure: error.Error) -> http.Response {
  code = failure.client_code()
  if code == "duplicate_pupil" and failure.sentence() is some((sentence, [(_, id)])) {
    body = json.object().put("error", code).put("message", sentence.replace(`{id}`, id))
    return http.json(failure.status, body.finish())
  }

  http.coded_errors(request, failure)
}

pub fn main() {
  system.private_file_modes()  // so that this machine's other users can't read what it saves
  host = settings.host("HOST") else "127.0.0.1"
  port = settings.port("PORT") else 8080

  // A coordinator can only be dismissed by one of higher rank.
  new_rank =
    settings.int("COORDINATOR_RANK", coordinator_role, system.no_limit) else coordinator_role
  http_config = http.Config {
    max_body: 65_536,
    staff_role: coordinator_role,
    logged_params: ["id"],
  }

  // Check the settings first, since opening the data may upgrade it, and that can't be undone.
  http_config.validate(host)
  with saved_state.Store = database.open() {
    members.add_admin_from_env("COORDINATOR_NAME", "COORDINATOR_PASSWORD", database, new_rank)
    cores.each(config.core_count(port), _ => {
      http.serve(
        host,
        port,
        http_config,
        sign_in,
        error_reply,
        add_routes,
        store: database.upkeep(),
      )
    })
  }
}
