// Accounts. Nobody joins without a coordinator's invitation, since a test's items are confidential.
import json { Json }
import server/account { Password }
import server/auth
import server/http { Anyone, NoLimit, Request, Response, SignedIn, Staff }
import server/members { Member }
import server/password_reset
import server/verbs { Verbs }
import ./paging { Page, PageWanted }
import ./state { database }

pub fn add_routes(edit router: http.Router<Text>) {
  router.read("GET /teachers", list)
  router.write("POST /teachers", invite)
  router.write("DELETE /teachers/:id", dismiss)
  router.write("POST /logout", log_out)

  // These hash a password, so they get a longer time limit.
  router.with(members.slow, group => {
    group.write("POST /join", join)
    group.write("POST /login", log_in)
    group.write("PUT /password", change_password)
  })
}

fn list(_: Staff<Text>, wanted: PageWanted) -> Page<Member> {
  Page(database.members().list(wanted.from, wanted.limit))
}

data Invitation is Json { name: Text }

// The service sends no mail, so the coordinator hands the code over.
fn invite(caller: Staff<Text>, request: Request, form: Invitation) -> Response {
  code = auth.new_token()
  database.write(request, caller, (_, tx) => {
    teacher =
      password_reset.invite_by_hand(edit tx, form.name, code, members.as_staff(caller), database)
    tx.mark_response_secret()
    teacher.to_response(201).with_token("code", code)
  })
}

// The account is disabled and not removed, since reports name whoever gave each mark.
fn dismiss(caller: Staff<Text>, request: Request, id: Str) -> Response {
  database.write(request, caller, (_, tx) => {
    members.disable(edit tx, id, members.as_staff(caller), database)
    http.empty(204)
  })
}

data Acceptance is Json { code: Text, password: Password }

// The library limits the rate of these two itself.
fn join(_: Anyone<NoLimit>, request: Request, form: Acceptance) -> Response {
  password_reset.finish(request, form.code, form.password, database, (_, _) => http.empty(204))
}

fn log_in(_: Anyone<NoLimit>, request: Request) -> Response {
  members.log_in_by_name(request, database)
}

fn log_out(caller: SignedIn<Text>, request: Request) -> Response {
  members.log_out(request, caller, database)
}

data PasswordChange is Json { old_password: Password, new_password: Password }

fn change_password(caller: SignedIn<Text>, request: Request, form: PasswordChange) -> Response {
  members.new_password(
    request,
    caller,
    form.old_password,
    form.new_password,
    database,
    (_, member) => member.to_response(),
  )
}
