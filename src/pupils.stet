// The routes for pupils.
import json { Json }
import time { Date }
import server/http { Created, Reply, Request, Response, SignedIn }
import server/private_rows { Private }
import server/verbs { Verbs }
import ./state { database, Pupil }
import ./text { Name }

pub fn add_routes(edit router: http.Router<Text>) { router.write("POST /pupils", add) }

data PupilForm is Json { name: Name, born: Date }
data PupilView is Json { id: Text, name: Text, born: Date, teacher_id: Text }

fn add(caller: SignedIn<Text>, request: Request, form: PupilForm) -> Response {
  database.write(request, caller, (state, tx) => {
    id = tx.new_id()
    state.pupils.insert(id, Private(tx.user_id, Pupil { name: form.name, born: form.born }))
    Created(PupilView { id, name: form.name, born: form.born, teacher_id: tx.user_id }).respond()
  })
}
