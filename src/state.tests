// These tests break each rule in `State.rules` on purpose. The routes never do, so nothing else
// would notice if a rule were weakened or removed.
import ./fixtures { opposites }

// Returns whether the rules let `user_id` make this edit, starting from a State in which Ann
// teaches Pip. Cora is the coordinator.
fn is_allowed(user_id: Str, make_edit: fn(edit State)) -> Bool {
  var before = State {}
  put_pupil(edit before, "pip", "ann")
  before.catalog.put("opposites", Published { instrument: Frozen.of(opposites()) })
  role = if user_id == "cora" { coordinator_role } else { 0 }
  var after = copy before, tx = saved_state.fake_tx(user_id, Moment.epoch(), role)
  make_edit(edit after)
  saved_state.run_rules(before, after, edit tx)
  tx.broken_rule is none
}

fn put_pupil(edit state: State, id: Str, teacher: Str) {
  born = Date { year: 2020, month: 3, day: 2 }
  state.pupils.put(id, Private(teacher, Pupil { name: "Pip", born }))
}

test "a teacher changes only their own pupils" {
  expect is_allowed("bo", state => put_pupil(edit state, "new", "bo"))
  expect is_allowed("cora", state => put_pupil(edit state, "pip", "bo"))
  expect not is_allowed("bo", state => put_pupil(edit state, "pip", "bo"))
  expect not is_allowed("bo", state => put_pupil(edit state, "new", "ann"))
  expect not is_allowed("bo", state => state.pupils.remove("pip"))
}

test "a teacher has at most 10,000 pupils" {
  expect is_allowed("ann", state => for i in 1..10_000 { put_pupil(edit state, "{i}", "ann") })
  expect not is_allowed("ann", state => for i in 0..10_000 { put_pupil(edit state, "{i}", "ann") })
}

fn retire(edit state: State) {
  _ = state.catalog.update("opposites", row => { row.is_retired = true })
}

test "only a coordinator changes the catalog" {
  expect is_allowed("cora", retire)
  expect not is_allowed("ann", retire)
}

test "a published test never changes" {
  easier = Published { instrument: Frozen.of(Instrument { ..opposites(), floor_run: 1 }) }
  expect is_allowed("cora", state => state.catalog.put("easier", easier))
  expect not is_allowed("cora", state => state.catalog.put("opposites", easier))
  expect not is_allowed("cora", state => state.catalog.remove("opposites"))
}
