// The stored data, and the rules that every change to it has to pass.
import time { Date }
import server/private_rows { Private }
import server/saved_state { Tx }
import server/store
import ./assessment { Assessment }
import ./instrument { Instrument }
import ./text { Name }

// Every other member is a teacher.
pub const coordinator_role = 1

// No new assessment may use a retired test.
pub data Published { instrument: Frozen<Instrument>, is_retired: Bool = false }

pub data Pupil { name: Name, born: Date }

pub data PupilIndexes { teacher: store.Index<Text> }

pub PupilIndexes is store.Indexes<Text, Private<Pupil>> {
  fn add_keys(edit self, _id: Text, row: Private<Pupil>) { @teacher.add(row.owner) }
}

pub data AssessmentIndexes { pupil: store.Index<Text> }

pub AssessmentIndexes is store.Indexes<Text, Private<Assessment>> {
  fn add_keys(edit self, _id: Text, row: Private<Assessment>) { @pupil.add(row.owner) }
}

pub type State {
  pub catalog: store.Table<Text, Published> = store.Table(),

  // A pupil's owner is their teacher.
  pub pupils: store.Table<Text, Private<Pupil>, store.InMemory, PupilIndexes> = store.Table(),

  // An assessment's owner is its pupil, so it follows them to a new teacher.
  pub assessments: store.Table<Text, Private<Assessment>, store.InMemory, AssessmentIndexes> =
    store.Table(),
}

pub State is store.Tables

// Claims look inside the private rows with these two, which never run.
pub spec fn State.pupil(self, id: Str) -> Pupil? {
  row = try @pupils.row(id)
  row.read(private_rows.read_as(row.owner))
}

pub spec fn State.assessment(self, id: Str) -> Assessment? {
  row = try @assessments.row(id)
  row.read(private_rows.read_as(row.owner))
}

pub const database = saved_state.Database<State>.new()

pub State is saved_state.Stored {
  keeps_members = true

  fn rules(before: State, after: State, edit tx: Tx) {
    // A new table won't compile until it's listed here.
    State { catalog, pupils, assessments } = after
    is_coordinator = tx.role >= coordinator_role

    by_coordinator = catalog.all_changes(before.catalog, (_, _, _) => is_coordinator)
    kept_by_coordinator = tx.keeps_rule("only a coordinator changes the catalog", by_coordinator)
    proved require kept_by_coordinator

    // Scores are worked out afresh from the test, so an edit would change old reports.
    tests_are_fixed = catalog.all_changes(
      before.catalog,
      (_, was, now) => was is none or was?.instrument == now?.instrument,
    )
    kept_tests_are_fixed = tx.keeps_rule("a published test never changes", tests_are_fixed)
    proved require kept_tests_are_fixed

    own_pupils = pupils.all_old_rows(before.pupils, row => row.owner == tx.user_id)
      and pupils.all_new_values(before.pupils, row => row.owner, teacher => teacher == tx.user_id)
    kept_own_pupils =
      tx.keeps_rule("a teacher changes only their own pupils", is_coordinator or own_pupils)
    proved require kept_own_pupils

    may_erase = pupils.all_changes(before.pupils, (_, _, now) => now is not none or is_coordinator)
    kept_may_erase = tx.keeps_rule("only a coordinator erases a pupil", may_erase)
    proved require kept_may_erase

    few_pupils = pupils.all_new_values(
      before.pupils,
      row => row.owner,
      teacher => pupils.count_by(it => it.teacher, teacher) <= 10_000,
    )
    tx.guard_rule(
      "the quota of pupils",
      few_pupils,
      message: "A teacher can have at most 10,000 pupils.",
    )

    own_assessments = assessments.all_changes(before.assessments, (_, was, now) => {
      (now else was) is some(row) and pupils.get(row.owner)?.owner == tx.user_id
    })

    kept_own_assessments =
      tx.keeps_rule("a teacher assesses only their own pupils", is_coordinator or own_assessments)
    proved require kept_own_assessments

    nothing_lost = assessments.all_changes(before.assessments, (_, was, now) => {
      row = was else return true
      reader = private_rows.read_as(row.owner)
      earlier = row.read(reader) else panic("the reader is its owner's")
      kept = now else return earlier.path.is_empty() or not pupils.has(row.owner)
      kept.read(reader) is some(later) and later.continues(earlier)
    })

    kept_nothing_lost = tx.keeps_rule("no mark is lost or rewritten", nothing_lost)
    proved require kept_nothing_lost

    has_pupil = assessments.all_new_values(
      before.assessments,
      row => row.owner,
      id => pupils.has(id),
    )
      and pupils.all_changes(
        before.pupils,
        (id, _, now) => now is not none or assessments.count_by(it => it.pupil, id) == 0,
      )
    kept_has_pupil = tx.keeps_rule("every assessment has a pupil", has_pupil)
    proved require kept_has_pupil

    few_assessments = assessments.all_new_values(
      before.assessments,
      row => row.owner,
      id => assessments.count_by(it => it.pupil, id) <= 1000,
    )
    tx.guard_rule(
      "the quota of assessments",
      few_assessments,
      message: "A pupil can have at most 1,000 assessments.",
    )
  }
}
