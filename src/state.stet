// The stored data. Every change to it has to pass `State.rules`, whose rules are grouped by subject
// in state_rules.stet.
part state_rules

import time { Date }
import server/private_rows { Private }
import server/saved_state { Tx }
import server/store
import ./age
import ./assessment { Assessment, Signature }
import ./instrument { Instrument }
import ./text { Name }

// A member's role is their rank. Those of this rank or higher are coordinators, and the rest teach.
pub const coordinator_role = 1

// No new assessment may use a retired test.
pub data Published { instrument: Frozen<Instrument>, is_retired: Bool = false }

pub data BirthChange { from: Date, to: Date, signed: Signature }
pub data NameChange { from: Name, to: Name, signed: Signature }

// Changes of birth date and of name are kept here, oldest first, and not in each assessment, since
// all of a pupil's assessments together may be more than one change can write.
pub data Pupil {
  name: Name,
  born: Date,
  birth_changes: List<BirthChange> = [],
  name_changes: List<NameChange> = [],
}

// Whether its history is `earlier`'s, with any change of birth date or of name added under that
// signature.
pub fn Pupil.continues(self, earlier: Pupil, signed: Signature) -> Bool {
  var births = earlier.birth_changes, names = earlier.name_changes
  if @born != earlier.born {
    births.push(BirthChange { from: earlier.born, to: @born, signed })
  }

  if @name != earlier.name {
    names.push(NameChange { from: earlier.name, to: @name, signed })
  }

  @birth_changes == births and @name_changes == names
}

// Two pupils match if this is the same for both.
pub fn Pupil.match_key(self) -> (Date, Text) { (@born, text.name_key(@name)) }

// `matching` isn't unique, since there are real namesakes. It spans teachers, so search it only
// through access.stet.
pub data PupilIndexes { teacher: store.Index<Text>, matching: store.Index<(Date, Text)> }

pub PupilIndexes is store.Indexes<Text, Private<Pupil>> {
  fn add_keys(edit self, _id: Text, row: Private<Pupil>) {
    @teacher.add(row.owner)
    @matching.add(row.read_for_index(@matching).match_key())
  }
}

pub data AssessmentIndexes { pupil: store.Index<Text> }

pub AssessmentIndexes is store.Indexes<Text, Private<Assessment>> {
  fn add_keys(edit self, _id: Text, row: Private<Assessment>) { @pupil.add(row.owner) }
}

pub type State {
  pub catalog: store.Table<Text, Published> = store.Table(),

  // A pupil's owner is their teacher.
  pub pupils: store.Table<Text, Private<Pupil>, store.InMemory, PupilIndexes> = store.Table(),

  // An assessment's owner is its pupil, so it follows them to a new teacher.
  pub assessments: store.Table<Text, Private<Assessment>, store.InMemory, AssessmentIndexes> =
    store.Table(),
}

pub State is store.Tables

// Claims look inside the private rows with these two, which never run.
pub spec fn State.pupil(self, id: Str) -> Pupil? {
  row = try @pupils.row(id)
  row.read(private_rows.read_as(row.owner))
}

pub spec fn State.assessment(self, id: Str) -> Assessment? {
  row = try @assessments.row(id)
  row.read(private_rows.read_as(row.owner))
}

pub const database = saved_state.Database<State>.new()

pub State is saved_state.Stored {
  keeps_members = true

  fn rules(before: State, after: State, edit tx: Tx) {
    // A new table won't compile until it's listed here. Give it rules too.
    State { catalog: _, pupils, assessments } = after

    // This rule stays here, since a function passes the `proved require` lines of those that it
    // calls on to the routes only if it has one of its own.
    has_pupil = assessments.all_new_values(
      before.assessments,
      row => row.owner,
      id => pupils.has(id),
    )
      and pupils.all_changes(
        before.pupils,
        (id, _, now) => now is not none or assessments.count_by(it => it.pupil, id) == 0,
      )
    kept_has_pupil = tx.keeps_rule("every assessment has a pupil", has_pupil)
    proved require kept_has_pupil

    catalog_rules(before, after, edit tx)
    ownership_rules(before, after, edit tx)
    record_rules(before, after, edit tx)
    date_rules(before, after, edit tx)
    start_rules(before, after, edit tx)
    quota_rules(before, after, edit tx)
  }
}
