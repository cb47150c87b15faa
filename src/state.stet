// The stored data, and the rules that every change to it has to pass.
import time { Date }
import server/private_rows { Private }
import server/saved_state { Tx }
import server/store
import ./age
import ./assessment { Assessment, Signature }
import ./instrument { Instrument }
import ./text { Name }

// A member's role is their rank. Those of this rank or higher are coordinators, and the rest teach.
pub const coordinator_role = 1

// No new assessment may use a retired test.
pub data Published { instrument: Frozen<Instrument>, is_retired: Bool = false }

pub data BirthChange { from: Date, to: Date, signed: Signature }
pub data NameChange { from: Name, to: Name, signed: Signature }

// Changes of birth date and of name are kept here, oldest first, and not in each assessment, since
// all of a pupil's assessments together may be more than one change can write.
pub data Pupil {
  name: Name,
  born: Date,
  birth_changes: List<BirthChange> = [],
  name_changes: List<NameChange> = [],
}

// Whether its history is `earlier`'s, with any change of birth date or of name added under that
// signature.
pub fn Pupil.continues(self, earlier: Pupil, signed: Signature) -> Bool {
  var births = earlier.birth_changes, names = earlier.name_changes
  if @born != earlier.born {
    births.push(BirthChange { from: earlier.born, to: @born, signed })
  }

  if @name != earlier.name {
    names.push(NameChange { from: earlier.name, to: @name, signed })
  }

  @birth_changes == births and @name_changes == names
}

// Two pupils match if this is the same for both.
pub fn Pupil.match_key(self) -> (Date, Text) { (@born, text.name_key(@name)) }

// `matching` isn't unique, since there are real namesakes. It spans teachers, so search it only
// through access.stet.
pub data PupilIndexes { teacher: store.Index<Text>, matching: store.Index<(Date, Text)> }

pub PupilIndexes is store.Indexes<Text, Private<Pupil>> {
  fn add_keys(edit self, _id: Text, row: Private<Pupil>) {
    @teacher.add(row.owner)
    @matching.add(row.read_for_index(@matching).match_key())
  }
}

pub data AssessmentIndexes { pupil: store.Index<Text> }

pub AssessmentIndexes is store.Indexes<Text, Private<Assessment>> {
  fn add_keys(edit self, _id: Text, row: Private<Assessment>) { @pupil.add(row.owner) }
}

pub type State {
  pub catalog: store.Table<Text, Published> = store.Table(),

  // A pupil's owner is their teacher.
  pub pupils: store.Table<Text, Private<Pupil>, store.InMemory, PupilIndexes> = store.Table(),

  // An assessment's owner is its pupil, so it follows them to a new teacher.
  pub assessments: store.Table<Text, Private<Assessment>, store.InMemory, AssessmentIndexes> =
    store.Table(),
}

pub State is store.Tables

// Claims look inside the private rows with these two, which never run.
pub spec fn State.pupil(self, id: Str) -> Pupil? {
  row = try @pupils.row(id)
  row.read(private_rows.read_as(row.owner))
}

pub spec fn State.assessment(self, id: Str) -> Assessment? {
  row = try @assessments.row(id)
  row.read(private_rows.read_as(row.owner))
}

pub const database = saved_state.Database<State>.new()

pub State is saved_state.Stored {
  keeps_members = true

  fn rules(before: State, after: State, edit tx: Tx) {
    // A new table won't compile until it's listed here.
    State { catalog, pupils, assessments } = after
    is_coordinator = tx.role >= coordinator_role

    by_coordinator = catalog.all_changes(before.catalog, (_, _, _) => is_coordinator)
    kept_by_coordinator = tx.keeps_rule("only a coordinator changes the catalog", by_coordinator)
    proved require kept_by_coordinator

    // Scores are worked out afresh from the test, so an edit would change old reports.
    tests_are_fixed = catalog.all_changes(
      before.catalog,
      (_, was, now) => was is none or was?.instrument == now?.instrument,
    )
    kept_tests_are_fixed = tx.keeps_rule("a published test never changes", tests_are_fixed)
    proved require kept_tests_are_fixed

    no_flaws = catalog.all_changes(before.catalog, (_, was, now) => {
      was is not none or (now is some(added) and added.instrument.value.flaw() is none)
    })

    kept_no_flaws = tx.keeps_rule("no flawed test is published", no_flaws)
    proved require kept_no_flaws

    own_pupils = pupils.all_old_rows(before.pupils, row => row.owner == tx.user_id)
      and pupils.all_new_values(before.pupils, row => row.owner, teacher => teacher == tx.user_id)
    kept_own_pupils =
      tx.keeps_rule("a teacher changes only their own pupils", is_coordinator or own_pupils)
    proved require kept_own_pupils

    may_erase = pupils.all_changes(before.pupils, (_, _, now) => now is not none or is_coordinator)
    kept_may_erase = tx.keeps_rule("only a coordinator erases a pupil", may_erase)
    proved require kept_may_erase

    few_pupils = pupils.all_new_values(
      before.pupils,
      row => row.owner,
      teacher => pupils.count_by(it => it.teacher, teacher) <= 10_000,
    )
    tx.guard_rule(
      "the quota of pupils",
      few_pupils,
      message: "A teacher can have at most 10,000 pupils.",
    )

    own_assessments = assessments.all_changes(before.assessments, (_, was, now) => {
      (now else was) is some(row) and pupils.get(row.owner)?.owner == tx.user_id
    })

    kept_own_assessments =
      tx.keeps_rule("a teacher assesses only their own pupils", is_coordinator or own_assessments)
    proved require kept_own_assessments

    nothing_lost = assessments.all_changes(before.assessments, (_, was, now) => {
      row = was else return true
      kept = now else return contents(row).path.is_empty() or not pupils.has(row.owner)
      kept.owner == row.owner and contents(kept).continues(contents(row))
    })

    kept_nothing_lost = tx.keeps_rule("no mark is lost or rewritten", nothing_lost)
    proved require kept_nothing_lost

    has_pupil = assessments.all_new_values(
      before.assessments,
      row => row.owner,
      id => pupils.has(id),
    )
      and pupils.all_changes(
        before.pupils,
        (id, _, now) => now is not none or assessments.count_by(it => it.pupil, id) == 0,
      )
    kept_has_pupil = tx.keeps_rule("every assessment has a pupil", has_pupil)
    proved require kept_has_pupil

    // A chosen start is the one in the latest choice, which has a rule of its own below.
    starts_by_age = assessments.all_changes(before.assessments, (_, was, now) => {
      row = now else return true
      contents(row).is_start_chosen()
        or (was is some(earlier) and contents(earlier).start == contents(row).start)
        or after.item_for_age(row) == contents(row).start
    })

    kept_starts_by_age =
      tx.keeps_rule("an assessment starts at the item for the age", starts_by_age)
    proved require kept_starts_by_age

    // Otherwise the pupil would have no age, and their reports couldn't be shown.
    born_first = pupils.all_changes(before.pupils, (id, was, now) => {
      born = contents(now else return true).born
      born == contents(was else return true).born or after.is_born_first(id, born)
    })

    tx.guard_rule("no pupil is born after a sitting", born_first)

    // A birth date decides where to start until an item is given or a start is chosen.
    starts_follow_birth = pupils.all_changes(before.pupils, (id, was, now) => {
      born = contents(now else return true).born
      born == contents(was else return true).born or after.are_starts_current(id)
    })

    tx.guard_rule("a start follows the birth date until an item is given", starts_follow_birth)

    signed = Signature { by: tx.user_id, at: tx.now }
    changes_recorded = pupils.all_changes(before.pupils, (_, was, now) => {
      pupil = contents(now else return true)
      earlier = was else return pupil.birth_changes.is_empty() and pupil.name_changes.is_empty()
      pupil.continues(contents(earlier), signed)
    })

    kept_changes_recorded =
      tx.keeps_rule("every change of birth date or name is recorded", changes_recorded)
    proved require kept_changes_recorded

    // Its report leaves out that many, so a higher count would hide the next change.
    births_counted = assessments.all_changes(before.assessments, (_, was, now) => {
      row = now else return true
      was is not none or after.count_birth_changes(row.owner) == contents(row).earlier_birth_changes
    })

    kept_births_counted =
      tx.keeps_rule("an assessment begins with the count of birth changes", births_counted)
    proved require kept_births_counted

    names_counted = assessments.all_changes(before.assessments, (_, was, now) => {
      row = now else return true
      was is not none or after.count_name_changes(row.owner) == contents(row).earlier_name_changes
    })

    kept_names_counted =
      tx.keeps_rule("an assessment begins with the count of name changes", names_counted)
    proved require kept_names_counted

    // `continues` has made sure that a sitting moves only by one of these.
    moves_signed = assessments.all_changes(before.assessments, (_, was, now) => {
      row = now else return true
      known = if was is some(earlier) { contents(earlier).sitting_corrections.size } else { 0 }
      made = contents(row).sitting_corrections.get(known) else return true
      made.signed == signed and after.count_birth_changes(row.owner) == made.earlier_birth_changes
    })

    kept_moves_signed =
      tx.keeps_rule("a sitting correction says who made it and when", moves_signed)
    proved require kept_moves_signed

    // `continues` has made sure that the earlier choices are kept.
    choices_allowed = assessments.all_changes(before.assessments, (_, was, now) => {
      row = now else return true
      known = if was is some(earlier) { contents(earlier).start_changes.size } else { 0 }
      made = contents(row).start_changes.get(known) else return true
      contents(row).start_changes.size == known + 1
        and made.signed == signed
        and after.allows_start(row, made.to)
    })

    kept_choices_allowed =
      tx.keeps_rule("a choice of start is signed, and the test allows it", choices_allowed)
    proved require kept_choices_allowed

    // These match the two guarded rules about birth dates, for when it's the sitting that changes.
    sits_after_birth = assessments.all_changes(before.assessments, (_, was, now) => {
      row = now else return true
      is_same_first_sitting(was, row)
        or (pupils.get(row.owner) is some(pupil)
          and contents(pupil).born <= contents(row).first_sitting)
    })

    kept_sits_after_birth = tx.keeps_rule("no sitting is before the birth", sits_after_birth)
    proved require kept_sits_after_birth

    starts_follow_sitting = assessments.all_changes(before.assessments, (_, was, now) => {
      row = now else return true
      is_same_first_sitting(was, row) or not after.is_start_stale(row)
    })

    kept_starts_follow_sitting = tx.keeps_rule(
      "a start follows the first sitting until an item is given",
      starts_follow_sitting,
    )
    proved require kept_starts_follow_sitting

    // The two guarded rules about birth dates again, in terms that the prover can follow.
    if not tx.skips_proof {
      proved require every id: Text {
        if before.pupil(id) is some(was) and after.pupil(id) is some(now) and was.born != now.born {
          after.has_no_sitting_before(id, now.born) and after.has_no_stale_start(id)
        }
      }
    }

    few_assessments = assessments.all_new_values(
      before.assessments,
      row => row.owner,
      id => assessments.count_by(it => it.pupil, id) <= 1000,
    )
    tx.guard_rule(
      "the quota of assessments",
      few_assessments,
      message: "A pupil can have at most 1,000 assessments.",
    )
  }
}

// The rules may look inside anyone's row.
fn contents<T>(row: Private<T>) -> read T {
  row.read(private_rows.read_as(row.owner)) else panic("the reader is its owner's")
}

fn is_same_first_sitting(was: Private<Assessment>?, now: Private<Assessment>) -> Bool {
  was is some(earlier) and contents(earlier).first_sitting == contents(now).first_sitting
}

fn State.allows_start(self, row: Private<Assessment>, item: Int) -> Bool {
  @catalog.get(contents(row).instrument_id) is some(published)
    and published.instrument.value.allows_start(item)
}

fn State.count_birth_changes(self, pupil_id: Str) -> Int? {
  contents(try @pupils.get(pupil_id)).birth_changes.size
}

fn State.count_name_changes(self, pupil_id: Str) -> Int? {
  contents(try @pupils.get(pupil_id)).name_changes.size
}

// Its test's starting item for its pupil's age at the first sitting, if there is one.
fn State.item_for_age(self, row: Private<Assessment>) -> Int? {
  begun = contents(row)
  pupil = try @pupils.get(row.owner)
  published = try @catalog.get(begun.instrument_id)
  months = try age.in_months(contents(pupil).born, begun.first_sitting)
  try published.instrument.value.starting_item(months)
}

// Whether its start should follow the age, but is the one for some other age.
fn State.is_start_stale(self, row: Private<Assessment>) -> Bool {
  contents(row).start_follows_age()
    and @item_for_age(row) is some(item)
    and item != contents(row).start
}

// Whether that assessment is as it was in `earlier`, except that a stale start has been put right.
pub spec fn State.has_refreshed(self, earlier: State, id: Str) -> Bool {
  was = earlier.assessments.row(id) else return false
  now = @assessments.row(id) else return false
  if not earlier.is_start_stale(was) { return now == was }

  now.owner == was.owner
    and contents(now).keeps_record_of(contents(was))
    and contents(now).path == contents(was).path
    and contents(now).sitting_corrections == contents(was).sitting_corrections
    and contents(now).start_changes == contents(was).start_changes
    and earlier.item_for_age(was) == contents(now).start
}

pub spec fn State.has_no_stale_start(self, pupil_id: Str) -> Bool {
  every id: Text {
    if @assessments.row(id) is some(row) and row.owner == pupil_id { not @is_start_stale(row) }
  }
}

fn State.are_starts_current(self, pupil_id: Str) -> Bool {
  claim result == @has_no_stale_start(pupil_id)

  ids = @assessments.all_with_key(it => it.pupil, pupil_id).keys()
  ids.all(id => @assessments.get(id) is some(row) and not @is_start_stale(row))
}

pub spec fn State.has_no_sitting_before(self, pupil_id: Str, date: Date) -> Bool {
  every id: Text {
    if @assessments.row(id)?.owner == pupil_id and @assessment(id) is some(taken) {
      date <= taken.first_sitting
    }
  }
}

fn State.is_born_first(self, pupil_id: Str, born: Date) -> Bool {
  claim result == @has_no_sitting_before(pupil_id, born)

  ids = @assessments.all_with_key(it => it.pupil, pupil_id).keys()
  ids.all(id => @assessments.get(id) is some(row) and born <= contents(row).first_sitting)
}
