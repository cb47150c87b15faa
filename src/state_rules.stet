// The rules that every change to the stored data has to pass, by subject. state.tests breaks each
// one on purpose. They work out their answers apart from the routes' code, so that one slip can't
// change both.
//
// Every rule is guarded: it's tested on each change, and a change that breaks it saves nothing. All
// but the quotas are also proved, by `keeps_rule` and `proved require`, so no route can break them.
part of state

fn catalog_rules(before: State, after: State, edit tx: Tx) {
  is_coordinator = tx.role >= coordinator_role
  by_coordinator = after.catalog.all_changes(before.catalog, (_, _, _) => is_coordinator)
  kept_by_coordinator = tx.keeps_rule("only a coordinator changes the catalog", by_coordinator)
  proved require kept_by_coordinator

  // Scores are worked out afresh from the test, so an edit would change old reports.
  tests_are_fixed = after.catalog.all_changes(
    before.catalog,
    (_, was, now) => was is none or was?.instrument == now?.instrument,
  )
  kept_tests_are_fixed = tx.keeps_rule("a published test never changes", tests_are_fixed)
  proved require kept_tests_are_fixed

  no_flaws = after.catalog.all_changes(before.catalog, (_, was, now) => {
    was is not none or (now is some(added) and added.instrument.value.flaw() is none)
  })

  kept_no_flaws = tx.keeps_rule("no flawed test is published", no_flaws)
  proved require kept_no_flaws
}

fn ownership_rules(before: State, after: State, edit tx: Tx) {
  State { pupils, assessments, .. } = after
  is_coordinator = tx.role >= coordinator_role

  own_pupils = pupils.all_old_rows(before.pupils, row => row.owner == tx.user_id)
    and pupils.all_new_values(before.pupils, row => row.owner, teacher => teacher == tx.user_id)
  kept_own_pupils =
    tx.keeps_rule("a teacher changes only their own pupils", is_coordinator or own_pupils)
  proved require kept_own_pupils

  may_erase = pupils.all_changes(before.pupils, (_, _, now) => now is not none or is_coordinator)
  kept_may_erase = tx.keeps_rule("only a coordinator erases a pupil", may_erase)
  proved require kept_may_erase

  own_assessments = assessments.all_changes(before.assessments, (_, was, now) => {
    (now else was) is some(row) and pupils.get(row.owner)?.owner == tx.user_id
  })

  kept_own_assessments =
    tx.keeps_rule("a teacher assesses only their own pupils", is_coordinator or own_assessments)
  proved require kept_own_assessments
}

// What has happened stays on record, and each new entry says truly who made it and when.
fn record_rules(before: State, after: State, edit tx: Tx) {
  State { pupils, assessments, .. } = after
  signed = Signature { by: tx.user_id, at: tx.now }

  // A sitting or a chosen start can move only by a new entry, which the last two rules here check.
  nothing_lost = assessments.all_changes(before.assessments, (_, was, now) => {
    row = was else return true
    kept = now else return contents(row).path.is_empty() or not pupils.has(row.owner)
    kept.owner == row.owner and contents(kept).check_keeps_record_of(contents(row))
  })

  kept_nothing_lost = tx.keeps_rule("no mark, date or start is lost or rewritten", nothing_lost)
  proved require kept_nothing_lost

  changes_recorded = pupils.all_changes(before.pupils, (_, was, now) => {
    pupil = contents(now else return true)
    earlier = was else return pupil.birth_changes.is_empty() and pupil.name_changes.is_empty()
    pupil.continues(contents(earlier), signed)
  })

  kept_changes_recorded =
    tx.keeps_rule("every change of birth date or name is recorded", changes_recorded)
  proved require kept_changes_recorded

  // Its report leaves out that many, so a higher count would hide the next change.
  changes_counted = assessments.all_changes(before.assessments, (_, was, now) => {
    row = now else return true
    if was is not none { return true }

    pupil = pupils.get(row.owner) else return false
    contents(row).earlier_birth_changes == contents(pupil).birth_changes.size
      and contents(row).earlier_name_changes == contents(pupil).name_changes.size
  })

  kept_changes_counted =
    tx.keeps_rule("an assessment begins with the counts of birth and name changes", changes_counted)
  proved require kept_changes_counted

  moves_signed = assessments.all_changes(before.assessments, (_, was, now) => {
    row = now else return true
    known = if was is some(earlier) { contents(earlier).sitting_corrections.size } else { 0 }
    made = contents(row).sitting_corrections.get(known) else return true
    pupil = pupils.get(row.owner) else return false
    made.signed == signed and made.earlier_birth_changes == contents(pupil).birth_changes.size
  })

  kept_moves_signed = tx.keeps_rule("a sitting correction says who made it and when", moves_signed)
  proved require kept_moves_signed

  choices_allowed = assessments.all_changes(before.assessments, (_, was, now) => {
    row = now else return true
    known = if was is some(earlier) { contents(earlier).start_changes.size } else { 0 }
    made = contents(row).start_changes.get(known) else return true
    contents(row).start_changes.size == known + 1
      and made.signed == signed
      and after.allows_start(row, made.to)
  })

  kept_choices_allowed =
    tx.keeps_rule("a choice of start is signed, and the test allows it", choices_allowed)
  proved require kept_choices_allowed
}

// A pupil is born by their first sitting, or they'd have no age and their report couldn't be shown.
// Either date can change, so that takes two rules.
fn date_rules(before: State, after: State, edit tx: Tx) {
  born_first = after.pupils.all_changes(before.pupils, (id, was, now) => {
    born = amended_birth(was, now) else return true
    after.check_no_sitting_before(id, born)
  })

  kept_born_first = tx.keeps_rule("no pupil is born after a sitting", born_first)
  proved require kept_born_first

  sits_after_birth = after.assessments.all_changes(before.assessments, (_, was, now) => {
    row = now else return true
    is_same_first_sitting(was, row)
      or (after.pupils.get(row.owner) is some(pupil)
        and contents(pupil).born <= contents(row).first_sitting)
  })

  kept_sits_after_birth = tx.keeps_rule("no sitting is before the birth", sits_after_birth)
  proved require kept_sits_after_birth
}

// Unless someone chose it, a start is the item for the age. Until an item is given, it follows both
// of the dates that the age comes from.
fn start_rules(before: State, after: State, edit tx: Tx) {
  starts_by_age = after.assessments.all_changes(before.assessments, (_, was, now) => {
    row = now else return true
    contents(row).is_start_chosen()
      or (was is some(earlier) and contents(earlier).start == contents(row).start)
      or after.item_for_age(row) == contents(row).start
  })

  kept_starts_by_age = tx.keeps_rule("an assessment starts at the item for the age", starts_by_age)
  proved require kept_starts_by_age

  starts_follow_birth = after.pupils.all_changes(before.pupils, (id, was, now) => {
    amended_birth(was, now) is none or after.check_no_stale_start(id)
  })

  kept_starts_follow_birth =
    tx.keeps_rule("a start follows the birth date until an item is given", starts_follow_birth)
  proved require kept_starts_follow_birth

  starts_follow_sitting = after.assessments.all_changes(before.assessments, (_, was, now) => {
    row = now else return true
    is_same_first_sitting(was, row) or not after.is_start_stale(row)
  })

  kept_starts_follow_sitting =
    tx.keeps_rule("a start follows the first sitting until an item is given", starts_follow_sitting)
  proved require kept_starts_follow_sitting
}

// These are only guarded, because an honest request can break them. The routes don't count, and
// it's the guard that refuses such a request, with 409 and the message.
fn quota_rules(before: State, after: State, edit tx: Tx) {
  State { pupils, assessments, .. } = after
  few_pupils = pupils.all_new_values(
    before.pupils,
    row => row.owner,
    teacher => pupils.count_by(it => it.teacher, teacher) <= 10_000,
  )
  tx.guard_rule(
    "the quota of pupils",
    few_pupils,
    message: "A teacher can have at most 10,000 pupils.",
  )

  few_assessments = assessments.all_new_values(
    before.assessments,
    row => row.owner,
    id => assessments.count_by(it => it.pupil, id) <= 1000,
  )
  tx.guard_rule(
    "the quota of assessments",
    few_assessments,
    message: "A pupil can have at most 1,000 assessments.",
  )
}

// The rules may look inside anyone's row.
fn contents<T>(row: Private<T>) -> read T {
  row.read(private_rows.read_as(row.owner)) else panic("the reader is its owner's")
}

// The new birth date, if the pupil was amended to one.
fn amended_birth(was: Private<Pupil>?, now: Private<Pupil>?) -> Date? {
  born = contents(try now).born
  if born == contents(try was).born { none } else { born }
}

fn is_same_first_sitting(was: Private<Assessment>?, now: Private<Assessment>) -> Bool {
  was is some(earlier) and contents(earlier).first_sitting == contents(now).first_sitting
}

fn State.allows_start(self, row: Private<Assessment>, item: Int) -> Bool {
  @catalog.get(contents(row).instrument_id) is some(published)
    and published.instrument.value.allows_start(item)
}

// Its test's starting item for its pupil's age at the first sitting, if there is one.
fn State.item_for_age(self, row: Private<Assessment>) -> Int? {
  begun = contents(row)
  pupil = try @pupils.get(row.owner)
  published = try @catalog.get(begun.instrument_id)
  months = try age.in_months(contents(pupil).born, begun.first_sitting)
  try published.instrument.value.starting_item(months)
}

// Whether its start should follow the age, but is the one for some other age.
fn State.is_start_stale(self, row: Private<Assessment>) -> Bool {
  contents(row).start_follows_age()
    and @item_for_age(row) is some(item)
    and item != contents(row).start
}

// Whether that assessment is as it was in `earlier`, except that a stale start has been put right.
pub spec fn State.has_refreshed(self, earlier: State, id: Str) -> Bool {
  was = earlier.assessments.row(id) else return false
  now = @assessments.row(id) else return false
  if not earlier.is_start_stale(was) { return now == was }

  now.owner == was.owner
    and contents(now).keeps_record_of(contents(was))
    and contents(now).path == contents(was).path
    and contents(now).sitting_corrections == contents(was).sitting_corrections
    and contents(now).start_changes == contents(was).start_changes
    and earlier.item_for_age(was) == contents(now).start
}

pub spec fn State.has_no_stale_start(self, pupil_id: Str) -> Bool {
  every id: Text {
    if @assessments.row(id) is some(row) and row.owner == pupil_id { not @is_start_stale(row) }
  }
}

// The code for `has_no_stale_start`.
fn State.check_no_stale_start(self, pupil_id: Str) -> Bool {
  claim result == @has_no_stale_start(pupil_id)

  ids = @assessments.all_with_key(it => it.pupil, pupil_id).keys()
  ids.all(id => @assessments.get(id) is some(row) and not @is_start_stale(row))
}

pub spec fn State.has_no_sitting_before(self, pupil_id: Str, date: Date) -> Bool {
  every id: Text {
    if @assessments.row(id)?.owner == pupil_id and @assessment(id) is some(taken) {
      date <= taken.first_sitting
    }
  }
}

// The code for `has_no_sitting_before`.
fn State.check_no_sitting_before(self, pupil_id: Str, born: Date) -> Bool {
  claim result == @has_no_sitting_before(pupil_id, born)

  ids = @assessments.all_with_key(it => it.pupil, pupil_id).keys()
  ids.all(id => @assessments.get(id) is some(row) and born <= contents(row).first_sitting)
}
