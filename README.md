# Oral Assessment Examiner's Guide

An HTTP service for one school or district, which tells a teacher which test item to give next. After the samples, it starts at the item for the child's age, or one that the teacher chooses, and steps backward until there's a run of successes, the **floor**. It then goes forward until there's a run of misses, the **ceiling**, and reports the scores with the exact path taken. NOTES.md has the finer rules.

## Running it

    stet build
    COORDINATOR_NAME=cora COORDINATOR_PASSWORD='a long password' tmp/main

Those two settings add a coordinator, once for each name. A coordinator can only be shut out by one of higher rank. So if one leaves, restart with a new name and `COORDINATOR_RANK=2` (the default is 1), and have the newcomer dismiss them. The teachers whom they invited stay, so check that list too.

Data from an earlier build opens as it is, but that build may refuse what this one saves. So back up before you upgrade.

The server listens on `HOST` and `PORT` (127.0.0.1:8080), and saves in `DATA` (data/). In another terminal:

```sh
api() { curl -s "127.0.0.1:8080$1" -H "Authorization: Bearer $token" --json "$2"; echo; }
field() { sed -E "s/.*\"$1\":\"([^\"]*)\".*/\1/"; }

token=$(curl -s 127.0.0.1:8080/login --json '{"name":"cora","password":"a long password"}' | field token)
test=$(api /tests @examples/opposites.json | field id)
pupil=$(api /pupils '{"name":"Pip","born":"2019-03-01"}' | field id)
id=$(api /pupils/$pupil/assessments '{"test_id":"'$test'","date":"2026-03-02"}' | field id)

# Each reply's "next" says what to give.
api /assessments/$id/marks '{"kind":"sample","number":1,"mark":"correct","date":"2026-03-02"}'
for n in 6 5 4; do api /assessments/$id/marks '{"number":'$n',"mark":"correct","date":"2026-03-02"}'; done

# A second sitting reaches the ceiling, for a raw score of 6 and a standard score of 85.
for n in 7 8 9; do api /assessments/$id/marks '{"number":'$n',"mark":"incorrect","date":"2026-03-04"}'; done
curl -s 127.0.0.1:8080/assessments/$id/report -H "Authorization: Bearer $token"; echo

# This breaks the ceiling, so item 10 comes next.
api /assessments/$id/corrections '{"number":7,"mark":"correct","reason":"misheard"}'
```

## Routes

A star marks those for coordinators, and `?` an optional field.

| Route | Body | What it does |
|-|-|-|
| `POST /teachers` ★ | `name` | Invites a teacher. Hand them the `code`, which lasts a week |
| `GET /teachers` ★, `DELETE /teachers/:id` ★ | | Lists accounts, or shuts out a teacher, or a coordinator of lower rank |
| `POST /join` | `code`, `password` | Accepts an invitation |
| `POST /login` | `name`, `password` | Gives a bearer `token`, which `POST /logout` ends |
| `PUT /password` | `old_password`, `new_password` | Changes your password, and gives a new `token` |
| `POST /tests` ★ | as in [opposites.json](examples/opposites.json) | Publishes a test. Ages are in months, and ranges include both ends. Add `fixed_start: true` to forbid choosing a start |
| `GET /tests`, `GET /tests/:id` | | Lists tests, or shows one with its `definition` |
| `POST /tests/:id/retire` ★ | | Stops new assessments with a test |
| `POST /pupils`, `PUT /pupils/:id` | `name`, `born`, `is_namesake?` | Adds a pupil of your own, or amends one, unless that makes a duplicate |
| `GET /pupils`, `GET /pupils/:id` | | Lists pupils, or shows one |
| `PUT /pupils/:id/teacher` ★ | `teacher_id` | Hands a pupil over, with their assessments |
| `DELETE /pupils/:id` ★ | | Erases a pupil, with their assessments |
| `POST /pupils/:id/assessments` | `test_id`, `date`, `starting_item?`, `reason?` | Begins an assessment. The last two go together |
| `GET /pupils/:id/assessments`, `GET /assessments/:id` | | Shows the `stage`, and what's `next` or else the `scores` |
| `POST /assessments/:id/marks` | `kind?`, `number`, `mark`, `date`, `note?` | Marks what was next |
| `POST /assessments/:id/corrections` | `kind?`, `number`, `mark`, `reason?` | Corrects a mark |
| `POST /assessments/:id/sitting_corrections` | `date`, `new_date`, `reason?` | Moves a whole sitting to another date |
| `POST /assessments/:id/start_changes` | `starting_item`, `reason` | Changes where to start, or drops back |
| `GET /assessments/:id/report` | | Shows the scores, each sitting's path, every correction, the `date_changes`, the `start_changes` and the `name_changes` |
| `DELETE /assessments/:id` | | Discards an assessment that has no marks |

A `kind` is `item` (the default) or `sample`, and a `mark` is `correct`, `incorrect` or `spoiled`. A `stage` is `samples`, `seeking_floor`, `seeking_ceiling` or `complete`. A list is `{"items", "next"}`, and takes `?limit=` and `?from=NEXT`. An error is `{"error", "message"}`. To retry a change to tests, pupils or assessments safely, send an `Idempotency-Key` header.

A test gets 400 `flawed_test` if, within one table, a higher raw score has a lower standard score or a lower percentile. Equal values are fine, rows may come in any order, and percentiles are compared among all the rows that have one. The message names the table and the raw score where it first falls, unless the test has another flaw. **A typo that keeps the order isn't caught,** such as 7 for 70 in the lowest row. Tests that were published before this check stay usable, even if a table falls.

Two pupils match if they have the same birth date and the same name, apart from capitals, white space at either end, and how much of it lies between words. I, i, İ and ı are one letter, the apostrophes U+0027 and U+2019 are one, and U+00AD, U+200B to U+200F, U+2060 and U+FEFF are ignored wherever they are. **Other accents, punctuation and invisible characters still matter,** so "Isik" doesn't match "Işık", nor "ONeil" "O'Neil". Names are saved as typed. Pupils who are already saved are matched in the same way, and two of them who match both stay.

Adding a pupil who matches one in your `GET /pupils` gets 409 `duplicate_pupil`, and the message has the id of the first who's listed. So does an amendment, unless the two matched already. **A teacher isn't warned about another teacher's pupil,** whom they may not see, but a coordinator is warned about anyone's. For a real namesake, send `is_namesake: true`, which skips the check for that request and isn't saved. The other refusals come first, except for the quota of pupils.

Wherever there's a `stage`, there are `warnings`. They refuse nothing, and don't change what's next. Those that hold now are listed, in this order:

| Warning | It holds when |
|-|-|
| `long_gap` | The last sitting is more than 30 days after the first |
| `no_table` | The test has no scoring table for the age, so there's no standard score or percentile |
| `start_not_for_age` | The starting item isn't the test's for the age, or the test has none for it |
| `too_many_spoiled` | Testing is complete, and three or more items from floor to ceiling are spoiled, or all are. There's a raw score, but no standard score or percentile |
| `correct_above_ceiling` | Testing is complete, and an item above the ceiling is marked correct. That answer earns nothing |
| `some_spoiled` | Testing is complete, an item at or above the floor is spoiled, even above the ceiling, and `too_many_spoiled` doesn't hold. The scores may understate the child. Samples never count |
| `outgrew_table` | The test has a table for the age, and the child's age at the last sitting is past that table's ages. The age is still that at the first sitting |

A sitting can be moved whether or not testing is over. Moving it onto its neighbor's date merges them, and moving the first changes `first_sitting` and the age. Each step in the report keeps the date that it was sent with, as `first_date`. A move is refused with the first of these that applies:

| Refusal | Why |
|-|-|
| 409 `no_such_sitting` | No mark now has `date` |
| 409 `same_date` | The two dates are equal |
| 400 `future_date` | `new_date` hasn't begun in any time zone |
| 409 `before_birth` | `new_date` is before the pupil's birth |
| 409 `wrong_date` | It would pass another sitting |
| 409 `too_many_corrections` | The assessment has used its quota |

A report's `date_changes` has the assessment's sitting corrections, and each change of birth date since it was begun, oldest first. Each has `kind` (`birth` or `sitting`), `from`, `to`, `reason` and `recorded`, which says who and when. **Amendments made before the service kept this record can't be listed,** so an empty list doesn't rule one out.

A report's `name_changes` has each change of the pupil's name since the assessment was begun, oldest first, with `from`, `to` and `recorded`. Any difference in the name as typed is a change. After 100, another gets 409 `too_many_corrections`. An old name matches nobody, and is erased with the pupil. **Changes of name made before the service kept this record can't be listed.**

A teacher may begin at any item, even for a child whose age has no starting point, and may change the start until the floor is found. Any samples that remain come first, and the search then goes backward from the new start. Wherever there's a `stage`, `starting_item` is the start as it stands, and `is_start_chosen` says whether someone chose it. A mended date never moves a chosen start. A change is refused with 409 and the first of these that applies. At the beginning, the first two come after the usual refusals.

| Refusal | Why |
|-|-|
| `fixed_start` | The test forbids it |
| `no_such_item` | The test has no item of that number |
| `too_late` | The stage is `seeking_ceiling` or `complete`. A correction that reopens the search for the floor lifts this |
| `same_start` | That's the starting item already |
| `not_lower` | It isn't below every item that has been marked |
| `too_many_corrections` | The assessment has used its quota |

A report's `start_changes` has every choice, oldest first. Each has `from`, `to`, `after_steps` (how many samples and items had been marked), `reason` and `recorded`. For a choice at the beginning, `from` is the item for the age, or null if there was none.

Each step in a report has `counts_as`, which is `credited` below the floor, `scored` from floor to ceiling, or `above_ceiling`. It's null for samples, and until testing is complete.

A test may have 1,000 items and 100 samples, in 4 MiB. A teacher may have 10,000 pupils, a pupil 1,000 assessments, 100 changes of birth date and 100 of name, and an assessment 1,000 corrections, counting those of marks, those of sittings and every choice of start.

## What's proved, and what isn't

**Proved:**

*Tests*
- A test is accepted exactly when it has a starting point, its runs and starting points fit its items, no age has two starting points or two tables, each age with a starting point has a table, each table has just one row for every raw score, and no table's standard scores or percentiles fall. So on an accepted test, a higher raw score never gets a lower one at the same age.
- No route publishes any other test, or changes a published one except to retire it. One that an earlier build published may have a table that falls.

*What to give next*
- An age is the whole months completed by the first sitting, never rounded up.
- An assessment begins at the item that was chosen, or else at its test's item for the child's age. Until an item is marked or a start is chosen, mending the birth date or the first sitting moves the start to the item for the new age, if the test has one.
- The samples come first, in order, and never count. Nothing is given twice in an assessment.
- The next item is the nearest one not yet given, backward from the start until there's a floor, and then forward until there's a ceiling. Each is the first run of the length that the test sets, or the end of the test if there's none.
- If a correction leaves no floor or no ceiling, testing reopens: the reply has no scores, and names the nearest item not yet given in that direction. Misses below the floor don't prevent that. If every item in that direction has been given, the end of the test stands in.

*Scores*
- The raw score is the items below the floor plus the correct answers from floor to ceiling. There's no score while an item is still needed.
- The standard score and percentile come from the table for the child's age, and the row for their raw score. Both are withheld if three or more items from floor to ceiling are spoiled, or all are, so nobody gets them without answering an item.
- A reply has the right stage, age, start, `is_start_chosen`, floor, ceiling and scores, and the prompt and answer of the question that it names.
- A reply has each warning exactly when it holds, in order. A finished assessment has no standard score exactly when it has the warning `no_table` or `too_many_spoiled`.
- If a finished assessment has neither `some_spoiled` nor `too_many_spoiled`, other answers in place of its spoiled items would give the same raw score.
- If it has a standard score and no `outgrew_table`, the child's age on any day from the first sitting to the last would give the same standard score and percentile for that raw score.
- If a child gives the same answers, they finish with the same floor, ceiling and raw score as if they had begun at the last start chosen.
- With the same answers, their raw score after a change of start is no higher than it would have been from any start that an item was given from. Raising the start before any item is marked can raise the score.

*Changing an assessment,* which only the pupil's teacher or a coordinator may do
- A mark is accepted exactly when it names what's next, and its date is in order and not in the future. The first mark needs the date that the assessment began with.
- A correction is accepted exactly when it changes a mark that was given, up to the quota. The latest correction counts.
- Each mark and correction is saved as it was sent, in that assessment alone. No route rewrites one, or loses one unless a coordinator erases the pupil.
- Moving a sitting is accepted exactly when none of its refusals above applies. It gives that sitting's steps the new date, and changes no other step's date, no mark and nothing in the order of the path.
- Sittings are in order, and begin on `first_sitting`. No route puts one before the child's birth, or the birth after one.
- A change of start is accepted exactly when none of its refusals above applies. It changes no step. No route saves a choice that the test forbids, or moves a chosen start except by another choice.

*The record*
- Each choice of start, at the beginning too, is saved with the old start, the new one, the count of steps, the reason, the caller and the time. No route rewrites it, and it's lost only with the assessment.
- No route changes a pupil's name, a birth date or a sitting's date without saving the old one, the new one, the caller and the time, and none rewrites that record.
- A report's `sittings` have each mark, first date, note and correction, in order, and what each step counts as. Its `start_changes` have every choice, in order. Its `date_changes` have every move of a sitting, every change of birth date recorded since the assessment was begun, and nothing else. Its `name_changes` have just the changes of name recorded since then, in order. Putting those lists together into the report is only tested.

*Pupils*
- A new pupil is accepted exactly when their birth date isn't in the future and they aren't a duplicate, up to the quota. An amendment that's otherwise in order is accepted exactly when it makes no new duplicate. A duplicate is a match with a pupil whom the caller may see, unless `is_namesake` is set.
- Nobody is refused as a duplicate unless both the name and the birth date match, and that refusal changes no record. How two names are compared is only tested.
- A pupil or an assessment can be fetched by that pupil's teacher or a coordinator, and nobody else. No route lets a teacher change another's pupils.
- Other teachers' records make no difference to what a teacher is told, even in a refusal, when they fetch a pupil or an assessment, add or amend a pupil, begin an assessment, mark, correct, move a sitting or change a start. That doesn't cover lists, the other routes that write, the choice of a new id, or timing.

**Where the proofs stop.** They trust the server library, and leave out JSON, sign-in, and the few lines in each handler that pass the caller in and the answer out. So "accepted exactly when" is about a request that's well formed: a mark whose `note` is blank or over 500 bytes, say, gets 400 first. They also say nothing of a request that panics, which gets 500 and saves nothing.

**Checked on every change,** which saves nothing if a check fails: the quotas of pupils and assessments. Each rule above that says "no route" is checked then too, as well as proved.

**Only tested:**
- That the whole server agrees with a paper form, after each of a drawn sequence of marks, corrections, choices of start, moved sittings and amended names and birth dates, on drawn tests of up to 14 items. A script takes the largest test, with the most changes of date and name and the most choices of start, through the built server.
- That the server agrees with a plain register, after each of a drawn sequence of additions, amendments, handovers and erasures, and that a duplicate's message has the right id. The script also tries a duplicate among 9,998 namesakes.
- That no route tells another teacher of a new pupil, an assessment, a mark, a correction, a move or a change of start, and that a repeated request doesn't show a teacher a pupil whom they've lost, or anyone a pupil who's been erased. Timing isn't tested.
- That a right answer in place of any other never lowers the raw score, on tests of seven items with runs of two.
- Which dates are in the future, which code a refusal has, and which flaw a refused test's message names.
- That a test, an assessment and pupils saved by an earlier build follow today's rules.
- A report's `pupil_name`, `test_name` and `born`, who it says did each thing, and the order of its date changes.
- Lists and accounts.
- That an erased pupil's names, old ones too, leave the data folder.
- That marks and changes of date, name and start survive races, crashes and a full disk, and that none of those lets a duplicate in.
