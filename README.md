# Oral Assessment Examiner's Guide

This is an HTTP service for the special education teachers of one school or district. An oral test has many items of increasing difficulty, and only a slice of them suits each child. The service tells the teacher which item to give next, and then reports the scores with the exact path taken.

After the sample items, testing starts at the item for the child's age. It steps backward until there's a run of successes, the **floor**, and then forward until there's a run of misses, the **ceiling**. The **raw score** is the items below the floor plus the correct answers from floor to ceiling. The table for the child's age turns that into a standard score and a percentile.

A **coordinator** publishes tests, invites teachers and can work with every pupil. A **teacher** works only with their own pupils.

[NOTES.md](NOTES.md) has the finer rules, and [AGENTS.md](AGENTS.md) is a guide to the code.

## Assess a child

Build the server, and start it with a first coordinator. It listens on `HOST` and `PORT` (127.0.0.1:8080), and saves in `DATA` (data/).

```sh
stet build
COORDINATOR_NAME=cora COORDINATOR_PASSWORD='a long password' tmp/main
```

Run the rest in another terminal, from the same folder. It needs curl 7.82 or later.

```sh
get() { curl -s "127.0.0.1:8080$1" -H "Authorization: Bearer $token"; echo; }
post() { curl -s "127.0.0.1:8080$1" -H "Authorization: Bearer $token" --json "$2"; echo; }
field() { sed -E "s/.*\"$1\":\"([^\"]*)\".*/\1/"; }

# Log in, publish the example test, add a pupil and begin an assessment.
token=$(curl -s 127.0.0.1:8080/login --json '{"name":"cora","password":"a long password"}' | field token)
test=$(post /tests @examples/opposites.json | field id)
pupil=$(post /pupils '{"name":"Pip","born":"2019-03-01"}' | field id)
id=$(post /pupils/$pupil/assessments '{"test_id":"'$test'","date":"2026-03-02"}' | field id)

# Each reply's "next" says what to give. Pip is seven, so item 6 follows the sample.
post /assessments/$id/marks '{"kind":"sample","number":1,"mark":"correct","date":"2026-03-02"}'

# Three successes make the floor.
for n in 6 5 4; do post /assessments/$id/marks '{"number":'$n',"mark":"correct","date":"2026-03-02"}'; done

# Two days later, three misses make the ceiling. The raw score is 6, and the standard score 85.
for n in 7 8 9; do post /assessments/$id/marks '{"number":'$n',"mark":"incorrect","date":"2026-03-04"}'; done
get /assessments/$id/report

# This correction breaks the ceiling, so testing reopens at item 10.
post /assessments/$id/corrections '{"number":7,"mark":"correct","reason":"misheard"}'
```

## Reference

A star marks a route for coordinators, and `?` an optional field. An error is `{"error", "message"}`. A list is `{"items", "next"}`, and takes `?from=NEXT` and a `?limit=` of 1 to 200, which is 50 by default. To retry a change to tests, pupils or assessments safely, send an `Idempotency-Key` header.

### Managing accounts

| Route | Body | What it does |
|-|-|-|
| `POST /teachers` ★ | `name` | Invites a teacher. Hand them the `code`, which lasts a week |
| `POST /join` | `code`, `password` | Accepts an invitation |
| `POST /login` | `name`, `password` | Gives a bearer `token`, which `POST /logout` ends |
| `PUT /password` | `old_password`, `new_password` | Changes your password, and gives a new `token` |
| `GET /teachers` ★ | | Lists accounts |
| `DELETE /teachers/:id` ★ | | Dismisses a teacher, or a coordinator of lower rank |

To add a coordinator, restart the server with a new `COORDINATOR_NAME` and `COORDINATOR_PASSWORD`. To replace one who has left, also set `COORDINATOR_RANK=2` (the default is 1), and have the newcomer dismiss them.

### Publishing a test

| Route | Body | What it does |
|-|-|-|
| `POST /tests` ★ | as in [opposites.json](examples/opposites.json) | Publishes a test |
| `GET /tests`, `GET /tests/:id` | | Lists tests, or shows one with its `definition` |
| `POST /tests/:id/retire` ★ | | Stops new assessments with a test. Those under way can be finished |

Ages are in months, and ranges include both ends. Add `fixed_start: true` to forbid choosing a start. A published test never changes, so to mend one, publish another and retire the first.

A test gets 400 `flawed_test`, with a message that names the flaw, unless all of these hold:
- It has a starting point, and its runs and starting points fit its items.
- No age has two starting points or two tables, and each age with a starting point has a table.
- Each table has just one row for every raw score from 0 to the number of items.
- Within a table, a higher raw score never has a lower standard score or percentile.

### Keeping a list of pupils

| Route | Body | What it does |
|-|-|-|
| `POST /pupils` | `name`, `born`, `is_namesake?` | Adds a pupil of your own |
| `PUT /pupils/:id` | `name`, `born`, `is_namesake?` | Amends a pupil |
| `GET /pupils`, `GET /pupils/:id` | | Lists pupils, or shows one |
| `PUT /pupils/:id/teacher` ★ | `teacher_id` | Hands a pupil over, with their assessments |
| `DELETE /pupils/:id` ★ | | Erases a pupil, with their assessments |

Two pupils match if they have the same birth date and the same name, apart from capitals, spacing and a few other ways of typing it. If an addition or an amendment makes a new match with someone in your list, it gets 409 `duplicate_pupil`, and the message has the first such pupil's id. For a real namesake, send `is_namesake: true`.

### Giving a test

| Route | Body | What it does |
|-|-|-|
| `POST /pupils/:id/assessments` | `test_id`, `date`, `starting_item?`, `reason?` | Begins an assessment |
| `GET /pupils/:id/assessments`, `GET /assessments/:id` | | Shows the `stage`, and what's `next` or else the `scores` |
| `POST /assessments/:id/marks` | `kind?`, `number`, `mark`, `date`, `note?` | Marks what was next, and nothing else |
| `DELETE /assessments/:id` | | Discards an assessment that has no marks |

A `stage` is `samples`, `seeking_floor`, `seeking_ceiling` or `complete`. A `kind` is `item` (the default) or `sample`, and a `mark` is `correct`, `incorrect` or `spoiled`. A spoiled item isn't given again, and neither adds to a run nor breaks it. It earns no point unless it's below the floor.

A **sitting** is the marks that share a date. The first mark needs the date that the assessment began with, and later dates can't go backward or be in the future. The child's age is that at the `first_sitting`.

### Choosing where to start

To begin at any item, send both `starting_item` and `reason`. That works even if the test has no starting point for the child's age. To change the start before the floor is found, send the same two fields to `POST /assessments/:id/start_changes`. Any remaining samples come first, and the search then goes backward from the new start. A reply's `starting_item` is the start as it stands, and `is_start_chosen` says whether someone chose it.

A choice is refused with 409 and the first of these that applies:

| Refusal | Why |
|-|-|
| `fixed_start` | The test forbids it |
| `no_such_item` | The test has no item of that number |
| `too_late` | The floor has been found, and no correction has broken it |
| `same_start` | That's the starting item already |
| `not_lower` | It isn't below every item that has been marked |
| `too_many_corrections` | The assessment has used its quota |

### Mending a mark or a date

| Route | Body | What it does |
|-|-|-|
| `POST /assessments/:id/corrections` | `kind?`, `number`, `mark`, `reason?` | Corrects a mark |
| `POST /assessments/:id/sitting_corrections` | `date`, `new_date`, `reason?` | Moves a whole sitting to another date |

Both work even after testing is over, and a correction that breaks a run reopens it. Moving the first sitting, or amending the birth date, rescores the assessment for the new age and keeps its path. Until an item is marked or a start is chosen, it also moves the start to the item for that age, if the test has one.

A move is refused with the first of these that applies:

| Refusal | Why |
|-|-|
| 409 `no_such_sitting` | No mark has `date` |
| 409 `same_date` | The two dates are equal |
| 400 `future_date` | `new_date` is in the future |
| 409 `before_birth` | `new_date` is before the pupil's birth |
| 409 `wrong_date` | It would pass another sitting |
| 409 `too_many_corrections` | The assessment has used its quota |

### Reading a report

`GET /assessments/:id/report` shows the scores and these four lists, oldest first. Each step, correction and change has `recorded`, which says who made it and when.

| List | What it has |
|-|-|
| `sittings` | Each sitting's `path`. A step has its `mark`, its `corrections`, and the `first_mark` and `first_date` that it was sent with. Once testing is complete, an item's `counts_as` is `credited` (below the floor), `scored` or `above_ceiling` |
| `date_changes` | Each move of a sitting, and each change of birth date since the assessment was begun, with `kind` (`sitting` or `birth`), `from`, `to` and `reason` |
| `start_changes` | Each choice of start, with `from`, `to`, `reason` and `after_steps`, which is how many samples and items had been marked |
| `name_changes` | Each change of the pupil's name since the assessment was begun, with `from` and `to` |

Every reply that has a `stage` also has `warnings`. They refuse nothing, and don't change what's next. Those that hold are listed in this order:

| Warning | It holds when |
|-|-|
| `long_gap` | The last sitting is more than 30 days after the first |
| `no_table` | The test has no table for the age, so there's no standard score or percentile |
| `start_not_for_age` | The starting item isn't the test's for the age, or the test has none for it |
| `too_many_spoiled` | Testing is complete, and three or more items from floor to ceiling are spoiled, or all are. There's no standard score or percentile |
| `correct_above_ceiling` | Testing is complete, and an item above the ceiling is correct. It earns nothing |
| `some_spoiled` | Testing is complete, an item at or above the floor is spoiled, and `too_many_spoiled` doesn't hold. The scores may understate the child |
| `outgrew_table` | By the last sitting, the child was too old for the table that scores them |

## Limits

**Sizes.** A test may have 1,000 items and 100 samples, in 4 MiB. A teacher may have 10,000 pupils. A pupil may have 1,000 assessments, 100 changes of birth date and 100 of name. An assessment's quota is 1,000 corrections, moves and choices of start together. A name may have 200 bytes, a note or a reason 500, and a prompt or an answer 2,000.

**Some things can't be undone.**
- An assessment that has marks can't be voided, or moved to another pupil.
- Moving a sitting onto its neighbor's date merges them, and they can't be split again.
- A dismissal can't be undone, and a dismissed coordinator's open invitations still work. The teachers whom they invited stay too, so check the list.
- There's no password reset, so a teacher who forgets theirs has to be invited under a new name.

**Some things aren't caught, or aren't shown.**
- A typo that keeps a scoring table in order isn't caught, such as 7 for 70 in the lowest row.
- A report doesn't say that its test was retired.
- Most accents, punctuation and invisible characters make a name different, so "Isik" doesn't match "Işık", nor "ONeil" "O'Neil".
- A teacher isn't warned about a match with another teacher's pupil, so two teachers can each add the same child.
- An erased pupil's records can stay in the data folder for a day or two.

**Back up before you upgrade.** Data from an earlier build opens as it is, but that build may refuse what this one saves. A report can't list a change of name or birth date that an earlier build didn't record. A test that such a build accepted stays usable, even if a table's scores fall.

## What's proved, and what's only tested

`stet prove` checks the proofs, which cover every input. `stet test --scripts` runs the tests.

### Proved

**Tests**
- A test is accepted exactly when it meets the four conditions above. No route publishes any other, or changes a published one except to retire it.

**What to give next**
- An age is the whole months completed, never rounded up. The start is the chosen item, or else the one for the age, and it follows a mended date as described above.
- The samples come first, in order, and never count. Nothing is given twice in an assessment.
- The next item is the nearest one not yet given, backward until there's a floor, and then forward until there's a ceiling. Each is the first run that's long enough, or else the end of the test.
- If a correction leaves no floor or no ceiling, the scores are withdrawn, and testing reopens at the nearest item not yet given in that direction, if there is one.

**Scores**
- A reply has the right stage, age, start, question, floor, ceiling and raw score, and no score while an item is still needed. It has each warning exactly when it holds, in order.
- The standard score and percentile come from the table for the age and the row for the raw score. A finished assessment lacks a standard score exactly when it has `no_table` or `too_many_spoiled`.
- Unless a finished assessment has a warning about spoiled items, other answers in their place would give the same raw score. If it has a standard score and no `outgrew_table`, the age on any day from the first sitting to the last would give the same standard score and percentile for that raw score.
- With the same answers, a child gets the same floor, ceiling and raw score as if they had begun at the last start chosen. A change of start never gives a higher raw score than a start that an item was given from. Raising the start before any item is marked can raise the score.

**Changes and the record**
- A mark is accepted exactly when it names what's next and its date is allowed. A correction is accepted exactly when it changes a mark that was given, up to the quota. A move or a change of start is accepted exactly when none of its refusals applies.
- Each is saved as it was sent, in that assessment alone, and the latest correction counts. A move changes no mark and nothing in the order of the path, and a change of start changes no step.
- No route rewrites a mark or a correction, or loses one unless a coordinator erases the pupil. None changes a name, a birth date, a sitting's date or a chosen start without saving the old value, the new one, the caller and the time, or rewrites that record.
- Sittings stay in order. No route puts one before the child's birth or the birth after one, or saves a choice of start that the test forbids.
- A report's four lists have just the steps, corrections and changes described above. Who made each, and the order of the date changes, are only tested.

**Pupils and privacy**
- A new pupil is accepted exactly when their birth date isn't in the future and they aren't a duplicate, up to the quota. An amendment that's otherwise in order is accepted exactly when it makes no new duplicate. Nobody is refused as a duplicate unless both the name and the birth date match, and that refusal saves nothing.
- Only a pupil's teacher or a coordinator can fetch or change that pupil or their assessments.
- Other teachers' records make no difference to what a teacher is told, even in a refusal, when they fetch, add or amend a pupil, or fetch, begin, mark or mend an assessment or change its start. That doesn't cover lists, the other routes that write, the choice of a new id, or timing.

The proofs trust the server library. They leave out JSON, sign-in, and the few lines in each handler that pass the caller in and the answer out, so "accepted exactly when" is about a request that's well formed. They say nothing of a request that panics, which gets 500 and saves nothing.

### Checked on every change

The quotas of pupils and assessments aren't proved. They're checked on every change, which saves nothing if a check fails. Each rule above about what no route does is checked then too.

### Only tested

- The whole server agrees with a paper form through drawn assessments of up to 14 items, and with a plain register through drawn changes to pupils. A script takes the built server through the largest test, the most changes and a full list of pupils.
- Names are compared as described, and a duplicate's message has the right id.
- The right dates count as future ones, each refusal has the right code, and a refused test's message names the right flaw.
- A report's parts are put together correctly, with the right names and birth date.
- A right answer in place of any other never lowers the raw score, on tests of seven items with runs of two.
- No route tells another teacher of a new pupil or of work on an assessment, and a repeated request doesn't show a teacher a pupil whom they've lost, or anyone a pupil who's been erased. Timing isn't tested.
- Marks and changes survive races, crashes and a full disk, and none of those lets a duplicate in.
- Lists and accounts work, an erased pupil's names leave the data folder, and an earlier build's data follows today's rules.
