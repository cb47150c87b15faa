# Oral Assessment Examiner's Guide

An HTTP service for one school or district, which tells a teacher which test item to give next. After the samples, it starts at the item for the child's age and steps backward until there's a run of successes, the **floor**. It then goes forward until there's a run of misses, the **ceiling**, and reports the scores with the exact path taken. NOTES.md has the finer rules.

## Running it

    stet build
    COORDINATOR_NAME=cora COORDINATOR_PASSWORD='a long password' tmp/main

Those two settings add a coordinator, once for each name. It listens on `HOST` and `PORT` (127.0.0.1:8080), and saves in `DATA` (data/). In another terminal:

```sh
api() { curl -s "127.0.0.1:8080$1" -H "Authorization: Bearer $token" --json "$2"; echo; }
field() { sed -E "s/.*\"$1\":\"([^\"]*)\".*/\1/"; }

token=$(curl -s 127.0.0.1:8080/login --json '{"name":"cora","password":"a long password"}' | field token)
test=$(api /tests @examples/opposites.json | field id)
pupil=$(api /pupils '{"name":"Pip","born":"2019-03-01"}' | field id)
id=$(api /pupils/$pupil/assessments '{"test_id":"'$test'","date":"2026-03-02"}' | field id)

# Each reply's "next" says what to give.
api /assessments/$id/marks '{"kind":"sample","number":1,"mark":"correct","date":"2026-03-02"}'
for n in 6 5 4; do api /assessments/$id/marks '{"number":'$n',"mark":"correct","date":"2026-03-02"}'; done

# A second sitting reaches the ceiling, for a raw score of 6 and a standard score of 85.
for n in 7 8 9; do api /assessments/$id/marks '{"number":'$n',"mark":"incorrect","date":"2026-03-04"}'; done
curl -s 127.0.0.1:8080/assessments/$id/report -H "Authorization: Bearer $token"; echo

# This breaks the ceiling, so item 10 comes next.
api /assessments/$id/corrections '{"number":7,"mark":"correct","reason":"misheard"}'
```

## Routes

A star marks those for coordinators, and `?` an optional field.

| Route | Body | What it does |
|-|-|-|
| `POST /teachers` ★ | `name` | Invites a teacher. Hand them the `code`, which lasts a week |
| `GET /teachers` ★, `DELETE /teachers/:id` ★ | | Lists accounts, or shuts a teacher out |
| `POST /join` | `code`, `password` | Accepts an invitation |
| `POST /login` | `name`, `password` | Gives a bearer `token`, which `POST /logout` ends |
| `PUT /password` | `old_password`, `new_password` | Changes your password, and gives a new `token` |
| `POST /tests` ★ | as in [opposites.json](examples/opposites.json) | Publishes a test. Ages are in months, and ranges include both ends |
| `GET /tests`, `GET /tests/:id` | | Lists tests, or shows one |
| `POST /tests/:id/retire` ★ | | Stops new assessments with a test |
| `POST /pupils`, `PUT /pupils/:id` | `name`, `born` | Adds a pupil of your own, or amends one |
| `GET /pupils`, `GET /pupils/:id` | | Lists pupils, or shows one |
| `PUT /pupils/:id/teacher` ★ | `teacher_id` | Hands a pupil over, with their assessments |
| `DELETE /pupils/:id` ★ | | Erases a pupil, with their assessments |
| `POST /pupils/:id/assessments` | `test_id`, `date` | Begins an assessment |
| `GET /pupils/:id/assessments`, `GET /assessments/:id` | | Shows the `stage`, and what's `next` or else the `scores` |
| `POST /assessments/:id/marks` | `kind?`, `number`, `mark`, `date`, `note?` | Marks what was next |
| `POST /assessments/:id/corrections` | `kind?`, `number`, `mark`, `reason?` | Corrects a mark |
| `GET /assessments/:id/report` | | Shows the scores, each sitting's path and every correction |
| `DELETE /assessments/:id` | | Discards an assessment that has no marks |

A `kind` is `item` (the default) or `sample`, and a `mark` is `correct`, `incorrect` or `spoiled`. A `stage` is `samples`, `seeking_floor`, `seeking_ceiling` or `complete`. A list is `{"items", "next"}`, and takes `?limit=` and `?from=NEXT`. An error is `{"error", "message"}`. To retry a change to tests, pupils or assessments safely, send an `Idempotency-Key` header.

A test may have 1,000 items and 100 samples, in 4 MiB. A teacher may have 10,000 pupils, a pupil 1,000 assessments, and an assessment 1,000 corrections.

## What's proved, and what isn't

**Proved,** for every input on which the code gives an answer, and trusting the server library:
- The next item is the nearest one not yet given, backward from the start until there's a floor, and then forward until there's a ceiling. Each is the first such run, or the end of the test if there's none.
- The samples come before any item and never count. Nothing is given twice in an assessment.
- The raw score is the items below the floor plus the correct answers from floor to ceiling. There's no score while an item is still needed.
- If a correction leaves no run of successes, or none of misses, and there's an item just beyond that hasn't been given, testing reopens.
- An age is the whole months completed by the first sitting, never rounded up. The standard score comes from a table for that age, and a row for that raw score.
- A pupil or an assessment can be fetched only for that pupil's teacher or a coordinator.

**Checked on every change,** which saves nothing if it fails: no mark or correction is rewritten, or lost unless a coordinator erases the pupil. A teacher changes only their own pupils, a published test never changes, and the quotas hold.

**Only tested:** that an assessment gets its test's starting item and run lengths; that a fair mark or correction is accepted, and the latest correction counts; that a better answer never lowers the raw score; the refusal of gaps and overlaps in a test; the dates of sittings; the prompts, percentiles and path in a reply; accounts, and that no route passes on what it fetched to the wrong person; and that marks survive races, crashes and a full disk.
