# Notes

## Open questions
None.

## Rules that must always hold
1. **The next item.** A teacher is told the right item to give: backward from the start until the floor, then forward until the ceiling, and no further. The start is the one for the child's age, unless someone chose another. No item is given twice in one assessment.
2. **The raw score** is the items below the floor plus the correct answers from floor to ceiling. Samples never count, and there's no score while an item is still needed.
3. **Corrections.** If a corrected mark breaks the floor or the ceiling, testing reopens.
4. **The standard score.** A child's age comes from calendar dates and is never rounded up. A finished assessment has the standard score for that age and its raw score, or else has none and a warning that says why.
5. **Spoiled items.** With too many, there's no standard score. If a correct answer in place of one would have changed the raw score, a finished assessment has a warning about spoiled items.
6. **Scoring tables.** No test is published in which a higher raw score gets a lower standard score or percentile at the same age.
7. **Changes of start.** With the same answers, a child gets the same floor, ceiling and raw score as if they had begun at the last start chosen. A change after an item is marked never raises the raw score above what it would have been from any start that an item was given from.
8. **Sittings** stay in order, and none is before the child's birth.
9. **The record.** A report shows exactly what happened, and no mark or correction is lost or rewritten. It shows every start that anyone chose, with who, when and why. It shows every change to its dates or its pupil's name, with the old value, the new one, who and when. Changing a date or a start never changes a mark, or the order of the path.
10. **Privacy.** Only a child's own teacher and the coordinators can see or change that child's records. So even a refusal as a duplicate tells a teacher nothing of another teacher's pupil.
11. **Duplicates.** A pupil is never refused as a duplicate unless the name and the birth date both match, and that refusal saves nothing.

## Other rules

### Testing
- Missing a sample doesn't stop the test, and a child may take a test more than once.
- The search steps backward first, even when the starting item is right. So the floor is never above the start, and marks above a new start never make one.
- Misses on the way down count toward the ceiling, which is the first run of misses above the floor.
- If item 1 is reached with no run of successes, it stands in for the floor, and the last item stands in for a ceiling in the same way. Both show `is_established: false`.
- After a correction, the floor and ceiling are found afresh. So a correction can also end testing, and a broken run needs no more items if those already given make another. A miss that ends up below the floor is credited.
- A test's rows may come in any order, and neighbors may have equal scores. Percentiles are compared among all the rows that have one. The message names the table and the raw score where it first falls, unless the test has another flaw.

### Starts
- A child whose age has no starting point gets 409 `age_out_of_range`, unless a start is chosen. A choice at the beginning is checked after the other refusals, and gets `fixed_start` if the test forbids it, whatever the age.
- A new start has to be below spoiled items too. Samples don't limit it.
- After a drop back, the items that were jumped over are given on the way up. Those already given count like any others, unless the ceiling comes first.
- Choosing the age's own item is a choice like any other. No choice can be withdrawn, except by discarding an assessment that has no marks.
- For a choice at the beginning, `from` is the item for the age, or null if there was none. A mended date never changes a `from`.

### Dates
- Dates are the teacher's own, and one is in the future only if it hasn't begun in any time zone. There's no limit on the gap between sittings.
- If a month lacks a child's day of birth, they complete that month on the first of the next. So a child born on 29 February turns a year older on 1 March.
- The day that an assessment began with can't be moved until it has a mark. Even before then, a birth date can't be amended to a later day, unless that assessment is discarded.
- Date changes are listed in the order they were made, even if the server's clock was set back between them.

### Pupils
- Names are saved as typed, and any difference is a change of name. An old name matches nobody.
- Changes of birth date and of name are counted for the pupil, whether or not they had an assessment then. One past the quota gets 409 `too_many_corrections`, and the other detail can still be amended.
- To match names, white space at either end is dropped, and any run of it between words is one break. A no-break space is white space.
- Capitals follow Unicode's default rules, so "Strauß" matches "STRAUSS". But I, i, İ and ı are one letter, even with an accent. An accented letter is the same whether it's typed as one character or two, and the apostrophes U+0027 and U+2019 are one.
- U+00AD, U+200B to U+200F, U+2060 and U+FEFF are ignored in a match, except between a Greek iota subscript and a separately typed accent. They aren't a break between words, and a name that has nothing else isn't refused as blank.
- The check for duplicates comes after the other refusals, except the quota of pupils. `is_namesake` skips it for that request, and isn't saved.
- A handover isn't checked for duplicates. Two pupils who match both stay, and can be amended.

### Accounts and retries
- A dismissed teacher's pupils wait for a coordinator to hand them over. Their name stays on their marks, and can't be invited again.
- A dismissed account has `shut: true` in `GET /teachers`. Other replies call that field `disabled`.
- A refusal isn't stored under its `Idempotency-Key`. So a repeat is checked afresh, and the same key can be sent again with `is_namesake`.
- After a pupil is handed over, their old teacher's repeat of any earlier request gets 409 `already_done` in place of its first reply. After an erasure, so does every coordinator's.
