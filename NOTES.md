# Notes

## Open questions
None.

## Rules that must always hold
1. I'm told the right item to give next: backward from the start until the floor, then forward until the ceiling, and no further. The start is the one for the child's age, unless someone chose another.
2. A child is never given the same item twice in one assessment.
3. The raw score is the items below the floor plus the correct answers from floor to ceiling. Samples never count, and there's no score while an item is still needed.
4. If I correct a mark and that breaks the floor or the ceiling, testing reopens.
5. A child's age comes from calendar dates and is never rounded up, and they're scored by the table for that age, unless too many items are spoiled.
6. The report shows exactly what happened. No mark or correction is lost or rewritten.
7. Only a child's own teacher and the coordinators can see or change that child's records.
8. No date that a report rests on changes without that report showing the old date, the new one, who changed it and when. Changing a date never changes a mark, or the order of the path.
9. An assessment's sittings stay in order, and none is before the child's birth.
10. A finished assessment either has the standard score for its age and raw score, or has none and a warning that says why.
11. With the same answers, a child gets the same floor, ceiling and raw score as if they had begun at the last start chosen.
12. With the same answers, changing the start after an item is marked never raises the raw score above what it would have been from any start that an item was given from.
13. The report shows every start that anyone chose, with who, when and why. Changing the start never changes or loses a mark.
14. A pupil is never refused as a duplicate unless the name and the birth date both match.
15. A request that's refused as a duplicate saves nothing.
16. If a correct answer in place of a spoiled item would have changed the raw score, a finished assessment has a warning about spoiled items.
17. In a newly published test, a higher raw score never gets a lower standard score or percentile at the same age.
18. A pupil's name never changes without each of their existing assessments' reports showing the old name, the new one, who changed it and when.
19. A teacher isn't warned about another teacher's pupil, since that would give away a child's name, birth date and id. So two teachers can each add the same child.

## Other rules
- The search steps backward first, even when the starting item is right. So the floor is never above the start, and marks above a new start never make one.
- After a drop back, the items that were jumped over are given on the way up. Those already given count like any others, unless the ceiling comes first.
- A spoiled item is a marked one, so a new start has to be below it too. Samples don't limit the start.
- Misses on the way down count toward the ceiling, which is the first run of misses above the floor. A right answer above it is reported, but earns nothing.
- A spoiled item below the floor is credited, like any other item there, and elsewhere it earns no point. It isn't given again, and it neither adds to a run nor breaks it.
- The age is that at the first sitting, for both the starting point and the scoring table.
- If item 1 is reached with no run of successes, it stands in for the floor, and nothing is credited. The last item stands in for a ceiling in the same way. Both show `is_established: false`.
- Every sample is given once, in order, before the first item. Missing one doesn't stop the test.
- Only the question that's next can be marked.
- A sitting is the marks that share a date. Dates never go backward, and there's no limit on the gap between sittings.
- The first mark has to carry the date that the assessment began with, since the starting item was chosen for that day. That day isn't a sitting until it has a mark, so it can't be moved before then. For another day, begin again.
- Sittings that have been merged are one from then on, and can't be split again.
- Dates are the teacher's own, and may be in the past. One that hasn't begun in any time zone is refused.
- If a month lacks a child's day of birth, they complete that month on the first of the next. So a child born on 29 February turns a year older on 1 March.
- A mark can be corrected at any time. Floor and ceiling are then found afresh, so a correction can also end testing, and a broken run needs no more items if those already given make another. A miss that ends up below the floor is credited.
- Amending a birth date rescores that pupil's assessments, and moving a first sitting rescores that one. Both keep the path. If no table has the new age, they show only a raw score. A birth date can't be after a sitting.
- Date changes are listed in the order they were made, even if the server's clock was set back between them.
- A birth date's 100 changes, and a name's, are counted for the pupil, whether or not they had an assessment then. When one has used its quota, the other can still be amended.
- Until its first item is marked, an assessment's starting item follows the birth date and the first sitting. It stays as it was if someone chose it, or if the test has no starting point for the new age.
- A choice of start can't be withdrawn. Choosing the age's own item is a choice like any other, so that start stays put too.
- A start change's `from` is as it was at the time, even if a date is mended later.
- A test is refused unless each age that it starts has just one starting point and one table, and each table has just one row for every raw score from 0 to the number of items.
- A child whose age has no starting point can begin that test only at a chosen start. If the test forbids that, the choice gets `fixed_start`, and not `age_out_of_range`.
- A child may take a test more than once.
- To mend a test, publish a new one and retire the old. Assessments that were begun keep the old one, and can be finished.
- An assessment that's never finished has no scores. Discarding one that has no marks discards its choices of start too.
- Scores and warnings are worked out afresh for each reply, so an assessment that was saved earlier follows today's rules too.
- An accented letter is the same whether it's typed as one character or two, and a no-break space is white space. Capitals follow Unicode's default rules, so "Strauß" matches "STRAUSS". An i is the same with or without its dot, even if it has an accent too.
- An ignored character isn't a break between words, so "Pip" and "Lee" with only U+200B between them match "PipLee". A name that has nothing but ignored characters isn't refused as blank.
- An ignored character between a Greek iota subscript and a separately typed accent does count, since names that matched before these were ignored have to match still.
- A handover isn't checked for duplicates, so it can give a teacher two pupils who match.
- A refusal isn't stored under its `Idempotency-Key`. So a repeat is checked afresh, and the same key can be sent again with `is_namesake`.
- Coordinators of equal rank can't dismiss each other.
- A dismissed teacher's pupils wait for a coordinator to hand them over, and their name stays on their marks. There's no password reset, so a teacher who forgets theirs is invited under a new name.
- After a pupil is handed over, their old teacher's repeat of any earlier request gets 409 `already_done` in place of its first reply. After an erasure, so does every coordinator's.
- A dismissed account has `shut: true` in `GET /teachers`. Other replies call that field `disabled`.
- An erased pupil's records can stay in the data folder for a day or two.
