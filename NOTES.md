# Notes

## Open questions
1. **Does the search step backward even when the starting item is right?** We take SPEC.md at its word: after the starting item comes the one below it, and the floor is never above the start. Some published tests go forward first, and turn back only on a miss.
2. **Do misses met on the way down count toward the ceiling?** We say yes. The ceiling is the first run of misses above the floor, so a child who started too high gets nothing harder. A right answer above that run is reported, but earns no point.
3. **Should a spoiled item cost the child a point?** By SPEC.md's formula it does, if it's between floor and ceiling, since it isn't a correct answer. We follow that, and show beside the score how many there were. There's no limit, so an assessment with every item spoiled still gets a standard score, the lowest. We could withhold it past some number.
4. **Which age counts when sittings straddle a birthday?** We use the age at the first sitting, for both the starting point and the scoring table. There's no limit on the gap, so a child who's given a sample at five and every item at seven is scored as five, with no warning. We could refuse a sitting after some number of days.
5. **Should a report show that the birth date was amended?** An amendment can change a finished assessment's standard score, and no report says who made it or what the date was. It can also leave a path that began at another age's item, or an assessment that goes on though the child is now outside the test's ages. We could record amendments as we do corrections, and flag those assessments.
6. **Should a sitting's date be correctable?** It isn't. A date that's mistyped too late stays in the report, and later marks are refused on the true date. The only remedy is a new assessment, and the old one can't be removed.
7. **Should one coordinator be able to dismiss another?** Today only one of higher rank can, whom the server's operator has to add. Letting any of them would be handier, but a stolen password could then shut out the rest.

## Rules that must always hold
1. I'm told the right item to give next: backward from the start for the child's age until the floor, then forward until the ceiling, and no further.
2. A child is never given the same item twice in one assessment.
3. The raw score is the items below the floor plus the correct answers from floor to ceiling. Samples never count, and there's no score while an item is still needed.
4. If I correct a mark and that breaks the floor or the ceiling, testing reopens.
5. A child's age comes from calendar dates and is never rounded up, and they're scored by the table for that age.
6. The report shows exactly what happened. No mark or correction is lost or rewritten.
7. Only a child's own teacher and the coordinators can see or change that child's records.

## Other rules
- A spoiled item isn't given again. It neither adds to a run nor breaks it.
- If item 1 is reached with no run of successes, it stands in for the floor, and nothing is credited. The last item stands in for a ceiling in the same way. Both show `is_established: false`.
- Every sample is given once, in order, before the first item. Missing one doesn't stop the test.
- Only the question that's next can be marked.
- A sitting is the marks that share a date. Dates never go backward, and there's no limit on the gap between sittings.
- The first mark has to carry the date that the assessment began with, since the starting item was chosen for that day. For another day, begin again. A sitting's date can't be corrected.
- Dates are the teacher's own, and may be in the past. One that hasn't begun in any time zone is refused.
- If a month lacks a child's day of birth, they complete that month on the first of the next. So a child born on 29 February turns a year older on 1 March.
- A mark can be corrected at any time. Floor and ceiling are then found afresh, so a correction can also end testing, and a broken run needs no more items if those already given make another. A miss that ends up below the floor is credited.
- Amending a birth date rescores that pupil's assessments, and keeps their paths. If no table has the new age, they show only a raw score. A birth date can't be after a sitting.
- Until its first item is marked, an assessment's starting item follows the birth date. It stays as it was if the test has no starting point for the new age.
- A test is refused unless each age that it starts has just one starting point and one table, and each table has just one row for every raw score from 0 to the number of items.
- A child whose age has no starting point can't begin that test. Any other child may take it more than once.
- To mend a test, publish a new one and retire the old. Assessments that were begun keep the old one, and can be finished.
- An assessment that's never finished has no scores.
- A dismissed teacher's pupils wait for a coordinator to hand them over, and their name stays on their marks. There's no password reset, so a teacher who forgets theirs is invited under a new name.
- After a pupil is handed over, their old teacher's repeat of any earlier request gets 409 `already_done` in place of its first reply. After an erasure, so does every coordinator's.
- A dismissed account has `shut: true` in `GET /teachers`. Other replies call that field `disabled`.
- An erased pupil's records can stay in the data folder for a day or two.
