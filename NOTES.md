# Notes

## Open questions
1. **Does the search step backward even when the starting item is right?** We take SPEC.md at its word: after the starting item comes the one below it, and the floor is never above the start. Some published tests go forward first, and turn back only on a miss.
2. **Do misses met on the way down count toward the ceiling?** We say yes. The ceiling is the first run of misses above the floor, so a child who started too high gets nothing harder. A right answer above that run is reported, but earns no point.
3. **Should a spoiled item cost the child a point?** By SPEC.md's formula it does, if it's between floor and ceiling, since it isn't a correct answer. We follow that, and show beside the score how many there were.
4. **Which age counts when sittings straddle a birthday?** We use the age at the first sitting, for both the starting point and the scoring table.

## Rules that must always hold
1. I'm told the right item to give next: backward from the start until the floor, then forward until the ceiling, and no further.
2. A child is never given the same item twice in one assessment.
3. The raw score is the items below the floor plus the correct answers from floor to ceiling. Samples never count, and there's no score while an item is still needed.
4. If I correct a mark and that breaks the floor or the ceiling, testing reopens.
5. A child's age comes from calendar dates and is never rounded up, and they're scored by the table for that age.
6. The report shows exactly what happened. No mark or correction is lost or rewritten.
7. Only a child's own teacher and the coordinators can see or change that child's records.
