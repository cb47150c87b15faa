# Reviews

## 2027-01-08, of 9009a83

**No bug found.**

### What I tried
All of it was on the built server.
- **Rules.** About 30,000 drawn marks, corrections, changes of start, moved sittings and amended birth dates, on 591 tests of up to 25 items, with birthdays at the ends of months and on 29 February. After each, the report agreed with a model written for this review.
- **Input.** Names in several scripts, with odd capitals, accents and white space. Malformed and extreme dates, item numbers and percentiles. Paging through pupils, teachers and tests.
- **People.** A stranger and another teacher on each route about a pupil or an assessment. Dismissed accounts, a replaced invitation and a changed password. Repeats after a handover, an erasure and a restart.
- **Races.** Of 32 identical additions from 16 callers at once, one was taken. So was one of 32 marks.
- **Storage.** A kill during writes lost none of 3,208 acknowledged pupils. The server refused to start on a journal cut in half, or on a folder in use. Data from f7e3841 and 711dc23 opened with the same scores, and its pupils were caught as duplicates.
- **Size.** One pupil with 1,000 assessments on a test of 1,000 items, 50 of them finished, was listed, amended, handed over and erased. The slowest was an amendment that moved 950 starts, at 0.6 s.

I didn't try a full disk, or wait to see an erased pupil leave the data folder.

### For the owner to decide
README.md or NOTES.md allows each of these, but each could hurt someone. The scores are on examples/opposites.json, for a child born 2019-03-01 and tested on 2026-03-02.
1. **Two spoiled items can lower a standard score with no warning.** A child who knows items 1 to 8 gets 100. With items 4 and 5 spoiled, they get 85. The reply has `spoiled: 2`, but `warnings` is empty. Should any spoiled item that costs a point bring a warning?
2. **A spoiled item below the floor earns a point,** as rule 3 has it, though NOTES.md also says "A spoiled item earns no point". Mark 6 and 5 correct, 4 incorrect, 3 to 1 spoiled and 7 to 9 incorrect, for a raw score of 2 and `too_many_spoiled`. Then correct item 4. The three spoiled items are credited, for a raw score of 6 with `spoiled: 0` and no warning. If that's wanted, the line in NOTES.md needs "from floor to ceiling".
3. **A child can still get two records.** Ann and Bob each added Pip Lee, born 2019-03-01, and both got 201, though the ticket refuses a match with anyone on record. That's the open question in NOTES.md. Handing Ann's Pip to Bob then gave him both, with no warning even to the coordinator, who may see both.
4. **Some spellings of one name aren't caught.** "AYDIN" was added beside "Aydın", and "ipek" beside "İpek", though in Turkish they differ only in capitals. So was "Pip Lee" with an invisible U+200B after it, as pasted text can have.
5. **A dismissed coordinator can get back in as a teacher.** Cora invited "spare", kept the code and was dismissed. The code still worked, and that account could read a test's items and answers. README.md says to check the list of teachers. Should a dismissal withdraw that person's open invitations?
6. **A merge of sittings can't be undone.** After a sitting of 4 March was moved onto 2 March by mistake, moving it back took both days' marks. Each step's `first_date` still shows the truth.
7. **A birth date amended under an early build changes a score with no record.** An amendment under f7e3841 took a standard score from 85 to 100. Today's report has no `date_changes` for it, only `start_not_for_age`.

## 2027-01-08, second review, of 6e92792

**No bug found.** I looked where the first review hadn't.

### What I tried
It was on the built server, except where it says "simulated".
- **A full disk,** by a cap on file size, and simulated. Writes got 507 and saved nothing, reports could still be read, and marking went on once there was room. In the simulation, an erasure and a dismissal got 507 too.
- **Time,** simulated. An erased pupil's name left the data folder within 35 hours, with or without restarts. An invitation lasted a week. A handover with the clock set back still withheld the old teacher's repeats.
- **The data folder.** Through a link, it worked, and kept a second server out. Replaced while in use, it gave 503 and acknowledged nothing. A journal that was emptied, removed or altered in the middle was refused. After a kill, damage to its last record lost that one mark, which the log reported, and an older copy put in its place opened without comment.
- **Going back** to f7e3841, 711dc23 and 025900b, and forward again, with changed dates, a changed start or `fixed_start`. Each older build either refused the data or left the report and the test as they were.
- **Races between different requests,** 100 times each: a mark against a discard, an erasure, a handover, an amended birth date and its own repeats, and a moved sitting against an amended birth date. Each ended as one order or the other would.
- **Input.** Misspelled, repeated and null fields, bad UTF-8, and percentiles such as 99.95, which are refused and not rounded. Odd and taken names for accounts, and wrong `COORDINATOR_` settings. README.md's example gives what it says.
- **Size.** Tests of 60,000 and 72,000 scoring rows took 0.2 s to publish or fetch. A teacher with 10,000 pupils couldn't add or be handed another. A pupil with 1,000 assessments and 50 MB of notes was amended in 0.8 s, handed over and erased.

### For the owner to decide
The documents allow each of these, but each could hurt someone. They're numbered on from the first review's, and the scores are on examples/opposites.json, for a child born 2019-03-01.

8. **A sample alone can decide the scoring table, with no warning.** A child who knows items 1 to 6 takes every item on 2026-03-27. With the sample on that day too, they get 85. With the sample on 2026-02-27, before their birthday, they get 100, and `warnings` is empty. The age is that at the first sitting, and `long_gap` needs over 30 days. Should it warn when the sittings span two tables?
9. **A scoring table can fall as the raw score rises.** With 170 typed for 70 in the first row for 84 to 107 months, the test was published. A child who missed every item given got a standard score of 170 at percentile 2.3, with no warning. Should such a table be refused?
10. **A report doesn't say that its test was retired.** The way to mend a test like that one is to retire it, but its reports keep their scores and give no sign. Nor does any route list a test's assessments, so a coordinator has to look through every pupil's to find them.
11. **A change of name leaves no record.** Pip Lee, with a finished assessment, was amended to "Sam Roe". The report then gave Pip's marks and scores as Sam's, with no trace of the old name. A teacher who amends the wrong pupil can do that by accident.
12. **An assessment marked under the wrong pupil stays there.** Once it has a mark, even a coordinator's `DELETE` gets `has_marks`, and no route moves or voids it. The only way out is to erase that pupil, with their real assessments.
13. **A dismissal can't be undone.** No route lets the account back in, and inviting the same name gets 409 `taken`. A teacher who's dismissed by mistake needs a new name, and each pupil handed over one at a time.
