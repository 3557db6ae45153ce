# Reviews

## 2027-01-07, of af8598e

### Bugs, worst first
Grade 1 allows 0 days, grade 2 allows 30 and grade 3 allows 6 months, and their rechecks are 1 day, 7 days and 1 month. Segments are surveyed every 12 months. In the examples, today is 2027-01-08.

**1. Putting a wrong day right as README.md says keeps an overdue leak off the report.**
- Input: a leak is found on 2026-10-01 with grade 3. A survey of 2026-11-05 rechecks it as grade 2, but is entered under 2027-01-05. A supervisor takes that back. The surveyor enters it under 2026-11-05 without its recheck, since README.md says of a survey's leaks and rechecks, "leave them out when you enter the survey again".
- Right answer: the leak got worse on 2026-11-05, so it was due on 2026-12-05, and is overdue. The ticket asks that README.md say how to put such a slip right.
- What happened: its deadline stays 2027-02-04, and it isn't in the overdue report. Nothing warns of that. When the survey was sent with its recheck after all, the deadline became 2026-12-05 and the leak was listed. README.md's one exception speaks only of putting a leak on record twice, so it doesn't lead a reader to do that.

**2. Reading the whole of `GET /plan` takes minutes.**
- Input: 40 crews with 20,000 segments, each surveyed in the last two years with 3 leaks that are still open. An admin reads `GET /plan`, following `next` to its end.
- Right answer: seconds. SPEC.md expects tens of thousands of overdue leaks, and this is the only form of the plan for software. `/reports/plan` sends the same items in 1.7 s, and all 60,000 of `GET /leaks` are paged in 1.6 s.
- What happened: the 119,687 items took 132 s. With 222,230 it took 327 s, against 1.9 s for the page. One crew's 2,983 items took 0.5 s.

### For the owner to decide
NOTES.md or README.md gives each of these rules. I tried each, and each could hurt someone.

1. **A recheck outlives its survey, and hides a late one.** A grade 3 leak of 2026-10-01 has a late recheck in the plan. A survey that rechecks it is entered under 2027-01-05, and taken back. The recheck stays out of the plan, and is next due on 2027-02-05. A repair on 2026-12-02 gets 409, because of the visit that never happened.
2. **A leak keeps the wrong day of a survey that's taken back.** One of grade 2, found on 2026-11-05 but entered under 2027-01-05, is due on 2027-02-04 and isn't reported, though it's a month overdue. A regrade or a repair in December gets 409. Entering it again gives the regulator two leaks, and the false one can only be closed by a repair that never happened.
3. **A leak keeps the wrong segment too.** It stays in that crew's plan and their supervisor's mail, and the segment can never be deleted.
4. **The order of entry can decide whether a leak is overdue.** A leak is found on 2026-10-01 with a grade 4 that allows 12 months, which is then cut to 1. It's regraded to 5 on 2026-11-01, and back to 4 on 2026-11-20. Entered in that order, it's due on 2026-12-20. Entered the other way round, it's due on 2027-10-01.
5. **A same-day repair refuses a whole survey.** If a leak is rechecked and repaired on one day, and the repair is entered first, the survey gets 409, along with any new leaks in it. The reply says "that leak is closed", but not which.
6. **A supervisor whose token is revoked is still mailed,** with the places of leaks, until their crews are handed over.
7. **A segment that has never been surveyed is never late.** It's due today each day, and the mail counts it as coming. That includes one whose only survey was taken back, as the ticket asks.

### What else I tried, on the built server
- 5,000 random writes against a model of my own, with late regrades, rechecks, surveys taken back and changed intervals. The leaks, the segments, the overdue report and the plan, in pages of several sizes, all agreed with it.
- Bad dates, ids, fields and options, and 40 odd but allowed locations, which I read back from both CSVs and the overdue report. An empty `limit=` gets 400, unlike an empty `through=` or `crew_id=`.
- Strangers, another crew's surveyor, cookies, signing out from another site, and repeats under one `Idempotency-Key`.
- Racing surveys, take-backs, interval changes and deletions, and `kill -9` among 8 writers who then retried. Nothing was lost or doubled.
- Reports of 70,000 leaks or more, for 20 readers at once, for slow readers, and for one whose token was revoked part way.
- The mail at a real 06:00, and after missed days through a TLS relay that refused, deferred or stalled on some addresses. The others got theirs at once, and the deferred and stalled ones came later.
- 12 surveys at once, of 2,000 rechecks each. Three or four got a 500 from the library's CPU limit, and saved nothing. Six at once all passed, as did 12 of 1,000, so I don't count it as a bug.
- Writes in plain SQL that break the database's rules for leaks, segments and crews. It refused them all. It does take a repair on a day that hasn't come, as README.md says.
