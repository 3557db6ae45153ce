# Reviews

## 2027-01-07, of af8598e

### Bugs, worst first
Grade 1 allows 0 days, grade 2 allows 30 and grade 3 allows 6 months, and their rechecks are 1 day, 7 days and 1 month. Segments are surveyed every 12 months. In the examples, today is 2027-01-08.

**1. Putting a wrong day right as README.md says keeps an overdue leak off the report.**
- Input: a leak is found on 2026-10-01 with grade 3. A survey of 2026-11-05 rechecks it as grade 2, but is entered under 2027-01-05. A supervisor takes that back. The surveyor enters it under 2026-11-05 without its recheck, since README.md says of a survey's leaks and rechecks, "leave them out when you enter the survey again".
- Right answer: the leak got worse on 2026-11-05, so it was due on 2026-12-05, and is overdue. The ticket asks that README.md say how to put such a slip right.
- What happened: its deadline stays 2027-02-04, and it isn't in the overdue report. Nothing warns of that. When the survey was sent with its recheck after all, the deadline became 2026-12-05 and the leak was listed. README.md's one exception speaks only of putting a leak on record twice, so it doesn't lead a reader to do that.

**2. Reading the whole of `GET /plan` takes minutes.**
- Input: 40 crews with 20,000 segments, each surveyed in the last two years with 3 leaks that are still open. An admin reads `GET /plan`, following `next` to its end.
- Right answer: seconds. SPEC.md expects tens of thousands of overdue leaks, and this is the only form of the plan for software. `/reports/plan` sends the same items in 1.7 s, and all 60,000 of `GET /leaks` are paged in 1.6 s.
- What happened: the 119,687 items took 132 s. With 222,230 it took 327 s, against 1.9 s for the page. One crew's 2,983 items took 0.5 s.

### For the owner to decide
NOTES.md or README.md gives each of these rules. I tried each, and each could hurt someone.

1. **A recheck outlives its survey, and hides a late one.** A grade 3 leak of 2026-10-01 has a late recheck in the plan. A survey that rechecks it is entered under 2027-01-05, and taken back. The recheck stays out of the plan, and is next due on 2027-02-05. A repair on 2026-12-02 gets 409, because of the visit that never happened.
2. **A leak keeps the wrong day of a survey that's taken back.** One of grade 2, found on 2026-11-05 but entered under 2027-01-05, is due on 2027-02-04 and isn't reported, though it's a month overdue. A regrade or a repair in December gets 409. Entering it again gives the regulator two leaks, and the false one can only be closed by a repair that never happened.
3. **A leak keeps the wrong segment too.** It stays in that crew's plan and their supervisor's mail, and the segment can never be deleted.
4. **The order of entry can decide whether a leak is overdue.** A leak is found on 2026-10-01 with a grade 4 that allows 12 months, which is then cut to 1. It's regraded to 5 on 2026-11-01, and back to 4 on 2026-11-20. Entered in that order, it's due on 2026-12-20. Entered the other way round, it's due on 2027-10-01.
5. **A same-day repair refuses a whole survey.** If a leak is rechecked and repaired on one day, and the repair is entered first, the survey gets 409, along with any new leaks in it. The reply says "that leak is closed", but not which.
6. **A supervisor whose token is revoked is still mailed,** with the places of leaks, until their crews are handed over.
7. **A segment that has never been surveyed is never late.** It's due today each day, and the mail counts it as coming. That includes one whose only survey was taken back, as the ticket asks.

### What else I tried, on the built server
- 5,000 random writes against a model of my own, with late regrades, rechecks, surveys taken back and changed intervals. The leaks, the segments, the overdue report and the plan, in pages of several sizes, all agreed with it.
- Bad dates, ids, fields and options, and 40 odd but allowed locations, which I read back from both CSVs and the overdue report. An empty `limit=` gets 400, unlike an empty `through=` or `crew_id=`.
- Strangers, another crew's surveyor, cookies, signing out from another site, and repeats under one `Idempotency-Key`.
- Racing surveys, take-backs, interval changes and deletions, and `kill -9` among 8 writers who then retried. Nothing was lost or doubled.
- Reports of 70,000 leaks or more, for 20 readers at once, for slow readers, and for one whose token was revoked part way.
- The mail at a real 06:00, and after missed days through a TLS relay that refused, deferred or stalled on some addresses. The others got theirs at once, and the deferred and stalled ones came later.
- 12 surveys at once, of 2,000 rechecks each. Three or four got a 500 from the library's CPU limit, and saved nothing. Six at once all passed, as did 12 of 1,000, so I don't count it as a bug.
- Writes in plain SQL that break the database's rules for leaks, segments and crews. It refused them all. It does take a repair on a day that hasn't come, as README.md says.

## 2027-01-07, a second review, of 40d319e

### Bugs
I found no new bug. The code is the same as in the review above, and its two bugs haven't been fixed.

### For the owner to decide
These are besides the seven above. NOTES.md or README.md gives each rule, apart from the last. I tried each with the grades above, on 2027-01-07. The worst come first.

1. **Recording a leak again puts its segment's survey off.** NOTES.md says that a leak which was closed by mistake, or comes back, "is recorded as a new one", and only a survey can do that. Elm was surveyed on 2025-11-01, and has an overdue grade 2 leak and a late survey. A surveyor closes the leak by mistake, and records it again with no date. It's now due on 2027-02-06 and is off the overdue report. Elm's late survey leaves the plan until 2028-01-07, though nobody walked it. Recording it under 2025-11-01 gets both dates right, but neither page says to. Either way, the filing keeps the repair that never happened.
2. **A slip in a grade's interval stays in its leaks.** Grade 2 is set to 30 months instead of 30 days, a leak of 2026-11-01 is entered, and the grade is put right. The leak was due on 2026-12-01, but keeps 2029-05-01 and isn't reported, even after a recheck. Only a rise can move that deadline.
3. **Changing just a grade's interval ends its rechecks.** `PUT /grades/2` with only an `interval` gets 200, and every recheck of that grade leaves the plan, including a late one. README.md only calls `recheck` optional.
4. **A leak that gets worse can be on no page of `GET /plan`.** With 120 leaks of grade 2, I read the first page, regraded the last leak to 1 for 2026-12-19, and read on. Neither its overdue repair nor its recheck was on any page. A fresh overdue report had it.
5. **A morning's mail can reach nobody.** If the relay is down at 06:00 and the crew is handed over before it's back, neither supervisor is mailed that day. A full mailbox (552) or a mistyped address (550) ends that day's mail after one try, even if the address is then put right. Only the log tells of that.
6. **An older build starts on the present database, and serves.** It only logs a line. That of e70233e listed a survey that had been taken back, and that of 0b1e827 put a supervisor's token in the cookie again. README.md warns against going back, but nothing stops a copy that was missed in an upgrade.
7. **Signing out can leave a session open.** I signed in twice with one browser's cookies, and signed out. A copy of the first cookie still opened the reports.
8. **A survey that's sent again after it was taken back gets 201, and isn't saved,** if it has the same `Idempotency-Key`. So a surveyor can be told that it's back on record when it isn't.
9. **The filing rewrites past years.** Once a segment is renamed or handed over, a leak of 2025 is filed under the new name and crew, so the file no longer agrees with an earlier one.
10. **Most routes ignore an option that they don't know,** though the plan refuses one. `/reports/leaks.csv?Text=exact` gives the spreadsheet form, and `?year=2020` gives every year. `/leaks?crew_id=2` lists other crews' leaks to an admin. A repair with `?repaired_on=2027-01-06` in its address is saved for today, for good.

### What else I tried, on the built server
- An upgrade from the first build (0b1e827) with its data. Three new copies started at once while the old one served, and both builds then took random writes. The filing was unchanged by the upgrade, an old `Idempotency-Key` got its first reply, and no write got a 500.
- `pg_dump` and `pg_restore`. The filing and the plan came back the same, and the database still refused a wrong survey date.
- 506,200 leaks on 20,000 segments, with fresh and stale statistics. The overdue report took under 4 s, the CSV under 3 s and the plan's page of a million items under 8 s, in 76 MB. Two copies sent 40 supervisors one mail each, whose totals added up to the report's.
- Losing the database, `kill -9` and SIGTERM during a CSV download, over HTTP/1.1 and 1.0. The file was whole, or curl reported an error. With no database, the reports and the plan get 503 and then recover, but `/healthz` still says `ok`.
- 40 surveyors writing at once, in a small database and a large one. Also a surveyor's 2,000 late rechecks, which took 10 s with the database 2 ms away.
- A real midnight in Asia/Karachi. The leak, the report, the CSV, the plan and the check on future days all turned with it.
- Mail through STARTTLS with a login, for 13 odd names and locations of 500 characters. After a refused login, greeting or sender, or a sending limit, it came within five minutes of the relay's recovery.
- Signing in and out behind a proxy, with stale, doubled and odd cookies, after a session's end, and while a stranger guessed tokens.
- Partial, null and clashing `PATCH`es, one `Idempotency-Key` across callers and routes, cursors from other lists, and README.md's example commands.
