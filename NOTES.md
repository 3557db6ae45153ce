# Notes

## Open questions
None.

## Rules that must always hold
1. A leak's deadline is the day that it was found, plus its grade's interval.
2. A regrade moves the deadline only when severity rises. No regrade, however late it's entered, gives a leak more time or reopens a repaired one. One that's a rise when it's entered leaves the leak no longer than its new grade allows.
3. A leak is in the overdue report exactly when its deadline has passed and it hasn't been repaired.
4. Every leak lies on a segment that exists, and stays on record for the regulator.
5. No surveyed segment goes without a next survey date, which is its interval after its latest survey that hasn't been taken back.
6. Each morning, every crew's supervisor is mailed a summary of their own crews' overdue leaks.
7. A surveyor sees and changes only the segments and leaks of their own crew.
8. No request is acted on once its token has been revoked or replaced, even one that had begun to arrive.
9. Whoever copies a browser's cookie can only read the reports, and only until that session ends.
10. The exact filing reads back as exactly what was entered.
11. The plan has every repair, recheck and survey that's due by its day, once each, and nothing else.
12. No recheck, and no change to a grade's `recheck`, makes a leak's deadline later or takes it off the overdue report.
13. A survey is saved with all of its rechecks, or not at all.
14. Once a survey has been taken back, its segment is due just when it would be if that survey had never been entered.
15. Only a supervisor or an admin can take a survey back.
16. Apart from `/healthz`, `/sign-in` and `/sign-out`, no request with a query option that its route doesn't know is ever carried out.
17. A grade loses its `recheck` only when an admin asks for that.

## Other rules
- A deadline is a day, and a leak is overdue from the midnight that ends it. An interval in months that lands past the end of a month ends on its last day.
- Grades are numbered from 1 to 99, and there are none until an admin sets them. An interval is at most 9,999 days or months, and a segment's, like a grade's `recheck`, is at least a day.
- A change to a grade's interval moves no deadline. A survey or a rise that's entered late goes by the interval as it is when it's entered.
- Work can be entered late under its real day, back to 1900, and surveys in any order.
- A regrade may be for any day from the one that the leak was found up to today, even if later visits are in. A repaired leak takes one only for a day before its repair. Any other past day gets 409, as does a repair that's dated before the latest regrade.
- Regrades count in order of their days, and within a day in order of entry. A leak's `grade` and `graded_on` are those of the last in that order.
- A regrade is a rise if it's more severe than the grade just before it in that order. A rise leaves the sooner of the present deadline and its grade's interval after its own day, so it never makes a deadline later. Other visits aren't worked out again.
- A recheck that finds the same grade is recorded and moves no deadline, so an overdue leak stays overdue until it's repaired.
- An open leak's `next_recheck_on` is its present grade's `recheck`, as that is now, after its `graded_on`, even if that's past its deadline. A repaired leak has none, nor has one whose grade has no `recheck`.
- Each of a survey's `rechecks` is a regrade on the survey's day, and the reply's `rechecked` has those leaks in the order that they were named. Leaks that it doesn't name aren't rechecked.
- A survey that names a leak twice gets 400. Otherwise the first recheck that's refused gives the status, which is 404 for a leak that wasn't already on that segment.
- Visits are listed as they were entered. Each shows the grade that it found, and the deadline that its entry left. A repair shows the grade that the leak had when it was entered.
- A survey that's taken back leaves its segment's list for good, and its id isn't used again. The segment's next date is then its present interval after the latest survey that's left, even if that date has passed. A survey that doesn't exist, isn't on that segment or is already taken back gets 404.
- Taking a survey back changes no leak. Those that it found keep their segment, `survey_id`, day and deadline, and its rechecks stay as regrades.
- A leak, a regrade or a repair can't be undone. A leak that comes back, or was closed by mistake, is recorded as a new one, by a survey that's then taken back. README.md has the steps.
- A segment with no surveys, or whose surveys have all been taken back, counts as never surveyed. It has no last or next date, and counts as due. Only such a segment can be deleted, and it gets 409 if it has a leak, even a repaired one.
- Changing a segment's interval moves its next date. Giving it to another crew takes its surveys and leaks along, in the reports and the filing too.
- A surveyor who moves to another crew loses the old one's segments and leaks at once, even those that they recorded, and one with no crew reaches none.
- No two segments, and no two crews, have the same name, and names are the same only if they're typed exactly alike. A name is one line of up to 100 characters, a location is one of up to 500, and a request is at most 64 KiB.
- Segments, surveys, leaks and visits are numbered across all crews, so a gap in the ids shows a surveyor roughly how much others record.
- A request with unknown options gets a 400 that names the first, even if it's empty or the request is a repeat under its `Idempotency-Key`. A 401, a 403 or a 303 to sign in comes before that.
- A write that's sent again under its `Idempotency-Key` gets its first reply for 24 hours, even after a handover, or after its survey was taken back. After that it counts as a new write. A reply of over 1 MiB, as a survey with hundreds of rechecks may have, isn't kept, so its repeat gets a 409 with the code `already_done`.
- In the plan, an open leak's repair is due on its deadline, its recheck on its `next_recheck_on`, and a segment's survey on its next date, or today if it has never been surveyed. Work is late if it was due before today.
- The plan runs through 14 days after today, unless `through` says otherwise. A `through` before today gets 400, and the plan's page doesn't know `after` or `limit`. An empty option counts as left out, and a `crew_id` that the caller can't reach, or that names no crew, gives an empty plan.
- The plan goes by day; then repairs, rechecks and surveys; then the worst grade; then the lowest id. Later pages never skip or repeat an item whose day and grade haven't changed. One whose day or grade has changed may be on two pages or on none.
- A report lists the leaks that belonged in it when it was asked for. One that's regraded or repaired while it's being sent keeps its place, and may show its newer details.
- The plan's page lists the work that was due when it was asked for, with its days and grades as they were then. It may show a newer name or crew, and leaves out a segment that's deleted while it's being sent.
- The CSV has every leak of every year. With `?text=exact` it has the same rows and columns, with all text as it was entered and no byte-order mark. Any other value of `text`, even an empty one, gets 400.
- The morning mail is sent even if nothing is overdue. It counts overdue leaks by crew and grade, and lists the worst 20, as they are when it's sent.
- The mail then gives five counts for each of the supervisor's crews, even if they're all 0: late rechecks, late surveys, and the repairs, rechecks and surveys that are due from today through 14 days on. It lists the first 20 of those repairs, across all their crews and in the plan's order, and says how many more there are, if any.
- A supervisor is mailed until their crews are handed over, even if their token has been revoked.
- Someone who's given their first crew after 06:00 isn't mailed until the next morning, and the old supervisor's mail leaves that crew out if it's sent late.
- A missed morning run is made once, when the server next starts. A mail that can't be sent is tried until the next morning's replaces it, unless the relay refuses it for good, which is logged. A crash can send one twice.
- An account's role never changes. When its token or a browser's session ends, a download that's under way stops within about 30 seconds.
- Signing in gives a browser a session of its own, whose cookie reveals no token and never works as one. A token doesn't work as a cookie, and ADMIN_TOKEN can't sign in.
- A session ends 12 hours after signing in, when the token that began it is revoked or replaced, or on signing out, which ends that one alone. Nothing else ends it, neither a restart nor another sign-in on the same browser, and it works on every copy of the server.
- A request for a report that has no bearer token and no live session gets a 303 to `/sign-in` if its `Accept` header names `text/html`, and otherwise 401. Signing out leads there even if the session has already ended, but with a bearer token it gets 401.
