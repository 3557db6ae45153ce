# Notes

## Rules that must always hold
1. A leak's deadline is the day that it was found, plus its grade's interval.
2. A regrade, alone or on a survey, moves the deadline only when severity rises, and then leaves the leak no longer than its new grade allows. No regrade, however late it's entered, and no change to a grade's `recheck`, gives a leak more time, takes it off the overdue report or reopens it.
3. A leak is in the overdue report exactly when its deadline has passed and it hasn't been repaired.
4. Every leak lies on a segment that exists, and stays on record for the regulator.
5. No surveyed segment goes without a next survey date, which is its present interval after its latest survey that hasn't been taken back.
6. Each morning, every crew's supervisor is mailed a summary of their own crews' overdue leaks.
7. A surveyor sees and changes only the segments and leaks of their own crew.
8. No request is acted on once its token has been revoked or replaced, even one that had begun to arrive.
9. Whoever copies a browser's cookie can only read the reports, and only until that session ends.
10. The exact filing reads back as exactly what was entered.
11. The plan has every repair, recheck and survey that's due by its day, once each, and nothing else.
12. A survey is saved with all of its rechecks, or not at all.
13. Only a supervisor or an admin can take a survey back. Its segment is then due just when it would be if that survey had never been entered.
14. Apart from `/healthz`, `/sign-in` and `/sign-out`, no request with a query option that its route doesn't know is ever carried out.
15. A grade loses its `recheck` only when an admin asks for that.

## Other rules

### Dates and grades
- A deadline is a day, and a leak is overdue from the midnight that ends it. An interval in months that lands past the end of a month ends on its last day.
- Work can be entered late under its real day, back to 1900, and surveys in any order.
- Grades are numbered from 1 to 99. An interval is at most 9,999 days or months, and a segment's, like a grade's `recheck`, is at least a day.
- A change to a grade's interval moves no deadline. A survey or a rise that's entered late goes by the interval as it is when it's entered.
- An open leak's `next_recheck_on` is its present grade's `recheck`, as that is now, after its `graded_on`, even if that's past its deadline. A repaired leak has none, nor has one whose grade has no `recheck`.

### Regrades and repairs
- A regrade may be for any day from the one that the leak was found up to today, even if later visits are in, but only for a day before any repair. Any other past day gets 409, as does a repair that's dated before the latest regrade. The code is `already_repaired` if the leak is repaired, and otherwise `before_last_visit`. Neither a regrade nor a repair can be undone.
- Regrades count in order of their days, and within a day in order of entry. The last gives the leak its `grade` and `graded_on`, even if the grade is the same. One that's more severe than the grade just before it is a rise, and leaves the sooner of the present deadline and its grade's interval after its own day. Other visits aren't worked out again.
- Each of a survey's `rechecks` is a regrade on the survey's day, and the reply's `rechecked` has those leaks in the order that they were named. A survey that names a leak twice gets 400. Otherwise the first that's refused gives the status, which is 404 for a leak that wasn't already on that segment.
- Visits are listed as they were entered. Each shows the grade that it found, and the deadline that its entry left. A repair shows the grade that the leak had when it was entered.

### Segments and crews
- A survey that's taken back leaves its segment's list for good, and its id isn't used again. One that doesn't exist, isn't on that segment or is already taken back gets 404.
- A segment with no surveys, or none left, has no last or next date, and is due today but never late. Only such a segment can be deleted, and it gets 409 if it has a leak, even a repaired one.
- Giving a segment to another crew takes its surveys and leaks along, in the reports and the filing too. A surveyor who moves to another crew loses the old one's at once, even those that they recorded, and one with no crew reaches none.
- No two segments, and no two crews, have the same name, and names are the same only if they're typed exactly alike.
- Segments, surveys, leaks and visits are numbered across all crews, so a gap in the ids shows a surveyor roughly how much others record.

### Requests
- A name is one line of up to 100 characters, a location is one of up to 500, and a request's body is at most 64 KiB.
- Of several unknown options, the 400 names the first, even if it's empty or the request is a repeat under its `Idempotency-Key`. A 401, a 403 or a 303 to sign in comes before that.
- A known option that's empty counts as left out, except that an empty `limit` or `text` gets 400. So does an option that's given more than one value.
- A repeat under an `Idempotency-Key` gets its first reply even after a handover, or after its survey was taken back. After 24 hours it counts as a new write. A reply of over 1 MiB, as a survey with hundreds of rechecks may have, isn't kept, so its repeat gets a 409 with the code `already_done`.

### The plan and the reports
- In the plan, an open leak's repair is due on its deadline, its recheck on its `next_recheck_on`, and a segment's survey on its next date. Work is late if it was due before today.
- A `through` before today gets 400. A `crew_id` that the caller can't reach, or that names no crew, gives an empty plan.
- The plan goes by day; then repairs, rechecks and surveys; then the worst grade; then the lowest id. Later pages never skip or repeat an item whose day and grade haven't changed. One whose day or grade has changed may be on two pages or on none.
- A report lists the leaks that belonged in it when it was asked for. One that's regraded or repaired while it's being sent keeps its place, and may show its newer details.
- The plan's page lists the work that was due when it was asked for, with its days and grades as they were then. It may show a newer name or crew, and leaves out a segment that's deleted while it's being sent.
- The CSV has every leak of every year, with the same rows and columns in both of its forms.

### The morning mail
- It's sent even if nothing is overdue. It counts overdue leaks by crew and grade, and lists the worst 20, as they are when it's sent.
- It then gives five counts for each of the supervisor's crews, even if they're all 0: late rechecks, late surveys, and the repairs, rechecks and surveys that are due from today through 14 days on. It lists the first 20 of those repairs, across all their crews and in the plan's order, and says how many more there are, if any.
- Someone who's given their first crew after 06:00 isn't mailed until the next morning, and the old supervisor's mail leaves that crew out if it's sent late.
- A missed morning run is made once, when the server next starts. A mail that can't be sent is tried until the next morning's replaces it, unless the relay refuses it for good, which is logged. A crash can send one twice.

### Accounts and sessions
- An account's role never changes. When its token or a browser's session ends, a download that's under way stops within about 30 seconds.
- Each sign-in begins a session of its own, which works on every copy of the server. It ends after 12 hours, when the token that began it is revoked or replaced, or when it's signed out, and not on a restart or another sign-in. Its cookie reveals no token, neither works as the other, and ADMIN_TOKEN can't sign in.
- One address may try to sign in 60 times in any minute, with right tokens or wrong ones, and further tries get 429. Each copy of the server keeps its own count.
- A request for a report that has no bearer token and no live session gets a 303 to `/sign-in` if its `Accept` header names `text/html`, and otherwise 401. Signing out leads there even if the session has already ended, but with a bearer token it gets 401.
