# Notes

## Open questions
1. **May a rise in severity make a deadline later?** A leak that's due tomorrow could be raised to a grade that allows 30 days. Counting afresh would give a worse leak more time, and would take an overdue leak off the report with no repair. So a rise resets the deadline to the new grade's interval from the day of the regrade, but only if that's sooner. Otherwise the deadline stays.
2. **Does a recheck meet a deadline?** The spec calls the interval one for a "recheck or repair", but lets only a rise reset the deadline, and only a repair end an overdue leak. So a recheck that finds the same grade is recorded and moves nothing, and that leak stays overdue until it's repaired.
3. **Should a change to a grade's interval apply to leaks that are already open?** A deadline is set when its leak is found, so it doesn't. But a survey or a rise that's entered late goes by the interval as it is when it's entered.
4. **Should a visit be accepted after a later one has been entered?** It's refused. So if Monday's rise to grade 1, or Monday's repair, reaches the office after Tuesday's recheck, it can only be recorded as Tuesday's, and the rise's deadline is a day late. The alternative is to work the deadline out again from all of the visits, in order of their days.
5. **Should a supervisor be able to correct a mistake?** Nothing that's recorded can be undone. A survey that's entered on the wrong segment puts off that segment's next date by its whole interval, and a repair that's entered on the wrong leak takes that one off the report. The alternative is a way to void an entry, which keeps it on record.
6. **Should a supervisor whose token has been revoked still be mailed?** They are, with the places of leaks, until their crews are given to another. Stopping it would leave those crews' summary with nobody, unless a revocation were refused until they've been handed over.
7. **Should someone who's given their first crew after 06:00 be mailed that day?** They aren't. If the old supervisor's mail was held up, as when the relay is down, it then leaves that crew out, so nobody may be told of its leaks until the next morning.
8. **Should a browser have a session of its own?** Its cookie is the supervisor's token, and there's no signing out. The browser drops it after 12 hours, but someone who copies it from there can use the whole API as that supervisor, until the token is replaced.
9. **Is the CSV for a person or for the regulator's software?** It's written for a spreadsheet, so text that one would run, or take for a number, gets a `'`. That includes a location such as `41.8781, -87.6298`, and software would keep the `'`. Text such as `MAR12` or `1 May` gets none, so a spreadsheet may still turn it into a date. The alternative is exact text for software, and an xlsx file for people.
10. **When are two names the same?** Only when they're typed exactly alike. So `Elm St`, `elm st` and `Elm St` with a space after it can be three segments, which are hard to tell apart in the reports. The alternative is to ignore case, spaces at the ends and how an accent was typed.
11. **May a surveyor tell how much work other crews record?** Segments, surveys, leaks and visits are numbered across all crews, so a gap in the ids shows roughly how many. The alternative is random ids, which are harder to read out.
12. **Should a write that's sent again after a handover get its first reply?** For 24 hours it does, under its `Idempotency-Key`, so the surveyor learns that their work was saved, and sees nothing newer. After that it counts as a new write, so a device that retries for longer can record a survey twice.

## Rules that must always hold
1. A leak's deadline is the day that it was found, plus its grade's interval.
2. A regrade moves the deadline only when severity rises, and never gives a leak more time. A rise leaves it no longer than its new grade allows.
3. A leak is in the overdue report exactly when its deadline has passed and it hasn't been repaired.
4. Every leak lies on a segment that exists, and stays on record for the regulator.
5. No surveyed segment goes without a next survey date, which is its interval after its latest survey.
6. Each morning, every crew's supervisor is mailed a summary of their own crews' overdue leaks.
7. A surveyor sees and changes only the segments and leaks of their own crew.
8. No request is acted on once its token has been revoked or replaced, even one that had begun to arrive.

## Other rules
- A deadline is a day, and a leak is overdue from the midnight that ends it. An interval in months that lands past the end of a month ends on its last day.
- Grades are numbered from 1 to 99, and there are none until an admin sets them. An interval is at most 9,999 days or months, and a segment's is at least a day.
- Work can be entered late under its real day, back to 1900. A leak's visits have to be entered in order, but surveys needn't be.
- A repair can't be undone. A leak that comes back, or was closed by mistake, is recorded as a new one.
- A segment that has never been surveyed has no next date, and counts as due. Only such a segment can be deleted.
- Changing a segment's interval moves its next date. Giving it to another crew takes its surveys and leaks along, in the reports and the filing too.
- A surveyor who moves to another crew loses the old one's segments and leaks at once, even those that they recorded, and one with no crew reaches none.
- No two segments, and no two crews, have the same name. A name is one line of up to 100 characters, a location is one of up to 500, and a request is at most 64 KiB.
- A report lists the leaks that belonged in it when it was asked for. One that's regraded or repaired while it's being sent keeps its place, and may show its newer details.
- The CSV has every leak of every year.
- The morning mail is sent even if nothing is overdue. It counts overdue leaks by crew and grade, and lists the worst 20, as they are when it's sent.
- A missed morning run is made once, when the server next starts. A mail that can't be sent is tried until the next morning's replaces it, unless the relay refuses it for good, which is logged. A crash can send one twice.
- An account's role never changes. When its token ends, a download that's under way stops within about 30 seconds.
- A browser's cookie reaches only the reports, and ADMIN_TOKEN doesn't work there.
