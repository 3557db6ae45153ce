# Notes

## Open questions
1. **May a rise in severity make a deadline later?** A leak that's due tomorrow could be raised to a grade that allows 30 days. Counting afresh would give a worse leak more time, and would take an overdue leak off the report with no repair. So a rise resets the deadline to the new grade's interval from the day of the regrade, but only if that's sooner. Otherwise the deadline stays.
2. **Does a recheck meet a deadline?** The spec calls the interval one for a "recheck or repair", but lets only a rise reset the deadline, and only a repair end an overdue leak. So a recheck that finds the same grade is recorded and moves nothing, and that leak stays overdue until it's repaired.
3. **Should a change to a grade's interval apply to leaks that are already open?** A deadline is set when its leak is found, so it doesn't.

## Rules that must always hold
1. A leak's deadline is the day that it was found, plus its grade's interval.
2. A regrade moves the deadline only when severity rises, and never gives a leak more time.
3. A leak is in the overdue report exactly when its deadline has passed and it hasn't been repaired.
4. Every leak lies on a segment that exists, and stays on record for the regulator.
5. No surveyed segment goes without a next survey date.
6. Each morning, every crew's supervisor is mailed a summary of their own crews' overdue leaks.
7. A surveyor sees and changes only the segments and leaks of their own crew.
