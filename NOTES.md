# Notes

## Open questions
1. **May two awards accept different kinds of school?** Here they can't: the trust's list, and each job that it accepts later, cover all of a graduate's awards. Otherwise "in order" and "more qualifying service never raises the repayment" conflict. If the trust accepted a past job for a cheap first award alone, that award would take days that a dearer second one had been given, and the repayment would rise.
2. **What does settling cost?** The spec has no formula. Here it's the award's amount times the share of its service that remains, rounded down to the cent, with no interest or penalty.
3. **Does teaching after a deadline count?** Here it doesn't count for that award until the trust extends the deadline, and meanwhile it goes to the next award. So an extension, or leave that's approved late, can move past days back from a later award to an earlier one. That can reopen the later one, and raise the total price if it's the dearer.
4. **Is a graduate refunded if they pay off an award, and the trust then accepts an earlier job?** Here the award stays closed, and the difference is reported as overpaid for the trust to decide. It isn't set against other awards.

## Rules that must always hold
1. A day's work never earns me more than one day of credit, across all my jobs and awards.
2. My approved leave earns no credit, and doesn't use up my deadline.
3. More qualifying service never raises what I'd have to repay.
4. Once I've completed an award or paid it off, I owe nothing on it.
5. My awards are served in order, and no credit is lost while an open award still needs it.
6. I'm never asked for more than the share of an award that I haven't served.

## Other rules
- A variation applies to the award's whole history, and not only to the days after it was agreed. Of two that were agreed on one date, the one that's listed last wins.
- Overlapping leave counts once. Leave before an award starts, or after its deadline has passed, doesn't move that deadline.
- Leave is from every job at once. To step away from one of two jobs, end that job.
- A recorded payment closes its award whatever its amount, so a payment of 0 records a waiver. Teaching on the day of the payment still counts for that award.
- The forecast takes future jobs and leave as they're recorded. A job with no last day carries on, and leave that isn't approved yet uses up the deadline.
