# Notes

## Open questions
None.

## Rules that must always hold
1. A day's work never earns me more than one day of credit, across all my jobs and awards.
2. My approved leave earns no credit, and doesn't use up my deadline.
3. With the same repayments, more qualifying service never raises the price of any of my awards.
4. I owe nothing on an award that's completed or paid off.
5. Each day goes first to my awards in order, by their terms as they stood on that day and what I'd repaid before it, and no credit is lost while an open award still needs it.
6. I'm never asked for more than the share of an award that I haven't served.
7. No later decision takes credit from one of my awards to give to another, except the surplus from a cut in its own service.
8. An award that I've completed stays completed on every later statement, unless a variation raises its own service.
9. Neither a withdrawal nor an award that's dated after my statement reopens an award that it showed as completed.
10. A payment never stops my completed award from reading "completed".
11. No repayment takes away teaching that an earlier statement credited, or reopens a completed award.
12. On an award without a `paid_off`, every cent that I repay comes off its price or shows as overpaid, and repaying the quoted price leaves nothing owing.
13. Asking for my jobs changes no other figure on my statement.
14. My awards never show more days served than my jobs show earned.
15. Each of my awards is either in my statement's table or named as not included.
16. Once an award has its `paid_off`, no later statement shows less overpaid on it.
17. On an award with a `paid_off`, what I paid, plus what's waived, less what's overpaid, is exactly its lowest share, which README.md defines.
18. If my jobs add up to more than full time on a day, they share that day in the record's order.

Rules 7 to 11 and 16 are about what comes later. README.md says which edits correct the record instead.

## Other rules
- A completed award finishes on the first day by which teaching and repayments cover it at the statement's terms, even if it was served in full later. Say that $500 of $1,000 is repaid on day 10 of 100, 50 days are taught, and the service is then cut to 50. It finishes on day 25.
- Teaching in place of approved leave also gives up the leave, so it isn't only "more service", and can raise a price. Say that 10 days are owed within 10 days, for $1,000. Someone who takes those days as approved leave and then teaches full time owes nothing, and someone who teaches them at half time and then goes full time owes $500. With two awards, even full-time teaching can do it.
- A decision applies from the start of its own day, so it can change a statement that was issued earlier that day. If one award is completed on the day that an earlier one is extended or agreed, the earlier one takes that day.
- A job that's accepted after a waiver or `paid_off` is shared as if it had always qualified, so it can go to the closed award and leave all of the next one owing.
- A variation, repayment or `paid_off` that's dated before its award's `agreed` gets the record refused on any date, even one on which the award would be left out. So does a repayment of $0, and an award whose repayments and `paid_off` add up to more than the $92 quadrillion that an amount can hold.
- A repayment can be dated before its award starts, so an award can finish before it starts. Repayments of one date are added together, if their amounts differ.
- Any repayment buys all of an award whose amount is $0.
- A job that's accepted after a repayment gives the award its days from before the repayment, even though they've been paid for. They show as overpaid, and don't go to the next award.
- An award that's completed and has a `paid_off` reads "paid off" if its service is then raised, and still owes nothing.
- One list of qualifying schools, each withdrawal, and each job that the trust accepts later, cover all of a graduate's awards.
- Settling costs the unserved share of the amount, with no interest or penalty.
- An overpayment is reported, but isn't refunded or set against another award. On an award without a `paid_off`, it counts toward the price if a variation raises that.
- Of two variations that were agreed on one date, the one that's listed last wins. So a cut that's undone on its own date passes nothing on, and doesn't lower a closed award's share.
- Overlapping leave counts once. Leave before an award starts, or after its deadline has passed, doesn't move that deadline.
- Leave is from every job at once. To step away from one of two jobs, end that job.
- A later cut, or a job that's accepted later, lowers what shows as waived, since it lowers the share.
- A `paid_off` closes its award whatever its amount, so one of 0 records a waiver. Teaching on the day of the payment still counts for that award, and a later decision can still give it earlier days that no award could use.
- The forecast takes future jobs and leave as they're recorded. A job with no last day carries on, and leave that isn't approved yet uses up the deadline. It supposes no more repayments, even if later ones are recorded.
- A finishing date that supposes an extension can be in the past, if teaching since the deadline would already have been enough. The overall date can be later than every award's own, or missing though each has one, since an extended award takes days that one on track was counting on.
- An approval of leave or an extension can raise the total price, since it keeps an earlier, cheaper award open for days that would have gone to a dearer one.
- `extra_days` count from the old deadline, and not from the day that they're agreed. So an extension can have run out before it's agreed.
- A mistaken cut in service has to be deleted, or undone on its own date. Undone a day later, it has already passed teaching on, and can leave a completed award owing.
- Repaying can leave a graduate owing more if the award's amount is later raised, since the teaching that it freed stays with the next award.
- Teaching just what's left after a repayment can show a few cents overpaid, since days are bought in whole hundredths.
- A `paid_off` that's dated after a completed award's finishing date, but before it was served in full, still turns it into "paid off".
- Leave needs a last day, and 9999-12-31 can't stand for "no end" or "no deadline". If approved leave moves any listed award's deadline past that date, the whole record is refused, even if that award has already ended.
- Accepting a job can take credit from the row of an overlapping one that's listed after it. The table of jobs doesn't say why a job is short.
