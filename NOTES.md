# Notes

## Open questions
None.

## Rules that must always hold
1. A day's work never earns me more than one day of credit across all my jobs and awards, and my awards never show more days served than my jobs show earned. Jobs that add up to more than full time split the day in the record's order.
2. My approved leave earns no credit, and doesn't use up my deadline.
3. With the same repayments, more qualifying service never raises the price of any of my awards.
4. I'm never asked for more than the share of an award that I haven't served, or for anything on one that's completed or paid off.
5. Each day goes first to my awards in order, by their terms as they stood on that day and what I'd repaid before it, and no credit is lost while an open award still needs it.
6. Nothing that comes later undoes what I've served. No later decision, award, withdrawal, repayment or `paid_off` takes credit from one of my awards, except the surplus from a cut in its own service, or stops a completed one from reading "completed", unless a variation raises its own service.
7. Every cent that I pay is accounted for. Without a `paid_off`, it comes off the award's price or shows as overpaid, and repaying the quoted price leaves nothing owing. With one, what I paid, plus what's waived, less what's overpaid, is exactly the lowest share, which README.md defines.
8. Once an award has its `paid_off`, no later statement shows less overpaid on it.
9. Each of my awards is either in my statement's table or named as not included.
10. Asking for my jobs changes no other figure on my statement.

Rules 6 and 8 are about what comes later, and not about the corrections that are listed below.

## Other rules

### Which award gets a day
- For a day's teaching, an award needs its service, less what it has been given, less what the repayments before that day buy. A repayment or a `paid_off` takes effect at the end of its day, so that day's teaching still counts.
- A new award, an extension, an approval of leave or a rise in service or amount reaches back only for the days that are left, at its own terms. The earliest decision goes first, and those of one date go in the listed order. This can give earlier days even to a closed award.
- From the start of a decision's date, the award has its listed place. So a decision can change a statement that was issued earlier that day, and take the day that had completed a later award.
- A job that's accepted afterward is treated as if it had always qualified. So its days can go to an award that has since been repaid, waived or closed, and leave all of the next one owing. They lower what's waived, or show as overpaid. An extension can also fill in days that have been paid for.
- A cut in service passes on the teaching beyond the new total, as if the award had never needed more, and a later rise doesn't take it back. So a mistaken cut has to be deleted, or undone on its own date, or it can leave a completed award owing. No repricing takes back teaching that an award was given.

### Jobs, leave and deadlines
- One list of qualifying schools, each withdrawal, and each job that the trust accepts later, cover all of a graduate's awards.
- A withdrawal applies from its `from`, even in the middle of a job, but a job that the trust has accepted still counts in full.
- Accepting a job can take credit from the row of an overlapping one that's listed after it. The table of jobs doesn't say why a job is short.
- Leave is from every job at once. To step away from one of two jobs, end that job.
- Overlapping leave counts once. Leave before an award starts, or after its deadline has passed, doesn't move that deadline.
- `extra_days` count from the old deadline, and not from the day that they're agreed. So an extension can have run out before it's agreed.
- Leave needs a last day, and 9999-12-31 can't stand for "no end" or "no deadline". If approved leave moves any listed award's deadline past that date, the whole record is refused, even if that award has already ended.

### Money
- Settling has no interest or penalty. An overpayment is reported, but isn't refunded or set against another award.
- A statement uses the amount and service in force on its date, so a variation reprices what was repaid. If it raises either on an award without a `paid_off`, any overpayment counts toward the new price, and an award that was paid off can owe again.
- An award that's completed and has a `paid_off` reads "paid off" if its service is then raised, and still owes nothing.
- Any repayment buys all of an award whose amount is $0.
- Days are bought in whole hundredths, so teaching just what's left after a repayment can show a few cents overpaid.
- Repaying can leave a graduate owing more if the award's amount is later raised, since the teaching that it freed stays with the next award.
- An approval of leave or an extension can raise the total price, since it keeps an earlier, cheaper award open for days that would have gone to a dearer one.
- Teaching in place of approved leave also gives up the leave, so it can raise a price. Say that 10 days are owed within 10 days, for $1,000. Someone who takes those days as approved leave and then teaches full time owes nothing, and someone who teaches them at half time and then goes full time owes $500. With two awards, even full-time teaching can do it.

### Finishing dates
- The forecast takes future jobs, leave and withdrawals as they're recorded. A job with no last day carries on, and leave that isn't approved yet uses up the deadline. It supposes no more repayments, even if later ones are recorded.
- A completed award's date can be before it was served in full. Say that $500 of $1,000 is repaid on day 10 of 100, 50 days are taught, and the service is then cut to 50. It finishes on day 25.
- A repayment can be dated before its award starts, so an award can finish before it starts.
- A finishing date that supposes an extension can be in the past, if teaching since the deadline would already have been enough. The overall date can be later than every award's own, or missing though each has one, since an extended award takes days that one on track was counting on.

### Corrections and mistakes
- These edits correct the record, and can reopen an award with no warning: adding an award with no `agreed`, taking a kind out of `qualifying`, correcting a job, recording past leave (whenever it's approved), and adding a decision or withdrawal that's dated on or before the statement.
- Two more can turn "completed" into "paid off". A repayment that's recorded late can pass the teaching since its date to the next award. A `paid_off` that's dated before the award was served in full, even if that's after its finishing date, closes it to the teaching that completed it.
- A record that fails a check as it's read is refused on any date, even one on which the entry at fault would be left out.
- Only exact copies count as repeated entries, going by their values, so 500 is 500.00 and no `percent` is 100. Entries that differ at all, even by a letter in a school's name, both count. Repeated leave counts once, and a repeated award is owed twice.

### Output
- After the price, the text has what was repaid, overpaid, waived and not included, in that order.
- In JSON, every award ends with `overpaid`, `repaid`, `bought` and `waived`. `repaid` has all of the repayments so far, and leaves out the `paid_off`. The statement's `price` is followed by `not_included`, which has each later award's `name` and `agreed`.
- With `--jobs`, the JSON ends with `jobs` and their total, `credit`. Each job has `school`, `from`, `to` (null if it has no last day), `percent` and `credit`.
