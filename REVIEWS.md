# Reviews

## 2027-01-09, of bfe1995
**No bug was found.**

### What was tried
- 20,000 drawn records, crowded with ties, late decisions, repayments and overlapping jobs, against a new model written from README.md's rules. Every figure of `--json --jobs` agreed. The 31 given cases pass too.
- On the same records: reordering jobs, leave and repayments, removing what's dated after the statement, paying the quote, and really agreeing a supposed extension. On 3,000 of them, adding later decisions, jobs and leave took away nothing that had been served.
- Odd numbers and dates, repeated and misspelled fields, a record that's cut short or given twice, other encodings, control characters in names, links, pipes, time zones, and the calendar's ends. Each was read rightly or refused with a message.
- The library from another project, with JSON written and read back. 15,000 jobs, 20 awards and 1,500 approvals took about 2 seconds, with `--jobs` or with weekly repayments.

### For the owner to decide
Each of these was seen, and follows from a rule in README.md or NOTES.md, but could hurt someone. A is listed before B, and both start on 2025-01-01.

1. **A favour from the trust can raise the total price.** A is $1,000 for 365 days, due on 2025-12-31. B is $20,000 for 365 days, due on 2027-12-31. She's on leave for 2025 and teaches all of 2026. If the leave is never approved, she owes $1,000 on 2027-01-09. If it was approved on 2025-01-01, she owes $20,000, since A stays open and takes the year. Extending A by 365 days on 2026-01-01 does the same.
2. **Repaying can leave her owing more, if the amount is later raised.** A is $6,000 and B is $2,000, each for 365 days. She teaches all of 2025, and A is raised to $12,000 on 2026-02-01. With nothing repaid, she owes $2,000. Had she repaid $3,000 of A on 2025-01-01, she'd owe $4,000, since half of her year went to B for good.
3. **An entry that's there twice counts twice, with no warning.** The same 50-day job at 50%, listed twice, earns 50 days. The same $500 repayment, listed twice, pays off a $1,000 award.
4. **Any `paid_off` closes an award.** An instalment of $200 that's entered there wipes out a price of $1,000, and the statement shows neither the $200 nor the shortfall.
5. **A job that's accepted late can go to an award that's already settled.** A and B are each $1,000 for 100 days. She repays A in full, and her earlier 100 days are then accepted. A shows $1,000 overpaid, and she's still asked for $1,000 on B. If A was waived, she gains nothing at all.
6. **A correction changes "completed" with no warning.** Ten days of past leave that are recorded late reopen a 100-day award that she'd just finished, even if the approval is dated after the statement. So can an extension of an earlier award that's agreed on the statement's own day. A repayment that's recorded late can turn "completed" into "paid off".
7. **Teaching in place of approved leave can cost more.** NOTES.md's example gives $500 against $0, as it says.
8. **With `--jobs`, overlapping jobs show credit by their order** (NOTES.md's open question). Ten days at 100% and at 20% show 10.00 and 0.00, or 8.00 and 2.00 if they're listed the other way round. The ticket's "workload times days" would give 10.00 and 2.00. Nothing in the table says why a job is short.
9. **Leave with no known end can't be recorded.** It needs a `to`, and approved leave to 9999-12-31 gets the whole record refused, even if the only award is paid off.

## 2027-01-09, of 846a170
**No bug was found.** This review looked where the one above didn't.

### What was tried
- 4,000 drawn records, each followed through 56 days of statements and checked for harm, with no model. Short of a variation to its own amount or service, no award's price rose, no overpayment shrank, and nothing completed or paid off reopened. No deadline came forward, and no payment put an award that was on track behind.
- The printed statement and table of jobs, against the JSON laid out independently, on 28,000 of those statements. They were the same to the byte.
- 10,000 records told another way: jobs, leave, repayments and variations split into pieces, decisions that change nothing added, and every date moved by up to 7,900 years. No award's figures changed, apart from moving with the dates.
- Huge exponents, numbers of 100,000 digits, numbers that would wrap, deep nesting, names that look like JSON, repeated options, and closed input and output. Each was read rightly or refused with a message.
- From another project: editing a record in place, reading the command's JSON back as a `Statement` and as `Earnings`, and 2,000 calls as concurrent tasks.
- Far dates in ordinary records. With 2,000 one-day jobs, a mistyped century takes 3 to 5 seconds, and `--on 9999-12-31 --jobs` takes 11. 5,000 variations or 100,000 repayments on each of three awards take under a second.

### For the owner to decide
These are in addition to the nine above. Each was seen, and follows from the written rules. Awards start on 2025-01-01 and are due on 2025-12-31, unless another date is given.

10. **A cut that's undone the next day leaves a completed award owing.** A is $1,000 and B is $100, each for 100 days. She has taught 100 days, so A is completed and she owes $100. A is cut to 10 days on 2025-06-01, and put back to 100 on 2025-06-02. Her terms and teaching are as they were, but she owes $910. A mistaken cut has to be deleted, or undone on its own date.
11. **A mistyped `agreed` hides an award, with no warning.** A and B are each $1,000 for 100 days, and she has taught 100. With A's `agreed` entered as 2052-01-01 for 2025-01-01, the statement lists only B, as completed, and quotes $0. She owes $1,000.
12. **Raising a closed award's amount wipes out its overpayment.** A is $1,000 for 100 days. She teaches 50, and has a `paid_off` of $1,000 on 2025-02-19, so $500 shows as overpaid. Once A is raised to $2,000 on 2025-06-01, nothing does. NOTES.md can be read as saying that a rise only uses up the overpayment of an award without a `paid_off`.
13. **An extension can be used up before it's agreed.** On 2026-07-01 the trust gives an overdue award 180 `extra_days`. They count from the old deadline, so the new one is 2026-06-29. The award is still overdue, and her teaching from 2026-07-01 doesn't count for it.
14. **A `paid_off` that's dated after a completed award's finishing date can still undo "completed".** NOTES.md's award that finishes on day 25 was served in full on day 50, which no statement shows. Record a `paid_off` of $0 for day 30, and it reads "paid off", with 30 days served, and $100 overpaid in place of $500.
15. **Accepting one job can take credit from another's row** (NOTES.md's open question). Two full-time jobs share ten days, and show 0.00 and 10.00 until the first is accepted. Then they show 10.00 and 0.00.
16. **A deadline of 9999-12-31 can't stand for "no deadline".** One day of approved leave gets the whole record refused, even if that award was completed before the leave.
17. **Teaching just what's left after a repayment can show a few cents overpaid.** She repays $100 of $8,000 for 365 days, due on 2026-12-31, and teaches the other 360.44 days. The statement says "Overpaid on A: $0.06", which the trust might take for a refund that's due.
