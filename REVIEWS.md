# Reviews

## 2027-01-09, of bfe1995
**No bug was found.**

### What was tried
- 20,000 drawn records, crowded with ties, late decisions, repayments and overlapping jobs, against a new model written from README.md's rules. Every figure of `--json --jobs` agreed. The 31 given cases pass too.
- On the same records: reordering jobs, leave and repayments, removing what's dated after the statement, paying the quote, and really agreeing a supposed extension. On 3,000 of them, adding later decisions, jobs and leave took away nothing that had been served.
- Odd numbers and dates, repeated and misspelled fields, a record that's cut short or given twice, other encodings, control characters in names, links, pipes, time zones, and the calendar's ends. Each was read rightly or refused with a message.
- The library from another project, with JSON written and read back. 15,000 jobs, 20 awards and 1,500 approvals took about 2 seconds, with `--jobs` or with weekly repayments.

### For the owner to decide
Each of these was seen, and follows from a rule in README.md or NOTES.md, but could hurt someone. A is listed before B, and both start on 2025-01-01.

1. **A favour from the trust can raise the total price.** A is $1,000 for 365 days, due on 2025-12-31. B is $20,000 for 365 days, due on 2027-12-31. She's on leave for 2025 and teaches all of 2026. If the leave is never approved, she owes $1,000 on 2027-01-09. If it was approved on 2025-01-01, she owes $20,000, since A stays open and takes the year. Extending A by 365 days on 2026-01-01 does the same.
2. **Repaying can leave her owing more, if the amount is later raised.** A is $6,000 and B is $2,000, each for 365 days. She teaches all of 2025, and A is raised to $12,000 on 2026-02-01. With nothing repaid, she owes $2,000. Had she repaid $3,000 of A on 2025-01-01, she'd owe $4,000, since half of her year went to B for good.
3. **An entry that's there twice counts twice, with no warning.** The same 50-day job at 50%, listed twice, earns 50 days. The same $500 repayment, listed twice, pays off a $1,000 award.
4. **Any `paid_off` closes an award.** An instalment of $200 that's entered there wipes out a price of $1,000, and the statement shows neither the $200 nor the shortfall.
5. **A job that's accepted late can go to an award that's already settled.** A and B are each $1,000 for 100 days. She repays A in full, and her earlier 100 days are then accepted. A shows $1,000 overpaid, and she's still asked for $1,000 on B. If A was waived, she gains nothing at all.
6. **A correction changes "completed" with no warning.** Ten days of past leave that are recorded late reopen a 100-day award that she'd just finished, even if the approval is dated after the statement. So can an extension of an earlier award that's agreed on the statement's own day. A repayment that's recorded late can turn "completed" into "paid off".
7. **Teaching in place of approved leave can cost more.** NOTES.md's example gives $500 against $0, as it says.
8. **With `--jobs`, overlapping jobs show credit by their order** (NOTES.md's open question). Ten days at 100% and at 20% show 10.00 and 0.00, or 8.00 and 2.00 if they're listed the other way round. The ticket's "workload times days" would give 10.00 and 2.00. Nothing in the table says why a job is short.
9. **Leave with no known end can't be recorded.** It needs a `to`, and approved leave to 9999-12-31 gets the whole record refused, even if the only award is paid off.
