# Scholarship Service Promise

A library that works out the teaching still owed for a graduate's scholarships, when they'll finish, and the price of settling now. It allows for part-time work, changes of school, leave, varied terms, and jobs that the trust accepts afterward. A small command drives it.

## The command
Build it with `stet build`, which writes tmp/main. Then:

    $ tmp/main examples/hana.json --on 2027-01-09
    As of 2027-01-09

    Award         Status    Served  Remaining  Deadline    Finishes        Price
    Tohu Paetahi  on track  818.80     276.20  2028-07-27  2028-04-14  $7,567.12
    Rumaki        behind      0.00     365.00  2029-07-28  2029-12-13  $8,000.00

    Full-time days remaining: 641.20
    Finishing date: 2029-12-13, if the trust extends the time allowed
    Price of settling now: $15,567.12

`--on` defaults to today, `--json` prints JSON, and with no file it reads standard input. It exits with 1 for a mistake in the record, 2 for a wrong option or a file or time zone that can't be read, and 3 if output was lost.

## The library
`promise.assess` takes a `Graduate` and a date, and returns a `Statement`. It reads no file and no clock. In your own project, run `stet add DIR trust/promise`, where DIR is this folder. Then:

    import time { Date }
    import trust/promise { Graduate, Money }

    pub fn quote(record: [u8], today: Date) -> Money {
      promise.assess(Graduate.from_json(record), today).price
    }

[promise.stet](promise.stet) lists all that a caller can use.

## A graduate's record
[examples/hana.json](examples/hana.json) is a whole one. It has `awards`, in the order that they're served, and a `history` with `qualifying`, [`withdrawn`], [`jobs`] and [`leave`]. Fields in brackets are optional, and unknown ones are refused.

| Part | Fields |
|-|-|
| An award | `name`, `amount`, `service_days`, `starts`, `deadline`, [`agreed`, the date that it was made], [`variations`], [`paid_off`] |
| A variation | `agreed` (a date), [a new `amount`], [a new total of `service_days`], [`extra_days` of time allowed] |
| `paid_off` | `on` (a date), `amount` |
| `qualifying` | The kinds of school that count, out of `kohanga_reo`, `kura_kaupapa`, `kura_a_iwi`, `wharekura`, `bilingual_unit`, `english_medium` and `other` |
| `withdrawn` | The kinds that have stopped counting, or will, as in `[{"kind": "bilingual_unit", "from": "2025-03-01"}]`. Each stays in `qualifying`, and is withdrawn only once |
| A job | `school`, `kind`, `from`, [`to`], [`percent` of full time, 100 by default], [`accepted`, the date that the trust agreed to count it whatever its kind] |
| Leave | `from`, `to`, [`approved`, the date of the approval] |

- Days are calendar days, including weekends and school holidays, and a range includes both of its ends. A day at 60% earns 0.60 of a day. For a change of school or hours, end one job and start another.
- An award, variation, acceptance, approval or payment that's dated after the statement is left out, just as if it weren't in the record. The others reach back, as the next section says.
- An award may be `agreed` before or after it starts, as in `"starts": "2022-01-01", "agreed": "2025-06-01"`, but not after one of its variations or its payment. With no `agreed`, it has always been there.
- Teaching at a withdrawn kind counts before `from`, and earns nothing from that day on, even in the middle of a job. The forecast allows for a `from` that's still to come. A job that the trust has accepted still counts in full.
- Leave earns nothing, and only approved leave moves a deadline. Teaching counts for an award from `starts` to its revised deadline.
- The price is the award's amount times the share of its service that remains, rounded down to the cent.

## How a day is shared
- A day goes first to the awards in their listed order, by the deadlines and service as they stood on that day.
- A new award, an extension, an approval of leave or a rise in service reaches back only for what's left: the earliest decision first, and in the listed order for decisions of one date. From its date on, that date included, the award has its listed place.
- A job that's accepted afterward is shared in the same way, as if it had always qualified.
- A cut in service passes the surplus on, as if the award had never needed more. A later rise doesn't take it back.

## The statement
An award is `completed`, `paid_off`, `on_track`, `behind` (the recorded jobs won't finish it in time) or `overdue` (its deadline has passed). One that's served in full is `completed`, and finishes on the day that it was served, even if it has a payment and a later decision filled it in. A payment closes its award to later teaching. If an award is behind or overdue, its finishing date supposes that the deadlines are extended on the day after the statement, and so does the overall one. There's no date if the recorded jobs never finish it. `overpaid` shows when a payment was more than the price, as happens if an earlier job is accepted afterward.

[NOTES.md](NOTES.md) has the rest of the rules.

## Changing a record
To leave what was completed as it is, date each change after the last statement: give a new award its `agreed`, and list a kind of school in `withdrawn`.

An undated or backdated edit corrects the record, and so can still reopen an award. That includes adding an award with no `agreed`, taking a kind out of `qualifying`, correcting a job, recording past leave, and a decision or withdrawal that's dated on or before the statement. A payment that's dated before an award was served in full closes it to the teaching that completed it.

## What's proved
The proofs cover `assess`, from the `Graduate` that it's given to the `Statement` that it returns. The claims are beside the code and in src/laws.stet, and their lemmas are in src/proofs.
- A statement lists just the awards that have been made by its date, in their order, and all that follows is about those.
- `assess` always ends and never panics, short of running out of memory. It refuses a record if a deadline would pass the year 9999. Otherwise it returns a statement, at least while the awards' amounts add up to no more than $92 quadrillion.
- An award's amount is that of the latest variation so far to name one, and of one date the last listed, or else what was signed for. Its service is set in the same way.
- A day earns its qualifying workload, up to one day, and adds no more than that across all the awards. A job that hasn't been accepted earns nothing from the day that its kind is withdrawn. A day is shared as "How a day is shared" says, and none is lost while an open award needs it.
- Approved leave earns nothing. A deadline gives exactly the time that was signed for and added since, not counting approved leave.
- A price is the unserved share of the amount, rounded down, and the totals are the sums of the awards' figures. An overpayment is what was paid beyond the price of the service that wasn't taught.
- An award is completed just when it's served in full, and otherwise paid off if it has a payment. Either way it has no service remaining, and costs nothing. Any other is overdue once its deadline has passed. Until then it's on track if its finishing date is by its deadline, and otherwise behind.
- An award's finishing date is the day of the payment if it's paid off, and otherwise the first day on which the recorded jobs have served it in full. An extension is only supposed if today's terms never get it there. The overall date is the first by which every award that's completed or paid off has reached its own date, and every other is served with the deadlines extended.
- If the trust decides nothing more, makes no new award and records no payment, an award that's on track is completed on its finishing date, and not before. One that's behind or overdue is never completed.
- With the same awards and the same approved leave, more qualifying work never raises any award's price, or the total. That includes adding a job, accepting a past one, and teaching in place of leave that hasn't been approved. Teaching in place of approved leave can raise a price, as NOTES.md explains.
- Of two statements, the later never shows less served on an award, unless its own service was cut in between. Then it keeps at least the lowest total that it was cut to, or what it had if that's less.
- An award that's completed is completed on every later statement, unless a variation raises its own service.

Those last two hold for one record on two dates, whatever decisions it has. They also hold if the later record adds awards and withdrawals that are dated after the earlier statement, and payments that are dated on or after it. They don't cover any other edit.

## What's checked at run time
Ranges, the order of dates and the kinds in `withdrawn` are checked as a record is read or built. So are the numbers of awards and of variations, whose limits are in the billions and only keep sums from overflowing.

## What's only tested
- That the claims say what the rules mean. Whole statements are compared with an independent model (src/model.tests), on records that are crowded into a few weeks (src/weeks.tests) and on careers of several years (src/careers.tests).
- That really agreeing a supposed extension gives the dates that were supposed, that paying a quoted price leaves nothing overpaid, and that a whole statement is the same without the awards and decisions that are dated after it.
- That a payment that's backdated to any day since an award was served changes nothing but the overpayment.
- Reading a record, printing a statement, and the command, including that they don't panic.
- That another project can add the library and call it.
- Speed. The work grows with the number of days, past and forecast, times the number of entries, where each date with a decision counts once for every award. 15,000 jobs, 20 awards and 1,500 decisions over 41 years take a second or two. With that many jobs, a forecast of 2,000 years at 1% takes about 20 seconds, and 500 awards that were each agreed on a late date of their own take about 6.
