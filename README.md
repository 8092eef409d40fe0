# Scholarship Service Promise

A library that works out the teaching still owed for a graduate's scholarships, when they'll finish, and the price of settling now. It allows for part-time work, changes of school, leave, varied terms, repayments in parts, and jobs that the trust accepts afterward. A small command drives it.

## The command
Build it with `stet build`, which writes tmp/main. Then:

    $ tmp/main examples/hana.json --on 2027-01-09
    As of 2027-01-09

    Award         Status    Served  Remaining  Deadline    Finishes        Price
    Tohu Paetahi  on track  818.80     276.20  2028-07-27  2028-04-14  $7,567.12
    Rumaki        behind      0.00     365.00  2029-07-28  2029-12-13  $8,000.00

    Full-time days remaining: 641.20
    Finishing date: 2029-12-13, if the trust extends the time allowed
    Price of settling now: $15,567.12

`--on` defaults to today, `--jobs` adds [each job's credit](#each-jobs-credit), `--json` prints JSON, and with no file it reads standard input. It exits with 1 for a mistake in the record, 2 for a wrong option or a file or time zone that can't be read, and 3 if output was lost.

## The library
`promise.assess` takes a `Graduate` and a date, and returns a `Statement`. It reads no file and no clock. In your own project, run `stet add DIR trust/promise`, where DIR is this folder. Then:

    import time { Date }
    import trust/promise { Graduate, Money }

    pub fn quote(record: [u8], today: Date) -> Money {
      promise.assess(Graduate.from_json(record), today).price
    }

[promise.stet](promise.stet) lists all that a caller can use. An `Award` has a list of `Repayment`s, and each `Standing` in the statement has `repaid`, `bought` and `waived`. The statement's `not_included` is a list of `LaterAward`s. `promise.credit_earned` takes the same arguments as `assess`, and returns the figures of `--jobs` as `Earnings`, which has a `JobCredit` for each job and their total.

## A graduate's record
[examples/hana.json](examples/hana.json) is a whole one. It has `awards`, in the order that they're served, and a `history` with `qualifying`, [`withdrawn`], [`jobs`] and [`leave`]. Fields in brackets are optional, and unknown ones are refused.

| Part | Fields |
|-|-|
| An award | `name`, `amount`, `service_days`, `starts`, `deadline`, [`agreed`, the date that it was made], [`variations`], [`repayments`], [`paid_off`] |
| A variation | `agreed` (a date), [a new `amount`], [a new total of `service_days`], [`extra_days` of time allowed] |
| A repayment | `on` (a date), `amount` (more than 0) |
| `paid_off` | `on` (a date), `amount` |
| `qualifying` | The kinds of school that count, out of `kohanga_reo`, `kura_kaupapa`, `kura_a_iwi`, `wharekura`, `bilingual_unit`, `english_medium` and `other` |
| `withdrawn` | The kinds that have stopped counting, or will, as in `[{"kind": "bilingual_unit", "from": "2025-03-01"}]`. Each stays in `qualifying`, and is withdrawn only once |
| A job | `school`, `kind`, `from`, [`to`], [`percent` of full time, 100 by default], [`accepted`, the date that the trust agreed to count it whatever its kind] |
| Leave | `from`, `to`, [`approved`, the date of the approval] |

- Days are calendar days, including weekends and school holidays, and a range includes both of its ends. A day at 60% earns 0.60 of a day. For a change of school or hours, end one job and start another.
- An award, variation, acceptance, approval, repayment or `paid_off` that's dated after the statement is left out of its figures, just as if it weren't in the record. The others reach back, as "How a day is shared" says.
- In case its date is mistyped, each award that's left out is named at the end of the statement, in order: `Not included: Tohu, agreed on 2052-01-01`. In JSON, `not_included` follows the statement's `price`, and lists each one's `name` and `agreed`. Only awards get a line, so a variation, acceptance, approval, repayment or `paid_off` that's dated too late is left out without a word.
- An award may be `agreed` before or after it starts, as in `"starts": "2022-01-01", "agreed": "2025-06-01"`, but not after one of its variations, its repayments or its `paid_off`. With no `agreed`, it has always been there.
- A record is refused, on any date, if a job, repayment or variation is the same in every field as another in its own list. Values are compared, so 500 is 500.00, and no `percent` is 100. Enter two real, equal payments of one day as their sum. Only exact copies are caught, so entries that differ at all, even by a letter in a school's name, both count. Leave and awards aren't checked: repeated leave counts once, and a repeated award is owed twice.
- Teaching at a withdrawn kind counts before `from`, and earns nothing from that day on, even in the middle of a job. The forecast allows for a `from` that's still to come. A job that the trust has accepted still counts in full.
- Leave earns nothing, and only approved leave moves a deadline. Teaching counts for an award from `starts` to its revised deadline.
- The price is the award's amount times the share of its service that's unserved, rounded down to the cent, less what has been repaid.

## Each job's credit
To see where "Served" comes from, add `--jobs`. The statement is the same, and is followed by every job in the record's order:

    $ tmp/main examples/hana.json --on 2027-01-09 --jobs
    …
    Price of settling now: $15,567.12

    School            From        To          Workload  Credit
    Harbour College   2024-01-29  2025-01-27      100%  365.00
    Te Kura o Awanui  2025-01-28  2026-06-30      100%  338.00
    Te Kura o Awanui  2026-07-01  -                60%  115.80

    Credit earned: 818.80

With `--json` too, the statement ends with `jobs` and their total, `credit`. Each job has `school`, `from`, `to` (null if it has no last day), `percent` and `credit`.

- A job's credit is its workload times its days that count, up to and including the statement's date. Leave, kinds of school, withdrawals and acceptances decide which days count.
- A day never earns more than one day. If the jobs that count on a day add up to more than full time, they share it in the record's order, so ten days in two jobs at 60% show 6.00 and 4.00.
- Credit shows whether or not an award could use it, so the total can be more than was served. Bought days aren't in it.

## Repaying in parts
List an award's `repayments` in any order. Give Hana's first award

    "repayments": [{"on": "2026-12-01", "amount": 1800}, {"on": "2026-11-01", "amount": 200}]

and her statement becomes:

    Award         Status    Served  Remaining  Deadline    Finishes        Price
    Tohu Paetahi  on track  818.80     203.20  2028-07-27  2027-12-14  $5,567.12
    Rumaki        behind      0.00     365.00  2029-07-28  2029-08-13  $8,000.00

    Full-time days remaining: 568.20
    Finishing date: 2029-08-13, if the trust extends the time allowed
    Price of settling now: $13,567.12
    Repaid on Tohu Paetahi: $2,000.00, in place of 73.00 days

In JSON, every award has those last two figures as `repaid` and `bought`.

- The total repaid comes off the price, which is never below $0. Any excess is overpaid.
- That total buys the most service, in hundredths of a day, whose rounded-down price it covers, up to what's unserved. Bought days come off the remaining days. They aren't served days, and move no deadline.
- A statement uses the amount and service in force on its date, so a variation reprices what was repaid. An award that repayments have paid off can owe again if a variation raises either.
- `paid_off` is for a payment that closes the award, whatever its amount. Repayments up to and including its date are added to it in working out the overpayment. Later ones buy nothing, and are wholly overpaid. `repaid` has all of the repayments, and leaves out `paid_off`.
- What was paid on an award with a `paid_off` is set against its lowest share. That's the unserved share, going by the served days that the statement shows, at its lowest under the terms in force at the end of the `paid_off`'s date or of any later date up to the statement's. It's $0 if those days reach one of those totals of service. So a later cut still helps the graduate, and a later rise takes nothing back.
- If a `paid_off` and the repayments up to and including its date come to less than that share, the difference is waived. Later repayments don't lower it. The statement says `Waived on Tohu: $800.00` after any overpayments, and in JSON every award has `waived`, after `bought`.

## How a day is shared
- A day goes first to the awards in their listed order, by their terms as they stood on that day.
- A repayment takes effect at the end of its day. For a day's teaching, an award needs its service, less what it has been given, less what the repayments before that day buy.
- A new award, an extension, an approval of leave or a rise in service or amount reaches back only for what's left, at its own terms: the earliest decision first, and in the listed order for decisions of one date. From its date on, that date included, the award has its listed place.
- A job that's accepted afterward is shared in the same way, as if it had always qualified. So it can fill in days from before a repayment, as an extension can, and leave that overpaid.
- A cut in service passes on the teaching beyond the new total, as if the award had never needed more. A later rise doesn't take it back. No repayment or repricing takes back teaching that an award was given.

## The statement
An award is `completed`, `paid_off`, `on_track`, `behind` (the recorded jobs won't finish it in time) or `overdue` (its deadline has passed). One that's served in full is `completed`, even if it has a payment and a later decision filled it in. Otherwise it's `paid_off` once teaching and repayments together cover it, even after its deadline, or once it has a `paid_off`, which closes it to later teaching. It finishes on the first day by which they cover it at the statement's terms, or on its `paid_off` date if that's earlier. So does a completed award, even if it was served in full later. If an award is behind or overdue, its finishing date supposes that each award with service remaining is extended on the day after the statement, and so does the overall one. There's no date if the recorded jobs never finish it. `overpaid` shows when more was paid than the price, as happens if an earlier job is accepted afterward.

[NOTES.md](NOTES.md) has the rest of the rules.

## Changing a record
To leave what was completed as it is, date each change after the last statement: give a new award its `agreed`, and list a kind of school in `withdrawn`.

An undated or backdated edit corrects the record, and so can still reopen an award. That includes adding an award with no `agreed`, taking a kind out of `qualifying`, correcting a job, recording past leave, and a decision or withdrawal that's dated on or before the statement. A `paid_off` that's dated before an award was served in full closes it to the teaching that completed it. A repayment that's recorded late, and dated before the statement, can likewise pass teaching since its date to the next award, and turn "completed" into "paid off".

## What's proved
The proofs cover `assess` and `credit_earned`, from the `Graduate` that they're given to the figures that they return. Reading a record and printing a statement are only tested. The claims are beside the code and in src/laws.stet, and their lemmas are in src/proofs.

Getting an answer:
- Both always end and never panic, short of running out of memory.
- `assess` refuses a record if a deadline would pass the year 9999. Otherwise it returns a statement, at least while the awards add up to no more than $92 quadrillion.
- A statement lists just the awards that have been made by its date, in their order, and names each of the others as not included, with its date. All that follows is about those that it lists.

Terms and teaching:
- An award's amount and service are as signed, until a variation changes them. The latest variation so far wins, and of two on one date, the last listed.
- A deadline gives exactly the time that was signed for and added since, not counting approved leave.
- A day earns its qualifying workload, up to one day. Leave earns nothing, whether or not it's approved. A job that hasn't been accepted earns nothing from the day that its kind is withdrawn.
- A day is shared as "How a day is shared" says. The awards together get no more than it earned, and none of it is lost while an open award needs it.

Money:
- A price is the unserved share of the amount, rounded down, less the repayments so far, and never below $0. The total price and days remaining are the sums of the awards' own.
- An overpayment is what was paid beyond that unserved share, or beyond the lowest share once there's a `paid_off`, plus all that was repaid after that.
- What's waived is whatever a `paid_off` and the repayments up to its date leave of the lowest share. So all that was paid, plus what's waived, less what's overpaid, is exactly that share. Nothing is waived on any other award.
- Repayments buy the most days whose rounded-down price they cover, up to those unserved, and these come off the days remaining. Repayments after a `paid_off` buy none.
- On an award without a `paid_off`, every cent repaid comes off its price or shows as overpaid. Repaying its quoted price on the day of the quote leaves nothing owing on it that day.
- Extra qualifying teaching never raises any award's price, or the total, if the awards, repayments and approved leave stay the same. That includes adding a job, accepting a past one, and teaching in place of leave that hasn't been approved. Teaching in place of approved leave can raise a price, as NOTES.md explains.

Status and dates:
- An award is completed just when it's served in full. Otherwise it's paid off just when it has a `paid_off`, or its repayments buy all the rest. Either way it has no service remaining, and costs nothing.
- Any other award is overdue once its deadline has passed. Until then it's on track if it finishes by its deadline, and otherwise behind.
- An award finishes on the first day by which the recorded jobs and the repayments so far cover it, or on the day of its `paid_off` if that's earlier. Only if today's terms never get it there does its date suppose that the awards with service remaining are extended.
- The overall date is the first by which every award has ended, supposing that those with service remaining are extended.
- The forecast comes true if the jobs and leave go just as they're recorded, and there's no further decision, award or payment. An award that's on track then ends on its finishing date and not before, as completed if nothing was repaid. One that's behind or overdue stays unfinished.

From one statement to a later one:
- An award never shows less served, unless its own service was cut in between. Then it keeps what it had, up to the lowest total that it was cut to.
- A completed award stays completed, unless a variation raises its own service.
- Once an award has its `paid_off`, it never shows less overpaid, so long as no repayment is taken out of the record.

Those three are proved for one record on two dates, whatever decisions it has. They're also proved if the record has since gained awards or withdrawals that are dated after the first statement, or repayments or a `paid_off` that are dated on or after it. They aren't proved for any other edit. For adding a variation, approval or acceptance that's dated after the first statement, it's only tested that it leaves that statement as it was, and the proof takes over from there. Edits to the jobs and leave themselves aren't covered, and "Changing a record" says which edits can reopen an award.

Each job's credit:
- Every job is listed in order, with its school, dates and workload as they're recorded.
- A job's credit is its workload times its days that count. The exception is a day when the qualifying jobs add up to more than full time, when it gets no more than the jobs listed before it leave.
- The total is the sum of the jobs' credit, and is just what the days so far have earned. So it's never more than the days since the first job began.
- The awards together never show more days served than the jobs show earned.

## What's checked at run time
Ranges, the order of dates, the kinds in `withdrawn`, and that no job, repayment or variation is there twice are checked as a record is read or built. Reading a bad one fails with a `json.Error`, and building one in code panics. Each edit to a record checks it again, so make a long list first: pushing 15,000 jobs onto a `History` one by one takes about 6 seconds. The numbers of awards and of variations are checked too, with limits in the billions, and so is the sum of an award's payments, whose limit is $92 quadrillion. Those only keep sums from overflowing.

## What's only tested
- That the claims say what the rules mean. Whole statements, and each job's credit, are compared with an independent model (src/model.tests), on records that are crowded into a few weeks (src/weeks.tests) and on careers of several years (src/careers.tests).
- That really agreeing a supposed extension gives the dates that were supposed, that paying a quoted price leaves nothing overpaid or waived, and that a whole statement, apart from `not_included`, is the same without the awards and decisions that are dated after it.
- That a `paid_off` that's backdated to any day since an award was served changes nothing but the overpayment.
- That an award that repayments have paid off stays so on later statements, or is completed, unless a variation raises its amount or service.
- Reading a record, printing a statement, and the command, including that they don't panic.
- That `--jobs` changes nothing else that's printed, as text or as JSON.
- That another project can add the library and call it.
- Speed. The work grows with the number of days, past and forecast, times the number of entries, where each date with a decision counts once for every award. 15,000 jobs, 20 awards and 1,500 decisions over 41 years take a second or two. With that many jobs, a forecast of 2,000 years at 1% takes about 20 seconds, and 500 awards that were each agreed on a late date of their own take about 6. Ten years of weekly repayments take about 0.01 s. With 20 such awards and 100 decisions they take about 0.2 s, and with 1,500 decisions over 41 years about 10 seconds. Three awards that are each varied on 5,000 dates take about 3 seconds, or twice that if those are after a `paid_off`. `--jobs` goes through the days once more, from the first job's start. For 15,000 jobs over 41 years that adds about a second, or 20 to 40 seconds if one of them began 2,000 years ago.
