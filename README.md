# Scholarship Service Promise

A Māori language trust pays for teacher training, and each graduate promises some years of teaching in return. Graduates then go part time, change schools, take leave or repay some of the money. This library works out how much teaching a graduate still owes, when they'll finish, and what it would cost to settle now.

You give it a *record*, which has one graduate's scholarships (called *awards*), jobs and leave. It gives back a *statement* of where they stand on a date. A small command does the same for a JSON file. This page has the main rules, and [NOTES.md](NOTES.md) has the finer ones.

## Getting a statement
[examples/hana.json](examples/hana.json) is a whole record. Hana has two awards, and has had three jobs and six months of leave. To get her statement, run these in this folder:

    stet build
    tmp/main examples/hana.json --on 2027-01-09

The second command prints:

    As of 2027-01-09

    Award         Status    Served  Remaining  Deadline    Finishes        Price
    Tohu Paetahi  on track  818.80     276.20  2028-07-27  2028-04-14  $7,567.12
    Rumaki        behind      0.00     365.00  2029-07-28  2029-12-13  $8,000.00

    Full-time days remaining: 641.20
    Finishing date: 2029-12-13, if the trust extends the time allowed
    Price of settling now: $15,567.12

Without `--on` the date is today's, and without a file the command reads standard input. Add `--json` for JSON, or `--jobs` for [each job's credit](#each-jobs-credit). The command exits with 1 for a mistake in the record, 2 for a wrong option or a file or time zone that can't be read, and 3 if output was lost.

## Writing a record
A record has `awards`, in the order that they're served, and a `history`. Fields in brackets are optional, and unknown ones are refused.

| Part | Fields |
|-|-|
| An award | `name`, `amount`, `service_days`, `starts`, `deadline`, [`agreed`, the date that it was made], [`variations`], [`repayments`], [`paid_off`] |
| A variation | `agreed` (a date), [a new `amount`], [a new total of `service_days`], [`extra_days` of time allowed] |
| A repayment | `on` (a date), `amount` (more than 0) |
| `paid_off` | `on` (a date), `amount` |
| `history` | `qualifying`, [`withdrawn`], [`jobs`], [`leave`] |
| `qualifying` | The kinds of school that count, out of `kohanga_reo`, `kura_kaupapa`, `kura_a_iwi`, `wharekura`, `bilingual_unit`, `english_medium` and `other` |
| `withdrawn` | The kinds that have stopped counting, or will, as in `[{"kind": "bilingual_unit", "from": "2025-03-01"}]`. Each stays in `qualifying`, and is withdrawn only once |
| A job | `school`, `kind`, `from`, [`to`], [`percent` of full time, 100 by default], [`accepted`, the date that the trust agreed to count it whatever its kind] |
| Leave | `from`, `to`, [`approved`, the date of the approval] |

- Days are calendar days, including weekends and school holidays, and a range includes both of its ends. A day at 60% earns 0.60 of a day. For a change of school or hours, end one job and start another.
- Teaching counts for an award from `starts` to its deadline, and each day goes first to the awards in their listed order. Leave earns nothing, and only approved leave moves a deadline.
- An award may be `agreed` before or after it starts, but not after one of its variations, its repayments or its `paid_off`. With no `agreed`, it has always been there.
- An award, variation, acceptance, approval, repayment or `paid_off` that's dated after the statement is left out of its figures. In case the date is mistyped, each such award is named at the end, as in `Not included: Tohu, agreed on 2052-01-01`. The rest are left out without a word.
- A record is refused if it lists the same job, repayment or variation twice. Enter two real, equal repayments of one day as their sum.

When you change a record, date the change after the last statement: give a new award its `agreed`, and list a kind of school in `withdrawn`. An undated or backdated edit corrects the record, and can reopen a completed award.

## Reading a statement
Each award has one of five statuses.

| Status | Meaning |
|-|-|
| completed | It has been served in full, whether or not anything was paid. |
| paid off | It hasn't, but it has a `paid_off`, or teaching and repayments together cover it, even after its deadline. |
| on track | The recorded jobs will finish it by its deadline. |
| behind | They won't, but the deadline hasn't passed. |
| overdue | Service remains, and the deadline has passed. |

An award *finishes* on the first day by which teaching and repayments cover it at the statement's terms, or on the date of its `paid_off` if that's earlier. If it's behind or overdue, its date supposes that every award with service remaining is extended on the day after the statement, and so does the overall date. There's no date if the recorded jobs never finish it.

An award's *unserved share* is its amount times the fraction of its service that's unserved, rounded down to the cent. Its *price* is that share less what has been repaid, and is never below $0. Anything that was paid beyond the share shows as *overpaid*, as can happen when an earlier job is accepted afterward.

### Repaying in parts
List an award's `repayments` in any order. Their total comes off the price, and buys days that come off those remaining. Bought days aren't served days, and move no deadline. If you give Hana's first award

    "repayments": [{"on": "2026-12-01", "amount": 1800}, {"on": "2026-11-01", "amount": 200}]

then its price falls to $5,567.12, it finishes on 2027-12-14, and her statement ends with:

    Repaid on Tohu Paetahi: $2,000.00, in place of 73.00 days

### Closing an award with `paid_off`
A `paid_off` is a payment that closes the award, whatever its amount, so one of 0 records a waiver. The award then owes nothing, and gets no later teaching.

- The `paid_off` and the repayments up to and including its date are set against the award's *lowest share*. Any excess is overpaid, and any shortfall shows as waived, as in `Waived on Tohu: $800.00`.
- The lowest share is the unserved share at its lowest, under the terms in force at the end of any day from the `paid_off` to the statement. It goes by the served days that the statement shows, and is $0 if they reach one of those totals of service. So a later cut still helps the graduate, and a later rise takes nothing back.
- Later repayments buy nothing, don't lower what's waived, and are wholly overpaid.

### Each job's credit
To see where "Served" comes from, add `--jobs`. Hana's statement is then followed by:

    School            From        To          Workload  Credit
    Harbour College   2024-01-29  2025-01-27      100%  365.00
    Te Kura o Awanui  2025-01-28  2026-06-30      100%  338.00
    Te Kura o Awanui  2026-07-01  -                60%  115.80

    Credit earned: 818.80

A job's credit is its workload times its days that count, up to and including the statement's date. Jobs that add up to more than full time split the day in the record's order, so ten days in two jobs at 60% show 6.00 and 4.00. Credit shows whether or not an award could use it, so the total can be more than was served. Bought days aren't in it.

## Calling the library
In your own project, run `stet add DIR trust/promise`, where DIR is this folder. Then you can write:

    import time { Date }
    import trust/promise { Graduate, Money }

    pub fn quote(record: [u8], today: Date) -> Money {
      promise.assess(Graduate.from_json(record), today).price
    }

`assess` returns the statement, and reads no file and no clock. `credit_earned` takes the same arguments, and returns the figures of `--jobs`. [promise.stet](promise.stet) lists all that a caller can use.

## What's proved
The proofs cover `assess` and `credit_earned`, from the record that they're given to the figures that they return. The claims are beside the code and in src/laws, and their lemmas are in src/proofs.

**Getting an answer**
- Both functions always end and never panic, short of running out of memory.
- `assess` refuses a record if a deadline would pass the year 9999. Otherwise it returns a statement, at least while the awards add up to no more than $92 quadrillion.
- A statement lists just the awards that have been made by its date, in order, and names each of the others with its date. All that follows is about those that it lists.

**Terms and teaching**
- An award's amount and service are as signed, until a variation changes them. The latest variation so far wins, and of two on one date, the last listed.
- A deadline gives exactly the time that was signed for and added since, not counting approved leave.
- A day earns its qualifying workload, up to one day, and leave earns nothing. A job that hasn't been accepted earns nothing from the day that its kind is withdrawn.
- A day goes to the awards as NOTES.md says under "Which award gets a day". Together they get no more than it earned, and none of it is lost while an open award needs it.
- Every job is listed in order, as it's recorded. Its credit is its workload times its days that count, except that on a day that's over full time it gets no more than the jobs before it leave.
- The jobs' total is just what the days so far have earned. It's never more than the days since the first job began, or less than the days that the awards show as served.

**Money**
- The price, the overpayment and the waiver are as this page defines them, and only an award with a `paid_off` has a waiver. So every cent that's paid counts toward the share or shows as overpaid.
- The total price and days remaining are the sums of the awards' own.
- Repayments buy the most days whose rounded-down price they cover, up to those unserved. Those after a `paid_off` buy none.
- On an award without a `paid_off`, repaying the quoted price on the day of the quote leaves nothing owing that day.
- Extra qualifying teaching never raises any award's price, or the total, if the awards, repayments and approved leave stay the same. That includes adding a job, accepting a past one, and teaching in place of leave that hasn't been approved.

**Status and dates**
- Each status and finishing date is as "Reading a statement" says. An award that's completed or paid off has no service remaining, and costs nothing.
- The overall date is the first by which every award has ended, supposing that those with service remaining are extended.
- The forecast comes true if the jobs and leave go as they're recorded, and there's no further decision, award or payment. An award that's on track then ends on its finishing date and not before, as completed if nothing was repaid. One that's behind or overdue stays unfinished.

**From one statement to a later one**
- An award never shows less served, unless its own service was cut in between. Then it keeps what it had, up to the lowest total that it was cut to.
- A completed award stays completed, unless a variation raises its own service.
- Once an award has its `paid_off`, it never shows less overpaid, so long as no repayment is taken out of the record.

Those three are proved for one record on two dates. They also hold if the record has since gained awards or withdrawals that are dated after the first statement, or repayments or a `paid_off` that are dated on or after it. They aren't proved for any other edit, such as one to the jobs or leave.

## What's checked at run time
Ranges, the order of dates, the kinds in `withdrawn` and repeated entries are checked whenever a record is read, built or edited. Reading a bad record fails with a `json.Error`, and building one in code panics. To keep sums from overflowing, the numbers of awards and variations have limits in the billions or more, and an award's payments can't add up to more than $92 quadrillion.

## What's only tested
- Reading a record, printing a statement and the command are only tested, including that they don't panic and that `--jobs` changes nothing else. So is adding the library to another project.
- To check that the claims say what the rules mean, whole statements and each job's credit are compared with an independent model (src/model.tests), on drawn records of a few weeks and of several years.
- Adding an award, variation, approval or acceptance that's dated after a statement changes nothing on it, except to name the award.
- Really agreeing a supposed extension gives the dates that were supposed, and paying a quoted price leaves nothing overpaid or waived.
- A `paid_off` that's backdated to any day since an award was served in full changes nothing but the overpayment.
- An award that repayments have paid off stays so, or is completed, unless a variation raises its amount or service.

## Speed
Speed is only tested. An ordinary record, even with ten years of weekly repayments, takes about a hundredth of a second. The work grows with the number of days, past and forecast, times the number of entries, where each date with a decision counts once for every award. `--jobs` goes through the days once more, from the first job's start.

| A very large record | Rough time in seconds |
|-|-|
| 15,000 jobs, 20 awards and 1,500 decisions over 41 years | 2, and 1 more with `--jobs` |
| 15,000 jobs, and 2,000 years to forecast or for `--jobs` to go through | 20 to 40 |
| 15,000 jobs, and 500 awards that are each agreed on a date of their own | 6 |
| 20 awards with ten years of weekly repayments, and 100 or 1,500 decisions | 0.2 or 10 |
| Three awards that are each varied on 5,000 dates | 3, or 6 after a `paid_off` |

In code, make a long list before you put it in a record, since each edit checks the record again. Pushing 15,000 jobs onto a `History` one by one takes about 6 seconds.
