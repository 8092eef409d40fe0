// Whole statements for a graduate who has a `paid_off` on an award.
import ./awards { Award, Money, Repayment, Variation }
import ./fixtures {
  award, date, degree, diploma, kura_job, other_job, paid_off, repayment, statement,
  unapproved_leave,
}
import ./history { Leave }
import ./report
import ./standings { Status }

fn rumaki() -> Award { award("Rumaki", 20_000, 365, "2022-01-01", "2026-12-31") }

fn tohu() -> Award { award("Tohu", 1_000, 100, "2025-01-01", "2025-12-31") }

fn tohu_of_2024(take repayments: List<Repayment>) -> Award {
  Award { ..award("Tohu", 1_000, 100, "2024-01-01", "2024-12-31"), repayments }
}

fn two_year_tohu() -> Award { award("Tohu", 6_000, 730, "2022-01-01", "2023-12-31") }

// Closing an award.

test "paying the quoted price closes an award, and later work goes to the next" {
  jobs = [kura_job("2025-01-01", none)]
  quote = statement("2025-01-30", [degree(), diploma()], jobs).awards[0].price
  awards = [paid_off(degree(), "2025-01-30", quote), diploma()]
  expect statement("2025-01-29", awards, jobs)
    == statement("2025-01-29", [degree(), diploma()], jobs)

  result = statement("2025-02-09", awards, jobs)
  paid = result.awards[0]
  expect paid.status == :paid_off and paid.served == 30 and paid.remaining == 0
  expect paid.price == 0 and paid.overpaid == 0
  expect result.remaining == 40 and result.price == 2_000
}

test "the trust may take less than the price, even for an overdue award" {
  result =
    statement("2026-03-01", [paid_off(degree(), "2026-03-01", 0)], [kura_job("2026-01-01", none)])
  expect result.awards[0].status == :paid_off and result.awards[0].served == 0
  expect result.price == 0 and result.awards[0].overpaid == 0
}

test "an award that's paid off finishes on the day of its paid_off" {
  expect statement("2025-06-01", [paid_off(degree(), "2025-05-01", 10_000)], []).finishes
    == date("2025-05-01")
}

test "an award with a paid_off finishes on that date, unless it was covered sooner" {
  (on, finishes) = each(("2024-02-01", "2024-02-01"), ("2024-04-01", "2024-03-01"))
  awards = [paid_off(tohu_of_2024([repayment("2024-03-01", 1_000)]), on, 0)]
  expect statement("2024-06-01", awards).finishes == date(finishes)
}

test "leave that's approved after a paid_off doesn't reopen the next award" {
  awards = [paid_off(two_year_tohu(), "2025-01-15", 3_000), rumaki()]
  jobs = [kura_job("2023-01-01", "2024-12-30")]
  leave = [Leave { ..unapproved_leave("2022-01-01", "2022-12-31"), approved: date("2025-03-01") }]
  expect report.text(statement("2025-03-01", awards, jobs, leave)) == """
    As of 2025-03-01

    Award   Status     Served  Remaining  Deadline    Finishes    Price
    Tohu    paid off   365.00       0.00  2024-12-30  2025-01-15  $0.00
    Rumaki  completed  365.00       0.00  2027-12-31  2024-12-30  $0.00

    Full-time days remaining: 0.00
    Finishing date: 2025-01-15
    Price of settling now: $0.00

    """
}

test "a job that's accepted after a waiver still goes to the award that was waived" {
  waived = paid_off(two_year_tohu(), "2025-01-15", 0)
  jobs = [other_job("2023-01-01", "2023-12-31", accepted: "2025-06-01")]
  result = statement("2025-06-01", [waived, rumaki()], jobs)
  expect result.awards[0].served == 365 and result.awards[0].overpaid == 0
  expect result.awards[1].served == 0 and result.price == 20_000
}

// An award that's served in full as well.

test "a paid_off on a completed award leaves it completed, and is overpaid" {
  awards = [paid_off(rumaki(), "2024-01-01", 100)]
  jobs = [kura_job("2022-01-01", each("2022-12-31", none))]
  expect statement("2023-12-31", awards, jobs).awards[0].status == :completed

  today = each("2024-01-01", "2024-06-01")
  expect report.text(statement(today, awards, jobs)) == """
    As of {today}

    Award   Status     Served  Remaining  Deadline    Finishes    Price
    Rumaki  completed  365.00       0.00  2026-12-31  2022-12-31  $0.00

    Full-time days remaining: 0.00
    Finishing date: 2022-12-31
    Price of settling now: $0.00
    Overpaid on Rumaki: $100.00

    """
}

test "a later decision that fills in an award that was paid off completes it" {
  paid = paid_off(rumaki(), "2024-01-01", 100)
  cut = Variation { agreed: date("2025-03-01"), service_days: 365 }
  extension = Variation { agreed: date("2025-03-01"), extra_days: 1 }
  job = kura_job("2022-01-01", "2022-12-31")
  (filled, taught) = each(
    (paid, other_job("2022-01-01", "2022-12-31", accepted: "2025-03-01")),
    (Award { ..paid, service_days: 366, variations: [cut] }, job),
    (Award { ..paid, deadline: date("2022-12-30"), variations: [extension] }, job),
  )

  before = statement("2025-02-28", [filled], [taught])
  expect before.awards[0].status == :paid_off and before.finishes == date("2024-01-01")

  after = statement("2025-03-01", [filled], [taught])
  expect after.awards[0].status == :completed and after.awards[0].overpaid == 100
  expect after.awards[0].finishes == date("2022-12-31") and after.finishes == date("2022-12-31")
}

test "teaching on the day of a paid_off can complete an award, and later teaching can't" {
  (on, status) = each(("2022-12-31", Status.completed), ("2022-12-30", Status.paid_off))
  result = statement("2024-06-01", [paid_off(rumaki(), on, 100)], [kura_job("2022-01-01", none)])
  expect result.awards[0].status == status and result.finishes == date(on)
}

test "a rise in service after a paid_off leaves a completed award paid off" {
  rise = Variation { agreed: date("2025-03-01"), service_days: 730 }
  raised = Award { ..paid_off(rumaki(), "2024-01-01", 100), variations: [rise] }
  result = statement("2025-03-01", [raised], [kura_job("2022-01-01", "2022-12-31")])
  expect result.awards[0].status == :paid_off and result.price == 0
  expect result.finishes == date("2024-01-01")
}

// What's overpaid.

test "a job that's accepted after an award was paid off shows as an overpayment" {
  jobs = [other_job("2025-01-01", "2025-01-10", accepted: "2025-09-01")]
  awards = [paid_off(degree(), "2025-06-01", 10_000), diploma()]
  expect statement("2025-08-31", awards, jobs).awards[0].overpaid == 0

  result = statement("2025-09-01", awards, jobs)
  expect result.awards[0].overpaid == 1_000 and result.price == 2_500
}

test "repayments up to a paid_off are added to it, and later ones are wholly overpaid" {
  monthly = [
    repayment("2024-03-01", 200),
    repayment("2024-04-01", 200),
    repayment("2024-05-01", 200),
  ]
  second = Award {
    ..tohu_of_2024([repayment("2024-05-01", 75)]),
    name: "Rumaki",
    amount: 3_000,
    service_days: 50,
  }

  awards = [paid_off(tohu_of_2024(monthly), "2024-04-01", 250), paid_off(second, "2024-04-01", 0)]
  expect report.text(statement("2024-06-01", awards, [kura_job("2024-01-01", "2024-02-09")])) == """
    As of 2024-06-01

    Award   Status    Served  Remaining  Deadline    Finishes    Price
    Tohu    paid off   40.00       0.00  2024-12-31  2024-04-01  $0.00
    Rumaki  paid off    0.00       0.00  2024-12-31  2024-04-01  $0.00

    Full-time days remaining: 0.00
    Finishing date: 2024-04-01
    Price of settling now: $0.00
    Repaid on Tohu: $600.00, in place of 40.00 days
    Repaid on Rumaki: $75.00, in place of 0.00 days
    Overpaid on Tohu: $250.00
    Overpaid on Rumaki: $75.00
    Waived on Rumaki: $3,000.00

    """
}

// She teaches 50 of the 100 days and pays $1,000, so $500 is overpaid until `variations` change it.
fn overpaid_after(variations: [Variation], today: Str = "2025-06-01") -> Money {
  awards = [paid_off(Award { ..tohu(), variations }, "2025-02-19", 1_000)]
  statement(today, awards, [kura_job("2025-01-01", "2025-02-19")]).awards[0].overpaid
}

test "a rise after a paid_off takes nothing from the overpayment" {
  agreed = date("2025-06-01")
  rise = each(Variation { agreed, amount: 2_000 }, Variation { agreed, service_days: 200 })
  expect overpaid_after([rise], "2025-05-31") == 500
  expect overpaid_after([rise]) == 500
}

test "a cut after a paid_off adds to the overpayment, even once it's undone" {
  agreed = date("2025-04-01")
  (cut, overpaid) = each(
    (Variation { agreed, amount: 600 }, Money(700)),
    (Variation { agreed, service_days: 50 }, Money(1_000)),
    (Variation { agreed, service_days: 40 }, Money(1_000)),
  )
  undone = Variation { agreed: date("2025-05-01"), amount: 1_000, service_days: 100 }
  expect overpaid_after([undone, cut], "2025-03-31") == 500
  expect overpaid_after([undone, cut], each("2025-04-01", "2025-06-01")) == overpaid
}

test "only terms that stood at the end of a day count, from the day of the paid_off on" {
  (cut, raised, overpaid) =
    each(("2025-02-18", "2025-02-19", Money(250)), ("2025-04-01", "2025-04-01", Money(500)))
  variations = [
    Variation { agreed: date(cut), amount: 100 },
    Variation { agreed: date(raised), amount: 1_500 },
  ]
  expect overpaid_after(variations) == overpaid
}

test "a cut that's been undone only counts for an award that was closed while it stood" {
  variations = [
    Variation { agreed: date("2025-03-01"), amount: 400 },
    Variation { agreed: date("2025-04-01"), amount: 1_000 },
  ]
  first = Award { ..tohu(), variations, repayments: [repayment("2025-02-01", 500)] }
  awards = [
    first,
    paid_off(Award { ..first, name: "Rumaki" }, "2025-06-02", 500),
    paid_off(Award { ..first, name: "Reo" }, "2025-03-31", 0),
  ]
  expect report.text(statement("2025-06-01", awards)) == """
    As of 2025-06-01

    Award   Status    Served  Remaining  Deadline    Finishes      Price
    Tohu    behind      0.00      50.00  2025-12-31  -           $500.00
    Rumaki  behind      0.00      50.00  2025-12-31  -           $500.00
    Reo     paid off    0.00       0.00  2025-12-31  2025-03-31    $0.00

    Full-time days remaining: 100.00
    Finishing date: none, going by the recorded jobs
    Price of settling now: $1,000.00
    Repaid on Tohu: $500.00, in place of 50.00 days
    Repaid on Rumaki: $500.00, in place of 50.00 days
    Repaid on Reo: $500.00, in place of 50.00 days
    Overpaid on Reo: $100.00

    """
}

test "where the share is $0, all that was paid is overpaid" {
  variations = [Variation { agreed: date("2025-06-01"), service_days: 200 }]
  first = paid_off(Award { ..tohu(), variations }, "2025-05-01", 100)
  koha = Award { ..tohu(), name: "Koha", amount: 0, repayments: [repayment("2025-05-15", 0.01)] }
  awards = [first, koha]
  jobs = [kura_job("2025-01-01", "2025-04-10")]
  expect report.text(statement("2025-06-01", awards, jobs)) == """
    As of 2025-06-01

    Award  Status    Served  Remaining  Deadline    Finishes    Price
    Tohu   paid off  100.00       0.00  2025-12-31  2025-05-01  $0.00
    Koha   paid off    0.00       0.00  2025-12-31  2025-05-15  $0.00

    Full-time days remaining: 0.00
    Finishing date: 2025-05-15
    Price of settling now: $0.00
    Repaid on Koha: $0.01, in place of 100.00 days
    Overpaid on Tohu: $100.00
    Overpaid on Koha: $0.01

    """
}

// What's waived.

test "a paid_off of less than the unserved share shows what was waived" {
  expect report.text(statement("2025-06-01", [paid_off(tohu(), "2025-03-01", 200)])) == """
    As of 2025-06-01

    Award  Status    Served  Remaining  Deadline    Finishes    Price
    Tohu   paid off    0.00       0.00  2025-12-31  2025-03-01  $0.00

    Full-time days remaining: 0.00
    Finishing date: 2025-03-01
    Price of settling now: $0.00
    Waived on Tohu: $800.00

    """
}

test "a job that's accepted later, or a later cut, lowers what's waived" {
  first = paid_off(tohu(), "2025-03-01", 200)
  variations = [
    Variation { agreed: date("2025-04-01"), amount: 600 },
    Variation { agreed: date("2025-06-02"), amount: 100 },
  ]
  awards = [first, Award { ..first, name: "Rumaki", variations }]
  jobs = [other_job("2025-01-01", "2025-01-30", accepted: "2025-05-01")]
  expect report.text(statement("2025-06-01", awards, jobs)) == """
    As of 2025-06-01

    Award   Status    Served  Remaining  Deadline    Finishes    Price
    Tohu    paid off   30.00       0.00  2025-12-31  2025-03-01  $0.00
    Rumaki  paid off    0.00       0.00  2025-12-31  2025-03-01  $0.00

    Full-time days remaining: 0.00
    Finishing date: 2025-03-01
    Price of settling now: $0.00
    Waived on Tohu: $500.00
    Waived on Rumaki: $400.00

    """
}
