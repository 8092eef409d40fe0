// Whole statements for a graduate who has a `paid_off` on an award.
import ./awards { Award, Money, Variation }
import ./fixtures { award, date, kura_job, other_job, paid_off, statement }
import ./report
import ./standings { Status }

fn rumaki() -> Award { award("Rumaki", 20_000, 365, "2022-01-01", "2026-12-31") }

fn tohu() -> Award { award("Tohu", 1_000, 100, "2025-01-01", "2025-12-31") }

test "a payment on a completed award leaves it completed, and is overpaid" {
  job = kura_job("2022-01-01", "2022-12-31")
  expect report.text(statement("2024-06-01", [paid_off(rumaki(), "2024-01-01", 100)], [job])) == """
    As of 2024-06-01

    Award   Status     Served  Remaining  Deadline    Finishes    Price
    Rumaki  completed  365.00       0.00  2026-12-31  2022-12-31  $0.00

    Full-time days remaining: 0.00
    Finishing date: 2022-12-31
    Price of settling now: $0.00
    Overpaid on Rumaki: $100.00

    """
}

test "a later decision that fills in an award that was paid off completes it" {
  paid = paid_off(rumaki(), "2024-01-01", 100)
  cut = Variation { agreed: date("2025-03-01"), service_days: 365 }
  extension = Variation { agreed: date("2025-03-01"), extra_days: 1 }
  job = kura_job("2022-01-01", "2022-12-31")
  (filled, taught) = each(
    (paid, other_job("2022-01-01", "2022-12-31", accepted: "2025-03-01")),
    (Award { ..paid, service_days: 366, variations: [cut] }, job),
    (Award { ..paid, deadline: date("2022-12-30"), variations: [extension] }, job),
  )

  before = statement("2025-02-28", [filled], [taught])
  expect before.awards[0].status == :paid_off and before.finishes == date("2024-01-01")

  after = statement("2025-03-01", [filled], [taught])
  expect after.awards[0].status == :completed and after.awards[0].overpaid == 100
  expect after.awards[0].finishes == date("2022-12-31") and after.finishes == date("2022-12-31")
}

test "teaching on the day of a payment can complete an award, and later teaching can't" {
  (on, status) = each(("2022-12-31", Status.completed), ("2022-12-30", Status.paid_off))
  result = statement("2024-06-01", [paid_off(rumaki(), on, 100)], [kura_job("2022-01-01", none)])
  expect result.awards[0].status == status and result.finishes == date(on)
}

test "a rise in service after a payment leaves a completed award paid off" {
  rise = Variation { agreed: date("2025-03-01"), service_days: 730 }
  raised = Award { ..paid_off(rumaki(), "2024-01-01", 100), variations: [rise] }
  result = statement("2025-03-01", [raised], [kura_job("2022-01-01", "2022-12-31")])
  expect result.awards[0].status == :paid_off and result.price == 0
  expect result.finishes == date("2024-01-01")
}

// She teaches 50 of the 100 days and pays $1,000, so $500 is overpaid until `variations` change it.
fn overpaid_after(variations: [Variation], today: Str = "2025-06-01") -> Money {
  awards = [paid_off(Award { ..tohu(), variations }, "2025-02-19", 1_000)]
  statement(today, awards, [kura_job("2025-01-01", "2025-02-19")]).awards[0].overpaid
}

test "a rise after a paid_off takes nothing from the overpayment" {
  agreed = date("2025-06-01")
  rise = each(Variation { agreed, amount: 2_000 }, Variation { agreed, service_days: 200 })
  expect overpaid_after([rise], "2025-05-31") == 500
  expect overpaid_after([rise]) == 500
}

test "a cut after a paid_off adds to the overpayment, even once it's undone" {
  agreed = date("2025-04-01")
  (cut, overpaid) = each(
    (Variation { agreed, amount: 600 }, Money(700)),
    (Variation { agreed, service_days: 50 }, Money(1_000)),
    (Variation { agreed, service_days: 40 }, Money(1_000)),
  )
  undone = Variation { agreed: date("2025-05-01"), amount: 1_000, service_days: 100 }
  expect overpaid_after([undone, cut], "2025-03-31") == 500
  expect overpaid_after([undone, cut], each("2025-04-01", "2025-06-01")) == overpaid
}

test "only terms that stood at the end of a day count, from the day of the paid_off on" {
  (cut, raised, overpaid) =
    each(("2025-02-18", "2025-02-19", Money(250)), ("2025-04-01", "2025-04-01", Money(500)))
  variations = [
    Variation { agreed: date(cut), amount: 100 },
    Variation { agreed: date(raised), amount: 1_500 },
  ]
  expect overpaid_after(variations) == overpaid
}

test "a paid_off of less than the unserved share shows what was waived" {
  expect report.text(statement("2025-06-01", [paid_off(tohu(), "2025-03-01", 200)])) == """
    As of 2025-06-01

    Award  Status    Served  Remaining  Deadline    Finishes    Price
    Tohu   paid off    0.00       0.00  2025-12-31  2025-03-01  $0.00

    Full-time days remaining: 0.00
    Finishing date: 2025-03-01
    Price of settling now: $0.00
    Waived on Tohu: $800.00

    """
}
