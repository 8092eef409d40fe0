// Whole statements that show how an award's price, overpayment and waiver relate.
import ./awards { Award, Variation }
import ./fixtures { award, date, kura_job, other_job, paid_off, repayment, statement }
import ./report

// Each day of service is worth $10.
fn signed(name: Str) -> Award { award(name, 1_000, 100, "2025-01-01", "2025-12-31") }

test "a cut that's been undone only counts for an award that was closed while it stood" {
  variations = [
    Variation { agreed: date("2025-03-01"), amount: 400 },
    Variation { agreed: date("2025-04-01"), amount: 1_000 },
  ]
  tohu = Award { ..signed("Tohu"), variations, repayments: [repayment("2025-02-01", 500)] }
  awards = [
    tohu,
    paid_off(Award { ..tohu, name: "Rumaki" }, "2025-06-02", 500),
    paid_off(Award { ..tohu, name: "Reo" }, "2025-03-31", 0),
  ]
  expect report.text(statement("2025-06-01", awards)) == """
    As of 2025-06-01

    Award   Status    Served  Remaining  Deadline    Finishes      Price
    Tohu    behind      0.00      50.00  2025-12-31  -           $500.00
    Rumaki  behind      0.00      50.00  2025-12-31  -           $500.00
    Reo     paid off    0.00       0.00  2025-12-31  2025-03-31    $0.00

    Full-time days remaining: 100.00
    Finishing date: none, going by the recorded jobs
    Price of settling now: $1,000.00
    Repaid on Tohu: $500.00, in place of 50.00 days
    Repaid on Rumaki: $500.00, in place of 50.00 days
    Repaid on Reo: $500.00, in place of 50.00 days
    Overpaid on Reo: $100.00

    """
}

test "a job that's accepted later, or a later cut, lowers what's waived" {
  tohu = paid_off(signed("Tohu"), "2025-03-01", 200)
  variations = [
    Variation { agreed: date("2025-04-01"), amount: 600 },
    Variation { agreed: date("2025-06-02"), amount: 100 },
  ]
  awards = [tohu, Award { ..tohu, name: "Rumaki", variations }]
  jobs = [other_job("2025-01-01", "2025-01-30", accepted: "2025-05-01")]
  expect report.text(statement("2025-06-01", awards, jobs)) == """
    As of 2025-06-01

    Award   Status    Served  Remaining  Deadline    Finishes    Price
    Tohu    paid off   30.00       0.00  2025-12-31  2025-03-01  $0.00
    Rumaki  paid off    0.00       0.00  2025-12-31  2025-03-01  $0.00

    Full-time days remaining: 0.00
    Finishing date: 2025-03-01
    Price of settling now: $0.00
    Waived on Tohu: $500.00
    Waived on Rumaki: $400.00

    """
}

test "where the share is $0, all that was paid is overpaid" {
  variations = [Variation { agreed: date("2025-06-01"), service_days: 200 }]
  tohu = paid_off(Award { ..signed("Tohu"), variations }, "2025-05-01", 100)
  koha = Award { ..signed("Koha"), amount: 0, repayments: [repayment("2025-05-15", 0.01)] }
  awards = [tohu, koha]
  jobs = [kura_job("2025-01-01", "2025-04-10")]
  expect report.text(statement("2025-06-01", awards, jobs)) == """
    As of 2025-06-01

    Award  Status    Served  Remaining  Deadline    Finishes    Price
    Tohu   paid off  100.00       0.00  2025-12-31  2025-05-01  $0.00
    Koha   paid off    0.00       0.00  2025-12-31  2025-05-15  $0.00

    Full-time days remaining: 0.00
    Finishing date: 2025-05-15
    Price of settling now: $0.00
    Repaid on Koha: $0.01, in place of 100.00 days
    Overpaid on Tohu: $100.00
    Overpaid on Koha: $0.01

    """
}
