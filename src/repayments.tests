// Whole statements for a graduate who repays an award in parts.
import json
import ./awards { Award, Money, Repayment, Variation }
import ./fixtures { award, date, kura_job, other_job, paid_off, repayment, served, statement }
import ./history { Job }
import ./report
import ./standings { Days }

// Each day of service is worth $10.
fn tohu(take repayments: List<Repayment>) -> Award {
  Award { ..award("Tohu", 1_000, 100, "2024-01-01", "2024-12-31"), repayments }
}

// Each day of service is worth $60.
fn rumaki(take repayments: List<Repayment> = []) -> Award {
  Award { ..award("Rumaki", 3_000, 50, "2024-01-01", "2024-12-31"), repayments }
}

test "a repayment lowers the price and what remains from its own date, and moves no deadline" {
  awards = [tohu([repayment("2024-03-01", 200)])]
  jobs = [kura_job("2024-01-01", "2024-01-10")]
  expect statement("2024-02-29", awards, jobs) == statement("2024-02-29", [tohu([])], jobs)

  result = statement("2024-03-01", awards, jobs).awards[0]
  expect result.price == 700 and result.repaid == 200 and result.overpaid == 0
  expect result.served == 10 and result.bought == 20 and result.remaining == 70
  expect result.deadline == date("2024-12-31")
}

test "it's the total that buys service, so small repayments lose nothing to rounding" {
  cents = date("2024-03-01").through(date("2024-06-08")).map(on => Repayment { on, amount: 0.01 })
  result = statement("2024-06-08", [tohu(cents)]).awards[0]
  expect result.price == 999 and result.bought == 0.10
}

test "repayments pay an award off even after its deadline, until a variation raises its terms" {
  agreed = date("2025-06-01")
  (rise, price) = each(
    (Variation { agreed, amount: 2_000 }, Money(450)),
    (Variation { agreed, service_days: 200 }, Money(200)),
  )
  awards = [Award { ..tohu([repayment("2025-03-01", 550)]), variations: [rise] }]
  jobs = [kura_job("2024-01-01", "2024-02-19")]
  before = statement("2025-05-31", awards, jobs).awards[0]
  expect before.status == :paid_off and before.remaining == 0 and before.bought == 50
  expect before.price == 0 and before.overpaid == 50

  after = statement("2025-06-01", awards, jobs).awards[0]
  expect after.status == :overdue and after.price == price and after.overpaid == 0
}

test "a repayment lets the next award have its turn from the day after" {
  awards = [tohu([repayment("2024-01-10", 1_000)]), rumaki()]
  jobs = [kura_job("2024-01-01", none)]
  expect served(statement("2024-01-10", awards, jobs)) == [10, 0]
  expect served(statement("2024-01-11", awards, jobs)) == [10, 1]
}

test "a day is split where the teaching reaches what was bought" {
  awards = [tohu([repayment("2023-12-01", 985)]), rumaki()]
  expect served(statement("2024-01-02", awards, [kura_job("2024-01-01", none)])) == [1.50, 0.50]
}

test "repricing takes no teaching back, and a higher price reaches back only for what's left" {
  (amount, expected) = each((Money(500), Days(50)), (Money(2_000), Days(60)))
  variations = [Variation { agreed: date("2024-06-01"), amount }]
  awards = [Award { ..tohu([repayment("2024-01-10", 500)]), variations }, rumaki()]
  jobs = [kura_job("2024-01-01", "2024-04-19")]
  expect served(statement("2024-05-31", awards, jobs)) == [50, 50]
  expect served(statement("2024-06-01", awards, jobs)) == [expected, 50]
}

test "a cut in service passes on only the teaching beyond the new total" {
  (service_days, expected) = each((80, [Days(50), Days(10)]), (45, [Days(45), Days(15)]))
  variations = [Variation { agreed: date("2024-06-01"), service_days }]
  awards = [Award { ..tohu([repayment("2024-01-10", 500)]), variations }, rumaki()]
  expect served(statement("2024-06-01", awards, [kura_job("2024-01-01", "2024-02-29")])) == expected
}

test "an accepted job fills in the days before a repayment, which is then overpaid" {
  awards = [tohu([repayment("2024-05-01", 400)]), rumaki([repayment("2023-12-01", 600)])]
  jobs = [other_job("2024-01-01", "2024-05-31", accepted: "2024-08-01")]
  expect report.text(statement("2024-08-01", awards, jobs)) == """
    As of 2024-08-01

    Award   Status     Served  Remaining  Deadline    Finishes    Price
    Tohu    completed  100.00       0.00  2024-12-31  2024-04-09  $0.00
    Rumaki  paid off    40.00       0.00  2024-12-31  2024-05-19  $0.00

    Full-time days remaining: 0.00
    Finishing date: 2024-05-19
    Price of settling now: $0.00
    Repaid on Tohu: $400.00, in place of 0.00 days
    Repaid on Rumaki: $600.00, in place of 10.00 days
    Overpaid on Tohu: $400.00

    """
}

test "a variation reprices what was repaid, and the forecast counts the bought days" {
  variations = [Variation { agreed: date("2024-06-01"), amount: 2_000 }]
  awards = [Award { ..tohu([repayment("2024-01-10", 500)]), variations }, rumaki()]
  jobs = [kura_job("2024-01-01", "2024-04-09"), kura_job("2024-07-01", none)]
  expect report.text(statement("2024-06-01", awards, jobs)) == """
    As of 2024-06-01

    Award   Status     Served  Remaining  Deadline    Finishes      Price
    Tohu    on track    50.00      25.00  2024-12-31  2024-07-25  $500.00
    Rumaki  completed   50.00       0.00  2024-12-31  2024-04-09    $0.00

    Full-time days remaining: 25.00
    Finishing date: 2024-07-25
    Price of settling now: $500.00
    Repaid on Tohu: $500.00, in place of 25.00 days

    """
}

test "an extension fills in days up to the repayment that then finishes the award" {
  variations = [Variation { agreed: date("2024-06-01"), extra_days: 200 }]
  awards = [
    Award { ..tohu([repayment("2024-03-20", 300)]), deadline: date("2024-01-31"), variations },
  ]
  jobs = [kura_job("2024-01-01", "2024-05-31")]
  expect report.text(statement("2024-06-01", awards, jobs)) == """
    As of 2024-06-01

    Award  Status    Served  Remaining  Deadline    Finishes    Price
    Tohu   paid off   80.00       0.00  2024-08-18  2024-03-20  $0.00

    Full-time days remaining: 0.00
    Finishing date: 2024-03-20
    Price of settling now: $0.00
    Repaid on Tohu: $300.00, in place of 20.00 days
    Overpaid on Tohu: $100.00

    """
}

test "after a cut, an award finishes on the first day that covers it at its new terms" {
  variations = [Variation { agreed: date("2024-06-01"), service_days: 80 }]
  awards = [
    Award { ..tohu([repayment("2024-01-10", 500)]), variations },
    Award { ..rumaki(), service_days: 60 },
  ]
  jobs = [kura_job("2024-01-01", "2024-04-09")]
  expect report.text(statement("2024-06-01", awards, jobs)) == """
    As of 2024-06-01

    Award   Status    Served  Remaining  Deadline    Finishes      Price
    Tohu    paid off   50.00       0.00  2024-12-31  2024-02-09    $0.00
    Rumaki  behind     50.00      10.00  2024-12-31  -           $500.00

    Full-time days remaining: 10.00
    Finishing date: none, going by the recorded jobs
    Price of settling now: $500.00
    Repaid on Tohu: $500.00, in place of 30.00 days
    Overpaid on Tohu: $125.00

    """
}

test "so does one that the cut completes, though it was served in full later" {
  variations = [Variation { agreed: date("2024-06-01"), service_days: 50 }]
  awards = [Award { ..tohu([repayment("2024-01-10", 500)]), variations }]
  result = statement("2024-06-01", awards, [kura_job("2024-01-01", none)]).awards[0]
  expect result.status == :completed and result.finishes == date("2024-01-25")
}

test "that date is printed, and the repayment is then all overpaid" {
  signed = Award {
    ..award("Tohu", 1_000, 100, "2026-01-01", "2026-12-31"),
    repayments: [repayment("2026-01-10", 500)],
    variations: [Variation { agreed: date("2026-03-01"), service_days: 50 }],
  }

  jobs = [kura_job("2026-01-01", "2026-02-19")]
  expect report.text(statement("2026-03-01", [signed], jobs)) == """
    As of 2026-03-01

    Award  Status     Served  Remaining  Deadline    Finishes    Price
    Tohu   completed   50.00       0.00  2026-12-31  2026-01-25  $0.00

    Full-time days remaining: 0.00
    Finishing date: 2026-01-25
    Price of settling now: $0.00
    Repaid on Tohu: $500.00, in place of 0.00 days
    Overpaid on Tohu: $500.00

    """
}

test "a repayment can finish an award before it starts, or after its deadline and all the teaching" {
  on = each("0000-01-01", "2023-06-01", "2025-06-01")
  jobs = each(List<Job>(), [kura_job("2024-01-01", "2024-01-10")])
  result = statement("2026-01-01", [tohu([repayment(on, 1_000)])], jobs)
  expect result.awards[0].status == :paid_off and result.finishes == date(on)
}

test "no extension is supposed for an award that's paid off, so it takes no days from a late one" {
  deadline = date("2024-01-31")
  awards = [
    Award { ..tohu([repayment("2024-06-01", 1_000)]), deadline },
    Award { ..rumaki(), deadline },
  ]
  result = statement("2024-06-01", awards, [kura_job("2024-02-01", "2024-03-21")])
  expect result.awards[0].finishes == date("2024-06-01")
  expect result.awards[1].status == :overdue and result.awards[1].finishes == date("2024-03-21")
}

test "an award that's a cent short is still overdue, and its JSON says what was bought" {
  short = Award { ..tohu([]), service_days: 3, deadline: date("2024-01-01") }
  second = date("2024-01-02")
  awards = [
    Award {
      ..short,
      repayments: [repayment("2024-03-01", 333.33), repayment("2024-04-01", 333.33)],
    },
    Award {
      ..short,
      name: "Rumaki",
      starts: second,
      deadline: second,
      repayments: [repayment("2024-03-01", 666.65)],
    },
    award("Reo", 500, 10, "2024-01-01", "2024-12-31"),
  ]
  result = statement("2024-04-01", awards, [kura_job("2024-01-01", "2024-01-02")])
  expect json.pretty(json.encode(result)) == """
    \{
      "as_of": "2024-04-01",
      "awards": [
        \{
          "name": "Tohu",
          "status": "paid_off",
          "served": 1.00,
          "remaining": 0.00,
          "deadline": "2024-01-01",
          "finishes": "2024-04-01",
          "price": 0.00,
          "overpaid": 0.00,
          "repaid": 666.66,
          "bought": 2.00,
          "waived": 0.00
        },
        \{
          "name": "Rumaki",
          "status": "overdue",
          "served": 1.00,
          "remaining": 0.01,
          "deadline": "2024-01-02",
          "finishes": null,
          "price": 0.01,
          "overpaid": 0.00,
          "repaid": 666.65,
          "bought": 1.99,
          "waived": 0.00
        },
        \{
          "name": "Reo",
          "status": "behind",
          "served": 0.00,
          "remaining": 10.00,
          "deadline": "2024-12-31",
          "finishes": null,
          "price": 500.00,
          "overpaid": 0.00,
          "repaid": 0.00,
          "bought": 0.00,
          "waived": 0.00
        }
      ],
      "remaining": 10.01,
      "finishes": null,
      "price": 500.01,
      "not_included": []
    }
    """
}
