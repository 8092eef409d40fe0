// Whole statements for a graduate who has both served an award in full and paid something on it.
import ./awards { Award, Payment }
import ./fixtures { award, date, history_of, kura_job }
import ./history { Job }
import ./report
import ./statements { Graduate, Statement, assess }

fn paid_rumaki(on: Str) -> Award {
  Award {
    ..award("Rumaki", 20_000, 365, "2022-01-01", "2026-12-31"),
    paid_off: Payment { on: date(on), amount: 100 },
  }
}

fn statement(today: Str, rumaki: Award, job: Job) -> Statement {
  assess(Graduate { awards: [rumaki], history: history_of([job]) }, date(today))
}

test "a payment on a completed award leaves it completed, and is overpaid" {
  job = kura_job("2022-01-01", "2022-12-31")
  expect report.text(statement("2024-06-01", paid_rumaki("2024-01-01"), job)) == """
    As of 2024-06-01

    Award   Status     Served  Remaining  Deadline    Finishes    Price
    Rumaki  completed  365.00       0.00  2026-12-31  2022-12-31  $0.00

    Full-time days remaining: 0.00
    Finishing date: 2022-12-31
    Price of settling now: $0.00
    Overpaid on Rumaki: $100.00

    """
}
