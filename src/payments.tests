// Whole statements for a graduate who has both served an award in full and paid something on it.
import ./awards { Award, Payment, Variation }
import ./fixtures { award, date, history_of, kura_job, other_job }
import ./history { Job }
import ./report
import ./statements { Graduate, Statement, Status, assess }

fn paid_rumaki(on: Str) -> Award {
  Award {
    ..award("Rumaki", 20_000, 365, "2022-01-01", "2026-12-31"),
    paid_off: Payment { on: date(on), amount: 100 },
  }
}

fn statement(today: Str, rumaki: Award, job: Job) -> Statement {
  assess(Graduate { awards: [rumaki], history: history_of([job]) }, date(today))
}

test "a payment on a completed award leaves it completed, and is overpaid" {
  job = kura_job("2022-01-01", "2022-12-31")
  expect report.text(statement("2024-06-01", paid_rumaki("2024-01-01"), job)) == """
    As of 2024-06-01

    Award   Status     Served  Remaining  Deadline    Finishes    Price
    Rumaki  completed  365.00       0.00  2026-12-31  2022-12-31  $0.00

    Full-time days remaining: 0.00
    Finishing date: 2022-12-31
    Price of settling now: $0.00
    Overpaid on Rumaki: $100.00

    """
}

test "a later decision that fills in an award that was paid off completes it" {
  paid = paid_rumaki("2024-01-01")
  cut = Variation { agreed: date("2025-03-01"), service_days: 365 }
  extension = Variation { agreed: date("2025-03-01"), extra_days: 1 }
  job = kura_job("2022-01-01", "2022-12-31")
  (rumaki, taught) = each(
    (paid, other_job("2022-01-01", "2022-12-31", accepted: "2025-03-01")),
    (Award { ..paid, service_days: 366, variations: [cut] }, job),
    (Award { ..paid, deadline: date("2022-12-30"), variations: [extension] }, job),
  )

  before = statement("2025-02-28", rumaki, taught)
  expect before.awards[0].status == :paid_off and before.finishes == date("2024-01-01")

  after = statement("2025-03-01", rumaki, taught)
  expect after.awards[0].status == :completed and after.awards[0].overpaid == 100
  expect after.awards[0].finishes == date("2022-12-31") and after.finishes == date("2022-12-31")
}

test "teaching on the day of a payment can complete an award, and later teaching can't" {
  (on, status) = each(("2022-12-31", Status.completed), ("2022-12-30", Status.paid_off))
  result = statement("2024-06-01", paid_rumaki(on), kura_job("2022-01-01", none))
  expect result.awards[0].status == status and result.finishes == date(on)
}

test "a rise in service after a payment leaves a completed award paid off" {
  rise = Variation { agreed: date("2025-03-01"), service_days: 730 }
  raised = Award { ..paid_rumaki("2024-01-01"), variations: [rise] }
  result = statement("2025-03-01", raised, kura_job("2022-01-01", "2022-12-31"))
  expect result.awards[0].status == :paid_off and result.price == 0
  expect result.finishes == date("2024-01-01")
}
