import ./fixtures { approved_leave, date, history_of, kura_job, other_job, unapproved_leave }
import ./history { Job, Withdrawal }

// Each job's credit, and then the total.
fn credits(history: History, today: Str) -> List<Days> {
  earned = earnings_to(history, date(today))
  earned.jobs.map(job => job.credit) + [earned.credit]
}

test "a job earns its workload for each day, up to and including the statement's date" {
  history = history_of([kura_job("2025-02-01", "2025-02-10", 33)])
  expect credits(history, "2025-01-31") == [0, 0]
  expect credits(history, "2025-02-01") == [0.33, 0.33]
  expect credits(history, "2025-02-10") == [3.30, 3.30]
  expect credits(history, "2025-02-11") == [3.30, 3.30]
}

test "no jobs earn nothing" {
  expect earnings_to(history_of([]), date("2025-01-01")) == Earnings { jobs: [], credit: 0 }
}

test "leave is taken off every job, once, whether or not it's approved" {
  jobs = [kura_job("2025-01-11", none, 50), kura_job("2025-01-01", none, 20)]
  leave = [unapproved_leave("2025-01-09", "2025-01-12"), approved_leave("2025-01-12", "2025-01-15")]
  expect credits(history_of(jobs, leave), "2025-01-20") == [2.50, 2.60, 5.10]
}

test "a job at another kind of school, or a withdrawn one, counts in full once it's accepted" {
  history = History {
    ..history_of([
      other_job("2025-01-01", "2025-01-10", accepted: "2025-06-01"),
      Job { ..kura_job("2025-02-01", "2025-02-10"), accepted: date("2025-06-01") },
    ]),
    withdrawn: [Withdrawal { kind: :kura_kaupapa, from: date("2025-02-05") }],
  }

  expect credits(history, "2025-05-31") == [0, 4, 4]
  expect credits(history, "2025-06-01") == [10, 10, 20]
}

test "jobs that add up to more than full time split one day, in the record's order" {
  early = kura_job("2025-01-01", "2025-01-20", 60)
  late = kura_job("2025-01-11", "2025-01-30", 70)
  expect credits(history_of([early, late]), "2025-02-01") == [12, 11, 23]
  expect credits(history_of([late, early]), "2025-02-01") == [14, 9, 23]

  alike = ["Awanui", "Totara", "Rimu"].map(school => Job { ..early, school })
  expect credits(history_of(alike), "2025-02-01") == [12, 8, 0, 20]
}

test "a job that doesn't count takes none of the day from one that does" {
  jobs = [other_job("2025-01-01", none, accepted: "2025-01-11"), kura_job("2025-01-01", none, 60)]
  expect credits(history_of(jobs), "2025-01-10") == [0, 6, 6]
  expect credits(history_of(jobs), "2025-01-11") == [11, 0, 11]
}

test "a job may be on the calendar's first or last day" {
  expect credits(history_of([kura_job("0000-01-01", none)]), "0000-01-01") == [1, 1]
  expect credits(history_of([kura_job("9999-12-31", none)]), "9999-12-31") == [1, 1]
}
