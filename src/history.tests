import ./fixtures { approved_leave, date, history_of, kura_job, other_job, unapproved_leave }

fn credit(history: History, on: Str, today: Str = "2027-01-01") -> Int {
  history.credit_on(date(on), date(today))
}

test "a job earns its workload from its first day to its last" {
  history = history_of([kura_job("2025-02-01", "2025-02-28", 60)])
  expect credit(history, "2025-01-31") == 0
  expect credit(history, "2025-02-01") == 60
  expect credit(history, "2025-02-28") == 60
  expect credit(history, "2025-03-01") == 0
}

test "a job with no last day carries on" {
  expect credit(history_of([kura_job("2025-02-01", none)]), "9999-12-31") == 100
}

test "jobs held together add up, but never to more than a day" {
  history = history_of([
    kura_job("2025-03-01", none, 50),
    kura_job("2025-01-01", none, 40),
    kura_job("2025-02-01", none, 30),
  ])

  expect credit(history, "2025-02-01") == 70
  expect credit(history, "2025-03-01") == 100
}

test "leave earns nothing, whether or not it's approved" {
  leave =
    each(approved_leave("2025-03-01", "2025-03-10"), unapproved_leave("2025-03-01", "2025-03-10"))

  history = history_of([kura_job("2025-01-01", none)], [leave])
  expect credit(history, "2025-02-28") == 100
  expect credit(history, "2025-03-01") == 0
  expect credit(history, "2025-03-10") == 0
  expect credit(history, "2025-03-11") == 100
}

test "another kind of school earns nothing until it's accepted, and then counts from the start" {
  expect credit(history_of([other_job("2025-01-01", none)]), "2025-01-01") == 0

  history = history_of([other_job("2025-01-01", "2025-12-31", accepted: "2026-06-01")])
  expect credit(history, "2025-01-01", today: "2026-05-31") == 0
  expect credit(history, "2025-01-01", today: "2026-06-01") == 100
}

fn withdrawing(kind: SchoolKind, from: Str, jobs: [Job]) -> History {
  History { ..history_of(jobs), withdrawn: [Withdrawal { kind, from: date(from) }] }
}

test "a withdrawn kind earns nothing from that day on, even in the middle of a job" {
  jobs = [
    kura_job("2025-01-01", none, 60),
    Job { ..kura_job("2025-01-01", none, 30), kind: :wharekura },
  ]
  history = withdrawing(:kura_kaupapa, "2025-03-01", jobs)
  today = each("2025-01-01", "2027-01-01")
  expect credit(history, "2025-02-28", today) == 90
  expect credit(history, "2025-03-01", today) == 30
}

test "a job at a withdrawn kind counts in full once it's accepted" {
  job = Job { ..kura_job("2025-01-01", none), accepted: date("2026-06-01") }
  history = withdrawing(:kura_kaupapa, "2025-03-01", [job])
  expect credit(history, "2025-03-01", today: "2026-05-31") == 0
  expect credit(history, "2025-03-01", today: "2026-06-01") == 100
}

test "a withdrawal may be on the calendar's first or last day" {
  jobs = [kura_job("0000-01-01", none)]
  expect credit(withdrawing(:kura_kaupapa, "0000-01-01", jobs), "0000-01-01") == 0
  expect credit(withdrawing(:kura_kaupapa, "9999-12-31", jobs), "9999-12-30") == 100
  expect credit(withdrawing(:kura_kaupapa, "9999-12-31", jobs), "9999-12-31") == 0
}
