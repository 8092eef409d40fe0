// Whole statements for a graduate with two awards, after the trust has made a later decision.
import ./awards { Award, Variation }
import ./fixtures { award, date, history_of, kura_job, other_job, prices, served, statement }
import ./graduates { Graduate }
import ./history { History }
import ./report
import ./statements { assess }

fn tohu() -> Award { award("Tohu", 6_000, 730, "2022-01-01", "2023-12-31") }

fn rumaki() -> Award { award("Rumaki", 20_000, 365, "2022-01-01", "2026-12-31") }

fn extended_tohu() -> Award {
  Award { ..tohu(), variations: [Variation { agreed: date("2025-03-01"), extra_days: 730 }] }
}

test "an extension doesn't reopen the next award" {
  awards = [extended_tohu(), rumaki()]
  jobs = [kura_job("2023-01-01", "2024-12-30")]
  expect report.text(statement("2025-03-01", awards, jobs)) == """
    As of 2025-03-01

    Award   Status     Served  Remaining  Deadline    Finishes        Price
    Tohu    behind     365.00     365.00  2025-12-30  -           $3,000.00
    Rumaki  completed  365.00       0.00  2026-12-31  2024-12-30      $0.00

    Full-time days remaining: 365.00
    Finishing date: none, going by the recorded jobs
    Price of settling now: $3,000.00

    """
}

test "a rise in service gets only the days that the next award didn't need" {
  rise = Variation { agreed: date("2025-03-01"), service_days: 730 }
  awards = [
    Award { ..tohu(), service_days: 365, deadline: date("2026-12-31"), variations: [rise] },
    rumaki(),
  ]
  jobs = [kura_job("2023-01-01", "2025-01-31")]
  expect report.text(statement("2025-03-01", awards, jobs)) == """
    As of 2025-03-01

    Award   Status     Served  Remaining  Deadline    Finishes        Price
    Tohu    behind     397.00     333.00  2026-12-31  -           $2,736.98
    Rumaki  completed  365.00       0.00  2026-12-31  2024-12-30      $0.00

    Full-time days remaining: 333.00
    Finishing date: none, going by the recorded jobs
    Price of settling now: $2,736.98

    """
}

test "an award has its listed place again from the date of the decision" {
  awards = [extended_tohu(), rumaki()]
  jobs = [kura_job("2023-01-01", "2023-12-31"), kura_job("2024-01-01", none, 60)]
  expect report.text(statement("2025-03-10", awards, jobs)) == """
    As of 2025-03-10

    Award   Status    Served  Remaining  Deadline    Finishes        Price
    Tohu    behind    371.00     359.00  2025-12-30  2026-10-30  $2,950.68
    Rumaki  on track  255.00     110.00  2026-12-31  2026-07-02  $6,027.39

    Full-time days remaining: 469.00
    Finishing date: 2027-05-01, if the trust extends the time allowed
    Price of settling now: $8,978.07

    """
}

test "a finishing date supposes an extension that's agreed the next day" {
  awards = [tohu(), rumaki()]
  jobs = [kura_job("2023-01-01", "2024-12-30"), kura_job("2025-02-01", none)]
  expect report.text(statement("2025-02-28", awards, jobs)) == """
    As of 2025-02-28

    Award   Status     Served  Remaining  Deadline    Finishes        Price
    Tohu    overdue    365.00     365.00  2023-12-31  2026-01-31  $3,000.00
    Rumaki  completed  365.00       0.00  2026-12-31  2024-12-30      $0.00

    Full-time days remaining: 365.00
    Finishing date: 2026-01-31, if the trust extends the time allowed
    Price of settling now: $3,000.00

    """
}

test "what's left of a day goes to the earliest decision first" {
  first = Variation { agreed: date("2024-06-01"), extra_days: 335 }
  second = Variation { ..first, agreed: date("2024-07-01") }
  awards = [
    Award { ..award("Tohu", 1_000, 10, "2024-01-01", "2024-01-31"), variations: [second] },
    Award { ..award("Rumaki", 2_000, 10, "2024-01-01", "2024-01-31"), variations: [first] },
  ]
  jobs = [kura_job("2024-03-01", "2024-03-14")]
  expect report.text(statement("2024-07-01", awards, jobs)) == """
    As of 2024-07-01

    Award   Status     Served  Remaining  Deadline    Finishes      Price
    Tohu    behind       4.00       6.00  2024-12-31  -           $600.00
    Rumaki  completed   10.00       0.00  2024-12-31  2024-03-10    $0.00

    Full-time days remaining: 6.00
    Finishing date: none, going by the recorded jobs
    Price of settling now: $600.00

    """
}

test "a job that's accepted afterward is allotted as if it had always qualified" {
  awards = [extended_tohu(), rumaki()]
  jobs = [
    kura_job("2023-01-01", "2023-12-31"),
    other_job("2024-01-01", "2025-01-31", accepted: "2025-06-01"),
  ]
  expect report.text(statement("2025-06-01", awards, jobs)) == """
    As of 2025-06-01

    Award   Status     Served  Remaining  Deadline    Finishes        Price
    Tohu    behind     397.00     333.00  2025-12-30  -           $2,736.98
    Rumaki  completed  365.00       0.00  2026-12-31  2024-12-30      $0.00

    Full-time days remaining: 333.00
    Finishing date: none, going by the recorded jobs
    Price of settling now: $2,736.98

    """
}

test "a rise doesn't take back the surplus that a cut passed on" {
  cut = Variation { agreed: date("2024-03-01"), service_days: 10 }
  rise = Variation { agreed: date("2024-04-01"), service_days: 20 }
  awards = [
    Award { ..award("Tohu", 1_000, 20, "2024-01-01", "2024-12-31"), variations: [cut, rise] },
    award("Rumaki", 2_000, 8, "2024-01-01", "2024-12-31"),
  ]
  jobs = [kura_job("2024-01-01", "2024-01-20")]
  expect report.text(statement("2024-04-01", awards, jobs)) == """
    As of 2024-04-01

    Award   Status     Served  Remaining  Deadline    Finishes      Price
    Tohu    behind      12.00       8.00  2024-12-31  -           $400.00
    Rumaki  completed    8.00       0.00  2024-12-31  2024-01-18    $0.00

    Full-time days remaining: 8.00
    Finishing date: none, going by the recorded jobs
    Price of settling now: $400.00

    """
}

test "decisions of one date take what's left in the listed order" {
  extension = Variation { agreed: date("2024-06-01"), extra_days: 335 }
  late = Award { ..award("Tohu", 1_000, 10, "2024-01-01", "2024-01-31"), variations: [extension] }
  expect served(statement("2024-06-01", [late, late], [kura_job("2024-03-01", "2024-03-14")]))
    == [10, 4]
}

test "a cut that's undone on its own date passes nothing on" {
  cut = Variation { agreed: date("2025-03-01"), service_days: 1 }
  undone = Award { ..tohu(), variations: [cut, Variation { ..cut, service_days: 730 }] }
  expect served(statement("2025-03-01", [undone, rumaki()], [kura_job("2023-01-01", "2023-12-31")]))
    == [365, 0]
}

test "a decision may be on the calendar's first or last day" {
  (agreed, starts, today, expected) = each(
    ("0000-01-01", "0000-01-01", "0000-01-03", 3),
    ("9999-12-31", "9999-12-29", "9999-12-31", 2),
  )
  extension = Variation { agreed: date(agreed), extra_days: 2 }
  first = Award { ..award("Tohu", 1, 3, starts, starts), variations: [extension] }
  result = served(
    statement(today, [first, award("Rumaki", 1, 3, starts, today)], [kura_job(starts, none)])
  )
  expect result.map(days => days.units) == [expected * 100, 300 - expected * 100]
}

// The rest are ways that a graduate can lose out, which README.md and NOTES.md give as rules.
test "a new award with no date corrects the record, and can reopen one that was completed" {
  jobs = [kura_job("2023-01-01", "2024-12-30")]
  expect prices(statement("2025-06-01", [extended_tohu()], jobs)) == [0]
  expect prices(statement("2025-06-01", [extended_tohu(), rumaki()], jobs)) == [3_000, 0]

  from_today = Award { ..rumaki(), starts: date("2025-06-01") }
  expect prices(statement("2025-06-01", [extended_tohu(), from_today], jobs)) == [0, 20_000]
}

test "taking a kind of school off the list corrects the record, and can reopen an award" {
  jobs = [kura_job("2023-01-01", "2024-12-30")]
  expect prices(statement("2025-06-01", [rumaki()], jobs)) == [0]

  history = History { ..history_of(jobs), qualifying: [:wharekura] }
  expect prices(assess(Graduate { awards: [rumaki()], history }, date("2025-06-01"))) == [20_000]
}

test "an extension that's agreed on the day that the next award was completed takes that day" {
  jobs = [kura_job("2023-01-01", "2024-12-30")]
  expect prices(statement("2024-12-30", [tohu(), rumaki()], jobs)) == [3_000, 0]

  extension = Variation { agreed: date("2024-12-30"), extra_days: 730 }
  extended = Award { ..tohu(), variations: [extension] }
  expect prices(statement("2024-12-31", [extended, rumaki()], jobs)) == [2_991.78, 54.79]
}
