// How the command lays out a statement for a person to read.
import server/scenarios { CommandResult, run_command }
import ./command { hana, record_of, with_tool }
import ./fixtures { award, kura_job, statement }

test "the finishing date has a caveat only if an award is late, and may be missing" with scenarios {
  with_tool(() => {
    expect run_command("--on 2027-01-09", input: hana.replace(": 60", ": 100")).stdout
      .contains("Finishing date: 2028-07-26\n")
    expect run_command(
      "--on 2027-01-09",
      input: hana.replace(`"percent": 60`, `"to": "2026-12-31"`),
    ).stdout.contains("Finishing date: none, going by the recorded jobs\n")
  })
}

test "the overall finishing date can be printed as none though each award has one" {
  awards = [
    award("Tohu", 1_000, 100, "2025-01-01", "2025-12-31"),
    award("Rumaki", 1_000, 50, "2025-01-01", "2026-12-31"),
  ]
  expect text(statement("2025-06-01", awards, [kura_job("2025-12-22", "2026-03-31")])) == """
    As of 2025-06-01

    Award   Status    Served  Remaining  Deadline    Finishes        Price
    Tohu    behind      0.00     100.00  2025-12-31  2026-03-31  $1,000.00
    Rumaki  on track    0.00      50.00  2026-12-31  2026-02-19  $1,000.00

    Full-time days remaining: 150.00
    Finishing date: none, going by the recorded jobs
    Price of settling now: $2,000.00

    """
}

test "repayments in any order are read from the record, and printed after the price"
    with scenarios {
  tohu = `{"on": "2026-12-01", "amount": 1800}, {"on": "2027-02-01", "amount": 200}, `
    + `{"on": "2026-11-01", "amount": 200}`
  rumaki = `{"on": "2027-01-09", "amount": 1000}`
  record = hana
    .replace(`"Tohu Paetahi"`, "\"Tohu Paetahi\", \"repayments\": [{tohu}]")
    .replace(`"Rumaki"`, "\"Rumaki\", \"repayments\": [{rumaki}]")
  stdout = """
    As of 2027-01-09

    Award         Status    Served  Remaining  Deadline    Finishes        Price
    Tohu Paetahi  on track  818.80     203.20  2028-07-27  2027-12-14  $5,567.12
    Rumaki        on track    0.00     319.38  2029-07-28  2029-05-29  $7,000.00

    Full-time days remaining: 522.58
    Finishing date: 2029-05-29
    Price of settling now: $12,567.12
    Repaid on Tohu Paetahi: $2,000.00, in place of 73.00 days
    Repaid on Rumaki: $1,000.00, in place of 45.62 days

    """
  with_tool(() => {
    expect run_command("--on 2027-01-09", input: record) == CommandResult { stdout }
  })
}

test "what's overpaid, waived and not included is printed in that order, before the jobs"
    with scenarios {
  tohu = `
    "name": "Tohu", "paid_off": {"on": "2025-02-19", "amount": 1000},
    "variations": [{"agreed": "2025-06-01", "amount": 2000, "service_days": 200}]
    `
  rumaki = `
    "name": "Rumaki", "paid_off": {"on": "2025-03-01", "amount": 700},
    "variations": [{"agreed": "2025-04-01", "amount": 600}, {"agreed": "2025-05-01", "amount": 3000}]
    `
  reo = `
    "name": "Reo", "paid_off": {"on": "2025-03-01", "amount": 300},
    "variations": [
      {"agreed": "2025-03-01", "amount": 1500}, {"agreed": "2025-04-01", "amount": 100},
      {"agreed": "2025-04-01", "amount": 4000}
    ]
    `
  kaiako = `"name": "Kaiako", "agreed": "2025-06-02"`
  jobs = `
    "jobs": [{"school": "Awanui", "kind": "kura_kaupapa", "from": "2025-01-01", "to": "2025-02-19"}]
    `
  record = record_of(2025, [tohu, rumaki, reo, kaiako], jobs)
  stdout = """
    As of 2025-06-01

    Award   Status    Served  Remaining  Deadline    Finishes    Price
    Tohu    paid off   50.00       0.00  2025-12-31  2025-02-19  $0.00
    Rumaki  paid off    0.00       0.00  2025-12-31  2025-03-01  $0.00
    Reo     paid off    0.00       0.00  2025-12-31  2025-03-01  $0.00

    Full-time days remaining: 0.00
    Finishing date: 2025-03-01
    Price of settling now: $0.00
    Overpaid on Tohu: $500.00
    Overpaid on Rumaki: $100.00
    Waived on Reo: $1,200.00
    Not included: Kaiako, agreed on 2025-06-02

    School  From        To          Workload  Credit
    Awanui  2025-01-01  2025-02-19      100%   50.00

    Credit earned: 50.00

    """
  with_tool(() => {
    expect run_command("--on 2025-06-01 --jobs", input: record) == CommandResult { stdout }
  })
}

test "repayments are printed, with no control characters from the award's name" with scenarios {
  repaid = `"Tohu\u001b", "repayments": [{"on": "2027-01-09", "amount": 30000}]`
  with_tool(() => {
    result = run_command("--on 2027-01-09", input: hana.replace(`"Tohu Paetahi"`, repaid))
    expect result.stdout.contains("\nRepaid on Tohu\u{fffd}: $30,000.00, in place of 276.20 days\n")
  })
}

test "an overpayment is printed, with no control characters from the award's name" with scenarios {
  paid = `"Tohu\u001b", "paid_off": {"on": "2026-11-01", "amount": 18701.36}`
  with_tool(() => {
    result = run_command("--on 2027-01-09", input: hana.replace(`"Tohu Paetahi"`, paid))
    expect result.stdout.contains("  paid off  ")
    expect not result.stdout.contains("\u{1b}")
    expect result.stdout.ends_with("Overpaid on Tohu\u{fffd}: $10,000.00\n")
  })
}

test "a waiver is printed, with no control characters from the award's name" with scenarios {
  paid = `"Rumaki\u001b", "paid_off": {"on": "2027-01-09", "amount": 0}`
  with_tool(() => {
    result = run_command("--on 2027-01-09", input: hana.replace(`"Rumaki"`, paid))
    expect result.stdout.ends_with("\nWaived on Rumaki\u{fffd}: $8,000.00\n")
  })
}

test "an award that's not included is named before the jobs, with no control characters"
    with scenarios {
  record = hana.replace(`"Rumaki"`, `"Rumaki\u001b\n", "agreed": "2027-01-10"`)
  with_tool(() => {
    expect run_command("--on 2027-01-09 --jobs", input: record).stdout
      .contains("\nNot included: Rumaki\u{fffd}\u{fffd}, agreed on 2027-01-10\n\nSchool  ")
  })
}
