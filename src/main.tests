// These tests run the real main on a simulated machine.
import time
import server/scenarios { CommandResult, run_command }
import ./command { expect_refusal, hana, hana_statement, record_of, with_tool }
import ./drawn_careers { draw_career }

test "a statement is printed for a file or for standard input" with scenarios {
  with_tool(() => {
    expect run_command("hana.json --on 2027-01-09") == CommandResult { stdout: hana_statement }
    expect run_command("--on 2027-01-09", input: hana) == CommandResult { stdout: hana_statement }
  })
}

test "repayments in any order are read from the record, and printed after the price"
    with scenarios {
  tohu = `{"on": "2026-12-01", "amount": 1800}, {"on": "2027-02-01", "amount": 200}, `
    + `{"on": "2026-11-01", "amount": 200}`
  rumaki = `{"on": "2027-01-09", "amount": 1000}`
  record = hana
    .replace(`"Tohu Paetahi"`, "\"Tohu Paetahi\", \"repayments\": [{tohu}]")
    .replace(`"Rumaki"`, "\"Rumaki\", \"repayments\": [{rumaki}]")
  stdout = """
    As of 2027-01-09

    Award         Status    Served  Remaining  Deadline    Finishes        Price
    Tohu Paetahi  on track  818.80     203.20  2028-07-27  2027-12-14  $5,567.12
    Rumaki        on track    0.00     319.38  2029-07-28  2029-05-29  $7,000.00

    Full-time days remaining: 522.58
    Finishing date: 2029-05-29
    Price of settling now: $12,567.12
    Repaid on Tohu Paetahi: $2,000.00, in place of 73.00 days
    Repaid on Rumaki: $1,000.00, in place of 45.62 days

    """
  with_tool(() => {
    expect run_command("--on 2027-01-09", input: record) == CommandResult { stdout }
  })
}

test "--json prints the library's statement" with scenarios {
  with_tool(() => {
    result = run_command("hana.json --on 2027-01-09 --json")
    expect result.exit_code == 0
    expect json.decode_strict<promise.Statement>(result.stdout)
      == promise.assess(Graduate.from_json(hana), Date.read("2027-01-09") else panic("it's a date"))
  })
}

test "--json writes null for each finishing date that's missing" with scenarios {
  ended = hana.replace(`"percent": 60`, `"to": "2026-12-31"`)
  with_tool(() => {
    expect run_command("--on 2027-01-09 --json", input: ended).stdout.count(`"finishes": null`) == 3
  })
}

test "an overpayment is printed, with no control characters from the award's name" with scenarios {
  paid = `"Tohu\u001b", "paid_off": {"on": "2026-11-01", "amount": 18701.36}`
  with_tool(() => {
    result = run_command("--on 2027-01-09", input: hana.replace(`"Tohu Paetahi"`, paid))
    expect result.stdout.contains("  paid off  ")
    expect not result.stdout.contains("\u{1b}")
    expect result.stdout.ends_with("Overpaid on Tohu\u{fffd}: $10,000.00\n")
  })
}

test "a waiver is printed, with no control characters from the award's name" with scenarios {
  paid = `"Rumaki\u001b", "paid_off": {"on": "2027-01-09", "amount": 0}`
  with_tool(() => {
    result = run_command("--on 2027-01-09", input: hana.replace(`"Rumaki"`, paid))
    expect result.stdout.ends_with("\nWaived on Rumaki\u{fffd}: $8,000.00\n")
  })
}

test "repayments are printed, with no control characters from the award's name" with scenarios {
  repaid = `"Tohu\u001b", "repayments": [{"on": "2027-01-09", "amount": 30000}]`
  with_tool(() => {
    result = run_command("--on 2027-01-09", input: hana.replace(`"Tohu Paetahi"`, repaid))
    expect result.stdout.contains("\nRepaid on Tohu\u{fffd}: $30,000.00, in place of 276.20 days\n")
  })
}

test "an award that's not included is named before the jobs, with no control characters"
    with scenarios {
  record = hana.replace(`"Rumaki"`, `"Rumaki\u001b\n", "agreed": "2027-01-10"`)
  with_tool(() => {
    expect run_command("--on 2027-01-09 --jobs", input: record).stdout
      .contains("\nNot included: Rumaki\u{fffd}\u{fffd}, agreed on 2027-01-10\n\nSchool  ")
  })
}

test "--json ends each award with what was repaid, bought and waived, even if that's nothing"
    with scenarios {
  with_tool(() => {
    ending = "\"overpaid\": 0.00,\n      \"repaid\": 0.00,\n      \"bought\": 0.00,\n"
      + "      \"waived\": 0.00\n    }"
    expect run_command("hana.json --on 2027-01-09 --json").stdout.count(ending) == 2
  })
}

test "the finishing date has a caveat only if an award is late, and may be missing" with scenarios {
  with_tool(() => {
    expect run_command("--on 2027-01-09", input: hana.replace(": 60", ": 100")).stdout
      .contains("Finishing date: 2028-07-26\n")
    expect run_command(
      "--on 2027-01-09",
      input: hana.replace(`"percent": 60`, `"to": "2026-12-31"`),
    ).stdout.contains("Finishing date: none, going by the recorded jobs\n")
  })
}

test "the date is today's in the local time zone" with scenarios {
  with_tool(() => {
    // At any moment, these two zones are on different dates.
    (rule, offset) = each(("EAST-13", 13h), ("WEST11", -11h))
    expect run_command("TZ={rule} hana.json").stdout
      .starts_with("As of {time.date(Clock.now() + offset)}\n")
  })
}

test "--jobs adds each job's credit after the statement" with scenarios {
  jobs = """

    School            From        To          Workload  Credit
    Harbour College   2024-01-29  2025-01-27      100%  365.00
    Te Kura o Awanui  2025-01-28  2026-06-30      100%  338.00
    Te Kura o Awanui  2026-07-01  -                60%  115.80

    Credit earned: 818.80

    """
  with_tool(() => {
    expect run_command("hana.json --on 2027-01-09 --jobs")
      == CommandResult { stdout: hana_statement + jobs }
  })
}

test "a job that hasn't been accepted or begun yet has a row, with no credit" with scenarios {
  stdout = """
    As of 2026-03-01

    Award         Status  Served  Remaining  Deadline    Finishes         Price
    Tohu Paetahi  behind  338.00     757.00  2028-07-27  2029-12-13  $20,739.72
    Rumaki        behind    0.00     365.00  2029-07-28  2031-08-13   $8,000.00

    Full-time days remaining: 1,122.00
    Finishing date: 2031-08-13, if the trust extends the time allowed
    Price of settling now: $28,739.72

    School            From        To          Workload  Credit
    Harbour College   2024-01-29  2025-01-27      100%    0.00
    Te Kura o Awanui  2025-01-28  2026-06-30      100%  338.00
    Te Kura o Awanui  2026-07-01  -                60%    0.00

    Credit earned: 338.00

    """
  with_tool(() => {
    expect run_command("hana.json --on 2026-03-01 --jobs") == CommandResult { stdout }
  })
}

test "jobs are shown in the record's order, less their leave and withdrawn days" with scenarios {
  history = `
    "withdrawn": [{"kind": "bilingual_unit", "from": "2026-02-01"}],
    "jobs": [
      {"school": "Te Kura o Ōtaki", "kind": "kura_kaupapa", "from": "2026-03-01", "percent": 50},
      {"school": "Harbour College", "kind": "bilingual_unit", "from": "2026-01-01",
       "to": "2026-02-14"},
      {"school": "Bay School", "kind": "bilingual_unit", "from": "2026-03-11", "to": "2026-12-18",
       "percent": 30, "accepted": "2026-03-31"}
    ],
    "leave": [
      {"from": "2026-03-20", "to": "2026-03-24"},
      {"from": "2026-03-23", "to": "2026-03-26", "approved": "2026-03-01"}
    ]
    `
  record = record_of(2026, [`"name": "Tohu"`], history, service_days: 200)
  stdout = """
    As of 2026-03-31

    Award  Status    Served  Remaining  Deadline    Finishes      Price
    Tohu   on track   47.20     152.80  2027-01-04  2026-10-08  $764.00

    Full-time days remaining: 152.80
    Finishing date: 2026-10-08
    Price of settling now: $764.00

    School           From        To          Workload  Credit
    Te Kura o Ōtaki  2026-03-01  -                50%   12.00
    Harbour College  2026-01-01  2026-02-14      100%   31.00
    Bay School       2026-03-11  2026-12-18       30%    4.20

    Credit earned: 47.20

    """
  with_tool(() => {
    expect run_command("--on 2026-03-31 --jobs", input: record) == CommandResult { stdout }
  })
}

test "a job shows the credit that no award could use, and no bought days" with scenarios {
  tohu = `
    "name": "Tohu",
    "repayments": [{"on": "2026-01-10", "amount": 500}, {"on": "2026-06-01", "amount": 50}]
    `
  jobs = `"jobs": [{"school": "Awanui", "kind": "wharekura", "from": "2023-01-01"}]`
  record = record_of(2026, [tohu], jobs)
  stdout = """
    As of 2026-06-30

    Award  Status    Served  Remaining  Deadline    Finishes    Price
    Tohu   paid off   50.00       0.00  2026-12-31  2026-02-19  $0.00

    Full-time days remaining: 0.00
    Finishing date: 2026-02-19
    Price of settling now: $0.00
    Repaid on Tohu: $550.00, in place of 50.00 days
    Overpaid on Tohu: $50.00

    School  From        To  Workload    Credit
    Awanui  2023-01-01  -       100%  1,277.00

    Credit earned: 1,277.00

    """
  with_tool(() => {
    expect run_command("--on 2026-06-30 --jobs", input: record) == CommandResult { stdout }
  })
}

test "with no jobs, the headings stand alone" with scenarios {
  record = record_of(2026, [`"name": "Tohu"`], `"jobs": []`)
  stdout = """
    As of 2026-02-10

    Award  Status  Served  Remaining  Deadline    Finishes      Price
    Tohu   behind    0.00     100.00  2026-12-31  -         $1,000.00

    Full-time days remaining: 100.00
    Finishing date: none, going by the recorded jobs
    Price of settling now: $1,000.00

    School  From  To  Workload  Credit

    Credit earned: 0.00

    """
  with_tool(() => {
    expect run_command("--on 2026-02-10 --jobs", input: record) == CommandResult { stdout }
  })
}

test "--jobs with --json adds the jobs and their total after the statement" with scenarios {
  history = `
    "jobs": [
      {"school": "Hill School", "kind": "english_medium", "from": "2026-01-01", "to": "2026-01-31"},
      {"school": "Awanui", "kind": "wharekura", "from": "2026-02-01", "percent": 33}
    ]
    `
  record = record_of(2026, [`"name": "Tohu"`], history)
  stdout = """
    \{
      "as_of": "2026-02-10",
      "awards": [
        \{
          "name": "Tohu",
          "status": "on_track",
          "served": 3.30,
          "remaining": 96.70,
          "deadline": "2026-12-31",
          "finishes": "2026-12-01",
          "price": 967.00,
          "overpaid": 0.00,
          "repaid": 0.00,
          "bought": 0.00,
          "waived": 0.00
        }
      ],
      "remaining": 96.70,
      "finishes": "2026-12-01",
      "price": 967.00,
      "not_included": [],
      "jobs": [
        \{
          "school": "Hill School",
          "from": "2026-01-01",
          "to": "2026-01-31",
          "percent": 100,
          "credit": 0.00
        },
        \{
          "school": "Awanui",
          "from": "2026-02-01",
          "to": null,
          "percent": 33,
          "credit": 3.30
        }
      ],
      "credit": 3.30
    }

    """
  with_tool(() => {
    expect run_command("--on 2026-02-10 --jobs --json", input: record) == CommandResult { stdout }
  })
}

test "what's overpaid, waived and not included is printed in that order, before the jobs"
    with scenarios {
  tohu = `
    "name": "Tohu", "paid_off": {"on": "2025-02-19", "amount": 1000},
    "variations": [{"agreed": "2025-06-01", "amount": 2000, "service_days": 200}]
    `
  rumaki = `
    "name": "Rumaki", "paid_off": {"on": "2025-03-01", "amount": 700},
    "variations": [{"agreed": "2025-04-01", "amount": 600}, {"agreed": "2025-05-01", "amount": 3000}]
    `
  reo = `
    "name": "Reo", "paid_off": {"on": "2025-03-01", "amount": 300},
    "variations": [
      {"agreed": "2025-03-01", "amount": 1500}, {"agreed": "2025-04-01", "amount": 100},
      {"agreed": "2025-04-01", "amount": 4000}
    ]
    `
  kaiako = `"name": "Kaiako", "agreed": "2025-06-02"`
  jobs = `
    "jobs": [{"school": "Awanui", "kind": "kura_kaupapa", "from": "2025-01-01", "to": "2025-02-19"}]
    `
  record = record_of(2025, [tohu, rumaki, reo, kaiako], jobs)
  stdout = """
    As of 2025-06-01

    Award   Status    Served  Remaining  Deadline    Finishes    Price
    Tohu    paid off   50.00       0.00  2025-12-31  2025-02-19  $0.00
    Rumaki  paid off    0.00       0.00  2025-12-31  2025-03-01  $0.00
    Reo     paid off    0.00       0.00  2025-12-31  2025-03-01  $0.00

    Full-time days remaining: 0.00
    Finishing date: 2025-03-01
    Price of settling now: $0.00
    Overpaid on Tohu: $500.00
    Overpaid on Rumaki: $100.00
    Waived on Reo: $1,200.00
    Not included: Kaiako, agreed on 2025-06-02

    School  From        To          Workload  Credit
    Awanui  2025-01-01  2025-02-19      100%   50.00

    Credit earned: 50.00

    """
  with_tool(() => {
    expect run_command("--on 2025-06-01 --jobs", input: record) == CommandResult { stdout }
  })
}

test "--json gives each waiver, which a later repayment doesn't lower, and what's not included"
    with scenarios {
  tohu = `
    "name": "Tohu", "agreed": "2025-01-01", "paid_off": {"on": "2025-03-01", "amount": 200},
    "repayments": [{"on": "2025-03-01", "amount": 100}, {"on": "2025-04-01", "amount": 100}]
    `
  awards = [
    `"name": "Reo", "agreed": "2026-01-01"`,
    tohu,
    `"name": "Rumaki", "agreed": "2025-06-01"`,
    `"name": "Kaiako", "agreed": "2025-06-02"`,
  ]
  jobs = `
    "jobs": [{"school": "Awanui", "kind": "kura_kaupapa", "from": "2025-01-01", "to": "2025-01-20"}]
    `
  record = record_of(2025, awards, jobs)
  stdout = """
    \{
      "as_of": "2025-06-01",
      "awards": [
        \{
          "name": "Tohu",
          "status": "paid_off",
          "served": 20.00,
          "remaining": 0.00,
          "deadline": "2025-12-31",
          "finishes": "2025-03-01",
          "price": 0.00,
          "overpaid": 100.00,
          "repaid": 200.00,
          "bought": 10.00,
          "waived": 500.00
        },
        \{
          "name": "Rumaki",
          "status": "behind",
          "served": 0.00,
          "remaining": 100.00,
          "deadline": "2025-12-31",
          "finishes": null,
          "price": 1000.00,
          "overpaid": 0.00,
          "repaid": 0.00,
          "bought": 0.00,
          "waived": 0.00
        }
      ],
      "remaining": 100.00,
      "finishes": null,
      "price": 1000.00,
      "not_included": [
        \{
          "name": "Reo",
          "agreed": "2026-01-01"
        },
        \{
          "name": "Kaiako",
          "agreed": "2025-06-02"
        }
      ],
      "jobs": [
        \{
          "school": "Awanui",
          "from": "2025-01-01",
          "to": "2025-01-20",
          "percent": 100,
          "credit": 20.00
        }
      ],
      "credit": 20.00
    }

    """
  with_tool(() => {
    expect run_command("--on 2025-06-01 --json --jobs", input: record) == CommandResult { stdout }
  })
}

test "asking for the jobs changes nothing else that's printed" (seed: u32) with scenarios {
  (graduate, today) = draw_career(seed)
  record = json.encode(graduate)
  with_tool(() => {
    text = run_command("--on {today}", input: record).stdout
    expect run_command("--on {today} --jobs", input: record).stdout.starts_with("{text}\nSchool  ")

    members = run_command("--on {today} --json", input: record).stdout.trim_suffix("\n}\n")
    expect run_command("--on {today} --json --jobs", input: record).stdout
      .starts_with("{members},\n  \"jobs\": [")
  })
}

test "a job is printed with no control characters from its school's name" with scenarios {
  record = hana.replace("Harbour College", `Harbour\u001b\nCollege`)
  with_tool(() => {
    expect run_command("--on 2027-01-09 --jobs", input: record).stdout
      .contains("\nHarbour\u{fffd}\u{fffd}College  2024-01-29  ")
  })
}

test "a mistake in the record is refused, and the message says where it is" with scenarios {
  with_tool(() => {
    expect_refusal(hana.replace(": 60", ": 160"), `"history.jobs[2].percent": must be 1 to 100`)
    expect_refusal(hana.replace("30000", "-1"), `"awards[0].amount": must be at least 0`)
    expect_refusal(
      hana.replace("30000", "30000.005"),
      `"awards[0].amount": must have at most 2 digits after the point`,
    )
    expect_refusal(
      hana.replace(": 60", `: 60, "percent": 100`),
      `"history.jobs[2].percent": appears twice`,
    )
    expect_refusal(hana.replace("1095", "0"), `"awards[0].service_days": must be 1 to 3652425`)
    expect_refusal(
      hana.replace("2025-01-27", "2023-01-01"),
      `"history.jobs[0]": a job can't end before it starts`,
    )
    expect_refusal(
      hana.replace("2026-01-01", "2026-07-01"),
      `"history.leave[0]": leave can't end before it starts`,
    )
    expect_refusal(
      hana.replace("2028-01-28", "2023-01-01"),
      `"awards[0]": an award's deadline can't be before it starts`,
    )
    expect_refusal(
      hana.replace("2029-01-28", "9999-12-31"),
      "the deadline of Rumaki would be after 9999-12-31",
    )
    expect_refusal(
      hana.replace(`"percent"`, `"percnt"`),
      `"history.jobs[2]": line 29: percnt isn't allowed here. Did you mean percent?`,
    )
  })
}

test "a withdrawn kind that isn't in qualifying, or is withdrawn twice, is refused" with scenarios {
  with_tool(() => {
    expect_refusal(
      hana.replace(
        `"jobs"`,
        `"withdrawn": [{"kind": "bilingual_unit", "from": "2025-03-01"}], "jobs"`,
      ),
      `"history": a kind of school that's withdrawn has to stay in qualifying`,
    )
    twice =
      `{"kind": "wharekura", "from": "2025-03-01"}, {"kind": "wharekura", "from": "2030-01-01"}`
    expect_refusal(
      hana.replace(`"jobs"`, "\"withdrawn\": [{twice}], \"jobs\""),
      `"history": a kind of school can't be withdrawn twice`,
    )
  })
}

test "a repayment that's listed twice is refused, however its amount is written" with scenarios {
  tohu = `
    "name": "Tohu",
    "repayments": [
      {"on": "2025-03-01", "amount": 500}, {"on": "2025-04-01", "amount": 20},
      {"on": "2025-03-01", "amount": 500.00}
    ]
    `
  record = record_of(2025, [tohu], `"jobs": []`)
  with_tool(() => {
    expect_refusal(record, `"awards[0]": repayments has the same entry twice`, on: "2025-06-01")
  })
}

test "a job that's listed twice is refused, even if only one gives its 100 percent" with scenarios {
  jobs = `
    "jobs": [
      {"school": "Awanui", "kind": "kura_kaupapa", "from": "2025-01-01", "to": "2025-02-19"},
      {"school": "Awanui", "kind": "kura_kaupapa", "from": "2025-03-01", "to": "2025-03-11"},
      {"school": "Awanui", "kind": "kura_kaupapa", "from": "2025-01-01", "to": "2025-02-19",
       "percent": 100}
    ]
    `
  record = record_of(2025, [`"name": "Tohu"`], jobs)
  with_tool(() => {
    expect_refusal(record, `"history": jobs has the same entry twice`, on: "2025-06-01")
  })
}

test "a variation that's listed twice is refused, even before its date" with scenarios {
  extension = `{"agreed": "2025-07-01", "extra_days": 180}`
  tohu = "\"name\": \"Tohu\", \"variations\": [{extension}, {extension}]"
  record = record_of(2025, [tohu], `"jobs": []`)
  with_tool(() => {
    expect_refusal(record, `"awards[0]": variations has the same entry twice`, on: "2025-06-01")
  })
}

test "a variation or payment may be on the day that its award is agreed, and no sooner"
    with scenarios {
  (change, message) = each(
    (`"variations": [{"agreed": "2025-05-31", "extra_days": 10}]`, "varied"),
    (`"paid_off": {"on": "2025-05-31", "amount": 10}`, "paid off"),
  )
  fields = `"Rumaki", "agreed": "2025-06-01", ` + change
  with_tool(() => {
    expect_refusal(
      hana.replace(`"Rumaki"`, fields),
      "\"awards[1]\": an award can't be {message} before it's agreed",
    )
    same_day = hana.replace(`"Rumaki"`, fields.replace("05-31", "06-01"))
    expect run_command("--on 2027-01-09", input: same_day).exit_code == 0
  })
}

test "a repayment of $0, or from before its award was agreed, is refused" with scenarios {
  fields = `"Rumaki", "agreed": "2025-06-01", "repayments": [{"on": "2025-06-01", "amount": 0.01}]`
  with_tool(() => {
    expect run_command("--on 2027-01-09", input: hana.replace(`"Rumaki"`, fields)).exit_code == 0
    expect_refusal(
      hana.replace(`"Rumaki"`, fields.replace(`"on": "2025-06-01"`, `"on": "2025-05-31"`)),
      `"awards[1]": an award can't have repayments before it's agreed`,
    )
    expect_refusal(
      hana.replace(`"Rumaki"`, fields.replace("0.01", "0")),
      `"awards[1].repayments[0]": a repayment has to be more than $0`,
    )
  })
}

test "repayments that are too large to add up are refused" with scenarios {
  most = `{"on": "2025-06-01", "amount": 92233720368547758.07}`
  cent = `{"on": "2025-06-02", "amount": 0.01}`
  rest = each(", {cent}]", "], \"paid_off\": {cent}")
  fields = `"Rumaki", "repayments": [` + most
  with_tool(() => {
    expect run_command("--on 2027-01-09", input: hana.replace(`"Rumaki"`, fields + "]")).exit_code
      == 0
    expect_refusal(
      hana.replace(`"Rumaki"`, fields + rest),
      `"awards[1]": an award's repayments are too large to add up`,
    )
  })
}

test "prices that are too large to add up are refused" with scenarios {
  huge = hana.replace("30000", "92233720368547758").replace("8000", "92233720368547758")
  with_tool(() => { expect_refusal(huge, "the total price is too large to hold") })
}

test "a missing file, a wrong option or an unknown time zone exits with 2" with scenarios {
  with_tool(() => {
    expect run_command("x --on 2027-01-09")
      == CommandResult { exit_code: 2, stderr: "promise: \"x\": no such file or folder\n" }
    expect run_command("hana.json --on 2027-02-30").exit_code == 2
    expect run_command("TZ=No/Where hana.json").exit_code == 2
  })
}

test "a damaged record is refused or assessed, without a panic" (position: u16, new_byte: u8?) {
  var input = copy hana
  index = Int(position) % input.size
  if new_byte is some(byte) { input[index] = byte } else { input.truncate(index) }
  graduate = Graduate.from_json(input) catch json.Error(_) { return }
  statement = promise.assess(graduate, Date.read("2027-01-09") else panic("it's a date"))
  expect statement.awards.size == graduate.awards.size
}
