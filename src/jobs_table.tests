// What `--jobs` adds to the command's output.
import json
import server/scenarios { CommandResult, run_command }
import ./command { hana, hana_statement, record_of, with_tool }
import ./drawn_careers { draw_career }

test "--jobs adds each job's credit after the statement" with scenarios {
  jobs = """

    School            From        To          Workload  Credit
    Harbour College   2024-01-29  2025-01-27      100%  365.00
    Te Kura o Awanui  2025-01-28  2026-06-30      100%  338.00
    Te Kura o Awanui  2026-07-01  -                60%  115.80

    Credit earned: 818.80

    """
  with_tool(() => {
    expect run_command("hana.json --on 2027-01-09 --jobs")
      == CommandResult { stdout: hana_statement + jobs }
  })
}

test "a job that hasn't been accepted or begun yet has a row, with no credit" with scenarios {
  stdout = """
    As of 2026-03-01

    Award         Status  Served  Remaining  Deadline    Finishes         Price
    Tohu Paetahi  behind  338.00     757.00  2028-07-27  2029-12-13  $20,739.72
    Rumaki        behind    0.00     365.00  2029-07-28  2031-08-13   $8,000.00

    Full-time days remaining: 1,122.00
    Finishing date: 2031-08-13, if the trust extends the time allowed
    Price of settling now: $28,739.72

    School            From        To          Workload  Credit
    Harbour College   2024-01-29  2025-01-27      100%    0.00
    Te Kura o Awanui  2025-01-28  2026-06-30      100%  338.00
    Te Kura o Awanui  2026-07-01  -                60%    0.00

    Credit earned: 338.00

    """
  with_tool(() => {
    expect run_command("hana.json --on 2026-03-01 --jobs") == CommandResult { stdout }
  })
}

test "jobs are shown in the record's order, less their leave and withdrawn days" with scenarios {
  history = `
    "withdrawn": [{"kind": "bilingual_unit", "from": "2026-02-01"}],
    "jobs": [
      {"school": "Te Kura o Ōtaki", "kind": "kura_kaupapa", "from": "2026-03-01", "percent": 50},
      {"school": "Harbour College", "kind": "bilingual_unit", "from": "2026-01-01",
       "to": "2026-02-14"},
      {"school": "Bay School", "kind": "bilingual_unit", "from": "2026-03-11", "to": "2026-12-18",
       "percent": 30, "accepted": "2026-03-31"}
    ],
    "leave": [
      {"from": "2026-03-20", "to": "2026-03-24"},
      {"from": "2026-03-23", "to": "2026-03-26", "approved": "2026-03-01"}
    ]
    `
  record = record_of(2026, [`"name": "Tohu"`], history, service_days: 200)
  stdout = """
    As of 2026-03-31

    Award  Status    Served  Remaining  Deadline    Finishes      Price
    Tohu   on track   47.20     152.80  2027-01-04  2026-10-08  $764.00

    Full-time days remaining: 152.80
    Finishing date: 2026-10-08
    Price of settling now: $764.00

    School           From        To          Workload  Credit
    Te Kura o Ōtaki  2026-03-01  -                50%   12.00
    Harbour College  2026-01-01  2026-02-14      100%   31.00
    Bay School       2026-03-11  2026-12-18       30%    4.20

    Credit earned: 47.20

    """
  with_tool(() => {
    expect run_command("--on 2026-03-31 --jobs", input: record) == CommandResult { stdout }
  })
}

test "a job shows the credit that no award could use, and no bought days" with scenarios {
  tohu = `
    "name": "Tohu",
    "repayments": [{"on": "2026-01-10", "amount": 500}, {"on": "2026-06-01", "amount": 50}]
    `
  jobs = `"jobs": [{"school": "Awanui", "kind": "wharekura", "from": "2023-01-01"}]`
  record = record_of(2026, [tohu], jobs)
  stdout = """
    As of 2026-06-30

    Award  Status    Served  Remaining  Deadline    Finishes    Price
    Tohu   paid off   50.00       0.00  2026-12-31  2026-02-19  $0.00

    Full-time days remaining: 0.00
    Finishing date: 2026-02-19
    Price of settling now: $0.00
    Repaid on Tohu: $550.00, in place of 50.00 days
    Overpaid on Tohu: $50.00

    School  From        To  Workload    Credit
    Awanui  2023-01-01  -       100%  1,277.00

    Credit earned: 1,277.00

    """
  with_tool(() => {
    expect run_command("--on 2026-06-30 --jobs", input: record) == CommandResult { stdout }
  })
}

test "jobs that overlap get one day between them, and leave that overlaps counts once"
    with scenarios {
  record = `
    {
      "awards": [{
        "name": "Tohu", "amount": 1000, "service_days": 20,
        "starts": "2025-03-01", "deadline": "2025-03-31"
      }],
      "history": {
        "qualifying": ["kura_kaupapa"],
        "jobs": [
          {"school": "Awanui", "kind": "kura_kaupapa", "from": "2025-03-01", "to": "2025-03-20",
           "percent": 60},
          {"school": "Totara", "kind": "kura_kaupapa", "from": "2025-03-01", "to": "2025-03-20",
           "percent": 60}
        ],
        "leave": [
          {"from": "2025-02-20", "to": "2025-03-02", "approved": "2025-02-01"},
          {"from": "2025-03-12", "to": "2025-03-16", "approved": "2025-02-01"},
          {"from": "2025-03-10", "to": "2025-03-14", "approved": "2025-02-01"},
          {"from": "2025-05-01", "to": "2025-05-10", "approved": "2025-02-01"}
        ]
      }
    }
    `
  stdout = """
    As of 2025-06-01

    Award  Status   Served  Remaining  Deadline    Finishes    Price
    Tohu   overdue   11.00       9.00  2025-04-09  -         $450.00

    Full-time days remaining: 9.00
    Finishing date: none, going by the recorded jobs
    Price of settling now: $450.00

    School  From        To          Workload  Credit
    Awanui  2025-03-01  2025-03-20       60%    6.60
    Totara  2025-03-01  2025-03-20       60%    4.40

    Credit earned: 11.00

    """
  with_tool(() => {
    expect run_command("--on 2025-06-01 --jobs", input: record) == CommandResult { stdout }
  })
}

test "a job shows its credit even if no award has been made yet" with scenarios {
  jobs = `
    "jobs": [{"school": "Awanui", "kind": "kura_kaupapa", "from": "2025-01-01", "to": "2025-01-10"}]
    `
  record = record_of(2025, [`"name": "Tohu", "agreed": "2025-06-02"`], jobs)
  stdout = """
    As of 2025-06-01

    Award  Status  Served  Remaining  Deadline  Finishes  Price

    Full-time days remaining: 0.00
    Finishing date: none, going by the recorded jobs
    Price of settling now: $0.00
    Not included: Tohu, agreed on 2025-06-02

    School  From        To          Workload  Credit
    Awanui  2025-01-01  2025-01-10      100%   10.00

    Credit earned: 10.00

    """
  with_tool(() => {
    expect run_command("--on 2025-06-01 --jobs", input: record) == CommandResult { stdout }
  })
}

test "with no jobs, the headings stand alone" with scenarios {
  record = record_of(2026, [`"name": "Tohu"`], `"jobs": []`)
  stdout = """
    As of 2026-02-10

    Award  Status  Served  Remaining  Deadline    Finishes      Price
    Tohu   behind    0.00     100.00  2026-12-31  -         $1,000.00

    Full-time days remaining: 100.00
    Finishing date: none, going by the recorded jobs
    Price of settling now: $1,000.00

    School  From  To  Workload  Credit

    Credit earned: 0.00

    """
  with_tool(() => {
    expect run_command("--on 2026-02-10 --jobs", input: record) == CommandResult { stdout }
  })
}

test "a job is printed with no control characters from its school's name" with scenarios {
  record = hana.replace("Harbour College", `Harbour\u001b\nCollege`)
  with_tool(() => {
    expect run_command("--on 2027-01-09 --jobs", input: record).stdout
      .contains("\nHarbour\u{fffd}\u{fffd}College  2024-01-29  ")
  })
}

test "--jobs with --json adds the jobs and their total after the statement" with scenarios {
  history = `
    "jobs": [
      {"school": "Hill School", "kind": "english_medium", "from": "2026-01-01", "to": "2026-01-31"},
      {"school": "Awanui", "kind": "wharekura", "from": "2026-02-01", "percent": 33}
    ]
    `
  record = record_of(2026, [`"name": "Tohu"`], history)
  stdout = """
    \{
      "as_of": "2026-02-10",
      "awards": [
        \{
          "name": "Tohu",
          "status": "on_track",
          "served": 3.30,
          "remaining": 96.70,
          "deadline": "2026-12-31",
          "finishes": "2026-12-01",
          "price": 967.00,
          "overpaid": 0.00,
          "repaid": 0.00,
          "bought": 0.00,
          "waived": 0.00
        }
      ],
      "remaining": 96.70,
      "finishes": "2026-12-01",
      "price": 967.00,
      "not_included": [],
      "jobs": [
        \{
          "school": "Hill School",
          "from": "2026-01-01",
          "to": "2026-01-31",
          "percent": 100,
          "credit": 0.00
        },
        \{
          "school": "Awanui",
          "from": "2026-02-01",
          "to": null,
          "percent": 33,
          "credit": 3.30
        }
      ],
      "credit": 3.30
    }

    """
  with_tool(() => {
    expect run_command("--on 2026-02-10 --jobs --json", input: record) == CommandResult { stdout }
  })
}

test "asking for the jobs changes nothing else that's printed" (seed: u32) with scenarios {
  (graduate, today) = draw_career(seed)
  record = json.encode(graduate)
  with_tool(() => {
    text = run_command("--on {today}", input: record).stdout
    expect run_command("--on {today} --jobs", input: record).stdout.starts_with("{text}\nSchool  ")

    members = run_command("--on {today} --json", input: record).stdout.trim_suffix("\n}\n")
    expect run_command("--on {today} --json --jobs", input: record).stdout
      .starts_with("{members},\n  \"jobs\": [")
  })
}
