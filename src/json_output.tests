// What the command prints with `--json`.
import json
import promise { Graduate }
import time { Date }
import server/scenarios { CommandResult, run_command }
import ./command { hana, record_of, with_tool }

test "--json prints the library's statement" with scenarios {
  with_tool(() => {
    result = run_command("hana.json --on 2027-01-09 --json")
    expect result.exit_code == 0
    expect json.decode_strict<promise.Statement>(result.stdout)
      == promise.assess(Graduate.from_json(hana), Date.read("2027-01-09") else panic("it's a date"))
  })
}

test "--json writes null for each finishing date that's missing" with scenarios {
  ended = hana.replace(`"percent": 60`, `"to": "2026-12-31"`)
  with_tool(() => {
    expect run_command("--on 2027-01-09 --json", input: ended).stdout.count(`"finishes": null`) == 3
  })
}

test "--json ends each award with what was repaid, bought and waived, even if that's nothing"
    with scenarios {
  with_tool(() => {
    ending = "\"overpaid\": 0.00,\n      \"repaid\": 0.00,\n      \"bought\": 0.00,\n"
      + "      \"waived\": 0.00\n    }"
    expect run_command("hana.json --on 2027-01-09 --json").stdout.count(ending) == 2
  })
}

test "--json gives each waiver, which a later repayment doesn't lower, and what's not included"
    with scenarios {
  tohu = `
    "name": "Tohu", "agreed": "2025-01-01", "paid_off": {"on": "2025-03-01", "amount": 200},
    "repayments": [{"on": "2025-03-01", "amount": 100}, {"on": "2025-04-01", "amount": 100}]
    `
  awards = [
    `"name": "Reo", "agreed": "2026-01-01"`,
    tohu,
    `"name": "Rumaki", "agreed": "2025-06-01"`,
    `"name": "Kaiako", "agreed": "2025-06-02"`,
  ]
  jobs = `
    "jobs": [{"school": "Awanui", "kind": "kura_kaupapa", "from": "2025-01-01", "to": "2025-01-20"}]
    `
  record = record_of(2025, awards, jobs)
  stdout = """
    \{
      "as_of": "2025-06-01",
      "awards": [
        \{
          "name": "Tohu",
          "status": "paid_off",
          "served": 20.00,
          "remaining": 0.00,
          "deadline": "2025-12-31",
          "finishes": "2025-03-01",
          "price": 0.00,
          "overpaid": 100.00,
          "repaid": 200.00,
          "bought": 10.00,
          "waived": 500.00
        },
        \{
          "name": "Rumaki",
          "status": "behind",
          "served": 0.00,
          "remaining": 100.00,
          "deadline": "2025-12-31",
          "finishes": null,
          "price": 1000.00,
          "overpaid": 0.00,
          "repaid": 0.00,
          "bought": 0.00,
          "waived": 0.00
        }
      ],
      "remaining": 100.00,
      "finishes": null,
      "price": 1000.00,
      "not_included": [
        \{
          "name": "Reo",
          "agreed": "2026-01-01"
        },
        \{
          "name": "Kaiako",
          "agreed": "2025-06-02"
        }
      ],
      "jobs": [
        \{
          "school": "Awanui",
          "from": "2025-01-01",
          "to": "2025-01-20",
          "percent": 100,
          "credit": 20.00
        }
      ],
      "credit": 20.00
    }

    """
  with_tool(() => {
    expect run_command("--on 2025-06-01 --json --jobs", input: record) == CommandResult { stdout }
  })
}
