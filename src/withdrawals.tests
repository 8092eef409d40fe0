// Whole statements for a graduate who taught at a kind of school that has stopped qualifying.
import ./fixtures { printed_for }

const record: Str = `
  {
    "awards": [
      {
        "name": "Rumaki", "amount": 20000, "service_days": 365,
        "starts": "2022-01-01", "deadline": "2026-12-31"
      }
    ],
    "history": {
      "qualifying": ["kura_kaupapa", "bilingual_unit"],
      "withdrawn": [{"kind": "bilingual_unit", "from": "2025-03-01"}],
      "jobs": [JOBS]
    }
  }
  `

test "withdrawing a kind of school doesn't reopen an award that was served there" {
  job = `{"school": "Harbour", "kind": "bilingual_unit", "from": "2023-01-01", "to": "2024-12-30"}`
  expect printed_for(record.replace("JOBS", job), "2025-06-01") == """
    As of 2025-06-01

    Award   Status     Served  Remaining  Deadline    Finishes    Price
    Rumaki  completed  365.00       0.00  2026-12-31  2023-12-31  $0.00

    Full-time days remaining: 0.00
    Finishing date: 2023-12-31
    Price of settling now: $0.00

    """
}

test "the forecast allows for a withdrawal that's to come, and an accepted job carries on" {
  jobs = `
    {"school": "Harbour", "kind": "bilingual_unit", "from": "2025-01-01"},
    {
      "school": "Totara", "kind": "bilingual_unit", "from": "2025-01-01",
      "percent": 20, "accepted": "2025-01-15"
    }
    `
  expect printed_for(record.replace("JOBS", jobs), "2025-01-31") == """
    As of 2025-01-31

    Award   Status  Served  Remaining  Deadline    Finishes         Price
    Rumaki  behind   31.00     334.00  2026-12-31  2029-05-08  $18,301.36

    Full-time days remaining: 334.00
    Finishing date: 2029-05-08, if the trust extends the time allowed
    Price of settling now: $18,301.36

    """
}
