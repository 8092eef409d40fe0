// Whole statements for a graduate who is given an award that starts in the past.
import ./fixtures { printed_for }

const record: Str = `
  {
    "awards": [
      {
        "name": "Tohu", "amount": 6000, "service_days": 730,
        "starts": "2022-01-01", "deadline": "2023-12-31",
        "variations": [{"agreed": "2025-03-01", "extra_days": 730}]
      },
      {
        "name": "Rumaki", "amount": 20000, "service_days": 365,
        "starts": "2022-01-01", "deadline": "2026-12-31", "agreed": "2025-06-01"
      }
    ],
    "history": {
      "qualifying": ["kura_kaupapa"],
      "jobs": [{"school": "Awanui", "kind": "kura_kaupapa", "from": "2023-01-01", "to": "2024-12-30"}]
    }
  }
  `

test "a new award doesn't reopen one that an extension completed" {
  expect printed_for(record, "2025-06-01") == """
    As of 2025-06-01

    Award   Status     Served  Remaining  Deadline    Finishes         Price
    Tohu    completed  730.00       0.00  2025-12-30  2024-12-30       $0.00
    Rumaki  behind       0.00     365.00  2026-12-31  -           $20,000.00

    Full-time days remaining: 365.00
    Finishing date: none, going by the recorded jobs
    Price of settling now: $20,000.00

    """
}
