// Whole statements for a graduate who is given an award that starts in the past.
import ./awards { Award, Variation }
import ./fixtures {
  approved_leave, award, date, history_of, kura_job, printed_for, served, statement,
}
import ./graduates { Graduate }
import ./history { Job }
import ./report
import ./statements { LaterAward, Problem, Statement, assess }

const record: Str = `
  {
    "awards": [
      {
        "name": "Tohu", "amount": 6000, "service_days": 730,
        "starts": "2022-01-01", "deadline": "2023-12-31",
        "variations": [{"agreed": "2025-03-01", "extra_days": 730}]
      },
      {
        "name": "Rumaki", "amount": 20000, "service_days": 365,
        "starts": "2022-01-01", "deadline": "2026-12-31", "agreed": "2025-06-01"
      }
    ],
    "history": {
      "qualifying": ["kura_kaupapa"],
      "jobs": [{"school": "Awanui", "kind": "kura_kaupapa", "from": "2023-01-01", "to": "2024-12-30"}]
    }
  }
  `

test "a new award doesn't reopen one that an extension completed" {
  expect printed_for(record, "2025-06-01") == """
    As of 2025-06-01

    Award   Status     Served  Remaining  Deadline    Finishes         Price
    Tohu    completed  730.00       0.00  2025-12-30  2024-12-30       $0.00
    Rumaki  behind       0.00     365.00  2026-12-31  -           $20,000.00

    Full-time days remaining: 365.00
    Finishing date: none, going by the recorded jobs
    Price of settling now: $20,000.00

    """
}

test "a statement that's dated before an award was agreed only names it" {
  expect printed_for(record, "2025-05-31") == """
    As of 2025-05-31

    Award  Status     Served  Remaining  Deadline    Finishes    Price
    Tohu   completed  730.00       0.00  2025-12-30  2024-12-30  $0.00

    Full-time days remaining: 0.00
    Finishing date: 2024-12-30
    Price of settling now: $0.00
    Not included: Rumaki, agreed on 2025-06-01

    """
}

fn tohu() -> Award { award("Tohu", 1_000, 10, "2024-01-01", "2024-12-31") }

fn rumaki(agreed: Str) -> Award {
  Award { ..tohu(), name: "Rumaki", amount: 2_000, agreed: date(agreed) }
}

fn teaching() -> List<Job> { [kura_job("2024-01-01", none)] }

test "a new award has its listed place from the day that it's agreed" {
  expect report.text(statement("2024-01-12", [rumaki("2024-01-08"), tohu()], teaching())) == """
    As of 2024-01-12

    Award   Status    Served  Remaining  Deadline    Finishes        Price
    Rumaki  on track    5.00       5.00  2024-12-31  2024-01-17  $1,000.00
    Tohu    on track    7.00       3.00  2024-12-31  2024-01-20    $300.00

    Full-time days remaining: 8.00
    Finishing date: 2024-01-20
    Price of settling now: $1,300.00

    """
}

test "a new award takes its turn among the decisions by date, and in listed order for one date" {
  extension = Variation { agreed: date("2024-06-02"), extra_days: 335 }
  extended = Award { ..tohu(), deadline: date("2024-01-31"), variations: [extension] }
  (awards, expected) = each(
    ([extended, rumaki("2024-06-01")], [4, 10]),
    ([extended, rumaki("2024-06-02")], [10, 4]),
    ([rumaki("2024-06-02"), extended], [10, 4]),
    ([rumaki("2024-06-03"), extended], [4, 10]),
  )
  result = statement("2024-07-01", awards, [kura_job("2024-03-01", "2024-03-14")])
  expect served(result).map(days => days.units / 100) == expected
}

test "an award that's agreed by the day that it starts is served like one with no date" {
  dated = rumaki(each("0000-01-01", "2023-06-01", "2024-01-01"))
  expect statement("2024-01-12", [dated, tohu()], teaching())
    == statement("2024-01-12", [Award { ..dated, agreed: none }, tohu()], teaching())
}

test "an award that's still to be agreed can't get a statement refused, or add to its price" {
  huge = Award { ..rumaki("9999-12-31"), amount: 92_233_720_368_547_758 }
  not_included = [LaterAward { name: "Rumaki", agreed: date("9999-12-31") }]
  expect statement("2023-01-01", [huge, tohu()], teaching())
    == Statement { ..statement("2023-01-01", [tohu()], teaching()), not_included }
  expect statement("2023-01-01", [huge], teaching())
    == Statement { ..statement("2023-01-01", [], teaching()), not_included }

  history = history_of([], [approved_leave("2024-02-01", "2024-02-01")])
  endless = Award { ..rumaki("2025-01-01"), deadline: date("9999-12-31") }
  graduate = Graduate { awards: [endless], history }
  expect assess(graduate, date("2024-12-31")).awards.is_empty()
  expect assess(graduate, date("2025-01-01")) fails Problem.deadline_too_late("Rumaki")
}

test "an award whose date may be mistyped is named at the end of the statement" {
  signed = award("Rumaki", 1_000, 100, "2025-01-01", "2025-12-31")
  awards = [Award { ..signed, name: "Tohu", agreed: date("2052-01-01") }, signed]
  expect report.text(statement("2025-06-01", awards, [kura_job("2025-01-01", "2025-04-10")])) == """
    As of 2025-06-01

    Award   Status     Served  Remaining  Deadline    Finishes    Price
    Rumaki  completed  100.00       0.00  2025-12-31  2025-04-10  $0.00

    Full-time days remaining: 0.00
    Finishing date: 2025-04-10
    Price of settling now: $0.00
    Not included: Tohu, agreed on 2052-01-01

    """
}
