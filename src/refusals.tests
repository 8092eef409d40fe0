// How the command refuses a record with a mistake. Repeated entries are in duplicates.tests.
import json
import promise { Graduate }
import time { Date }
import server/scenarios { run_command }
import ./command { expect_refusal, hana, record_of, with_tool }

test "a mistake in the record is refused, and the message says where it is" with scenarios {
  with_tool(() => {
    expect_refusal(hana.replace(": 60", ": 160"), `"history.jobs[2].percent": must be 1 to 100`)
    expect_refusal(hana.replace("30000", "-1"), `"awards[0].amount": must be at least 0`)
    expect_refusal(
      hana.replace("30000", "30000.005"),
      `"awards[0].amount": must have at most 2 digits after the point`,
    )
    expect_refusal(
      hana.replace(": 60", `: 60, "percent": 100`),
      `"history.jobs[2].percent": appears twice`,
    )
    expect_refusal(hana.replace("1095", "0"), `"awards[0].service_days": must be 1 to 3652425`)
    expect_refusal(
      hana.replace("2025-01-27", "2023-01-01"),
      `"history.jobs[0]": a job can't end before it starts`,
    )
    expect_refusal(
      hana.replace("2026-01-01", "2026-07-01"),
      `"history.leave[0]": leave can't end before it starts`,
    )
    expect_refusal(
      hana.replace("2028-01-28", "2023-01-01"),
      `"awards[0]": an award's deadline can't be before it starts`,
    )
    expect_refusal(
      hana.replace("2029-01-28", "9999-12-31"),
      "the deadline of Rumaki would be after 9999-12-31",
    )
    expect_refusal(
      hana.replace(`"percent"`, `"percnt"`),
      `"history.jobs[2]": line 29: percnt isn't allowed here. Did you mean percent?`,
    )
  })
}

test "a withdrawn kind that isn't in qualifying, or is withdrawn twice, is refused" with scenarios {
  with_tool(() => {
    expect_refusal(
      hana.replace(
        `"jobs"`,
        `"withdrawn": [{"kind": "bilingual_unit", "from": "2025-03-01"}], "jobs"`,
      ),
      `"history": a kind of school that's withdrawn has to stay in qualifying`,
    )
    twice =
      `{"kind": "wharekura", "from": "2025-03-01"}, {"kind": "wharekura", "from": "2030-01-01"}`
    expect_refusal(
      hana.replace(`"jobs"`, "\"withdrawn\": [{twice}], \"jobs\""),
      `"history": a kind of school can't be withdrawn twice`,
    )
  })
}

test "a second withdrawal of a kind is refused even before its date" with scenarios {
  history = `
    "withdrawn": [
      {"kind": "kura_kaupapa", "from": "2025-03-01"}, {"kind": "kura_kaupapa", "from": "2030-01-01"}
    ]
    `
  record = record_of(2025, [`"name": "Tohu"`], history)
  with_tool(() => {
    expect_refusal(record, `"history": a kind of school can't be withdrawn twice`, on: "2025-06-01")
  })
}

test "one day of approved leave gets a deadline of 9999-12-31 refused" with scenarios {
  leave = `"leave": [{"from": "2025-02-01", "to": "2025-02-01", "approved": "2025-01-15"}]`
  record = record_of(2025, [`"name": "Tohu"`], leave).replace("2025-12-31", "9999-12-31")
  with_tool(() => {
    expect_refusal(record, "the deadline of Tohu would be after 9999-12-31", on: "2025-06-01")
  })
}

test "a variation or paid_off may be on the day that its award is agreed, and no sooner"
    with scenarios {
  (change, message) = each(
    (`"variations": [{"agreed": "2025-05-31", "extra_days": 10}]`, "varied"),
    (`"paid_off": {"on": "2025-05-31", "amount": 10}`, "paid off"),
  )
  fields = `"Rumaki", "agreed": "2025-06-01", ` + change
  with_tool(() => {
    expect_refusal(
      hana.replace(`"Rumaki"`, fields),
      "\"awards[1]\": an award can't be {message} before it's agreed",
    )
    same_day = hana.replace(`"Rumaki"`, fields.replace("05-31", "06-01"))
    expect run_command("--on 2027-01-09", input: same_day).exit_code == 0
  })
}

test "a repayment of $0, or from before its award was agreed, is refused" with scenarios {
  fields = `"Rumaki", "agreed": "2025-06-01", "repayments": [{"on": "2025-06-01", "amount": 0.01}]`
  with_tool(() => {
    expect run_command("--on 2027-01-09", input: hana.replace(`"Rumaki"`, fields)).exit_code == 0
    expect_refusal(
      hana.replace(`"Rumaki"`, fields.replace(`"on": "2025-06-01"`, `"on": "2025-05-31"`)),
      `"awards[1]": an award can't have repayments before it's agreed`,
    )
    expect_refusal(
      hana.replace(`"Rumaki"`, fields.replace("0.01", "0")),
      `"awards[1].repayments[0]": a repayment has to be more than $0`,
    )
  })
}

test "repayments that are too large to add up are refused" with scenarios {
  most = `{"on": "2025-06-01", "amount": 92233720368547758.07}`
  cent = `{"on": "2025-06-02", "amount": 0.01}`
  rest = each(", {cent}]", "], \"paid_off\": {cent}")
  fields = `"Rumaki", "repayments": [` + most
  with_tool(() => {
    expect run_command("--on 2027-01-09", input: hana.replace(`"Rumaki"`, fields + "]")).exit_code
      == 0
    expect_refusal(
      hana.replace(`"Rumaki"`, fields + rest),
      `"awards[1]": an award's repayments are too large to add up`,
    )
  })
}

test "prices that are too large to add up are refused" with scenarios {
  huge = hana.replace("30000", "92233720368547758").replace("8000", "92233720368547758")
  with_tool(() => { expect_refusal(huge, "the total price is too large to hold") })
}

test "a damaged record is refused or assessed, without a panic" (position: u16, new_byte: u8?) {
  var input = copy hana
  index = Int(position) % input.size
  if new_byte is some(byte) { input[index] = byte } else { input.truncate(index) }
  graduate = Graduate.from_json(input) catch json.Error(_) { return }
  statement = promise.assess(graduate, Date.read("2027-01-09") else panic("it's a date"))
  expect statement.awards.size == graduate.awards.size
}
