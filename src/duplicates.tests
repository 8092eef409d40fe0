// A record is refused just when a job, repayment or variation is in its list twice.
import json
import server/scenarios
import ./awards { Award }
import ./command { expect_refusal, record_of, with_tool }
import ./drawn_careers { draw_career }
import ./fixtures { award, history_of, kura_job, printed_for, repayment, unapproved_leave }
import ./graduates { Graduate }
import ./history { Job }

// The message that a record is refused with, if it is.
fn refusal(record: Str) -> Text? {
  _ = Graduate.from_json(record) catch e { return "{e}" }
  none
}

test "a copy of any job, repayment or variation gets a career refused" (seed: u32) {
  (graduate, _) = draw_career(seed)
  record = json.encode(graduate)
  parsed = json.parse(record)
  expect_copies_refused(record, parsed.at("history"), "jobs")
  for award in parsed.at("awards").items() {
    expect_copies_refused(record, award, "repayments")
    expect_copies_refused(record, award, "variations")
  }
}

// Tries a copy of each entry in turn, at the front of the `list` that `owner` has.
fn expect_copies_refused(record: Str, owner: json.Node, list: Str) {
  for entry in owner.at(list).items() {
    doubled = owner.json().text().replace("\"{list}\":[", "\"{list}\":[{entry.json().text()},")
    message = refusal(record.replace(owner.json().text(), doubled)) else "it was accepted"
    expect message.contains(list) and message.contains("twice")
  }
}

// A record whose `list` has `entry`, and then a copy with `before` changed to `after`.
fn with_pair(list: Str, entry: Str, before: Str, after: Str) -> Text {
  record = record_of(2025, [`"name": "Tohu", "variations": [], "repayments": []`], `"jobs": []`)
  expect entry.count(before) == 1
  record.replace("\"{list}\": []", "\"{list}\": [{entry}, {entry.replace(before, after)}]")
}

const job_json: Str = `{"school": "Awanui", "kind": "other", "from": "2025-01-01", "percent": 100}`
const repayment_json: Str = `{"on": "2025-03-01", "amount": 500}`
const variation_json: Str = `{"agreed": "2025-07-01", "amount": 900, "extra_days": 180}`

test "an entry is the same however its values are written" {
  (list, entry, before, after) = each(
    ("jobs", job_json, `, "percent": 100`, ""),
    ("jobs", job_json, "}", `, "to": null, "accepted": null}`),
    ("jobs", job_json, "Awanui", `\u0041wanui`),
    ("repayments", repayment_json, "500", "500.00"),
    ("repayments", repayment_json, "500", "5e2"),
    ("variations", variation_json, "900", "900.0"),
    (
      "variations",
      variation_json,
      `"amount": 900, "extra_days": 180`,
      `"extra_days": 180, "amount": 900`,
    ),
  )
  message = refusal(with_pair(list, entry, before, after)) else "it was accepted"
  expect message.ends_with("{list} has the same entry twice")
}

test "an entry that differs in any one field is another entry" {
  (list, entry, before, after) = each(
    ("jobs", job_json, "Awanui", "awanui"),
    ("jobs", job_json, "other", "wharekura"),
    ("jobs", job_json, "01-01", "01-02"),
    ("jobs", job_json, "}", `, "to": "9999-12-31"}`),
    ("jobs", job_json, "100", "99"),
    ("jobs", job_json, "}", `, "accepted": "2025-01-01"}`),
    ("repayments", repayment_json, "03-01", "03-02"),
    ("repayments", repayment_json, "500", "500.01"),
    ("variations", variation_json, "07-01", "07-02"),
    ("variations", variation_json, "900", "900.01"),
    ("variations", variation_json, "}", `, "service_days": 100}`),
    ("variations", variation_json, "180", "181"),
  )
  expect refusal(with_pair(list, entry, before, after)) is none
}

test "a repayment that's listed twice is refused, however its amount is written" with scenarios {
  tohu = `
    "name": "Tohu",
    "repayments": [
      {"on": "2025-03-01", "amount": 500}, {"on": "2025-04-01", "amount": 20},
      {"on": "2025-03-01", "amount": 500.00}
    ]
    `
  record = record_of(2025, [tohu], `"jobs": []`)
  with_tool(() => {
    expect_refusal(record, `"awards[0]": repayments has the same entry twice`, on: "2025-06-01")
  })
}

test "a job that's listed twice is refused, even if only one gives its 100 percent" with scenarios {
  jobs = `
    "jobs": [
      {"school": "Awanui", "kind": "kura_kaupapa", "from": "2025-01-01", "to": "2025-02-19"},
      {"school": "Awanui", "kind": "kura_kaupapa", "from": "2025-03-01", "to": "2025-03-11"},
      {"school": "Awanui", "kind": "kura_kaupapa", "from": "2025-01-01", "to": "2025-02-19",
       "percent": 100}
    ]
    `
  record = record_of(2025, [`"name": "Tohu"`], jobs)
  with_tool(() => {
    expect_refusal(record, `"history": jobs has the same entry twice`, on: "2025-06-01")
  })
}

test "a variation that's listed twice is refused, even before its date" with scenarios {
  extension = `{"agreed": "2025-07-01", "extra_days": 180}`
  tohu = "\"name\": \"Tohu\", \"variations\": [{extension}, {extension}]"
  record = record_of(2025, [tohu], `"jobs": []`)
  with_tool(() => {
    expect_refusal(record, `"awards[0]": variations has the same entry twice`, on: "2025-06-01")
  })
}

test "entries that differ at all each count, and leave may be listed twice" {
  signed = award("Tohu", 1_000, 100, "2024-01-01", "2024-12-31")
  march = repayment("2024-03-01", 100)
  april = [repayment("2024-04-01", 100), repayment("2024-04-01", 50)]
  awards = [
    Award { ..signed, repayments: [march] + april },
    Award { ..signed, name: "Rumaki", repayments: [march] },
  ]
  job = kura_job("2024-01-01", "2024-02-19", 50)
  leave = unapproved_leave("2024-01-01", "2024-01-10")
  history = history_of([job, Job { ..job, school: "Totara" }], [leave, leave])
  expect printed_for(json.encode(Graduate { awards, history }), "2024-06-01") == """
    As of 2024-06-01

    Award   Status  Served  Remaining  Deadline    Finishes    Price
    Tohu    behind   40.00      35.00  2024-12-31  -         $350.00
    Rumaki  behind    0.00      90.00  2024-12-31  -         $900.00

    Full-time days remaining: 125.00
    Finishing date: none, going by the recorded jobs
    Price of settling now: $1,250.00
    Repaid on Tohu: $250.00, in place of 25.00 days
    Repaid on Rumaki: $100.00, in place of 10.00 days

    """
}
