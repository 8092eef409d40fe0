// A record is refused just when a job, repayment or variation is in its list twice.
import json
import ./command { record_of }
import ./drawn_careers { draw_career }
import ./graduates { Graduate }

// The message that a record is refused with, if it is.
fn refusal(record: Str) -> Text? {
  _ = Graduate.from_json(record) catch e { return "{e}" }
  none
}

test "a copy of any job, repayment or variation gets a career refused" (seed: u32) {
  (graduate, _) = draw_career(seed)
  record = json.encode(graduate)
  parsed = json.parse(record)
  expect_copies_refused(record, parsed.at("history"), "jobs")
  for award in parsed.at("awards").items() {
    expect_copies_refused(record, award, "repayments")
    expect_copies_refused(record, award, "variations")
  }
}

// Tries a copy of each entry in turn, at the front of the `list` that `owner` has.
fn expect_copies_refused(record: Str, owner: json.Node, list: Str) {
  for entry in owner.at(list).items() {
    doubled = owner.json().text().replace("\"{list}\":[", "\"{list}\":[{entry.json().text()},")
    message = refusal(record.replace(owner.json().text(), doubled)) else "it was accepted"
    expect message.contains(list) and message.contains("twice")
  }
}

// A record whose `list` has `entry`, and then a copy with `before` changed to `after`.
fn with_pair(list: Str, entry: Str, before: Str, after: Str) -> Text {
  record = record_of(2025, [`"name": "Tohu", "variations": [], "repayments": []`], `"jobs": []`)
  expect entry.count(before) == 1
  record.replace("\"{list}\": []", "\"{list}\": [{entry}, {entry.replace(before, after)}]")
}

const job: Str = `{"school": "Awanui", "kind": "other", "from": "2025-01-01", "percent": 100}`
const repayment: Str = `{"on": "2025-03-01", "amount": 500}`
const variation: Str = `{"agreed": "2025-07-01", "amount": 900, "extra_days": 180}`

test "an entry is the same however its values are written" {
  (list, entry, before, after) = each(
    ("jobs", job, `, "percent": 100`, ""),
    ("jobs", job, "}", `, "to": null, "accepted": null}`),
    ("jobs", job, "Awanui", `\u0041wanui`),
    ("repayments", repayment, "500", "500.00"),
    ("repayments", repayment, "500", "5e2"),
    ("variations", variation, "900", "900.0"),
    (
      "variations",
      variation,
      `"amount": 900, "extra_days": 180`,
      `"extra_days": 180, "amount": 900`,
    ),
  )
  message = refusal(with_pair(list, entry, before, after)) else "it was accepted"
  expect message.ends_with("{list} has the same entry twice")
}

test "an entry that differs in any one field is another entry" {
  (list, entry, before, after) = each(
    ("jobs", job, "Awanui", "awanui"),
    ("jobs", job, "other", "wharekura"),
    ("jobs", job, "01-01", "01-02"),
    ("jobs", job, "}", `, "to": "9999-12-31"}`),
    ("jobs", job, "100", "99"),
    ("jobs", job, "}", `, "accepted": "2025-01-01"}`),
    ("repayments", repayment, "03-01", "03-02"),
    ("repayments", repayment, "500", "500.01"),
    ("variations", variation, "07-01", "07-02"),
    ("variations", variation, "900", "900.01"),
    ("variations", variation, "}", `, "service_days": 100}`),
    ("variations", variation, "180", "181"),
  )
  expect refusal(with_pair(list, entry, before, after)) is none
}
