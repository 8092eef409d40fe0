// Helpers that run the real main on a simulated machine, for main.tests, report.tests,
// jobs_table.tests, json_output.tests, refusals.tests and duplicates.tests.
import server/scenarios { CommandResult, run_command }
import ./main

pub const hana: [u8] = embed "../examples/hana.json"

pub const hana_statement: Str = """
  As of 2027-01-09

  Award         Status    Served  Remaining  Deadline    Finishes        Price
  Tohu Paetahi  on track  818.80     276.20  2028-07-27  2028-04-14  $7,567.12
  Rumaki        behind      0.00     365.00  2029-07-28  2029-12-13  $8,000.00

  Full-time days remaining: 641.20
  Finishing date: 2029-12-13, if the trust extends the time allowed
  Price of settling now: $15,567.12

  """

pub fn with_tool(scene: fn()) {
  scenarios.run(main.main, autostart: false, files: [("hana.json", hana)], scene)
}

// A record whose awards are each $1,000 for `service_days` in `year`. `awards` has the rest of each
// one's fields, and `history` has those that follow `qualifying`.
pub fn record_of(year: Int, awards: [Str], history: Str, service_days: Int = 100) -> Text {
  terms = "\"amount\": 1000, \"service_days\": {service_days}, "
    + "\"starts\": \"{year}-01-01\", \"deadline\": \"{year}-12-31\""
  record = `
    {
      "awards": [AWARDS],
      "history": {"qualifying": ["kura_kaupapa", "wharekura", "bilingual_unit"], HISTORY}
    }
    `
  objects = awards.map(fields => "\{{terms}, {fields}}")
  record.replace("AWARDS", objects.join(", ")).replace("HISTORY", history)
}

// Expects the command to refuse `record` with this message, and to print nothing else.
pub fn expect_refusal(record: [u8], message: Str, on: Str = "2027-01-09") {
  expect run_command("--on {on}", input: record)
    == CommandResult { exit_code: 1, stderr: "promise: {message}\n" }
}
