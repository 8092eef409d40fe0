// Lays out a statement for a person to read.
import printf
import promise { Days, Earnings, JobCredit, Money, Standing, Statement, Status }
import time { Date }
import unicode

pub fn text(statement: Statement) -> Text {
  var rows: List<List<Text>> = [
    ["Award", "Status", "Served", "Remaining", "Deadline", "Finishes", "Price"],
  ]
  for award in statement.awards { rows.push(row(award)) }
  var lines: List<Text> = [
    "As of {statement.as_of}\n",
    unicode.format_table(rows, [:left, :left, :right, :right, :left, :left, :right]),
    "Full-time days remaining: {days(statement.remaining)}",
    "Finishing date: {finishing_date(statement)}",
    "Price of settling now: {dollars(statement.price)}",
  ]

  for award in statement.awards.filter(each => each.repaid > 0) {
    name = printable(award.name)
    lines.push("Repaid on {name}: {dollars(award.repaid)}, in place of {days(award.bought)} days")
  }

  for award in statement.awards.filter(each => each.overpaid > 0) {
    lines.push("Overpaid on {printable(award.name)}: {dollars(award.overpaid)}")
  }

  for award in statement.awards.filter(each => each.waived > 0) {
    lines.push("Waived on {printable(award.name)}: {dollars(award.waived)}")
  }

  for award in statement.not_included {
    lines.push("Not included: {printable(award.name)}, agreed on {award.agreed}")
  }

  lines.join("\n") + "\n"
}

fn row(award: Standing) -> List<Text> {
  [
    award.name,
    status(award.status),
    days(award.served),
    days(award.remaining),
    "{award.deadline}",
    date_or_dash(award.finishes),
    dollars(award.price),
  ]
}

pub fn jobs_text(earnings: Earnings) -> Text {
  var rows: List<List<Text>> = [["School", "From", "To", "Workload", "Credit"]]
  for job in earnings.jobs { rows.push(job_row(job)) }
  unicode.format_table(rows, [:left, :left, :left, :right, :right])
    + "\nCredit earned: {days(earnings.credit)}\n"
}

fn job_row(job: JobCredit) -> List<Text> {
  [job.school, "{job.from}", date_or_dash(job.to), "{job.percent}%", days(job.credit)]
}

fn finishing_date(statement: Statement) -> Text {
  date = statement.finishes else return "none, going by the recorded jobs"
  is_late = statement.awards.any(award => award.status is :behind | :overdue)
  if is_late { "{date}, if the trust extends the time allowed" } else { "{date}" }
}

fn printable(name: Str) -> Text { printf.replace_control_chars(name) }

fn status(status: Status) -> Text { status.name.replace("_", " ") }

fn date_or_dash(date: Date?) -> Text { date.map(known => "{known}") else "-" }

fn days(count: Days) -> Text { count.text().with_commas() }

fn dollars(amount: Money) -> Text { "${amount.text().with_commas()}" }
