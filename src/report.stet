// Lays out a statement for a person to read.
import printf
import unicode
import ./awards { Money }
import ./promise { Days, Standing, Statement, Status }

pub fn text(statement: Statement) -> Text {
  var rows: List<List<Text>> = [["Award", "Status", "Served", "Remaining", "Deadline", "Price"]]
  for award in statement.awards { rows.push(row(award)) }
  var lines: List<Text> = [
    "As of {statement.as_of}\n",
    unicode.format_table(rows, [:left, :left, :right, :right, :left, :right]),
    "Full-time days remaining: {days(statement.remaining)}",
    "Price of settling now: {dollars(statement.price)}",
  ]

  for award in statement.awards.filter(each => each.overpaid > 0) {
    lines.push("Overpaid on {printf.replace_control_chars(award.name)}: {dollars(award.overpaid)}")
  }

  lines.join("\n") + "\n"
}

fn row(award: Standing) -> List<Text> {
  [
    award.name,
    status(award.status),
    days(award.served),
    days(award.remaining),
    "{award.deadline}",
    dollars(award.price),
  ]
}

fn status(status: Status) -> Text { status.name.replace("_", " ") }

fn days(count: Days) -> Text { count.text().with_commas() }

fn dollars(amount: Money) -> Text { "${amount.text().with_commas()}" }
