import ./fixtures { approved_leave, date, unapproved_leave }

// Returns the deadline of an award that was given the 31 days of March 2025.
fn march_deadline(leave: [Leave], today: Str = "2027-01-01") -> Text {
  last = last_day(Absences(leave), date("2025-03-01").day_number(), 31, date(today))
    else panic("the calendar has room")
  "{Date.from_day_number(last)}"
}

test "only approved leave moves a deadline" {
  expect march_deadline([]) == "2025-03-31"
  expect march_deadline([unapproved_leave("2025-03-10", "2025-03-14")]) == "2025-03-31"
  expect march_deadline([approved_leave("2025-03-10", "2025-03-14")]) == "2025-04-05"
}

test "leave that's approved afterward moves it from the day of the approval" {
  leave = Leave { ..unapproved_leave("2025-03-10", "2025-03-14"), approved: date("2025-06-01") }
  expect march_deadline([leave], today: "2025-05-31") == "2025-03-31"
  expect march_deadline([leave], today: "2025-06-01") == "2025-04-05"
}

test "overlapping leave counts once" {
  leave = [approved_leave("2025-03-12", "2025-03-16"), approved_leave("2025-03-10", "2025-03-14")]
  expect march_deadline(leave) == "2025-04-07"
}

test "leave before the start doesn't count" {
  expect march_deadline([approved_leave("2025-02-01", "2025-03-02")]) == "2025-04-02"
}

test "leave across the deadline gives back the days that were left" {
  expect march_deadline([approved_leave("2025-03-31", "2025-06-30")]) == "2025-07-01"
}

test "leave after the deadline counts only if earlier leave has moved the deadline that far" {
  april = approved_leave("2025-04-01", "2025-04-10")
  expect march_deadline([april]) == "2025-03-31"
  expect march_deadline([april, approved_leave("2025-03-05", "2025-03-05")]) == "2025-04-11"
}

test "a deadline can be the calendar's last day, but no later" {
  expect Date.from_day_number(calendar_end) == date("9999-12-31")
  expect last_day(Absences([]), calendar_end - 1, 2, date("2027-01-01")) == calendar_end
  expect last_day(Absences([]), calendar_end - 1, 3, date("2027-01-01")) is none
}
