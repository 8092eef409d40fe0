import ./fixtures { approved_leave, date, history_of, kura_job }
import ./history { Job }

fn account(first: Str, last: Str, required: Credit) -> Account {
  Account { first_day: date(first).day_number(), last_day: date(last).day_number(), required }
}

fn owed_on(today: Str, opening: [Account], history: History) -> List<Int> {
  period = Period { ends: date(today).day_number(), accounts: opening }
  served = credit_to_date([period], history, date(today))
  List.filled_by(opening.size, at => opening[at].required - served[at])
}

test "the second award gets nothing until the first is served, and then the rest of that day" {
  opening = [account("2025-01-01", "2025-12-31", 200), account("2025-01-01", "2025-12-31", 300)]
  history = history_of([kura_job("2025-01-01", none, 60)])
  expect owed_on("2024-12-31", opening, history) == [200, 300]
  expect owed_on("2025-01-03", opening, history) == [20, 300]
  expect owed_on("2025-01-04", opening, history) == [0, 260]
  expect owed_on("2026-01-01", opening, history) == [0, 0]
}

test "an award that hasn't started is passed over" {
  opening = [account("2025-01-04", "2025-12-31", 500), account("2025-01-02", "2025-12-31", 500)]
  history = history_of([kura_job("2024-01-01", none)])
  expect owed_on("2025-01-04", opening, history) == [400, 300]
}

test "an award's last day counts for it, and later days go to the next" {
  opening = [account("2025-01-01", "2025-01-02", 500), account("2025-01-01", "2025-12-31", 500)]
  history = history_of([kura_job("2025-01-01", none)])
  expect owed_on("2025-01-03", opening, history) == [300, 400]
}

test "two full-time jobs don't serve two awards at once" {
  opening = [account("2025-01-01", "2025-12-31", 1000), account("2025-01-01", "2025-12-31", 1000)]
  job = kura_job("2025-01-01", none)
  history =
    history_of([job, Job { ..job, school: "Totara" }], [approved_leave("2025-01-03", "2025-01-04")])

  expect owed_on("2025-01-10", opening, history) == [200, 1000]
}

test "there may be no awards" {
  expect owed_on("2025-01-10", [], history_of([kura_job("2025-01-01", none)])).is_empty()
}
