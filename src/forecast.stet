// Works out when each award's service ends, if the jobs and leave go as they're recorded.
import time { Date, DayNumber }
import ./accounts { Account, Credit, Period, credit_day }
import ./deadlines { calendar_end }
import ./history { History }

// Returns the day, past or future, that completes each account, if `accounts` take over from the
// `past` periods. It's none for an account that closes first, or that the recorded jobs never
// finish.
pub fn finishing_days(
  past: [Period],
  accounts: [Account],
  history: History,
  today: Date,
) -> List<DayNumber?> {
  claim result.size == accounts.size

  periods = past + [Period { ends: calendar_end, accounts }]
  var served = List<Credit>.filled(accounts.size, 0)
  var finishes = List<DayNumber?>.filled(accounts.size, none)
  first = accounts.min_by(account => account.first_day)?.first_day else return finishes
  last = last_teaching_day(history, today) else return finishes
  for day in first..last + 1 {
    credit_day(edit served, periods, day, history.credit_on(Date.from_day_number(day), today))
    var is_over = true
    for at, account in accounts {
      if served[at] == account.required and finishes[at] is none { finishes[at] = day }
      if served[at] < account.required and day < account.last_day { is_over = false }
    }

    if is_over { break }
  }

  finishes
}

fn last_teaching_day(history: History, today: Date) -> DayNumber? {
  history.jobs
    .filter(job => history.qualifies(job, today))
    .map(job => job.to?.day_number() else calendar_end)
    .max()
}
