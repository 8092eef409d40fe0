// Works out when each award's service ends, if the jobs and leave go as they're recorded.
import time { Date, DayNumber }
import ./accounts { Account, credit_day }
import ./deadlines { calendar_end }
import ./history { History }

// Returns the day, past or future, that brings each account to zero. It's none for an account that
// closes first, or that the recorded jobs never finish.
pub fn finishing_days(opening: [Account], history: History, today: Date) -> List<DayNumber?> {
  claim result.size == opening.size

  var accounts = copy opening, finishes = List<DayNumber?>.filled(opening.size, none)
  first = opening.min_by(account => account.first_day)?.first_day else return finishes
  last = last_teaching_day(history, today) else return finishes
  for day in first..last + 1 {
    if accounts.all(account => account.owed == 0 or day > account.last_day) { break }
    credit_day(edit accounts, day, history.credit_on(Date.from_day_number(day), today))
    for at, account in accounts {
      if account.owed == 0 and finishes[at] is none { finishes[at] = day }
    }
  }

  finishes
}

fn last_teaching_day(history: History, today: Date) -> DayNumber? {
  history.jobs
    .filter(job => history.qualifies(job, today))
    .map(job => job.to?.day_number() else calendar_end)
    .max()
}
