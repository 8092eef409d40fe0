// Credits each day's work against the awards, in order.
import time { Date, DayNumber }
import ./deadlines { calendar_end, calendar_start }
import ./history { DayCredit, History }

// An amount of service, in hundredths of a day.
pub type Credit = Int where 0 <= it <= Int.max_value()

// The service that one award still needs, and the days on which it can be given.
pub data Account { first_day: DayNumber, last_day: DayNumber, owed: Credit }

pub fn Account.is_open_on(self, day: DayNumber) -> Bool { @first_day <= day <= @last_day }

// The credit that these accounts could use on `day`.
pub spec fn wanted(accounts: [Account], day: Int) -> Int {
  claim result >= 0

  accounts.sum(account => if account.first_day <= day <= account.last_day {
    account.owed
  } else {
    0
  })
}

// An account that's open gets whatever the accounts before it can't use, up to what it's owed.
pub spec fn after_day(accounts: [Account], day: Int, credit: Int) -> [Account] {
  claim result.size == accounts.size
  claim every at in 0..accounts.size {
    result[at].first_day == accounts[at].first_day
      and result[at].last_day == accounts[at].last_day
      and result[at].owed
        == if accounts[at].first_day <= day <= accounts[at].last_day {
          max(accounts[at].owed - max(credit - wanted(accounts[..at], day), 0), 0)
        } else {
          accounts[at].owed
        }
  }

  last = accounts.last() else return []
  earlier = accounts[..accounts.size - 1]
  share = if last.first_day <= day <= last.last_day {
    max(credit - wanted(earlier, day), 0)
  } else {
    0
  }

  after_day(earlier, day, credit) + [Account { ..last, owed: max(last.owed - share, 0) }]
}

pub spec fn total_owed(accounts: [Account]) -> Int { accounts.sum(account => account.owed) }

// Shares out the credit that one day earned.
pub fn credit_day(edit accounts: [Account], day: DayNumber, credit: DayCredit) {
  claim accounts == after_day(old accounts, day, credit)

  // The accounts gain no more than the day earned, and none is lost while one of them wants it.
  claim total_owed(old accounts) - total_owed(accounts) == min(credit, wanted(old accounts, day))

  var spare: DayCredit = credit
  for at, edit account in accounts {
    invariant spare == max(credit - wanted((old accounts)[..at], day), 0)
    invariant total_owed(old accounts) - total_owed(accounts) == credit - spare

    if not account.is_open_on(day) { continue }
    share = min(spare, account.owed)
    account.owed -= share
    spare -= share
  }
}

// The accounts once every day of the calendar up to `last` has been credited.
pub spec fn after_days(accounts: [Account], history: History, last: Int, today: Date) -> [Account] {
  require last <= calendar_end
  decreases max(last - calendar_start + 1, 0)
  claim result.size == accounts.size
  claim every at in 0..accounts.size {
    result[at].first_day == accounts[at].first_day
      and result[at].last_day == accounts[at].last_day
      and result[at].owed <= accounts[at].owed
  }

  if last < calendar_start or accounts.all(account => last < account.first_day) { return accounts }
  credit = history.credit_on(Date.from_day_number(last), today)
  after_day(after_days(accounts, history, last - 1, today), last, credit)
}

// Returns the accounts as they stand at the end of `today`.
pub fn credit_to_date(opening: [Account], history: History, today: Date) -> List<Account> {
  claim result == after_days(opening, history, today.day_number(), today)

  var accounts = copy opening
  first = opening.min_by(account => account.first_day)?.first_day else return accounts
  for day in first..today.day_number() + 1 {
    invariant accounts == after_days(opening, history, day - 1, today)

    credit_day(edit accounts, day, history.credit_on(Date.from_day_number(day), today))
  }

  accounts
}
