// Credits each day's work against the awards, in order.
part proofs/accounts

import time { Date, DayNumber }
import ./awards { Terms, bought_with }
import ./deadlines { calendar_end, calendar_start }
import ./history { DayCredit, History }
import ./ledger { Ledger, repaid_by }

// An amount of service, in hundredths of a day.
pub type Credit = Int where 0 <= it <= Int.max_value()

// The service that one award needs in all, and the days on which it can be given.
pub data Account {
  first_day: DayNumber,
  last_day: DayNumber,
  required: Credit,
  buyout: Frozen<Buyout>? = none,  // Behind a pointer, since every period has every account.
}

// An award's repayments, and the terms at which they buy its service. A later cut lowers an
// account's `required` but not these terms, so it passes on only the teaching beyond the new total.
pub data Buyout { terms: Terms, ledger: Frozen<Ledger> }

// A stretch of time with no new decision, and each award's account as it stood then. A period takes
// over from the one before it, and also reaches back for the credit that the earlier ones leave.
pub data Period { ends: DayNumber, accounts: List<Account> }

pub fn Account.is_open_on(self, day: DayNumber) -> Bool { @first_day <= day <= @last_day }

// The service that the repayments up to the end of `day` haven't bought.
pub spec fn Buyout.left_after(self, day: Int) -> Int {
  opaque
  service = @terms.service_days * 100
  service - bought_with(repaid_by(@ledger.repayments, day), @terms.amount.units, service)
}

// The teaching that an account needs in all, once the repayments up to the end of `day` are made.
pub spec fn due_after(account: Account, day: Int) -> Int {
  claim 0 <= result <= account.required

  buyout = account.buyout else return account.required
  min(account.required, buyout.left_after(day))
}

pub fn Account.required_after(self, day: Int) -> Credit {
  claim result == due_after(self, day)

  buyout = @buyout else return @required
  min(@required, buyout.terms.required() - buyout.terms.buys(buyout.ledger.total_by(day)))
}

// Says that none of the account's repayments is before `first` or after `last`.
pub spec fn is_repaid_within(account: Account, first: Int, last: Int) -> Bool {
  buyout = account.buyout else return true
  every each in buyout.ledger.repayments { first <= each.on.day_number() <= last }
}

pub fn Account.repayment_days(self) -> List<DayNumber> {
  buyout = @buyout else return []
  buyout.ledger.repayments.map(repayment => repayment.on.day_number())
}

// The credit that an account could use on `day`, once it has been given `served`. A repayment only
// takes effect at the end of its day.
pub spec fn need(account: Account, served: Int, day: Int) -> Int {
  is_open = account.first_day <= day <= account.last_day
  if is_open { max(due_after(account, day - 1) - served, 0) } else { 0 }
}

// The credit that these accounts could use on `day`.
pub spec fn wanted(accounts: [Account], served: [Int], day: Int) -> Int {
  require accounts.size <= served.size
  claim result >= 0

  last = accounts.last() else return 0
  at = accounts.size - 1
  wanted(accounts[..at], served, day) + need(last, served[at], day)
}

// An account gets whatever the accounts before it can't use, up to what it needs.
pub spec fn after_allotting(served: [Int], accounts: [Account], day: Int, credit: Int) -> [Int] {
  require accounts.size == served.size

  range_list(0, served.size).map(at => {
    spare = max(credit - wanted(accounts[..at], served, day), 0)
    served[at] + min(spare, need(accounts[at], served[at], day))
  })
}

// Allots credit to the accounts in the listed order, and returns what's left.
fn allot(
  edit served: [Credit],
  accounts: [Account],
  day: DayNumber,
  credit: DayCredit,
) -> DayCredit {
  require accounts.size == served.size
  claim served == after_allotting(old served, accounts, day, credit)

  // The accounts gain no more than the credit, and none is left while one of them wants it.
  claim served.sum() - (old served).sum() == credit - result
  claim result == max(credit - wanted(accounts, old served, day), 0)

  var spare: DayCredit = credit
  for at, account in accounts {
    if not account.is_open_on(day) or served[at] >= account.required { continue }
    portion = min(spare, max(account.required_after(day - 1) - served[at], 0))
    served[at] += portion
    spare -= portion
  }

  spare
}

pub spec fn has_awards(periods: [Period], count: Int) -> Bool {
  every period in periods { period.accounts.size == count }
}

// The period that `day` is in allots it first, and then each later one allots what's left.
pub spec fn after_day(served: [Int], periods: [Period], day: Int, credit: Int) -> [Int] {
  require has_awards(periods, served.size)
  claim result.size == served.size

  last = periods.last() else return served
  before = after_day(served, periods[..periods.size - 1], day, credit)
  if day > last.ends { return before }
  after_allotting(before, last.accounts, day, credit - (before.sum() - served.sum()))
}

// Allots the credit that one day earned.
pub fn credit_day(edit served: [Credit], periods: [Period], day: DayNumber, credit: DayCredit) {
  claim if has_awards(periods, served.size) {
    served == after_day(old served, periods, day, credit)
  }

  var spare = credit
  for at, period in periods {
    invariant spare == credit - (served.sum() - (old served).sum())
    invariant if has_awards(periods, served.size) {
      served == after_day(old served, periods[..at], day, credit)
    }

    if spare > 0 and day <= period.ends { spare = allot(edit served, period.accounts, day, spare) }
  }
}

// What each of `count` awards has been given, once every day up to `last` has been credited.
pub spec fn after_days(
  periods: [Period],
  count: Int,
  history: History,
  last: Int,
  today: Date,
) -> [Int] {
  require last <= calendar_end, count >= 0, has_awards(periods, count)
  decreases max(last - calendar_start + 1, 0)
  claim result.size == count

  if last < calendar_start { return range_list(0, count).map(_ => 0) }
  credit = history.credit_on(Date.from_day_number(last), today)
  after_day(after_days(periods, count, history, last - 1, today), periods, last, credit)
}

// No period gives an award more service, or more days, than the latest one does.
pub spec fn is_nested(periods: [Period], count: Int) -> Bool {
  latest = periods.last() else return false
  has_awards(periods, count) and every period in periods {
    every at in 0..count {
      period.accounts[at].first_day == latest.accounts[at].first_day
        and period.accounts[at].required <= latest.accounts[at].required
        and min(period.accounts[at].last_day, period.ends)
          <= max(latest.accounts[at].last_day, latest.accounts[at].first_day - 1)
    }
  }
}

// Returns what each award has been given by the end of `today`.
pub fn credit_to_date(periods: [Period], history: History, today: Date) -> List<Credit> {
  require periods.size > 0
  spec count = periods[periods.size - 1].accounts.size
  claim if is_nested(periods, count) {
    result == after_days(periods, count, history, today.day_number(), today)
  }

  latest = periods[periods.size - 1].accounts
  var served = List<Credit>.filled(latest.size, 0)
  first = latest.min_by(account => account.first_day)?.first_day else return served
  prove if is_nested(periods, count) {
    served == after_days(periods, count, history, min(first - 1, today.day_number()), today)
  } by {
    nothing_is_served_early(periods, count, history, min(first - 1, today.day_number()), today)
  }

  for day in first..today.day_number() + 1 {
    invariant if is_nested(periods, count) {
      served == after_days(periods, count, history, min(day - 1, today.day_number()), today)
    }

    credit_day(edit served, periods, day, history.credit_on(Date.from_day_number(day), today))
  }

  served
}
