// Lemmas about how an award's credit grows from day to day.
part of accounts

pub proof fn nothing_is_served_early(
  periods: [Period],
  count: Int,
  history: History,
  last: Int,
  today: Date,
) {
  require last <= calendar_end, is_nested(periods, count)
  require every account in periods[periods.size - 1].accounts { last < account.first_day }
  decreases max(last - calendar_start + 1, 0)
  claim every served in after_days(periods, count, history, last, today) { served == 0 }

  if last >= calendar_start {
    nothing_is_served_early(periods, count, history, last - 1, today)
    closed_accounts_get_nothing(
      after_days(periods, count, history, last - 1, today),
      periods,
      last,
      history.credit_on(Date.from_day_number(last), today),
    )
  }
}

proof fn closed_accounts_get_nothing(served: [Int], periods: [Period], day: Int, credit: Int) {
  require has_awards(periods, served.size)
  require every period in periods {
    every account in period.accounts { day < account.first_day }
  }

  claim after_day(served, periods, day, credit) == served

  if periods.size > 0 {
    closed_accounts_get_nothing(served, periods[..periods.size - 1], day, credit)
  }
}

// The credit that an account could use on `day` if nothing had been repaid.
spec fn room(account: Account, served: Int, day: Int) -> Int {
  if account.first_day <= day <= account.last_day { max(account.required - served, 0) } else { 0 }
}

// Says that each account has gone from `before` to `after` on credit that it had room for on `day`.
pub spec fn has_used(accounts: [Account], before: [Int], after: [Int], day: Int) -> Bool {
  accounts.size == before.size == after.size and every at in 0..accounts.size {
    0 <= after[at] - before[at] <= room(accounts[at], before[at], day)
  }
}

pub proof fn only_needed_credit_is_used(
  served: [Int],
  periods: [Period],
  count: Int,
  day: Int,
  credit: Int,
) {
  require is_nested(periods, served.size), 0 <= count <= periods.size
  decreases count
  claim has_used(
    periods[periods.size - 1].accounts,
    served,
    after_day(served, periods[..count], day, credit),
    day,
  )

  if count > 0 {
    only_needed_credit_is_used(served, periods, count - 1, day, credit)
  }
}

pub proof fn credit_only_grows(
  periods: [Period],
  count: Int,
  history: History,
  earlier: Int,
  later: Int,
  today: Date,
  at: Int,
) {
  require is_nested(periods, count),
    0 <= at < count,
    calendar_start - 1 <= earlier <= later <= calendar_end
  decreases later - earlier
  claim after_days(periods, count, history, earlier, today)[at]
    <= after_days(periods, count, history, later, today)[at]

  if earlier < later {
    credit_only_grows(periods, count, history, earlier, later - 1, today, at)
    only_needed_credit_is_used(
      after_days(periods, count, history, later - 1, today),
      periods,
      periods.size,
      later,
      history.credit_on(Date.from_day_number(later), today),
    )
  }
}

pub proof fn no_more_is_served_than_is_required(
  periods: [Period],
  count: Int,
  history: History,
  last: Int,
  today: Date,
) {
  require last <= calendar_end, is_nested(periods, count)
  decreases max(last - calendar_start + 1, 0)
  claim every at in 0..count {
    0
      <= after_days(periods, count, history, last, today)[at]
      <= periods[periods.size - 1].accounts[at].required
  }

  if last >= calendar_start {
    no_more_is_served_than_is_required(periods, count, history, last - 1, today)
    only_needed_credit_is_used(
      after_days(periods, count, history, last - 1, today),
      periods,
      periods.size,
      last,
      history.credit_on(Date.from_day_number(last), today),
    )
  }
}

proof fn no_credit_gives_nothing(served: [Int], periods: [Period], day: Int) {
  require has_awards(periods, served.size)
  claim after_day(served, periods, day, 0) == served

  if periods.size > 0 {
    no_credit_gives_nothing(served, periods[..periods.size - 1], day)
  }
}

// An award gains nothing once it has closed, or once the teaching has stopped.
pub proof fn nothing_is_served_late(
  periods: [Period],
  count: Int,
  history: History,
  earlier: Int,
  later: Int,
  today: Date,
  at: Int,
) {
  require is_nested(periods, count),
    0 <= at < count,
    calendar_start - 1 <= earlier <= later <= calendar_end
  require earlier >= periods[periods.size - 1].accounts[at].last_day
    or every day in earlier + 1..=later { history.credit_on(Date.from_day_number(day), today) == 0 }
  decreases later - earlier
  claim after_days(periods, count, history, earlier, today)[at]
    == after_days(periods, count, history, later, today)[at]

  if earlier < later {
    nothing_is_served_late(periods, count, history, earlier, later - 1, today, at)
    served = after_days(periods, count, history, later - 1, today)
    no_credit_gives_nothing(served, periods, later)
    only_needed_credit_is_used(
      served,
      periods,
      periods.size,
      later,
      history.credit_on(Date.from_day_number(later), today),
    )
  }
}

pub proof fn less_is_due_later(account: Account, earlier: Int, later: Int) {
  require earlier <= later
  claim due_after(account, later) <= due_after(account, earlier)

  if account.buyout is some(buyout) {
    more_buys_no_less(
      repaid_by(buyout.ledger.repayments, earlier),
      repaid_by(buyout.ledger.repayments, later),
      buyout.terms.amount.units,
      buyout.terms.service_days * 100,
    )
  }
}

proof fn more_buys_no_less(less: Int, more: Int, amount: Int, required: Int) {
  require less <= more, amount >= 0, required > 0
  claim bought_with(less, amount, required) <= bought_with(more, amount, required)
}

pub proof fn only_repayments_change_what_is_due(account: Account, first: Int, last: Int, day: Int) {
  require is_repaid_within(account, first, last)
  claim if day < first and account.required > 0 { due_after(account, day) > 0 }
  claim if day >= last { due_after(account, day) == due_after(account, last) }
}
