// Lemmas that let the crediting begin on the first day of an award.
part of accounts

proof fn nothing_is_served_early(
  periods: [Period],
  count: Int,
  history: History,
  last: Int,
  today: Date,
) {
  require last <= calendar_end, is_nested(periods, count)
  require every account in periods[periods.size - 1].accounts { last < account.first_day }
  decreases max(last - calendar_start + 1, 0)
  claim every served in after_days(periods, count, history, last, today) { served == 0 }

  if last >= calendar_start {
    nothing_is_served_early(periods, count, history, last - 1, today)
    closed_accounts_get_nothing(
      after_days(periods, count, history, last - 1, today),
      periods,
      last,
      history.credit_on(Date.from_day_number(last), today),
    )
  }
}

proof fn closed_accounts_get_nothing(served: [Int], periods: [Period], day: Int, credit: Int) {
  require has_awards(periods, served.size)
  require every period in periods {
    every account in period.accounts { day < account.first_day }
  }

  claim after_day(served, periods, day, credit) == served

  if periods.size > 0 {
    closed_accounts_get_nothing(served, periods[..periods.size - 1], day, credit)
  }
}
