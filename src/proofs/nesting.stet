// Lemmas that show that no period allows more than the latest one does.
part of decisions

proof fn approvals_give_days_back(
  leave: [Leave],
  first: DayNumber,
  last: Int,
  earlier: Date,
  later: Date,
) {
  require last <= calendar_end, earlier <= later
  decreases max(last - first + 1, 0)
  claim days_used(leave, first, last, later) <= days_used(leave, first, last, earlier)

  if last >= first {
    approvals_give_days_back(leave, first, last - 1, earlier, later)
  }
}

proof fn extensions_add_up(award: Award, earlier: Date, later: Date) {
  require earlier <= later
  claim award.days_allowed_on(earlier) <= award.days_allowed_on(later)
}

proof fn earlier_deadlines_fit(award: Award, leave: [Leave], earlier: Date, later: Date) {
  require earlier <= later, fits_calendar(award, leave, later)
  claim fits_calendar(award, leave, earlier)

  approvals_give_days_back(leave, award.starts.day_number(), calendar_end, earlier, later)
}

proof fn days_stay_open(
  account: Account,
  latest: Account,
  award: Award,
  leave: [Leave],
  ends: DayNumber,
  today: DayNumber,
) {
  require ends <= today,
    has_days_of(account, award, leave, ends),
    has_days_of(latest, award, leave, today)
  claim account.first_day == latest.first_day
  claim min(account.last_day, ends) <= max(latest.last_day, latest.first_day - 1)

  day = min(account.last_day, ends)
  approvals_give_days_back(
    leave,
    account.first_day,
    day - 1,
    Date.from_day_number(ends),
    Date.from_day_number(today),
  )
  extensions_add_up(award, Date.from_day_number(ends), Date.from_day_number(today))
}

proof fn cut_periods_have_terms(
  periods: [Period],
  stood: [Period],
  awards: [Award],
  leave: [Leave],
) {
  require has_cuts_passed_back(periods, stood), has_awards(stood, awards.size)
  require every period in stood {
    every at, award in awards {
      has_days_of(period.accounts[at], award, leave, period.ends)
        and has_repayments_of(period.accounts[at].buyout, award, period.ends)
        and period.accounts[at].required == service_on(award, period.ends)
    }
  }

  claim has_terms(periods, awards, leave)
}

proof fn later_periods_need_no_less(
  periods: [Period],
  awards: [Award],
  leave: [Leave],
  index: Int,
  later: Int,
  at: Int,
) {
  require has_terms(periods, awards, leave),
    0 <= index <= later < periods.size,
    0 <= at < awards.size
  decreases later - index
  claim periods[index].accounts[at].required <= periods[later].accounts[at].required

  if index < later {
    later_periods_need_no_less(periods, awards, leave, index + 1, later, at)
  }
}

proof fn periods_are_nested(periods: [Period], awards: [Award], leave: [Leave], today: DayNumber) {
  require divides(periods.map(period => period.ends), awards, leave, today),
    has_terms(periods, awards, leave)
  claim is_nested(periods, awards.size)

  latest = periods[periods.size - 1]

  prove every index in 0..periods.size {
    every at in 0..awards.size {
      periods[index].accounts[at].first_day == latest.accounts[at].first_day
        and periods[index].accounts[at].required <= latest.accounts[at].required
        and min(periods[index].accounts[at].last_day, periods[index].ends)
          <= max(latest.accounts[at].last_day, latest.accounts[at].first_day - 1)
    }
  } by {
    later_periods_need_no_less(periods, awards, leave, index, periods.size - 1, at)
    days_stay_open(
      periods[index].accounts[at],
      latest.accounts[at],
      awards[at],
      leave,
      periods[index].ends,
      today,
    )
  }
}
