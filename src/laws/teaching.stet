// A day's work counts once across the awards.
part of laws

pub spec fn has_bought_nothing(accounts: [Account], day: Int) -> Bool {
  every account in accounts { due_after(account, day - 1) == account.required }
}

// What any one day adds across all the awards is what it earned, which is at most a full day. Less
// is added only if the awards that are open by today's terms need less.
pub proof fn a_day_counts_once(
  periods: [Period],
  count: Int,
  history: History,
  day: DayNumber,
  today: Date,
) {
  require is_nested(periods, count), day <= periods[periods.size - 1].ends

  spec before = after_days(periods, count, history, day - 1, today)
  spec added = after_days(periods, count, history, day, today).sum() - before.sum()
  spec earned = history.credit_on(Date.from_day_number(day), today)

  spec latest = periods[periods.size - 1].accounts

  claim added <= earned <= 100
  claim added >= min(earned, wanted(latest, before, day))

  // They get no more than that, unless repayments bought less at earlier terms than they do now.
  claim if has_bought_nothing(latest, day) { added == min(earned, wanted(latest, before, day)) }

  day_is_allotted(before, periods, day, earned)
}

// The awards never show more days served than the jobs show earned.
pub proof fn no_more_is_served_than_the_jobs_show(graduate: Graduate, today: Date) {
  claim if assess(graduate, today) returns statement {
    statement.awards.sum(award => award.served.units)
      <= earnings_to(graduate.history, today).jobs.sum(job => job.credit.units)
  }

  if assess(graduate, today) returns statement
      and graduate.awards_on(today) returns awards
      and periods_to(awards, Absences(graduate.history.leave), today) returns periods {
    days_add_up(periods, awards.size, graduate.history, today.day_number(), today)
    served_adds_up(statement.awards, served_on(graduate, periods, today))
  }
}
