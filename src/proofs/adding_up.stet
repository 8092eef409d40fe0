// Lemmas that add up what a day's credit gives to the awards.
part of laws

proof fn credit_is_allotted(served: [Int], accounts: [Account], day: Int, credit: Int, count: Int) {
  require accounts.size == served.size, credit >= 0, 0 <= count <= served.size
  decreases count
  claim after_allotting(served, accounts, day, credit)[..count].sum() - served[..count].sum()
    == min(credit, wanted(accounts[..count], served, day))

  if count > 0 { credit_is_allotted(served, accounts, day, credit, count - 1) }
}

// The credit that's left of a day once these periods have allotted it.
spec fn left_by(periods: [Period], served: [Int], day: Int, credit: Int) -> Int {
  require has_awards(periods, served.size)

  credit - (after_day(served, periods, day, credit).sum() - served.sum())
}

proof fn periods_allot_what_is_left(served: [Int], periods: [Period], day: Int, credit: Int) {
  require has_awards(periods, served.size), credit >= 0
  claim 0 <= left_by(periods, served, day, credit) <= credit
  claim if periods.last() is some(last) {
    earlier = periods[..periods.size - 1]
    used = if day <= last.ends {
      wanted(last.accounts, after_day(served, earlier, day, credit), day)
    } else {
      0
    }

    left_by(periods, served, day, credit) == max(left_by(earlier, served, day, credit) - used, 0)
  }

  if periods.last() is some(last) {
    earlier = periods[..periods.size - 1]
    periods_allot_what_is_left(served, earlier, day, credit)
    credit_is_allotted(
      after_day(served, earlier, day, credit),
      last.accounts,
      day,
      left_by(earlier, served, day, credit),
      served.size,
    )
  }
}

proof fn used_credit_is_no_longer_wanted(
  accounts: [Account],
  before: [Int],
  after: [Int],
  day: Int,
  count: Int,
) {
  require has_used(accounts, before, after, day), 0 <= count <= accounts.size
  decreases count

  spec met = wanted(accounts[..count], before, day) - wanted(accounts[..count], after, day)
  spec used = after[..count].sum() - before[..count].sum()
  claim met <= used
  claim if has_bought_nothing(accounts, day) { met == used }

  if count > 0 {
    used_credit_is_no_longer_wanted(accounts, before, after, day, count - 1)
  }
}

proof fn day_is_allotted(served: [Int], periods: [Period], day: Int, credit: Int) {
  require is_nested(periods, served.size), day <= periods[periods.size - 1].ends, credit >= 0

  spec latest = periods[periods.size - 1].accounts
  spec added = after_day(served, periods, day, credit).sum() - served.sum()
  claim min(credit, wanted(latest, served, day)) <= added <= credit
  claim if has_bought_nothing(latest, day) { added == min(credit, wanted(latest, served, day)) }

  earlier = periods[..periods.size - 1]
  periods_allot_what_is_left(served, periods, day, credit)
  only_needed_credit_is_used(served, periods, periods.size - 1, day, credit)
  used_credit_is_no_longer_wanted(
    periods[periods.size - 1].accounts,
    served,
    after_day(served, earlier, day, credit),
    day,
    served.size,
  )
}

proof fn days_add_up(periods: [Period], count: Int, history: History, last: Int, today: Date) {
  require last <= calendar_end, count >= 0, has_awards(periods, count)
  decreases max(last - calendar_start + 1, 0)
  claim after_days(periods, count, history, last, today).sum() <= earned_by(history, last, today)

  if last >= calendar_start {
    days_add_up(periods, count, history, last - 1, today)
    periods_allot_what_is_left(
      after_days(periods, count, history, last - 1, today),
      periods,
      last,
      history.credit_on(Date.from_day_number(last), today),
    )
  }
}

proof fn served_adds_up(awards: [Standing], served: [Int]) {
  require awards.size == served.size,
    every at in 0..awards.size { awards[at].served.units == served[at] }
  claim awards.sum(award => award.served.units) == served.sum()
}

proof fn portions_add_up_to_workload(history: History, at: Int, last: Int, today: Date) {
  require 0 <= at < history.jobs.size, last <= today.day_number()
  decreases max(last - calendar_start + 1, 0)

  spec job = history.jobs[at]
  spec by_hand = job.percent * days_counted(history, job, last, today)
  claim 0 <= earned_by_job(history, at, last, today) <= by_hand
  claim if is_within_full_time(history, job, today) {
    earned_by_job(history, at, last, today) == by_hand
  }

  if last >= calendar_start {
    portions_add_up_to_workload(history, at, last - 1, today)
    date = Date.from_day_number(last)
    prove history.jobs[..at + 1].sum(each => history.counted_workload(each, date, today))
      <= history.workload_on(date, today)
  }
}
