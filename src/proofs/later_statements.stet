// Lemmas that show that a later statement's periods carry on from an earlier one's.
part of laws

proof fn past_work_still_counts(
  new: History,
  was: History,
  date: Date,
  earlier: Date,
  later: Date,
) {
  require earlier <= later, has_same_past(new, was, earlier)
  claim date > earlier or was.workload_on(date, earlier) <= new.workload_on(date, later)
}

proof fn later_paid_off_leaves_the_days(
  account: Account,
  new: Award,
  was: Award,
  leave: [Leave],
  as_of: DayNumber,
  today: Date,
) {
  require is_same_award(new, was, today),
    as_of <= today.day_number(),
    has_days_of(account, was, leave, as_of)
  claim has_days_of(account, new, leave, as_of) and service_on(new, as_of) == service_on(was, as_of)
}

proof fn later_repayments_leave_the_buyout(
  buyout: Frozen<Buyout>?,
  new: Award,
  was: Award,
  as_of: DayNumber,
  today: Date,
) {
  require is_same_award(new, was, today), as_of <= today.day_number()
  require has_repayments_of(buyout, was, as_of)
  claim has_repayments_of(buyout, new, as_of)
}

proof fn later_payments_leave_the_periods(
  periods: [Period],
  new: [Award],
  was: [Award],
  leave: [Leave],
  today: Date,
) {
  spec ends = periods.map(period => period.ends)

  require new.size == was.size, every at in 0..new.size { is_same_award(new[at], was[at], today) }
  require has_terms(periods, was, leave), divides(ends, was, leave, today.day_number())

  claim has_terms(periods, new, leave) and divides(ends, new, leave, today.day_number())

  prove every day: Int {
    is_decision_day(new, leave, day) == is_decision_day(was, leave, day)
  }

  prove every index in 0..periods.size {
    every at in 0..new.size {
      has_days_of(periods[index].accounts[at], new[at], leave, periods[index].ends)
        and has_repayments_of(periods[index].accounts[at].buyout, new[at], periods[index].ends)
        and service_on(new[at], periods[index].ends) == service_on(was[at], periods[index].ends)
    }
  } by {
    later_repayments_leave_the_buyout(
      periods[index].accounts[at].buyout,
      new[at],
      was[at],
      periods[index].ends,
      today,
    )
    later_paid_off_leaves_the_days(
      periods[index].accounts[at],
      new[at],
      was[at],
      leave,
      periods[index].ends,
      today,
    )
  }
}

proof fn service_only_falls(award: Award, earlier: DayNumber, later: DayNumber) {
  require earlier <= later,
    every day in earlier..later { service_on(award, day + 1) <= service_on(award, day) }
  decreases later - earlier
  claim every day in earlier..=later { service_on(award, day) >= service_on(award, later) }

  if earlier < later { service_only_falls(award, earlier + 1, later) }
}

proof fn ends_agree(
  new: [DayNumber],
  was: [DayNumber],
  awards: [Award],
  leave: [Leave],
  earlier: DayNumber,
  later: DayNumber,
  count: Int,
) {
  require earlier <= later,
    divides(was, awards, leave, earlier),
    divides(new, awards, leave, later),
    0 <= count < was.size
  decreases count
  claim count < new.size and every index in 0..count { new[index] == was[index] }

  if count > 0 {
    ends_agree(new, was, awards, leave, earlier, later, count - 1)
    prove was[count - 1] < earlier and was.has(was[count - 1])
    prove new.has(new[count - 1])
  }
}

// The period that ended with the earlier statement runs on until the next decision.
proof fn last_period_runs_on(
  new: [DayNumber],
  was: [DayNumber],
  awards: [Award],
  leave: [Leave],
  earlier: DayNumber,
  later: DayNumber,
) {
  require earlier <= later, divides(was, awards, leave, earlier), divides(new, awards, leave, later)
  claim 0 < was.size <= new.size
    and was[was.size - 1] == earlier
    and every index in 0..was.size - 1 { new[index] == was[index] }
  claim is_quiet(awards, leave, earlier, new[was.size - 1])

  end = was.size - 1
  ends_agree(new, was, awards, leave, earlier, later, end)
}

proof fn same_days_count(
  new: Account,
  was: Account,
  award: Award,
  leave: [Leave],
  earlier: DayNumber,
  later: DayNumber,
  last: Int,
) {
  require has_days_of(was, award, leave, earlier),
    has_days_of(new, award, leave, later),
    last <= earlier <= later
  require every day: DayNumber {
    is_in_time(award, leave, day, earlier) == is_in_time(award, leave, day, later)
  }

  claim new.first_day == was.first_day
  claim max(min(new.last_day, last), new.first_day - 1)
    == max(min(was.last_day, last), was.first_day - 1)

  day = max(min(new.last_day, was.last_day) + 1, was.first_day)
  prove if day <= last {
    (day <= was.last_day) == is_in_time(award, leave, day, earlier)
      and (day <= new.last_day) == is_in_time(award, leave, day, later)
  }
}

// What the award's repayments up to the end of `day` leave to be taught, at its terms on `as_of`.
spec fn unbought(award: Award, day: Int, as_of: DayNumber) -> Int {
  date = Date.from_day_number(as_of)
  service = award.service_days_on(date) * 100
  service - bought_with(repaid_by(award.repayments, day), award.amount_on(date).units, service)
}

proof fn what_is_due(account: Account, award: Award, as_of: DayNumber, day: Int) {
  require has_repayments_of(account.buyout, award, as_of), calendar_start - 1 <= day < as_of
  require account.required <= service_on(award, as_of)
  claim due_after(account, day) == min(account.required, unbought(award, day, as_of))
}

proof fn same_teaching_is_due(
  new: Account,
  was: Account,
  awards: [Award],
  at: Int,
  leave: [Leave],
  earlier: DayNumber,
  later: DayNumber,
  limit: Int,
) {
  require is_quiet(awards, leave, earlier, later), 0 <= at < awards.size
  require has_repayments_of(was.buyout, awards[at], earlier),
    has_repayments_of(new.buyout, awards[at], later)
  require was.required <= service_on(awards[at], earlier), new.required == min(was.required, limit)

  claim every day in calendar_start - 1..earlier {
    due_after(new, day) == min(due_after(was, day), limit)
  } by {
    terms_change_only_by_decisions(awards, leave, earlier, later, at)

    // Both go by the same repayments, at the same terms.
    what_is_due(was, awards[at], earlier, day)
    what_is_due(new, awards[at], later, day)
  }
}

proof fn cuts_reach_back(
  new: [Period],
  was: [Period],
  awards: [Award],
  leave: [Leave],
  index: Int,
  at: Int,
) {
  require has_terms(new, awards, leave),
    has_terms(was, awards, leave),
    0 <= index < was.size <= new.size,
    0 <= at < awards.size
  require every each in 0..was.size {
    service_on(awards[at], new[each].ends) == service_on(awards[at], was[each].ends)
  }

  decreases was.size - index
  claim new[index].accounts[at].required
    == min(was[index].accounts[at].required, new[was.size - 1].accounts[at].required)

  if index + 1 < was.size { cuts_reach_back(new, was, awards, leave, index + 1, at) }
}

proof fn periods_carry_on(
  new: [Period],
  was: [Period],
  awards: [Award],
  leave: [Leave],
  earlier: DayNumber,
  later: DayNumber,
) {
  require earlier <= later, has_terms(new, awards, leave), has_terms(was, awards, leave)
  require divides(was.map(period => period.ends), awards, leave, earlier),
    divides(new.map(period => period.ends), awards, leave, later)
  claim 0 < was.size <= new.size and new[was.size - 1].ends >= earlier
  claim carries_on(new, was, new[was.size - 1].accounts, earlier)

  last_period_runs_on(
    new.map(period => period.ends),
    was.map(period => period.ends),
    awards,
    leave,
    earlier,
    later,
  )

  prove every at in 0..awards.size {
    every index in 0..was.size {
      service_on(awards[at], new[index].ends) == service_on(awards[at], was[index].ends)
    }
  } by {
    terms_change_only_by_decisions(awards, leave, was[index].ends, new[index].ends, at)
  }

  prove every index in 0..was.size {
    has_same_terms(
      new[index].accounts,
      was[index].accounts,
      new[was.size - 1].accounts,
      min(was[index].ends, earlier),
    )
  } by {
    period_carries_on(new, was, awards, leave, index, min(was[index].ends, earlier))
  }
}

proof fn period_carries_on(
  new: [Period],
  was: [Period],
  awards: [Award],
  leave: [Leave],
  index: Int,
  last: Int,
) {
  require has_terms(new, awards, leave),
    has_terms(was, awards, leave),
    0 <= index < was.size <= new.size
  require last <= was[index].ends, is_quiet(awards, leave, was[index].ends, new[index].ends)
  require every at in 0..awards.size {
    every each in 0..was.size {
      service_on(awards[at], new[each].ends) == service_on(awards[at], was[each].ends)
    }
  }

  claim has_same_terms(new[index].accounts, was[index].accounts, new[was.size - 1].accounts, last)

  prove every at in 0..awards.size {
    is_same_account(
      new[index].accounts[at],
      was[index].accounts[at],
      new[was.size - 1].accounts[at].required,
      last,
    )
  } by {
    cuts_reach_back(new, was, awards, leave, index, at)
    terms_change_only_by_decisions(awards, leave, was[index].ends, new[index].ends, at)
    same_teaching_is_due(
      new[index].accounts[at],
      was[index].accounts[at],
      awards,
      at,
      leave,
      was[index].ends,
      new[index].ends,
      new[was.size - 1].accounts[at].required,
    )
    same_days_count(
      new[index].accounts[at],
      was[index].accounts[at],
      awards[at],
      leave,
      was[index].ends,
      new[index].ends,
      last,
    )
  }
}

proof fn limit_is_kept(
  periods: [Period],
  awards: [Award],
  leave: [Leave],
  earlier: DayNumber,
  later: DayNumber,
  index: Int,
  at: Int,
  kept: Int,
) {
  require has_terms(periods, awards, leave),
    divides(periods.map(period => period.ends), awards, leave, later)
  require 0 <= index < periods.size, 0 <= at < awards.size, periods[index].ends >= earlier
  require every day in earlier..=later { service_on(awards[at], day) >= kept }
  decreases periods.size - index
  claim periods[index].accounts[at].required >= kept

  if index + 1 < periods.size {
    limit_is_kept(periods, awards, leave, earlier, later, index + 1, at, kept)
  }
}

// The earlier periods leave out the awards that were made since. So those are first filled in as
// needing nothing yet, which changes no other award's credit.
proof fn later_periods_keep_credit(
  new: [Period],
  more: History,
  later: Date,
  was: [Period],
  less: History,
  earlier: Date,
  awards: [Award],
  leave: [Leave],
  at: Int,
  kept: Int,
) {
  spec made = made_by(awards, earlier)
  spec last = earlier.day_number()

  require earlier <= later, 0 <= at < awards.size, awards[at].is_made(earlier)
  require has_terms(was, made, leave), divides(was.map(period => period.ends), made, leave, last)
  require has_terms(new, awards, leave),
    divides(new.map(period => period.ends), awards, leave, later.day_number()),
    is_nested(new, awards.size)
  require every date: Date {
    date > earlier or more.credit_on(date, later) >= less.credit_on(date, earlier)
  }

  require every day in last..=later.day_number() { service_on(awards[at], day) >= kept }

  claim row(awards, at, earlier) < made.size
    and after_days(new, awards.size, more, later.day_number(), later)[at]
      >= min(after_days(was, made.size, less, last, earlier)[row(awards, at, earlier)], kept)

  rows = rows_on(awards, earlier)
  rows_number_the_awards(awards, earlier)
  ends = was.map(period => period.ends)
  unmade_awards_start_no_period(ends, awards, leave, earlier)
  last_period_runs_on(new.map(period => period.ends), ends, awards, leave, last, later.day_number())
  all = range_list(0, was.size).map(index => filled_in(was[index], new[index], rows))

  filled_periods_have_terms(all, was, new, awards, leave, rows, earlier)
  days_skip_gaps(all, awards.size, was, made.size, rows, less, last, earlier)
  periods_carry_on(new, all, awards, leave, last, later.day_number())
  limit_is_kept(new, awards, leave, last, later.day_number(), all.size - 1, at, kept)
  days_stay_ahead(new, more, later, all, less, earlier, new[all.size - 1].accounts, last)
  credit_only_grows(new, awards.size, more, last, later.day_number(), later, at)
}
