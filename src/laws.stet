// The rules that compare two statements, or that cover a whole history. Nothing here runs.
import time { Date, DayNumber }
import ./accounts {
  Account, Period, after_day, after_days, after_share, has_awards, is_nested, need, wanted,
}
import ./awards { Award }
import ./deadlines { Absences, calendar_end, calendar_start }
import ./decisions {
  divides, has_days_of, has_terms, is_quiet, periods_to, service_on, terms_change_only_by_decisions,
  is_in_time,
}
import ./history { History, Job, Leave }
import ./obligations { Obligation }
import ./promise { Graduate, Standing, assess, reports, revise_all, served_on }

// What any one day adds across all the awards is what it earned, which is at most a full day. Less
// is added only if the awards that are open by today's terms need less.
pub proof fn a_day_counts_once(
  periods: [Period],
  count: Int,
  history: History,
  day: DayNumber,
  today: Date,
) {
  require is_nested(periods, count), day <= periods[periods.size - 1].ends

  spec before = after_days(periods, count, history, day - 1, today)
  spec added = after_days(periods, count, history, day, today).sum() - before.sum()
  spec earned = history.credit_on(Date.from_day_number(day), today)

  claim added <= 100
  claim added == min(earned, wanted(periods[periods.size - 1].accounts, before, day))

  day_is_shared_out(before, periods, day, earned)
}

// All the credit that was earned on the days up to `last`.
pub spec fn earned_by(history: History, last: Int, today: Date) -> Int {
  require last <= calendar_end
  decreases max(last - calendar_start + 1, 0)

  if last < calendar_start { return 0 }
  earned_by(history, last - 1, today) + history.credit_on(Date.from_day_number(last), today)
}

pub proof fn no_more_is_served_than_was_earned(graduate: Graduate, today: Date) {
  claim if assess(graduate, today) returns statement {
    statement.awards.sum(award => award.served.units)
      <= earned_by(graduate.history, today.day_number(), today)
  }

  if assess(graduate, today) returns statement
      and periods_to(graduate.awards, Absences(graduate.history.leave), today) returns periods {
    days_add_up(periods, graduate.awards.size, graduate.history, today.day_number(), today)
    served_adds_up(statement.awards, served_on(graduate, periods, today))
  }
}

// Whatever an award has been credited, it still has on every later statement, unless its own
// service is cut below that in between.
pub proof fn credit_is_never_taken_back(
  graduate: Graduate,
  earlier: Date,
  later: Date,
  at: Int,
  kept: Int,
) {
  require earlier <= later, 0 <= at < graduate.awards.size
  require every day in earlier.day_number()..=later.day_number() {
    service_on(graduate.awards[at], day) >= kept
  }

  claim if assess(graduate, earlier) returns before and assess(graduate, later) returns after {
    if before.awards[at].served.units >= kept { after.awards[at].served.units >= kept }
  }

  absences = Absences(graduate.history.leave)
  if assess(graduate, earlier) returns before
      and assess(graduate, later) returns after
      and periods_to(graduate.awards, absences, earlier) returns was
      and periods_to(graduate.awards, absences, later) returns new {
    last = earlier.day_number()
    periods_carry_on(new, was, graduate.awards, absences.leave, last, later.day_number())
    limits = new[was.size - 1].accounts
    limit_is_kept(
      new,
      graduate.awards,
      absences.leave,
      last,
      later.day_number(),
      was.size - 1,
      at,
      kept,
    )
    prove every date: Date {
      graduate.history.credit_on(date, later) >= graduate.history.credit_on(date, earlier)
    } by {
      acceptances_add_work(graduate.history, date, earlier, later)
    }

    days_stay_ahead(new, graduate.history, later, was, graduate.history, earlier, limits, last)
    credit_only_grows(new, limits.size, graduate.history, last, later.day_number(), later, at)
    prove before.awards[at].served.units == served_on(graduate, was, earlier)[at]
    prove after.awards[at].served.units == served_on(graduate, new, later)[at]
  }
}

// A payment that's recorded for a completed award shows it as paid off.
pub proof fn a_completed_award_stays_completed(
  graduate: Graduate,
  earlier: Date,
  later: Date,
  at: Int,
) {
  require earlier <= later, 0 <= at < graduate.awards.size
  require every day in earlier.day_number()..later.day_number() {
    service_on(graduate.awards[at], day + 1) <= service_on(graduate.awards[at], day)
  }

  claim if assess(graduate, earlier) returns before and assess(graduate, later) returns after {
    if before.awards[at].status == :completed {
      is_paid = graduate.awards[at].paid_off is some(payment) and payment.on <= later
      after.awards[at].status == (if is_paid { :paid_off } else { :completed })
        and after.awards[at].price == 0
    }
  }

  award = graduate.awards[at]
  required = service_on(award, later.day_number())
  service_only_falls(award, earlier.day_number(), later.day_number())
  prove service_on(award, earlier.day_number()) >= required
  if assess(graduate, earlier) returns before {
    prove if before.awards[at].status == :completed {
      before.awards[at].served.units == service_on(award, earlier.day_number())
    }

    credit_is_never_taken_back(graduate, earlier, later, at, required)
  }
}

// The two histories have the same leave, and `more` has at least as much qualifying work each day.
pub spec fn has_more_service(more: History, less: History, today: Date) -> Bool {
  more.leave == less.leave and every date: Date {
    more.workload_on(date, today) >= less.workload_on(date, today)
  }
}

pub proof fn more_service_never_raises_a_price(more: Graduate, less: Graduate, today: Date) {
  require more.awards == less.awards, has_more_service(more.history, less.history, today)

  claim if assess(more, today) returns lower and assess(less, today) returns higher {
    lower.price <= higher.price
      and every at in 0..more.awards.size { lower.awards[at].price <= higher.awards[at].price }
  }

  if assess(more, today) returns lower
      and assess(less, today) returns higher
      and revise_all(more.awards, Absences(more.history.leave), today) returns revised
      and periods_to(more.awards, Absences(more.history.leave), today) returns periods {
    latest = periods[periods.size - 1].accounts
    days_stay_ahead(
      periods,
      more.history,
      today,
      periods,
      less.history,
      today,
      latest,
      today.day_number(),
    )
    ahead = served_on(more, periods, today)
    behind = served_on(less, periods, today)
    prove every at in 0..revised.size {
      latest[at].required == revised[at].terms.service_days * 100
    }

    prove every at in 0..revised.size { lower.awards[at].price <= higher.awards[at].price } by {
      more_served_costs_no_more(
        revised[at],
        lower.awards[at],
        ahead[at],
        higher.awards[at],
        behind[at],
      )
    }
  }
}

// A new job is more service, wherever it's listed and whether or not it qualifies.
pub proof fn another_job_is_more_service(more: History, less: History, at: Int, today: Date) {
  require more.qualifying == less.qualifying, more.leave == less.leave
  require 0 <= at < more.jobs.size, less.jobs == more.jobs.without(at)

  claim has_more_service(more, less, today)
}

pub proof fn accepting_a_job_is_more_service(more: History, less: History, at: Int, today: Date) {
  require more.qualifying == less.qualifying, more.leave == less.leave
  require 0 <= at < more.jobs.size,
    less.jobs == more.jobs.with_item_at(at, Job { ..more.jobs[at], accepted: none })

  claim has_more_service(more, less, today)
}

proof fn credit_is_shared_out(
  served: [Int],
  accounts: [Account],
  day: Int,
  credit: Int,
  count: Int,
) {
  require accounts.size == served.size, credit >= 0, 0 <= count <= served.size
  decreases count
  claim after_share(served, accounts, day, credit)[..count].sum() - served[..count].sum()
    == min(credit, wanted(accounts[..count], served, day))

  if count > 0 {
    credit_is_shared_out(served, accounts, day, credit, count - 1)
  }
}

// The credit that's left of a day once these periods have shared it out.
spec fn left_by(periods: [Period], served: [Int], day: Int, credit: Int) -> Int {
  require has_awards(periods, served.size)

  credit - (after_day(served, periods, day, credit).sum() - served.sum())
}

proof fn periods_share_what_is_left(served: [Int], periods: [Period], day: Int, credit: Int) {
  require has_awards(periods, served.size), credit >= 0
  claim 0 <= left_by(periods, served, day, credit) <= credit
  claim if periods.last() is some(last) {
    earlier = periods[..periods.size - 1]
    used = if day <= last.ends {
      wanted(last.accounts, after_day(served, earlier, day, credit), day)
    } else {
      0
    }

    left_by(periods, served, day, credit) == max(left_by(earlier, served, day, credit) - used, 0)
  }

  if periods.last() is some(last) {
    earlier = periods[..periods.size - 1]
    periods_share_what_is_left(served, earlier, day, credit)
    credit_is_shared_out(
      after_day(served, earlier, day, credit),
      last.accounts,
      day,
      left_by(earlier, served, day, credit),
      served.size,
    )
  }
}

// Says that each account has gone from `before` to `after` on credit that it could use on `day`.
spec fn has_used(accounts: [Account], before: [Int], after: [Int], day: Int) -> Bool {
  accounts.size == before.size == after.size and every at in 0..accounts.size {
    0 <= after[at] - before[at] <= need(accounts[at], before[at], day)
  }
}

proof fn only_needed_credit_is_used(
  served: [Int],
  periods: [Period],
  count: Int,
  day: Int,
  credit: Int,
) {
  require is_nested(periods, served.size), 0 <= count <= periods.size
  decreases count
  claim has_used(
    periods[periods.size - 1].accounts,
    served,
    after_day(served, periods[..count], day, credit),
    day,
  )

  if count > 0 {
    only_needed_credit_is_used(served, periods, count - 1, day, credit)
  }
}

proof fn used_credit_is_no_longer_wanted(
  accounts: [Account],
  before: [Int],
  after: [Int],
  day: Int,
  count: Int,
) {
  require has_used(accounts, before, after, day), 0 <= count <= accounts.size
  decreases count
  claim wanted(accounts[..count], before, day) - wanted(accounts[..count], after, day)
    == after[..count].sum() - before[..count].sum()

  if count > 0 {
    used_credit_is_no_longer_wanted(accounts, before, after, day, count - 1)
  }
}

proof fn day_is_shared_out(served: [Int], periods: [Period], day: Int, credit: Int) {
  require is_nested(periods, served.size), day <= periods[periods.size - 1].ends, credit >= 0
  claim after_day(served, periods, day, credit).sum() - served.sum()
    == min(credit, wanted(periods[periods.size - 1].accounts, served, day))

  earlier = periods[..periods.size - 1]
  periods_share_what_is_left(served, periods, day, credit)
  only_needed_credit_is_used(served, periods, periods.size - 1, day, credit)
  used_credit_is_no_longer_wanted(
    periods[periods.size - 1].accounts,
    served,
    after_day(served, earlier, day, credit),
    day,
    served.size,
  )
}

proof fn days_add_up(periods: [Period], count: Int, history: History, last: Int, today: Date) {
  require last <= calendar_end, count >= 0, has_awards(periods, count)
  decreases max(last - calendar_start + 1, 0)
  claim after_days(periods, count, history, last, today).sum() <= earned_by(history, last, today)

  if last >= calendar_start {
    days_add_up(periods, count, history, last - 1, today)
    periods_share_what_is_left(
      after_days(periods, count, history, last - 1, today),
      periods,
      last,
      history.credit_on(Date.from_day_number(last), today),
    )
  }
}

proof fn served_adds_up(awards: [Standing], served: [Int]) {
  require awards.size == served.size,
    every at in 0..awards.size { awards[at].served.units == served[at] }
  claim awards.sum(award => award.served.units) == served.sum()
}

// Each award has as much in `ahead` as it has in `behind`, or else all that `limits` require.
spec fn is_ahead(ahead: [Int], behind: [Int], limits: [Account]) -> Bool {
  ahead.size == behind.size == limits.size
    and every at in 0..ahead.size { ahead[at] >= min(behind[at], limits[at].required) }
}

// Up to `last`, the two are open on the same days. They need the same service, unless `limit` cuts
// it.
spec fn is_same_account(new: Account, was: Account, limit: Int, last: Int) -> Bool {
  new.first_day == was.first_day
    and new.required == min(was.required, limit)
    and max(min(new.last_day, last), new.first_day - 1)
      == max(min(was.last_day, last), was.first_day - 1)
}

spec fn has_same_terms(new: [Account], was: [Account], limits: [Account], last: Int) -> Bool {
  new.size == was.size == limits.size
    and every at in 0..new.size { is_same_account(new[at], was[at], limits[at].required, last) }
}

// Says that `new` begins with the periods of `was`, as far as the days up to `last` can tell.
spec fn carries_on(new: [Period], was: [Period], limits: [Account], last: Int) -> Bool {
  was.size <= new.size
    and has_awards(new, limits.size)
    and has_awards(was, limits.size)
    and every index in 0..was.size {
      min(new[index].ends, last) == min(was[index].ends, last)
        and has_same_terms(
          new[index].accounts,
          was[index].accounts,
          limits,
          min(was[index].ends, last),
        )
    }
}

proof fn less_is_wanted(
  ahead: [Int],
  new: [Account],
  behind: [Int],
  was: [Account],
  limits: [Account],
  day: Int,
  last: Int,
  count: Int,
) {
  require is_ahead(ahead, behind, limits),
    has_same_terms(new, was, limits, last),
    day <= last,
    0 <= count <= limits.size
  decreases count
  claim wanted(new[..count], ahead, day) <= wanted(was[..count], behind, day)

  if count > 0 {
    less_is_wanted(ahead, new, behind, was, limits, day, last, count - 1)
  }
}

// The earlier accounts want less of a larger credit, so more of it reaches each later one.
proof fn share_stays_ahead(
  ahead: [Int],
  new: [Account],
  more: Int,
  behind: [Int],
  was: [Account],
  less: Int,
  limits: [Account],
  day: Int,
  last: Int,
) {
  require is_ahead(ahead, behind, limits),
    has_same_terms(new, was, limits, last),
    day <= last,
    more >= less
  claim is_ahead(after_share(ahead, new, day, more), after_share(behind, was, day, less), limits)
}

// Any periods that `new` has beyond those of `was` only add to what the awards have.
proof fn day_stays_ahead(
  ahead: [Int],
  new: [Period],
  more: Int,
  behind: [Int],
  was: [Period],
  less: Int,
  limits: [Account],
  day: Int,
  last: Int,
) {
  require is_ahead(ahead, behind, limits),
    carries_on(new, was, limits, last),
    day <= last,
    more >= less >= 0
  decreases new.size
  claim is_ahead(after_day(ahead, new, day, more), after_day(behind, was, day, less), limits)
  claim if new.size == was.size {
    left_by(new, ahead, day, more) >= left_by(was, behind, day, less)
  }

  end = new.size - 1
  if new.size > was.size {
    day_stays_ahead(ahead, new[..end], more, behind, was, less, limits, day, last)
  } else if end >= 0 {
    day_stays_ahead(ahead, new[..end], more, behind, was[..end], less, limits, day, last)
    periods_share_what_is_left(ahead, new, day, more)
    periods_share_what_is_left(behind, was, day, less)
    if day <= was[end].ends {
      now_ahead = after_day(ahead, new[..end], day, more)
      now_behind = after_day(behind, was[..end], day, less)
      until = min(was[end].ends, last)
      less_is_wanted(
        now_ahead,
        new[end].accounts,
        now_behind,
        was[end].accounts,
        limits,
        day,
        until,
        limits.size,
      )
      share_stays_ahead(
        now_ahead,
        new[end].accounts,
        left_by(new[..end], ahead, day, more),
        now_behind,
        was[end].accounts,
        left_by(was[..end], behind, day, less),
        limits,
        day,
        until,
      )
    }
  }
}

proof fn days_stay_ahead(
  new: [Period],
  more: History,
  later: Date,
  was: [Period],
  less: History,
  earlier: Date,
  limits: [Account],
  last: Int,
) {
  require last <= calendar_end, carries_on(new, was, limits, last)
  require every date: Date { more.credit_on(date, later) >= less.credit_on(date, earlier) }
  decreases max(last - calendar_start + 1, 0)
  claim is_ahead(
    after_days(new, limits.size, more, last, later),
    after_days(was, limits.size, less, last, earlier),
    limits,
  )

  if last >= calendar_start {
    days_stay_ahead(new, more, later, was, less, earlier, limits, last - 1)
    date = Date.from_day_number(last)
    day_stays_ahead(
      after_days(new, limits.size, more, last - 1, later),
      new,
      more.credit_on(date, later),
      after_days(was, limits.size, less, last - 1, earlier),
      was,
      less.credit_on(date, earlier),
      limits,
      last,
      last,
    )
  }
}

proof fn more_served_costs_no_more(
  obligation: Obligation,
  lower: Standing,
  more: Int,
  higher: Standing,
  less: Int,
) {
  require less <= more, reports(lower, obligation, more), reports(higher, obligation, less)
  claim lower.price <= higher.price
}

proof fn acceptances_add_work(history: History, date: Date, earlier: Date, later: Date) {
  require earlier <= later
  claim history.workload_on(date, earlier) <= history.workload_on(date, later)
}

proof fn credit_only_grows(
  periods: [Period],
  count: Int,
  history: History,
  earlier: Int,
  later: Int,
  today: Date,
  at: Int,
) {
  require is_nested(periods, count),
    0 <= at < count,
    calendar_start <= earlier <= later <= calendar_end
  decreases later - earlier
  claim after_days(periods, count, history, earlier, today)[at]
    <= after_days(periods, count, history, later, today)[at]

  if earlier < later {
    credit_only_grows(periods, count, history, earlier, later - 1, today, at)
    only_needed_credit_is_used(
      after_days(periods, count, history, later - 1, today),
      periods,
      periods.size,
      later,
      history.credit_on(Date.from_day_number(later), today),
    )
  }
}

proof fn service_only_falls(award: Award, earlier: DayNumber, later: DayNumber) {
  require earlier <= later,
    every day in earlier..later { service_on(award, day + 1) <= service_on(award, day) }
  decreases later - earlier
  claim every day in earlier..=later { service_on(award, day) >= service_on(award, later) }

  if earlier < later { service_only_falls(award, earlier + 1, later) }
}

proof fn ends_agree(
  new: [DayNumber],
  was: [DayNumber],
  awards: [Award],
  leave: [Leave],
  earlier: DayNumber,
  later: DayNumber,
  count: Int,
) {
  require earlier <= later,
    divides(was, awards, leave, earlier),
    divides(new, awards, leave, later),
    0 <= count < was.size
  decreases count
  claim count < new.size and every index in 0..count { new[index] == was[index] }

  if count > 0 {
    ends_agree(new, was, awards, leave, earlier, later, count - 1)
    prove was[count - 1] < earlier and was.has(was[count - 1])
    prove new.has(new[count - 1])
  }
}

// The period that ended with the earlier statement runs on until the next decision.
proof fn last_period_runs_on(
  new: [DayNumber],
  was: [DayNumber],
  awards: [Award],
  leave: [Leave],
  earlier: DayNumber,
  later: DayNumber,
) {
  require earlier <= later, divides(was, awards, leave, earlier), divides(new, awards, leave, later)
  claim 0 < was.size <= new.size
    and was[was.size - 1] == earlier
    and every index in 0..was.size - 1 { new[index] == was[index] }
  claim is_quiet(awards, leave, earlier, new[was.size - 1])

  end = was.size - 1
  ends_agree(new, was, awards, leave, earlier, later, end)
}

proof fn same_days_count(
  new: Account,
  was: Account,
  award: Award,
  leave: [Leave],
  earlier: DayNumber,
  later: DayNumber,
  last: Int,
) {
  require has_days_of(was, award, leave, earlier),
    has_days_of(new, award, leave, later),
    last <= earlier <= later
  require every day: DayNumber {
    is_in_time(award, leave, day, earlier) == is_in_time(award, leave, day, later)
  }

  claim new.first_day == was.first_day
  claim max(min(new.last_day, last), new.first_day - 1)
    == max(min(was.last_day, last), was.first_day - 1)

  day = max(min(new.last_day, was.last_day) + 1, was.first_day)
  prove if day <= last {
    (day <= was.last_day) == is_in_time(award, leave, day, earlier)
      and (day <= new.last_day) == is_in_time(award, leave, day, later)
  }
}

proof fn cuts_reach_back(
  new: [Period],
  was: [Period],
  awards: [Award],
  leave: [Leave],
  index: Int,
  at: Int,
) {
  require has_terms(new, awards, leave),
    has_terms(was, awards, leave),
    0 <= index < was.size <= new.size,
    0 <= at < awards.size
  require every each in 0..was.size {
    service_on(awards[at], new[each].ends) == service_on(awards[at], was[each].ends)
  }

  decreases was.size - index
  claim new[index].accounts[at].required
    == min(was[index].accounts[at].required, new[was.size - 1].accounts[at].required)

  if index + 1 < was.size { cuts_reach_back(new, was, awards, leave, index + 1, at) }
}

proof fn periods_carry_on(
  new: [Period],
  was: [Period],
  awards: [Award],
  leave: [Leave],
  earlier: DayNumber,
  later: DayNumber,
) {
  require earlier <= later, has_terms(new, awards, leave), has_terms(was, awards, leave)
  require divides(was.map(period => period.ends), awards, leave, earlier),
    divides(new.map(period => period.ends), awards, leave, later)
  claim 0 < was.size <= new.size and new[was.size - 1].ends >= earlier
  claim carries_on(new, was, new[was.size - 1].accounts, earlier)

  last_period_runs_on(
    new.map(period => period.ends),
    was.map(period => period.ends),
    awards,
    leave,
    earlier,
    later,
  )

  prove every at in 0..awards.size {
    every index in 0..was.size {
      service_on(awards[at], new[index].ends) == service_on(awards[at], was[index].ends)
    }
  } by {
    terms_change_only_by_decisions(awards, leave, was[index].ends, new[index].ends, at)
  }

  prove every index in 0..was.size {
    has_same_terms(
      new[index].accounts,
      was[index].accounts,
      new[was.size - 1].accounts,
      min(was[index].ends, earlier),
    )
  } by {
    period_carries_on(new, was, awards, leave, index, min(was[index].ends, earlier))
  }
}

proof fn period_carries_on(
  new: [Period],
  was: [Period],
  awards: [Award],
  leave: [Leave],
  index: Int,
  last: Int,
) {
  require has_terms(new, awards, leave),
    has_terms(was, awards, leave),
    0 <= index < was.size <= new.size
  require last <= was[index].ends, is_quiet(awards, leave, was[index].ends, new[index].ends)
  require every at in 0..awards.size {
    every each in 0..was.size {
      service_on(awards[at], new[each].ends) == service_on(awards[at], was[each].ends)
    }
  }

  claim has_same_terms(new[index].accounts, was[index].accounts, new[was.size - 1].accounts, last)

  prove every at in 0..awards.size {
    is_same_account(
      new[index].accounts[at],
      was[index].accounts[at],
      new[was.size - 1].accounts[at].required,
      last,
    )
  } by {
    cuts_reach_back(new, was, awards, leave, index, at)
    terms_change_only_by_decisions(awards, leave, was[index].ends, new[index].ends, at)
    same_days_count(
      new[index].accounts[at],
      was[index].accounts[at],
      awards[at],
      leave,
      was[index].ends,
      new[index].ends,
      last,
    )
  }
}

proof fn limit_is_kept(
  periods: [Period],
  awards: [Award],
  leave: [Leave],
  earlier: DayNumber,
  later: DayNumber,
  index: Int,
  at: Int,
  kept: Int,
) {
  require has_terms(periods, awards, leave),
    divides(periods.map(period => period.ends), awards, leave, later)
  require 0 <= index < periods.size, 0 <= at < awards.size, periods[index].ends >= earlier
  require every day in earlier..=later { service_on(awards[at], day) >= kept }
  decreases periods.size - index
  claim periods[index].accounts[at].required >= kept

  if index + 1 < periods.size {
    limit_is_kept(periods, awards, leave, earlier, later, index + 1, at, kept)
  }
}
