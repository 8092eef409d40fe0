// The rules that compare two statements, or that cover a whole history. Nothing here runs.
import time { Date, DayNumber }
import ./accounts { Account, after_day, after_days, total_owed, wanted }
import ./awards { Award }
import ./deadlines { Absences, calendar_end, calendar_start }
import ./history { History, Job }
import ./obligations { Obligation }
import ./promise { Graduate, Standing, accounts_on, assess, opening_accounts, reports, revise_all }

// What any one day adds across all the awards is what it earned, which is at most a full day. Less
// is added only if the open awards need less.
pub proof fn a_day_counts_once(opening: [Account], history: History, day: DayNumber, today: Date) {
  spec before = after_days(opening, history, day - 1, today)
  spec added = total_owed(before) - total_owed(after_days(opening, history, day, today))
  spec earned = history.credit_on(Date.from_day_number(day), today)

  claim added <= 100
  claim added == min(earned, wanted(before, day))

  day_is_shared_out(before, day, earned)
}

// All the credit that was earned on the days up to `last`.
pub spec fn earned_by(history: History, last: Int, today: Date) -> Int {
  require last <= calendar_end
  decreases max(last - calendar_start + 1, 0)

  if last < calendar_start { return 0 }
  earned_by(history, last - 1, today) + history.credit_on(Date.from_day_number(last), today)
}

pub proof fn no_more_is_served_than_was_earned(graduate: Graduate, today: Date) {
  claim if assess(graduate, today) returns statement {
    statement.awards.sum(award => award.served.units)
      <= earned_by(graduate.history, today.day_number(), today)
  }

  if assess(graduate, today) returns statement
      and revise_all(graduate.awards, Absences(graduate.history.leave), today) returns revised {
    opening = opening_accounts(revised)
    days_add_up(opening, graduate.history, today.day_number(), today)
    served_adds_up(statement.awards, opening, accounts_on(revised, graduate.history, today))
  }
}

// The service that's set for the award on `day`.
pub spec fn service_on(award: Award, day: DayNumber) -> Int {
  award.terms_on(Date.from_day_number(day)).service_days * 100
}

// Whatever an award has been credited, it still has on every later statement, unless its own
// service is cut below that in between.
pub proof fn credit_is_never_taken_back(
  graduate: Graduate,
  earlier: Date,
  later: Date,
  at: Int,
  kept: Int,
) {
  require earlier <= later, 0 <= at < graduate.awards.size
  require every day in earlier.day_number()..=later.day_number() {
    service_on(graduate.awards[at], day) >= kept
  }

  claim if assess(graduate, earlier) returns before and assess(graduate, later) returns after {
    if before.awards[at].served.units >= kept { after.awards[at].served.units >= kept }
  }
}

// A payment that's recorded for a completed award shows it as paid off.
pub proof fn a_completed_award_stays_completed(
  graduate: Graduate,
  earlier: Date,
  later: Date,
  at: Int,
) {
  require earlier <= later, 0 <= at < graduate.awards.size
  require every day in earlier.day_number()..later.day_number() {
    service_on(graduate.awards[at], day + 1) <= service_on(graduate.awards[at], day)
  }

  claim if assess(graduate, earlier) returns before and assess(graduate, later) returns after {
    if before.awards[at].status == :completed {
      is_paid = graduate.awards[at].paid_off is some(payment) and payment.on <= later
      after.awards[at].status == (if is_paid { :paid_off } else { :completed })
        and after.awards[at].price == 0
    }
  }
}

// The two histories have the same leave, and `more` has at least as much qualifying work each day.
pub spec fn has_more_service(more: History, less: History, today: Date) -> Bool {
  more.leave == less.leave and every date: Date {
    more.workload_on(date, today) >= less.workload_on(date, today)
  }
}

pub proof fn more_service_never_raises_a_price(more: Graduate, less: Graduate, today: Date) {
  require more.awards == less.awards, has_more_service(more.history, less.history, today)

  claim if assess(more, today) returns lower and assess(less, today) returns higher {
    lower.price <= higher.price
      and every at in 0..more.awards.size { lower.awards[at].price <= higher.awards[at].price }
  }

  if assess(more, today) returns lower
      and assess(less, today) returns higher
      and revise_all(more.awards, Absences(more.history.leave), today) returns revised {
    opening = opening_accounts(revised)
    more_service_leaves_less(opening, more.history, less.history, today.day_number(), today)
    ahead = accounts_on(revised, more.history, today)
    behind = accounts_on(revised, less.history, today)
    prove is_ahead(ahead, behind)
    prove every at in 0..revised.size { lower.awards[at].price <= higher.awards[at].price } by {
      less_owed_costs_no_more(
        revised[at],
        lower.awards[at],
        ahead[at].owed,
        higher.awards[at],
        behind[at].owed,
      )
    }

    lower_prices_add_up_to_less(lower.awards, higher.awards)
  }
}

// A new job is more service, wherever it's listed and whether or not it qualifies.
pub proof fn another_job_is_more_service(more: History, less: History, at: Int, today: Date) {
  require more.qualifying == less.qualifying, more.leave == less.leave
  require 0 <= at < more.jobs.size, less.jobs == more.jobs.without(at)

  claim has_more_service(more, less, today)
}

pub proof fn accepting_a_job_is_more_service(more: History, less: History, at: Int, today: Date) {
  require more.qualifying == less.qualifying, more.leave == less.leave
  require 0 <= at < more.jobs.size,
    less.jobs == more.jobs.with_item_at(at, Job { ..more.jobs[at], accepted: none })

  claim has_more_service(more, less, today)
}

proof fn day_is_shared_out(accounts: [Account], day: Int, credit: Int) {
  require credit >= 0
  claim total_owed(accounts) - total_owed(after_day(accounts, day, credit))
    == min(credit, wanted(accounts, day))
}

proof fn days_add_up(opening: [Account], history: History, last: Int, today: Date) {
  require last <= calendar_end
  decreases max(last - calendar_start + 1, 0)
  claim total_owed(opening) - total_owed(after_days(opening, history, last, today))
    <= earned_by(history, last, today)

  if last >= calendar_start {
    days_add_up(opening, history, last - 1, today)
    a_day_counts_once(opening, history, last, today)
  }
}

proof fn served_adds_up(awards: [Standing], opening: [Account], current: [Account]) {
  require awards.size == opening.size == current.size
  require every at in 0..awards.size {
    awards[at].served.units == opening[at].owed - current[at].owed
  }

  claim awards.sum(award => award.served.units) == total_owed(opening) - total_owed(current)
}

// The accounts are open on the same days, and none in `ahead` is owed more than it is in `behind`.
spec fn is_ahead(ahead: [Account], behind: [Account]) -> Bool {
  ahead.size == behind.size and every at in 0..ahead.size {
    ahead[at].first_day == behind[at].first_day
      and ahead[at].last_day == behind[at].last_day
      and ahead[at].owed <= behind[at].owed
  }
}

// The earlier accounts want less of a larger credit, so more of it reaches each later one.
proof fn stays_ahead(ahead: [Account], behind: [Account], day: Int, more: Int, less: Int) {
  require is_ahead(ahead, behind), more >= less
  claim is_ahead(after_day(ahead, day, more), after_day(behind, day, less))
}

proof fn more_service_leaves_less(
  opening: [Account],
  more: History,
  less: History,
  last: Int,
  today: Date,
) {
  require last <= calendar_end, has_more_service(more, less, today)
  decreases max(last - calendar_start + 1, 0)
  claim is_ahead(after_days(opening, more, last, today), after_days(opening, less, last, today))

  if last >= calendar_start {
    more_service_leaves_less(opening, more, less, last - 1, today)
    date = Date.from_day_number(last)
    stays_ahead(
      after_days(opening, more, last - 1, today),
      after_days(opening, less, last - 1, today),
      last,
      more.credit_on(date, today),
      less.credit_on(date, today),
    )
  }
}

proof fn less_owed_costs_no_more(
  obligation: Obligation,
  lower: Standing,
  less: Int,
  higher: Standing,
  more: Int,
) {
  require 0 <= less <= more, reports(lower, obligation, less), reports(higher, obligation, more)
  claim lower.price <= higher.price
}

proof fn lower_prices_add_up_to_less(lower: [Standing], higher: [Standing]) {
  require lower.size == higher.size,
    every at in 0..lower.size { lower[at].price <= higher[at].price }
  claim lower.sum(award => award.price.units) <= higher.sum(award => award.price.units)
}
