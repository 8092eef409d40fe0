// The rules that compare two statements, or that cover a whole history. Nothing here runs.
import time { Date, DayNumber }
import ./accounts { after_days, wanted }
import ./awards { Award }
import ./deadlines { Absences, calendar_end, calendar_start }
import ./decisions { periods_to }
import ./history { History, Job }
import ./promise { Graduate, assess }

// What any one day adds across all the awards is what it earned, which is at most a full day. Less
// is added only if the awards that are open by today's terms need less.
pub proof fn a_day_counts_once(graduate: Graduate, day: DayNumber, today: Date) {
  require day <= today.day_number()

  spec periods = periods_to(graduate.awards, Absences(graduate.history.leave), today)
  spec before = after_days(periods, graduate.awards.size, graduate.history, day - 1, today)
  spec after = after_days(periods, graduate.awards.size, graduate.history, day, today)
  spec earned = graduate.history.credit_on(Date.from_day_number(day), today)

  claim after.sum() - before.sum() <= 100
  claim after.sum() - before.sum()
    == min(earned, wanted(periods[periods.size - 1].accounts, before, day))
}

// All the credit that was earned on the days up to `last`.
pub spec fn earned_by(history: History, last: Int, today: Date) -> Int {
  require last <= calendar_end
  decreases max(last - calendar_start + 1, 0)

  if last < calendar_start { return 0 }
  earned_by(history, last - 1, today) + history.credit_on(Date.from_day_number(last), today)
}

pub proof fn no_more_is_served_than_was_earned(graduate: Graduate, today: Date) {
  claim if assess(graduate, today) returns statement {
    statement.awards.sum(award => award.served.units)
      <= earned_by(graduate.history, today.day_number(), today)
  }
}

// The service that's set for the award on `day`.
pub spec fn service_on(award: Award, day: DayNumber) -> Int {
  award.terms_on(Date.from_day_number(day)).service_days * 100
}

// Whatever an award has been credited, it still has on every later statement, unless its own
// service is cut below that in between.
pub proof fn credit_is_never_taken_back(
  graduate: Graduate,
  earlier: Date,
  later: Date,
  at: Int,
  kept: Int,
) {
  require earlier <= later, 0 <= at < graduate.awards.size
  require every day in earlier.day_number()..=later.day_number() {
    service_on(graduate.awards[at], day) >= kept
  }

  claim if assess(graduate, earlier) returns before and assess(graduate, later) returns after {
    if before.awards[at].served.units >= kept { after.awards[at].served.units >= kept }
  }
}

// A payment that's recorded for a completed award shows it as paid off.
pub proof fn a_completed_award_stays_completed(
  graduate: Graduate,
  earlier: Date,
  later: Date,
  at: Int,
) {
  require earlier <= later, 0 <= at < graduate.awards.size
  require every day in earlier.day_number()..later.day_number() {
    service_on(graduate.awards[at], day + 1) <= service_on(graduate.awards[at], day)
  }

  claim if assess(graduate, earlier) returns before and assess(graduate, later) returns after {
    if before.awards[at].status == :completed {
      is_paid = graduate.awards[at].paid_off is some(payment) and payment.on <= later
      after.awards[at].status == (if is_paid { :paid_off } else { :completed })
        and after.awards[at].price == 0
    }
  }
}

// The two histories have the same leave, and `more` has at least as much qualifying work each day.
pub spec fn has_more_service(more: History, less: History, today: Date) -> Bool {
  more.leave == less.leave and every date: Date {
    more.workload_on(date, today) >= less.workload_on(date, today)
  }
}

pub proof fn more_service_never_raises_a_price(more: Graduate, less: Graduate, today: Date) {
  require more.awards == less.awards, has_more_service(more.history, less.history, today)

  claim if assess(more, today) returns lower and assess(less, today) returns higher {
    lower.price <= higher.price
      and every at in 0..more.awards.size { lower.awards[at].price <= higher.awards[at].price }
  }
}

// A new job is more service, wherever it's listed and whether or not it qualifies.
pub proof fn another_job_is_more_service(more: History, less: History, at: Int, today: Date) {
  require more.qualifying == less.qualifying, more.leave == less.leave
  require 0 <= at < more.jobs.size, less.jobs == more.jobs.without(at)

  claim has_more_service(more, less, today)
}

pub proof fn accepting_a_job_is_more_service(more: History, less: History, at: Int, today: Date) {
  require more.qualifying == less.qualifying, more.leave == less.leave
  require 0 <= at < more.jobs.size,
    less.jobs == more.jobs.with_item_at(at, Job { ..more.jobs[at], accepted: none })

  claim has_more_service(more, less, today)
}
