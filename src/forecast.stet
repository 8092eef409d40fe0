// Works out when each award's service ends, if the jobs and leave go as they're recorded.
part proofs/forecast

import time { Date, DayNumber }
import ./accounts {
  Account, Credit, Period, after_days, credit_day, credit_only_grows, due_after, is_nested,
  is_repaid_within, less_is_due_later, only_repayments_change_what_is_due, nothing_is_served_early,
  nothing_is_served_late,
}
import ./deadlines { calendar_end, calendar_start }
import ./history { History, Job }

// The past periods, and then one in which `accounts` stand for good.
pub spec fn outlook(past: [Period], accounts: [Account]) -> [Period] {
  past + [Period { ends: calendar_end, accounts }]
}

// Says that teaching and repayments together cover the award at `at` by the end of `day`, at its
// latest terms.
pub spec fn is_covered_by(
  periods: [Period],
  history: History,
  today: Date,
  at: Int,
  day: Int,
) -> Bool {
  latest = periods.last() else return false
  count = latest.accounts.size
  day <= calendar_end
    and is_nested(periods, count)
    and 0 <= at < count
    and after_days(periods, count, history, day, today)[at] >= due_after(latest.accounts[at], day)
}

// Says that the award is covered from `finish` on and not before, or never if that's none.
pub spec fn finishes_on(
  periods: [Period],
  history: History,
  today: Date,
  at: Int,
  finish: DayNumber?,
) -> Bool {
  opaque
  every day: DayNumber {
    is_covered_by(periods, history, today, at, day) == (finish is some(last) and last <= day)
  }
}

// Returns the first day, past or future, by which each account is covered, if `accounts` take over
// from the `past` periods. It's none for an account that closes first, or that the recorded jobs
// never finish.
pub fn finishing_days(
  past: [Period],
  accounts: [Account],
  history: History,
  today: Date,
) -> List<DayNumber?> {
  spec count = accounts.size
  proved require is_nested(outlook(past, accounts), count)
  proved require every account in accounts { account.required > 0 }
  claim never panics
  claim result.size == count
  claim every at in 0..count {
    finishes_on(outlook(past, accounts), history, today, at, result[at])
  }

  periods = past + [Period { ends: calendar_end, accounts }]
  var served = List<Credit>.filled(accounts.size, 0)
  var finishes = List<DayNumber?>.filled(accounts.size, none)

  // A repayment can finish an award before it starts, or after its deadline or all the teaching.
  repaid_on = accounts.flat_map(account => account.repayment_days())
  first = (accounts.map(account => account.first_day) + repaid_on).min() else return finishes
  last_repaid = repaid_on.max() else first - 1
  last = max(last_teaching_day(history, today) else first - 1, last_repaid)
  proof nothing_is_served_early(periods, count, history, first - 1, today)
  prove every day in repaid_on { first <= day <= last_repaid }
  prove every account in accounts { is_repaid_within(account, first, last_repaid) }
  prove every account in accounts { due_after(account, first - 1) > 0 }

  spec var reached = first - 1
  for day in first..last + 1 {
    invariant served == after_days(periods, count, history, reached, today)
    invariant every at in 0..count {
      is_found_by(periods, history, today, at, reached, finishes[at])
    }

    credit_day(edit served, periods, day, history.credit_on(Date.from_day_number(day), today))
    spec reached = day
    var is_over = true
    for at, account in accounts {
      invariant if is_over {
        every other in 0..at {
          finishes[other] is not none or day >= max(accounts[other].last_day, last_repaid)
        }
      }

      if finishes[at] is not none { continue }
      if served[at] >= account.required_after(day) {
        finishes[at] = day
      } else if day < max(account.last_day, last_repaid) {
        is_over = false
      }
    }

    if is_over { break }
  }

  prove every at in 0..count { finishes_on(periods, history, today, at, finishes[at]) } by {
    search_is_over(periods, history, today, at, reached, finishes[at])
  }

  finishes
}

// No later day earns anything, so the search can stop there.
fn last_teaching_day(history: History, today: Date) -> DayNumber? {
  claim every day: DayNumber {
    (result is some(last) and day <= last)
      or history.credit_on(Date.from_day_number(day), today) == 0
  }

  history.jobs.filter_map(job => last_counted_day(history, job, today)).max()
}

// The job earns nothing after this day. It's none if the job never earns anything.
fn last_counted_day(history: History, job: Job, today: Date) -> DayNumber? {
  claim every day: DayNumber {
    date = Date.from_day_number(day)
    (result is some(last) and day <= last)
      or date < job.from
      or (job.to is some(to) and to < date)
      or not history.counts_on(job, date, today)
  }

  if not history.qualifies(job, job.from, today) { return none }
  min(day_or_never(job.to), day_or_never(history.cutoff(job, today)))
}

fn day_or_never(date: Date?) -> DayNumber { date?.day_number() else calendar_end }
