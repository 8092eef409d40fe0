// What each job shows as earned.
part of laws

// However many jobs are held together, they never show more than a day for each day since `first`.
pub proof fn the_jobs_show_no_more_days_than_have_passed(
  history: History,
  first: Date,
  today: Date,
) {
  require first <= today, every job in history.jobs { first <= job.from }

  claim earnings_to(history, today).jobs.sum(job => job.credit.units)
    <= (today.day_number() - first.day_number() + 1) * 100

  days_earn_a_day_at_most(history, first.day_number(), today.day_number(), today)
}

// How many of the job's days count, up to and including `last`.
pub spec fn days_counted(history: History, job: Job, last: Int, today: Date) -> Int {
  require last <= calendar_end
  decreases max(last - calendar_start + 1, 0)

  if last < calendar_start { return 0 }
  date = Date.from_day_number(last)
  counts = job.from <= date <= (job.to else date)
    and history.counts_on(job, date, today)
    and not history.leave.any(away => away.from <= date <= away.to)
  days_counted(history, job, last - 1, today) + if counts { 1 } else { 0 }
}

// Says that the qualifying jobs never add up to more than full time while `job` is held, up to
// `today`.
pub spec fn is_within_full_time(history: History, job: Job, today: Date) -> Bool {
  every date: Date {
    if job.from <= date <= (job.to else date) and date <= today {
      history.workload_on(date, today) <= 100
    }
  }
}

// A job shows its workload times its days that count. It's only less if it was held on a day that
// was over full time.
pub proof fn a_job_shows_its_workload_times_its_days(history: History, at: Int, today: Date) {
  require 0 <= at < history.jobs.size

  spec job = history.jobs[at]
  spec by_hand = job.percent * days_counted(history, job, today.day_number(), today)
  claim 0 <= earnings_to(history, today).jobs[at].credit.units <= by_hand
  claim if is_within_full_time(history, job, today) {
    earnings_to(history, today).jobs[at].credit.units == by_hand
  }

  portions_add_up_to_workload(history, at, today.day_number(), today)
}
