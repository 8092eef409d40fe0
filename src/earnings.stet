// Works out the credit that each job has earned, whether or not an award could use it.
part proofs/earnings

import json { Json }
import time { Date }
import ./accounts { Credit }
import ./deadlines { calendar_end, calendar_start }
import ./history { History, Percent }
import ./standings { Days }

// A job as it's recorded, and what it has earned.
pub data JobCredit { school: Text, from: Date, to: Date?, percent: Percent, credit: Days }

pub data Earnings {
  jobs: List<JobCredit>,  // Every job, in the record's order.
  credit: Days,           // What they've earned in all.
}

JobCredit is Json { writes_null = true }
Earnings is Json

// All the credit that was earned on the days up to `last`.
pub spec fn earned_by(history: History, last: Int, today: Date) -> Int {
  require last <= calendar_end
  decreases max(last - calendar_start + 1, 0)
  claim 0 <= result <= max(last - calendar_start + 1, 0) * 100

  if last < calendar_start { return 0 }
  earned_by(history, last - 1, today) + history.credit_on(Date.from_day_number(last), today)
}

// Except on leave, the job at `at` gets its workload, up to what the jobs before it leave of a day.
pub spec fn job_portion(history: History, at: Int, date: Date, today: Date) -> Int {
  require 0 <= at < history.jobs.size

  if history.leave.any(away => away.from <= date <= away.to) { return 0 }
  taken = history.jobs[..at].sum(job => history.counted_workload(job, date, today))
  min(history.counted_workload(history.jobs[at], date, today), max(100 - taken, 0))
}

// The credit that the job at `at` earned on the days up to `last`.
pub spec fn earned_by_job(history: History, at: Int, last: Int, today: Date) -> Int {
  require 0 <= at < history.jobs.size, last <= calendar_end
  decreases max(last - calendar_start + 1, 0)

  if last < calendar_start { return 0 }
  earned_by_job(history, at, last - 1, today)
    + job_portion(history, at, Date.from_day_number(last), today)
}

// Returns what the jobs have earned by the end of `today`.
pub fn earnings_to(history: History, today: Date) -> Earnings {
  claim never panics
  claim terminates
  claim result.jobs.size == history.jobs.size and every at, job in history.jobs {
    shown = result.jobs[at]
    shown.school == job.school
      and shown.from == job.from
      and shown.to == job.to
      and shown.percent == job.percent
      and shown.credit.units == earned_by_job(history, at, today.day_number(), today)
  }

  // The total is the sum of the jobs' credit, and is just what there is to allot to the awards.
  claim result.credit.units == result.jobs.sum(job => job.credit.units)
  claim result.credit.units == earned_by(history, today.day_number(), today)

  credits = credit_by_job(history, today)
  jobs = List.filled_by(history.jobs.size, at => {
    job = history.jobs[at]
    credit = Days.units(credits[at])
    JobCredit { school: job.school, from: job.from, to: job.to, percent: job.percent, credit }
  })

  Earnings { credit: Days.units(credits.sum()), jobs }
}

// Says that `credits` has what each job earned on the days up to `last`, and that none is lost.
spec fn has_earned(credits: [Int], history: History, last: Int, today: Date) -> Bool {
  require last <= calendar_end

  credits.size == history.jobs.size
    and credits.sum() == earned_by(history, last, today)
    and every at, credit in credits { credit == earned_by_job(history, at, last, today) }
}

fn credit_by_job(history: History, today: Date) -> List<Credit> {
  claim never panics
  claim has_earned(result, history, today.day_number(), today)

  var credits = List<Credit>.filled(history.jobs.size, 0)
  first = history.jobs.map(job => job.from.day_number()).min() else today.day_number()
  proof nothing_is_earned_early(credits, history, min(first - 1, today.day_number()), today)
  for day in first..today.day_number() + 1 {
    invariant has_earned(credits, history, min(day - 1, today.day_number()), today)

    credit_jobs(edit credits, history, Date.from_day_number(day), today)
  }

  credits
}

// Gives each job its workload out of the credit that `date` earned. If together they're more than
// full time, that runs out, and the ones that are listed last go short.
fn credit_jobs(edit credits: [Credit], history: History, date: Date, today: Date) {
  proved require credits.size == history.jobs.size, credits.sum() <= Int.max_value() - 100
  claim never panics
  claim every at in 0..credits.size {
    credits[at] == (old credits)[at] + job_portion(history, at, date, today)
  }

  claim credits.sum() == (old credits).sum() + history.credit_on(date, today)

  var spare = history.credit_on(date, today)
  for at, job in history.jobs {
    invariant spare == max(
      history.credit_on(date, today)
        - history.jobs[..at].sum(each => history.counted_workload(each, date, today)),
      0,
    )
    invariant credits.sum() + spare == (old credits).sum() + history.credit_on(date, today)
    invariant every other in 0..credits.size {
      credits[other]
        == (old credits)[other]
          + if other < at { job_portion(history, other, date, today) } else { 0 }
    }

    if spare == 0 { break }
    portion = min(spare, history.workload_of(job, date, today))
    credits[at] += portion
    spare -= portion
  }
}
