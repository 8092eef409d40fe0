// Works out the credit that each job has earned, whether or not an award could use it.
import json { Json }
import time { Date }
import ./accounts { Credit }
import ./history { History, Percent }
import ./statements { Days }

// A job as it's recorded, and what it has earned.
pub data JobCredit { school: Text, from: Date, to: Date?, percent: Percent, credit: Days }

pub data Earnings {
  jobs: List<JobCredit>,  // Every job, in the record's order.
  credit: Days,           // What they've earned in all.
}

JobCredit is Json { writes_null = true }
Earnings is Json

// Returns what the jobs have earned by the end of `today`.
pub fn earnings_to(history: History, today: Date) -> Earnings {
  credits = credit_by_job(history, today)
  jobs = List.filled_by(history.jobs.size, at => {
    job = history.jobs[at]
    credit = Days.units(credits[at])
    JobCredit { school: job.school, from: job.from, to: job.to, percent: job.percent, credit }
  })

  Earnings { credit: Days.units(credits.sum()), jobs }
}

fn credit_by_job(history: History, today: Date) -> List<Credit> {
  var credits = List<Credit>.filled(history.jobs.size, 0)
  first = history.jobs.map(job => job.from.day_number()).min() else return credits
  for day in first..today.day_number() + 1 {
    credit_jobs(edit credits, history, Date.from_day_number(day), today)
  }

  credits
}

// Gives each job its workload out of the credit that `date` earned. If together they're more than
// full time, that runs out, and the ones that are listed last go short.
fn credit_jobs(edit credits: [Credit], history: History, date: Date, today: Date) {
  require credits.size == history.jobs.size

  var spare = history.credit_on(date, today)
  for at, job in history.jobs {
    if spare == 0 { break }
    share = min(spare, history.workload_of(job, date, today))
    credits[at] += share
    spare -= share
  }
}
