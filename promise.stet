// Works out the teaching that a graduate still owes for their scholarships, when they'll finish,
// and the price of settling now.
pub module

import time { Date }
import ./src/awards
import ./src/earnings { earnings_to }
import ./src/graduates
import ./src/history
import ./src/standings
import ./src/statements

// A graduate's record. `Graduate.from_json` reads one.
pub type Graduate = graduates.Graduate
pub type Award = awards.Award
pub type Variation = awards.Variation
pub type Repayment = awards.Repayment
pub type Payment = awards.Payment
pub type Money = awards.Money
pub type DayCount = awards.DayCount
pub type History = history.History
pub type Withdrawal = history.Withdrawal
pub type Job = history.Job
pub type Leave = history.Leave
pub type SchoolKind = history.SchoolKind
pub type Percent = history.Percent

// What `assess` says of it.
pub type Statement = statements.Statement
pub type Standing = standings.Standing
pub type LaterAward = statements.LaterAward
pub type Status = standings.Status
pub type Days = standings.Days
pub type Problem = statements.Problem

// What `credit_earned` says of it.
pub type Earnings = earnings.Earnings
pub type JobCredit = earnings.JobCredit

// Says where the graduate stands at the end of `today`. It reads no file and no clock.
pub fn assess(graduate: Graduate, today: Date) -> Statement fails Problem {
  // It answers just as `statements.assess` does, whose claims say what the answer is.
  claim never panics
  claim terminates
  claim if succeeds {
    statements.assess(graduate, today) returns statement and result == statement
  }

  claim if statements.assess(graduate, today) returns _ { succeeds }

  statements.assess(graduate, today)
}

// Says what each of the graduate's jobs has earned by the end of `today`, whether or not an award
// could use it. Jobs that add up to more than full time split each day in their listed order.
pub fn credit_earned(graduate: Graduate, today: Date) -> Earnings {
  // It answers just as `earnings_to` does, whose claims say what the answer is.
  claim never panics
  claim terminates
  claim result == earnings_to(graduate.history, today)

  earnings_to(graduate.history, today)
}
