// Works out the finishing dates on a statement, from one forecast with the deadlines as they are
// and another with them extended.
part proofs/finishes

import time { Date, DayNumber }
import ./accounts { Account, Credit, Period, is_nested }
import ./deadlines { calendar_end }
import ./forecast { finishes_on, finishing_days, is_covered_by, outlook }
import ./history { History }
import ./obligations { Obligation }
import ./standings { Standing }

// The first day by which each award is covered, or none if it never is.
pub data Forecasts {
  in_time: List<DayNumber?>,  // With the deadlines as they are.
  at_last: List<DayNumber?>,  // If each award with service remaining is extended tomorrow.
}

// Runs both forecasts, for awards that have been given `served` so far.
pub fn Forecasts.new(
  revised: [Obligation],
  served: [Credit],
  past: [Period],
  history: History,
  today: Date,
) -> Forecasts {
  proved require is_nested(past, revised.size), served.size == revised.size
  proved require every at in 0..revised.size {
    past[past.size - 1].accounts[at] == revised[at].account()
      and served[at] <= revised[at].terms.service_days * 100
  }

  claim never panics
  claim are_forecast(result, revised, served, past, history, today)

  current = revised.map(obligation => obligation.account())
  extended = extended_accounts(revised, served)
  Forecasts {
    in_time: finishing_days(past, current, history, today),
    at_last: finishing_days(past, extended, history, today),
  }
}

pub spec fn are_forecast(
  forecasts: Forecasts,
  revised: [Obligation],
  served: [Credit],
  past: [Period],
  history: History,
  today: Date,
) -> Bool {
  forecasts.in_time.size == forecasts.at_last.size == served.size == revised.size
    and revised.size <= Size.max_items()
    and (every at in 0..revised.size { served[at] <= revised[at].terms.service_days * 100 })
    and every at in 0..revised.size {
      extended = outlook(past, extended_accounts(revised, served))
      finishes_on(as_agreed(past, revised), history, today, at, forecasts.in_time[at])
        and finishes_on(extended, history, today, at, forecasts.at_last[at])
    }
}

fn extended_accounts(revised: [Obligation], served: [Credit]) -> List<Account> {
  proved require served.size == revised.size
  proved require every at in 0..revised.size { served[at] <= revised[at].terms.service_days * 100 }

  List.filled_by(revised.size, at => {
    revised[at].extended_account(revised[at].remaining(revised[at].terms.required() - served[at]))
  })
}

// Returns the overall date. It's none if there are no awards, or if one of them never ends.
pub fn last_finish(standings: [Standing], covered_by: [DayNumber?]) -> Date? {
  require standings.size == covered_by.size
  claim every day: DayNumber {
    (result is some(last) and last.day_number() <= day)
      == (standings.size > 0 and every at, award in standings {
        last_day(award, covered_by[at]) is some(ends) and ends <= day
      })
  }

  var days = List<DayNumber>()
  for at, award in standings {
    invariant days.size == at
      and every done in 0..at { last_day(standings[done], covered_by[done]) == days[done] }

    days.push(try last_day(award, covered_by[at]))
  }

  days.max().map(day => Date.from_day_number(day))
}

// An award that has ended keeps its own date, and any other goes on until `covered_by`.
fn last_day(award: Standing, covered_by: DayNumber?) -> DayNumber? {
  if award.status is :completed | :paid_off { award.finishes?.day_number() } else { covered_by }
}

// The past, and then today's terms from tomorrow on.
pub spec fn as_agreed(past: [Period], revised: [Obligation]) -> [Period] {
  outlook(past, revised.map(obligation => obligation.account()))
}

// The same, if each award with service remaining is extended tomorrow for as long as it takes.
pub spec fn if_extended(past: [Period], revised: [Obligation], awards: [Standing]) -> [Period] {
  require awards.size == revised.size <= Size.max_items()

  outlook(
    past,
    List.filled_by(revised.size, at => revised[at].extended_account(awards[at].remaining.units)),
  )
}

// An award finishes on the first day by which it's covered, or on that of its `paid_off` if that's
// earlier. An extension is only supposed if today's terms never get it there.
pub spec fn has_right_finish(
  awards: [Standing],
  at: Int,
  revised: [Obligation],
  past: [Period],
  history: History,
  today: Date,
) -> Bool {
  require 0 <= at < awards.size, awards.size == revised.size <= Size.max_items()

  finish = awards[at].finishes?.day_number()
  last = revised[at].paid_off?.on.day_number() else calendar_end
  if is_covered_by(as_agreed(past, revised), history, today, at, last) {
    finishes_on(as_agreed(past, revised), history, today, at, finish)
  } else if revised[at].paid_off is some(payment) {
    awards[at].finishes == payment.on
  } else {
    finishes_on(if_extended(past, revised, awards), history, today, at, finish)
  }
}

// Says that `finish` is the first day by which every award that has ended has reached its own
// date, and every other is covered with the deadlines extended. It's none if there's no such
// day, or no award.
pub spec fn is_last_finish(
  finish: Date?,
  awards: [Standing],
  revised: [Obligation],
  past: [Period],
  history: History,
  today: Date,
) -> Bool {
  opaque

  require awards.size == revised.size <= Size.max_items()

  every day: DayNumber {
    (finish is some(last) and last.day_number() <= day)
      == (awards.size > 0 and every at, award in awards {
        if award.status is :completed | :paid_off {
          award.finishes is some(date) and date.day_number() <= day
        } else {
          is_covered_by(if_extended(past, revised, awards), history, today, at, day)
        }
      })
  }
}
