// Lemmas that show where the search for a finishing day can begin and stop.
part of forecast

// Says that `later` differs from `accounts` at most in staying open for longer.
pub spec fn stays_open_longer(later: [Account], accounts: [Account]) -> Bool {
  later.size == accounts.size and every at in 0..accounts.size {
    later[at].first_day == accounts[at].first_day
      and later[at].required == accounts[at].required
      and later[at].buyout == accounts[at].buyout
      and later[at].last_day >= accounts[at].last_day
  }
}

pub proof fn outlook_is_nested(past: [Period], accounts: [Account]) {
  require is_nested(past, accounts.size), stays_open_longer(accounts, past[past.size - 1].accounts)
  claim is_nested(outlook(past, accounts), accounts.size)
}

// Says that `finish` is right, as far as the days up to `reached` can tell.
spec fn is_found_by(
  periods: [Period],
  history: History,
  today: Date,
  at: Int,
  reached: Int,
  finish: DayNumber?,
) -> Bool {
  match finish {
    some(day) => is_covered_by(periods, history, today, at, day)
      and not is_covered_by(periods, history, today, at, day - 1)
    none => not is_covered_by(periods, history, today, at, reached)
  }
}

pub proof fn covered_stays_covered(
  periods: [Period],
  history: History,
  today: Date,
  at: Int,
  earlier: Int,
  later: Int,
) {
  require calendar_start - 1 <= earlier <= later <= calendar_end
  claim if is_covered_by(periods, history, today, at, earlier) {
    is_covered_by(periods, history, today, at, later)
  }

  if is_covered_by(periods, history, today, at, earlier) {
    count = periods[periods.size - 1].accounts.size
    credit_only_grows(periods, count, history, earlier, later, today, at)
    less_is_due_later(periods[periods.size - 1].accounts[at], earlier, later)
  }
}

proof fn search_is_over(
  periods: [Period],
  history: History,
  today: Date,
  at: Int,
  reached: Int,
  finish: DayNumber?,
) {
  spec latest = periods[periods.size - 1].accounts

  require periods.size > 0, is_nested(periods, latest.size), 0 <= at < latest.size
  require calendar_start - 1 <= reached <= calendar_end,
    is_found_by(periods, history, today, at, reached, finish)
  require finish is not none or is_repaid_within(latest[at], calendar_start, reached)
  require finish is not none
    or reached >= latest[at].last_day
    or every day in reached + 1..=calendar_end {
      history.credit_on(Date.from_day_number(day), today) == 0
    }

  claim finishes_on(periods, history, today, at, finish)

  if finish is some(last) {
    prove every day: DayNumber {
      is_covered_by(periods, history, today, at, day) == (last <= day)
    } by {
      covered_stays_covered(periods, history, today, at, min(day, last), max(day, last - 1))
    }
  } else {
    only_repayments_change_what_is_due(latest[at], calendar_start, reached, calendar_end)
    nothing_is_served_late(periods, latest.size, history, reached, calendar_end, today, at)
    prove every day: DayNumber { not is_covered_by(periods, history, today, at, day) } by {
      covered_stays_covered(periods, history, today, at, day, calendar_end)
    }
  }
}
