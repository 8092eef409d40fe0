// Lemmas that show that an award has no part in the periods until it's made.
part of laws

proof fn rows_line_up(awards: [Award], today: Date, at: Int) {
  require 0 <= at < awards.size
  claim row(awards, at + 1, today)
    == row(awards, at, today) + if awards[at].is_made(today) { 1 } else { 0 }
  claim row(awards, at + 1, today) <= made_by(awards, today).size
  claim if awards[at].is_made(today) {
    made_by(awards, today)[row(awards, at, today)] == awards[at]
  }
}

proof fn later_awards_line_up(awards: [Award], today: Date, at: Int) {
  require 0 <= at < awards.size

  spec later = made_after(awards, today)
  claim made_by(awards, today).size + later.size == awards.size
  claim if not awards[at].is_made(today) { later[at - row(awards, at, today)] == awards[at] }

  prove made_after(awards[..at], today).size == at - row(awards, at, today)
}

proof fn made_awards_stay_made(awards: [Award], earlier: Date, later: Date) {
  require earlier <= later
  decreases awards.size
  claim made_by(made_by(awards, later), earlier) == made_by(awards, earlier)

  if awards.last() is some(last) {
    before = awards[..awards.size - 1]
    made_awards_stay_made(before, earlier, later)
  }
}

proof fn later_rows_keep_their_order(awards: [Award], earlier: Date, later: Date, at: Int) {
  require earlier <= later, 0 <= at <= awards.size
  claim made_by(made_by(awards, later), earlier) == made_by(awards, earlier)
  claim row(awards, at, later) <= made_by(awards, later).size
  claim row(made_by(awards, later), row(awards, at, later), earlier) == row(awards, at, earlier)

  made_awards_stay_made(awards[..at], earlier, later)
}

// A record can have no variation that's dated before its award was made.
proof fn unmade_awards_start_no_period(
  ends: [DayNumber],
  awards: [Award],
  leave: [Leave],
  today: Date,
) {
  require divides(ends, made_by(awards, today), leave, today.day_number())
  claim divides(ends, awards, leave, today.day_number())

  prove every day in calendar_start..today.day_number() {
    is_decision_day(awards, leave, day + 1)
      == is_decision_day(made_by(awards, today), leave, day + 1)
  }
}

// Says that `rows` has each award's position on a statement of `today`, and skips those not made.
spec fn numbers(rows: [Int], awards: [Award], today: Date) -> Bool {
  made = made_by(awards, today)
  is_numbering(rows, awards.size, made.size) and every at, award in awards {
    rows[at] == row(awards, at, today)
      and is_kept(rows, at) == award.is_made(today)
      and (not is_kept(rows, at) or made[rows[at]] == award)
  }
}

spec fn rows_on(awards: [Award], today: Date) -> [Int] {
  range_list(0, awards.size + 1).map(at => row(awards, at, today))
}

proof fn rows_number_the_awards(awards: [Award], today: Date) {
  spec rows = rows_on(awards, today)
  claim numbers(rows, awards, today)

  made = made_by(awards, today)
  prove every at in 0..awards.size {
    0 <= rows[at] <= rows[at + 1] <= min(rows[at] + 1, made.size)
      and is_kept(rows, at) == awards[at].is_made(today)
      and (not is_kept(rows, at) or made[rows[at]] == awards[at])
  } by {
    rows_line_up(awards, today, at)
  }
}

// Fills each gap in the accounts of `few` with one of `others`, though it needs nothing.
spec fn filled_in(few: Period, others: Period, rows: [Int]) -> Period {
  require is_numbering(rows, others.accounts.size, few.accounts.size)
  claim result.ends == few.ends and has_same_needs(result.accounts, few.accounts, rows)
  claim every at in 0..others.accounts.size {
    is_kept(rows, at) or result.accounts[at] == Account { ..others.accounts[at], required: 0 }
  }

  accounts = range_list(0, others.accounts.size).map(at => {
    if is_kept(rows, at) {
      few.accounts[rows[at]]
    } else {
      Account { ..others.accounts[at], required: 0 }
    }
  })

  Period { ends: few.ends, accounts }
}

proof fn quiet_days_keep_the_days(
  account: Account,
  awards: [Award],
  at: Int,
  leave: [Leave],
  earlier: DayNumber,
  later: DayNumber,
) {
  require 0 <= at < awards.size,
    is_quiet(awards, leave, earlier, later),
    has_days_of(account, awards[at], leave, later),
    has_repayments_of(account.buyout, awards[at], later)
  claim has_repayments_of(account.buyout, awards[at], earlier)
  claim has_days_of(Account { ..account, required: 0 }, awards[at], leave, earlier)

  terms_change_only_by_decisions(awards, leave, earlier, later, at)
  prove repaid_by(awards[at].repayments, earlier - 1) <= repaid_by(awards[at].repayments, later - 1)
}

// Filled in from a later statement's periods, the earlier one's have the terms of every award.
proof fn filled_periods_have_terms(
  all: [Period],
  was: [Period],
  new: [Period],
  awards: [Award],
  leave: [Leave],
  rows: [Int],
  today: Date,
) {
  require numbers(rows, awards, today), all.size == was.size <= new.size
  require has_terms(was, made_by(awards, today), leave), has_terms(new, awards, leave)
  require every index in 0..was.size {
    was[index].ends <= today.day_number()
      and is_quiet(awards, leave, was[index].ends, new[index].ends)
      and all[index] == filled_in(was[index], new[index], rows)
  }

  claim has_same_periods(all, was, rows)
  claim has_terms(all, awards, leave)

  prove has_awards(all, awards.size)
  prove every index in 0..all.size {
    every at in 0..awards.size {
      has_days_of(all[index].accounts[at], awards[at], leave, all[index].ends)
        and has_repayments_of(all[index].accounts[at].buyout, awards[at], all[index].ends)
    }
  } by {
    if not is_kept(rows, at) {
      quiet_days_keep_the_days(
        new[index].accounts[at],
        awards,
        at,
        leave,
        was[index].ends,
        new[index].ends,
      )
    }
  }
}
