// Divides a graduate's past into periods, with a new one for each date that the trust made or
// varied an award, or approved leave.
part proofs/nesting

import time { Date, DayNumber }
import ./accounts { Account, Buyout, Period, has_awards, is_nested }
import ./awards { Award }
import ./deadlines { Absences, calendar_end, calendar_start, days_used, more_days_use_more }
import ./history { Leave }
import ./ledger { Ledger, repaid_by }
import ./obligations { fits_calendar, has_room, ledger_on }

pub spec fn is_decision_day(awards: [Award], leave: [Leave], day: Int) -> Bool {
  (any award in awards {
    award.agreed?.day_number() == day
      or any variation in award.variations { variation.agreed.day_number() == day }
  }) or (any away in leave { away.approved is some(made) and made.day_number() == day })
}

// The service that's set for the award on `day`. There's none until the award is made.
pub spec fn service_on(award: Award, day: DayNumber) -> Int {
  date = Date.from_day_number(day)
  if award.is_made(date) { award.service_days_on(date) * 100 } else { 0 }
}

// Says that teaching on `day` isn't too late for the award, going by its deadline on `as_of`.
pub spec fn is_in_time(award: Award, leave: [Leave], day: DayNumber, as_of: DayNumber) -> Bool {
  date = Date.from_day_number(as_of)
  days_used(leave, award.starts.day_number(), day - 1, date) < award.days_allowed_on(date)
    and not (award.paid_off is some(payment) and payment.on.day_number() < day)
}

// Says that the account is open on the days that counted for the award on `as_of`.
pub spec fn has_days_of(account: Account, award: Award, leave: [Leave], as_of: DayNumber) -> Bool {
  opaque
  account.first_day == award.starts.day_number() and every day in account.first_day..=as_of {
    (day <= account.last_day) == is_in_time(award, leave, day, as_of)
  }
}

// Says that `buyout` has the award's repayments from before `as_of`, at its terms on that day.
pub spec fn has_repayments_of(buyout: Frozen<Buyout>?, award: Award, as_of: DayNumber) -> Bool {
  opaque
  date = Date.from_day_number(as_of)
  found = buyout else return repaid_by(award.repayments, as_of - 1) == 0
  found.terms.amount == award.amount_on(date)
    and found.terms.service_days == award.service_days_on(date)
    and every day in calendar_start - 1..as_of {
      repaid_by(found.ledger.repayments, day) == repaid_by(award.repayments, day)
    }
}

// Says that a new period begins on each day of a decision, and on no other.
pub spec fn divides(ends: [DayNumber], awards: [Award], leave: [Leave], today: DayNumber) -> Bool {
  opaque
  ends.size > 0
    and ends[ends.size - 1] == today
    and (every at in 0..ends.size {
      every later in at + 1..ends.size { ends[at] < ends[later] }
    })
    and every day in calendar_start..today {
      ends.has(day) == is_decision_day(awards, leave, day + 1)
    }
}

// Says that each period has each award's deadline and repayments as they stood then, and the least
// service that the award has needed since.
pub spec fn has_terms(periods: [Period], awards: [Award], leave: [Leave]) -> Bool {
  has_awards(periods, awards.size) and every index, period in periods {
    every at, award in awards {
      has_days_of(period.accounts[at], award, leave, period.ends)
        and has_repayments_of(period.accounts[at].buyout, award, period.ends)
        and period.accounts[at].required
          == if index + 1 < periods.size {
            min(service_on(award, period.ends), periods[index + 1].accounts[at].required)
          } else {
            service_on(award, period.ends)
          }
    }
  }
}

// Returns the periods up to `today`, oldest first. Every deadline has to be in the calendar then.
pub fn periods_to(awards: [Award], absences: Absences, today: Date) -> List<Period> {
  proved require every award in awards { fits_calendar(award, absences.leave, today) }
  claim divides(result.map(period => period.ends), awards, absences.leave, today.day_number())
  claim has_terms(result, awards, absences.leave)
  claim is_nested(result, awards.size)
  claim every at, award in awards {
    if award.is_made(today) {
      obligations.revise(award, ledger_on(award, today), absences, today) is some(obligation)
        and result[result.size - 1].accounts[at] == obligation.account()
    }
  }

  last_days = period_ends(awards, absences.leave, today)
  prove every ends in last_days {
    every award in awards {
      fits_calendar(award, absences.leave, Date.from_day_number(ends))
    }
  } by {
    // A deadline only ever moves later, so one that fits today fitted then.
    earlier_deadlines_fit(award, absences.leave, Date.from_day_number(ends), today)
  }

  ledgers = awards.map(award => ledger_on(award, today))
  var periods = last_days.map(ends => period_to(awards, ledgers, absences, ends))
  spec stood = periods
  pass_cuts_back(edit periods)
  prove periods.map(period => period.ends) == last_days
  proof cut_periods_have_terms(periods, stood, awards, absences.leave)
  proof periods_are_nested(periods, awards, absences.leave, today.day_number())
  periods
}

spec fn has_cuts_passed_back(periods: [Period], stood: [Period]) -> Bool {
  periods.size == stood.size > 0
    and periods[periods.size - 1] == stood[periods.size - 1]
    and every index in 0..periods.size - 1 {
      periods[index].ends == stood[index].ends
        and is_cut_to(periods[index].accounts, stood[index].accounts, periods[index + 1].accounts)
    }
}

// Leaves no period needing more service than the next one does.
fn pass_cuts_back(edit periods: [Period]) {
  spec stood = old periods
  proved require periods.size > 0 and has_awards(periods, periods[0].accounts.size)
  claim has_cuts_passed_back(periods, stood)

  for later in reverse 1..periods.size {
    periods[later - 1].accounts = cut_to(periods[later - 1].accounts, periods[later].accounts)
  }
}

spec fn is_cut_to(cut: [Account], accounts: [Account], later: [Account]) -> Bool {
  cut.size == accounts.size == later.size and every at in 0..cut.size {
    cut[at] == Account { ..accounts[at], required: min(accounts[at].required, later[at].required) }
  }
}

// A cut in service reaches back, as if the award had never needed more.
fn cut_to(accounts: [Account], later: [Account]) -> List<Account> {
  require accounts.size == later.size
  claim is_cut_to(result, accounts, later)

  List.filled_by(accounts.size, at => Account {
    ..accounts[at],
    required: min(accounts[at].required, later[at].required),
  })
}

spec fn is_up_to_date(ledger: Ledger, award: Award, as_of: DayNumber) -> Bool {
  every day in calendar_start - 1..as_of {
    repaid_by(ledger.repayments, day) == repaid_by(award.repayments, day)
  }
}

fn period_to(
  awards: [Award],
  ledgers: [Frozen<Ledger>],
  absences: Absences,
  ends: DayNumber,
) -> Period {
  proved require ledgers.size == awards.size and every at, award in awards {
    fits_calendar(award, absences.leave, Date.from_day_number(ends))
      and has_room(ledgers[at].value, award.paid_off)
  }

  proved require every at, award in awards { is_up_to_date(ledgers[at].value, award, ends) }

  claim result.ends == ends and result.accounts.size == awards.size
  claim every at, award in awards {
    has_days_of(result.accounts[at], award, absences.leave, ends)
      and has_repayments_of(result.accounts[at].buyout, award, ends)
      and result.accounts[at].required == service_on(award, ends)
      and obligations.revise(award, ledgers[at], absences, Date.from_day_number(ends))
        is some(obligation)
      and result.accounts[at]
        == Account { ..obligation.account(), required: result.accounts[at].required }
  }

  accounts = List.filled_by(awards.size, at => account_on(awards[at], ledgers[at], absences, ends))
  Period { ends, accounts }
}

// A period ends on the day before a decision, and the last one ends today.
fn period_ends(awards: [Award], leave: [Leave], today: Date) -> List<DayNumber> {
  claim divides(result, awards, leave, today.day_number())

  days = decision_days(awards, leave)
  var ends: List<DayNumber> = [today.day_number()]
  for at, day in days {
    invariant ends.has(today.day_number()) and every end in ends { end <= today.day_number() }
    invariant every end in calendar_start..today.day_number() {
      ends.has(end) == days[..at].has(end + 1)
    }

    if calendar_start < day <= today.day_number() { ends.push(day - 1) }
  }

  spec unsorted = ends
  ends.sort()
  ends.dedup()
  prove every end: DayNumber { ends.has(end) == unsorted.has(end) }
  ends
}

fn decision_days(awards: [Award], leave: [Leave]) -> List<DayNumber> {
  claim every day: DayNumber { result.has(day) == is_decision_day(awards, leave, day) }

  var days = List<DayNumber>()
  for award in awards {
    if award.agreed is some(date) { days.push(date.day_number()) }
    spec before = days
    for done, variation in award.variations {
      invariant every day: DayNumber {
        days.has(day)
          == (before.has(day)
            or any each in award.variations[..done] { each.agreed.day_number() == day })
      }

      days.push(variation.agreed.day_number())
    }
  }

  for away in leave {
    if away.approved is some(date) { days.push(date.day_number()) }
  }

  days
}

fn account_on(award: Award, ledger: Frozen<Ledger>, absences: Absences, day: DayNumber) -> Account {
  proved require has_room(ledger.value, award.paid_off), is_up_to_date(ledger.value, award, day)
  proved require fits_calendar(award, absences.leave, Date.from_day_number(day))
  claim never panics
  claim has_days_of(result, award, absences.leave, day)
  claim has_repayments_of(result.buyout, award, day)
  claim result.required == service_on(award, day)
  claim obligations.revise(award, ledger, absences, Date.from_day_number(day)) is some(obligation)
    and result == Account { ..obligation.account(), required: result.required }

  obligation = obligations.revise(award, ledger, absences, Date.from_day_number(day))
    else panic("a deadline is never later than it is today")
  prove every other in obligation.first_day..=day {
    (other <= obligation.deadline)
      == (days_used(absences.leave, obligation.first_day, other - 1, Date.from_day_number(day))
        < obligation.terms.days_allowed)
  } by {
    more_days_use_more(
      absences.leave,
      obligation.first_day,
      min(other, obligation.deadline + 1) - 1,
      max(other - 1, obligation.deadline - 1),
      Date.from_day_number(day),
    )
  }

  // An award needs nothing until it's made, so it reaches back just as a rise in service does.
  account = obligation.account()
  if award.is_made(Date.from_day_number(day)) {
    account
  } else {
    Account { ..account, required: 0 }
  }
}

// Says that nothing was decided after `earlier`, up to and including `later`.
pub spec fn is_quiet(
  awards: [Award],
  leave: [Leave],
  earlier: DayNumber,
  later: DayNumber,
) -> Bool {
  earlier <= later and every day in earlier + 1..=later { not is_decision_day(awards, leave, day) }
}

// So a period's terms, which are those of its last day, stood on every one of its days.
pub proof fn terms_change_only_by_decisions(
  awards: [Award],
  leave: [Leave],
  earlier: DayNumber,
  later: DayNumber,
  at: Int,
) {
  require is_quiet(awards, leave, earlier, later), 0 <= at < awards.size

  spec from = Date.from_day_number(earlier)
  spec to = Date.from_day_number(later)
  spec first = awards[at].starts.day_number()
  claim service_on(awards[at], earlier) == service_on(awards[at], later)
  claim awards[at].amount_on(from) == awards[at].amount_on(to)
  claim awards[at].service_days_on(from) == awards[at].service_days_on(to)
  claim awards[at].days_allowed_on(from) == awards[at].days_allowed_on(to)

  claim every last: DayNumber {
    days_used(leave, first, last, from) == days_used(leave, first, last, to)
  } by {
    same_days_are_used(leave, first, last, from, to)
  }

  claim every day: DayNumber {
    is_in_time(awards[at], leave, day, earlier) == is_in_time(awards[at], leave, day, later)
  }

  prove awards[at].is_made(from) == awards[at].is_made(to) by {
    prove if awards[at].agreed is some(made) { is_decision_day(awards, leave, made.day_number()) }
  }

  prove every each in awards[at].variations { (each.agreed <= from) == (each.agreed <= to) } by {
    prove is_decision_day(awards, leave, each.agreed.day_number())
  }

  prove every away in leave { away.is_approved(from) == away.is_approved(to) } by {
    prove if away.approved is some(made) { is_decision_day(awards, leave, made.day_number()) }
  }
}

proof fn same_days_are_used(
  leave: [Leave],
  first: DayNumber,
  last: Int,
  earlier: Date,
  later: Date,
) {
  require last <= calendar_end,
    every away in leave { away.is_approved(earlier) == away.is_approved(later) }
  decreases max(last - first + 1, 0)
  claim days_used(leave, first, last, later) == days_used(leave, first, last, earlier)

  if last >= first { same_days_are_used(leave, first, last - 1, earlier, later) }
}
