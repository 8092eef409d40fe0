// Lemmas that show that a later statement allots each day as the forecast did, if nothing more is
// decided.
part of laws

spec fn are_alike_on(one: [Account], other: [Account], day: Int) -> Bool {
  one.size == other.size and every at in 0..one.size {
    is_open = one[at].first_day <= day <= one[at].last_day
    is_open == (other[at].first_day <= day <= other[at].last_day)
      and (not is_open or due_after(one[at], day - 1) == due_after(other[at], day - 1))
  }
}

proof fn alike_periods_allot_alike(
  served: [Int],
  one: [Period],
  other: [Period],
  day: Int,
  credit: Int,
) {
  require one.size == other.size, has_awards(one, served.size), has_awards(other, served.size)
  require every index in 0..one.size {
    (day <= one[index].ends) == (day <= other[index].ends)
      and (day > one[index].ends or are_alike_on(one[index].accounts, other[index].accounts, day))
  }

  decreases one.size
  claim after_day(served, one, day, credit) == after_day(served, other, day, credit)

  end = one.size - 1
  if end >= 0 {
    alike_periods_allot_alike(served, one[..end], other[..end], day, credit)
    before = after_day(served, one[..end], day, credit)
    if day <= one[end].ends {
      prove every at in 0..served.size {
        wanted(one[end].accounts[..at], before, day)
          == wanted(other[end].accounts[..at], before, day)
      }
    }
  }
}

proof fn each_need_is_wanted(served: [Int], accounts: [Account], day: Int) {
  require accounts.size <= served.size
  claim every at in 0..accounts.size {
    wanted(accounts[..at], served, day) + need(accounts[at], served[at], day)
      <= wanted(accounts, served, day)
  }

  if accounts.size > 0 {
    each_need_is_wanted(served, accounts[..accounts.size - 1], day)
  }
}

proof fn allotting_again_adds_nothing(served: [Int], accounts: [Account], day: Int, credit: Int) {
  require accounts.size == served.size, credit >= 0

  spec once = after_allotting(served, accounts, day, credit)
  claim after_allotting(once, accounts, day, credit - (once.sum() - served.sum())) == once

  credit_is_allotted(served, accounts, day, credit, served.size)
  each_need_is_wanted(served, accounts, day)
}

// Says that `new` is `was` with its last period running on to `later`.
spec fn runs_on(new: [Period], was: [Period], count: Int, later: Int) -> Bool {
  end = was.size - 1
  new.size == was.size > 0
    and has_awards(new, count)
    and has_awards(was, count)
    and was[end].ends <= later
    and new[end].ends == later
    and new[end].accounts == was[end].accounts
    and every index in 0..end {
      new[index].ends == was[index].ends
        and has_same_terms(
          new[index].accounts,
          was[index].accounts,
          was[index].accounts,
          was[index].ends,
        )
    }
}

proof fn day_comes_true(
  served: [Int],
  new: [Period],
  was: [Period],
  later: Int,
  day: Int,
  credit: Int,
) {
  require runs_on(new, was, served.size, later), day <= later, credit >= 0

  spec ahead = outlook(was, was[was.size - 1].accounts)
  claim after_day(served, ahead, day, credit) == after_day(served, new, day, credit)

  end = was.size - 1
  alike_periods_allot_alike(served, new[..end], was[..end], day, credit)
  periods_allot_what_is_left(served, was[..end], day, credit)
  allotting_again_adds_nothing(
    after_day(served, was[..end], day, credit),
    was[end].accounts,
    day,
    left_by(was[..end], served, day, credit),
  )
}

proof fn days_come_true(
  new: [Period],
  was: [Period],
  count: Int,
  history: History,
  today: Date,
  later: Date,
  last: Int,
) {
  require runs_on(new, was, count, later.day_number()), last <= later.day_number()
  require every date: Date {
    history.credit_on(date, today) == history.credit_on(date, later)
  }

  decreases max(last - calendar_start + 1, 0)
  claim after_days(outlook(was, was[was.size - 1].accounts), count, history, last, today)
    == after_days(new, count, history, last, later)

  if last >= calendar_start {
    days_come_true(new, was, count, history, today, later, last - 1)
    day_comes_true(
      after_days(new, count, history, last - 1, later),
      new,
      was,
      later.day_number(),
      last,
      history.credit_on(Date.from_day_number(last), later),
    )
  }
}

proof fn quiet_periods_run_on(
  new: [Period],
  was: [Period],
  awards: [Award],
  leave: [Leave],
  earlier: DayNumber,
  later: DayNumber,
) {
  require is_quiet(awards, leave, earlier, later),
    has_terms(new, awards, leave),
    has_terms(was, awards, leave)
  require divides(was.map(period => period.ends), awards, leave, earlier),
    divides(new.map(period => period.ends), awards, leave, later)
  require is_nested(was, awards.size),
    new.size > 0,
    new[new.size - 1].accounts == was[was.size - 1].accounts
  claim runs_on(new, was, awards.size, later)

  ends = new.map(period => period.ends)
  periods_carry_on(new, was, awards, leave, earlier, later)
  prove ends.has(ends[was.size - 1])
}

proof fn quiet_days_earn_the_same(history: History, earlier: Date, later: Date) {
  require earlier <= later,
    every job in history.jobs { not (job.accepted is some(made) and earlier < made <= later) }

  claim every date: Date {
    history.credit_on(date, earlier) == history.credit_on(date, later)
  }
}

proof fn quiet_ledgers_stay(award: Award, earlier: Date, later: Date) {
  require earlier <= later, is_unpaid_between(award, earlier, later)
  claim ledger_on(award, later) == ledger_on(award, earlier)

  same_repayments_make_same_ledger(award.repayments, earlier.day_number(), later.day_number())
}

proof fn quiet_obligations_stay(
  awards: [Award],
  absences: Absences,
  earlier: Date,
  later: Date,
  at: Int,
  was: Obligation,
  new: Obligation,
) {
  require is_quiet(awards, absences.leave, earlier.day_number(), later.day_number()),
    0 <= at < awards.size
  require is_unpaid_between(awards[at], earlier, later)
  require revise(awards[at], ledger_on(awards[at], earlier), absences, earlier) == was
  require revise(awards[at], ledger_on(awards[at], later), absences, later) == new
  claim new == was

  quiet_ledgers_stay(awards[at], earlier, later)
  terms_change_only_by_decisions(
    awards,
    absences.leave,
    earlier.day_number(),
    later.day_number(),
    at,
  )
  more_days_use_more(
    absences.leave,
    was.first_day,
    min(was.deadline, new.deadline),
    max(max(was.deadline, new.deadline) - 1, min(was.deadline, new.deadline)),
    later,
  )
}

proof fn quiet_days_make_no_award(awards: [Award], leave: [Leave], earlier: Date, later: Date) {
  require is_quiet(awards, leave, earlier.day_number(), later.day_number())
  claim made_by(awards, later) == made_by(awards, earlier)
  claim is_quiet(made_by(awards, earlier), leave, earlier.day_number(), later.day_number())

  prove every award in awards { award.is_made(earlier) == award.is_made(later) } by {
    prove if award.agreed is some(made) { is_decision_day(awards, leave, made.day_number()) }
  }
}

// If the trust decides nothing more, a later statement has the same terms, and the teaching that
// the forecast had by then.
proof fn the_outlook_comes_true(graduate: Graduate, today: Date, later: Date, at: Int) {
  spec awards = graduate.awards_on(today)

  require is_uneventful(graduate, today, later), 0 <= at < awards.size

  spec absences = Absences(graduate.history.leave)
  claim if assess(graduate, today) returns _
      and assess(graduate, later) returns after
      and revise_all(awards, absences, today) returns revised {
    ahead = as_agreed(periods_to(awards, absences, today), revised)
    served = after_days(ahead, awards.size, graduate.history, later.day_number(), today)
    reports(after.awards[at], revised[at], served[at])
  }

  history = graduate.history
  quiet_days_make_no_award(graduate.awards, history.leave, today, later)
  prove graduate.awards_on(later) == awards
  prove is_quiet(awards, absences.leave, today.day_number(), later.day_number())
  prove every award in awards { is_unpaid_between(award, today, later) }
  if assess(graduate, today) returns _
      and assess(graduate, later) returns after
      and revise_all(awards, absences, today) returns revised
      and revise_all(awards, absences, later) returns revised_later
      and periods_to(awards, absences, today) returns was
      and periods_to(awards, absences, later) returns new {
    prove every each in 0..awards.size { revised_later[each] == revised[each] } by {
      quiet_obligations_stay(
        awards,
        absences,
        today,
        later,
        each,
        revised[each],
        revised_later[each],
      )
    }

    current = was[was.size - 1].accounts
    prove current == revised.map(obligation => obligation.account())
    quiet_periods_run_on(new, was, awards, absences.leave, today.day_number(), later.day_number())

    quiet_days_earn_the_same(history, today, later)
    days_come_true(new, was, awards.size, history, today, later, later.day_number())
    prove reports(after.awards[at], revised_later[at], served_on(graduate, new, later)[at])
  }
}

// An award without a `paid_off` has no service remaining just when it's covered.
proof fn figures_follow_the_cover(
  award: Standing,
  obligation: Obligation,
  served: Int,
  day: DayNumber,
) {
  spec account = obligation.account()

  require reports(award, obligation, served), obligation.paid_off is none
  require is_repaid_within(account, calendar_start, day)

  claim (award.remaining == 0) == (served >= due_after(account, day))
  claim if award.repaid == 0 { award.status != :paid_off }
}
