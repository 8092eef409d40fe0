// Lemmas that show that more credit, or more periods, leave no award worse off.
part of laws

// Each award has as much in `ahead` as it has in `behind`, or else all that `limits` require.
spec fn is_ahead(ahead: [Int], behind: [Int], limits: [Account]) -> Bool {
  ahead.size == behind.size == limits.size
    and every at in 0..ahead.size { ahead[at] >= min(behind[at], limits[at].required) }
}

// Up to `last`, the two are open on the same days. They need the same teaching on each, unless
// `limit` cuts it.
spec fn is_same_account(new: Account, was: Account, limit: Int, last: Int) -> Bool {
  new.first_day == was.first_day
    and new.required == min(was.required, limit)
    and max(min(new.last_day, last), new.first_day - 1)
      == max(min(was.last_day, last), was.first_day - 1)
    and every day in calendar_start - 1..last {
      due_after(new, day) == min(due_after(was, day), limit)
    }
}

spec fn has_same_terms(new: [Account], was: [Account], limits: [Account], last: Int) -> Bool {
  new.size == was.size == limits.size
    and every at in 0..new.size { is_same_account(new[at], was[at], limits[at].required, last) }
}

// Says that `new` begins with the periods of `was`, as far as the days up to `last` can tell.
spec fn carries_on(new: [Period], was: [Period], limits: [Account], last: Int) -> Bool {
  was.size <= new.size
    and has_awards(new, limits.size)
    and has_awards(was, limits.size)
    and every index in 0..was.size {
      min(new[index].ends, last) == min(was[index].ends, last)
        and has_same_terms(
          new[index].accounts,
          was[index].accounts,
          limits,
          min(was[index].ends, last),
        )
    }
}

proof fn less_is_wanted(
  ahead: [Int],
  new: [Account],
  behind: [Int],
  was: [Account],
  limits: [Account],
  day: Int,
  last: Int,
  count: Int,
) {
  require is_ahead(ahead, behind, limits),
    has_same_terms(new, was, limits, last),
    day <= last,
    0 <= count <= limits.size
  decreases count
  claim wanted(new[..count], ahead, day) <= wanted(was[..count], behind, day)

  if count > 0 {
    less_is_wanted(ahead, new, behind, was, limits, day, last, count - 1)
  }
}

// The earlier accounts want less of a larger credit, so more of it reaches each later one.
proof fn allotting_stays_ahead(
  ahead: [Int],
  new: [Account],
  more: Int,
  behind: [Int],
  was: [Account],
  less: Int,
  limits: [Account],
  day: Int,
  last: Int,
) {
  require is_ahead(ahead, behind, limits),
    has_same_terms(new, was, limits, last),
    day <= last,
    more >= less
  claim is_ahead(
    after_allotting(ahead, new, day, more),
    after_allotting(behind, was, day, less),
    limits,
  )
}

// Any periods that `new` has beyond those of `was` only add to what the awards have.
proof fn day_stays_ahead(
  ahead: [Int],
  new: [Period],
  more: Int,
  behind: [Int],
  was: [Period],
  less: Int,
  limits: [Account],
  day: Int,
  last: Int,
) {
  require is_ahead(ahead, behind, limits),
    carries_on(new, was, limits, last),
    day <= last,
    more >= less >= 0
  decreases new.size
  claim is_ahead(after_day(ahead, new, day, more), after_day(behind, was, day, less), limits)
  claim if new.size == was.size {
    left_by(new, ahead, day, more) >= left_by(was, behind, day, less)
  }

  end = new.size - 1
  if new.size > was.size {
    day_stays_ahead(ahead, new[..end], more, behind, was, less, limits, day, last)
  } else if end >= 0 {
    day_stays_ahead(ahead, new[..end], more, behind, was[..end], less, limits, day, last)
    periods_allot_what_is_left(ahead, new, day, more)
    periods_allot_what_is_left(behind, was, day, less)
    if day <= was[end].ends {
      now_ahead = after_day(ahead, new[..end], day, more)
      now_behind = after_day(behind, was[..end], day, less)
      until = min(was[end].ends, last)
      less_is_wanted(
        now_ahead,
        new[end].accounts,
        now_behind,
        was[end].accounts,
        limits,
        day,
        until,
        limits.size,
      )
      allotting_stays_ahead(
        now_ahead,
        new[end].accounts,
        left_by(new[..end], ahead, day, more),
        now_behind,
        was[end].accounts,
        left_by(was[..end], behind, day, less),
        limits,
        day,
        until,
      )
    }
  }
}

proof fn days_stay_ahead(
  new: [Period],
  more: History,
  later: Date,
  was: [Period],
  less: History,
  earlier: Date,
  limits: [Account],
  last: Int,
) {
  require last <= calendar_end, carries_on(new, was, limits, last)
  require every date: Date {
    date.day_number() > last or more.credit_on(date, later) >= less.credit_on(date, earlier)
  }

  decreases max(last - calendar_start + 1, 0)
  claim is_ahead(
    after_days(new, limits.size, more, last, later),
    after_days(was, limits.size, less, last, earlier),
    limits,
  )

  if last >= calendar_start {
    days_stay_ahead(new, more, later, was, less, earlier, limits, last - 1)
    date = Date.from_day_number(last)
    day_stays_ahead(
      after_days(new, limits.size, more, last - 1, later),
      new,
      more.credit_on(date, later),
      after_days(was, limits.size, less, last - 1, earlier),
      was,
      less.credit_on(date, earlier),
      limits,
      last,
      last,
    )
  }
}

proof fn more_served_costs_no_more(
  ahead: Obligation,
  lower: Standing,
  more: Int,
  behind: Obligation,
  higher: Standing,
  less: Int,
) {
  require ahead.terms == behind.terms,
    ahead.paid_off == behind.paid_off,
    ahead.ledger == behind.ledger
  require less <= more, reports(lower, ahead, more), reports(higher, behind, less)
  claim lower.price <= higher.price
}
