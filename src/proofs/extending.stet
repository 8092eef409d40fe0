// Lemmas that show that extending every deadline gets no award served sooner within its own.
part of laws

// Each award that's still open on `day` has as much in `ahead` as it has in `behind`.
spec fn open_awards_lead(ahead: [Int], behind: [Int], agreed: [Account], day: Int) -> Bool {
  ahead.size == behind.size == agreed.size
    and every at in 0..agreed.size { day > agreed[at].last_day or ahead[at] >= behind[at] }
}

// On `day`, `one` differs from `other` only in leaving out awards whose agreed time has run out.
spec fn closes_sooner(one: [Account], other: [Account], agreed: [Account], day: Int) -> Bool {
  one.size == other.size == agreed.size and every at in 0..agreed.size {
    is_open = one[at].first_day <= day <= one[at].last_day
    if day > agreed[at].last_day {
      not is_open
    } else {
      due_after(one[at], day - 1) == due_after(other[at], day - 1)
        and is_open == (other[at].first_day <= day <= other[at].last_day)
    }
  }
}

proof fn fewer_awards_want_less(
  ahead: [Int],
  one: [Account],
  behind: [Int],
  other: [Account],
  agreed: [Account],
  day: Int,
  count: Int,
) {
  require open_awards_lead(ahead, behind, agreed, day), closes_sooner(one, other, agreed, day)
  require 0 <= count <= agreed.size
  decreases count
  claim wanted(one[..count], ahead, day) <= wanted(other[..count], behind, day)

  if count > 0 {
    fewer_awards_want_less(ahead, one, behind, other, agreed, day, count - 1)
  }
}

proof fn allotting_keeps_the_lead(
  ahead: [Int],
  one: [Account],
  more: Int,
  behind: [Int],
  other: [Account],
  less: Int,
  agreed: [Account],
  day: Int,
) {
  require open_awards_lead(ahead, behind, agreed, day),
    closes_sooner(one, other, agreed, day),
    more >= less
  claim open_awards_lead(
    after_allotting(ahead, one, day, more),
    after_allotting(behind, other, day, less),
    agreed,
    day,
  )
}

proof fn day_keeps_the_lead(
  ahead: [Int],
  one: [Period],
  behind: [Int],
  other: [Period],
  agreed: [Account],
  day: Int,
  credit: Int,
) {
  require open_awards_lead(ahead, behind, agreed, day), credit >= 0
  require one.size == other.size, has_awards(one, agreed.size), has_awards(other, agreed.size)
  require every index in 0..one.size {
    one[index].ends == other[index].ends
      and (day > one[index].ends
        or closes_sooner(one[index].accounts, other[index].accounts, agreed, day))
  }

  decreases one.size
  claim open_awards_lead(
    after_day(ahead, one, day, credit),
    after_day(behind, other, day, credit),
    agreed,
    day,
  )
  claim left_by(one, ahead, day, credit) >= left_by(other, behind, day, credit)

  end = one.size - 1
  if end >= 0 {
    day_keeps_the_lead(ahead, one[..end], behind, other[..end], agreed, day, credit)
    periods_allot_what_is_left(ahead, one, day, credit)
    periods_allot_what_is_left(behind, other, day, credit)
    if day <= one[end].ends {
      now_ahead = after_day(ahead, one[..end], day, credit)
      now_behind = after_day(behind, other[..end], day, credit)
      fewer_awards_want_less(
        now_ahead,
        one[end].accounts,
        now_behind,
        other[end].accounts,
        agreed,
        day,
        agreed.size,
      )
      allotting_keeps_the_lead(
        now_ahead,
        one[end].accounts,
        left_by(one[..end], ahead, day, credit),
        now_behind,
        other[end].accounts,
        left_by(other[..end], behind, day, credit),
        agreed,
        day,
      )
    }
  }
}

proof fn days_keep_the_lead(
  past: [Period],
  agreed: [Account],
  extended: [Account],
  history: History,
  today: Date,
  last: Int,
) {
  spec count = agreed.size
  spec one = outlook(past, agreed)
  spec other = outlook(past, extended)

  require is_nested(past, count), past[past.size - 1].accounts == agreed
  require stays_open_longer(extended, agreed), last <= calendar_end
  decreases max(last - calendar_start + 1, 0)

  claim open_awards_lead(
    after_days(one, count, history, last, today),
    after_days(other, count, history, last, today),
    agreed,
    last,
  )

  if last >= calendar_start {
    days_keep_the_lead(past, agreed, extended, history, today, last - 1)
    day_keeps_the_lead(
      after_days(one, count, history, last - 1, today),
      one,
      after_days(other, count, history, last - 1, today),
      other,
      agreed,
      last,
      history.credit_on(Date.from_day_number(last), today),
    )
  }
}

// An award that's served by its deadline when every deadline is extended is served anyway.
proof fn extensions_serve_nothing_sooner(
  past: [Period],
  agreed: [Account],
  extended: [Account],
  history: History,
  today: Date,
  at: Int,
  day: DayNumber,
) {
  require is_nested(past, agreed.size), past[past.size - 1].accounts == agreed
  require stays_open_longer(extended, agreed), 0 <= at < agreed.size
  claim if day <= agreed[at].last_day
      and is_covered_by(outlook(past, extended), history, today, at, day) {
    is_covered_by(outlook(past, agreed), history, today, at, calendar_end)
  }

  days_keep_the_lead(past, agreed, extended, history, today, day)
  covered_stays_covered(outlook(past, agreed), history, today, at, day, calendar_end)
}

proof fn status_follows_the_outlook(
  awards: [Standing],
  at: Int,
  revised: [Obligation],
  past: [Period],
  history: History,
  today: Date,
  day: DayNumber,
) {
  spec agreed = revised.map(obligation => obligation.account())
  spec ahead = as_agreed(past, revised)
  spec award = awards[at]

  require is_nested(past, revised.size), past[past.size - 1].accounts == agreed
  require 0 <= at < revised.size,
    awards.size == revised.size <= Size.max_items(),
    revised[at].paid_off is none,
    is_repaid_within(agreed[at], calendar_start, today.day_number())
  require award.deadline.day_number() == revised[at].deadline
  require has_right_status(award, today),
    has_right_finish(awards, at, revised, past, history, today)
  require (award.remaining == 0) == is_covered_by(ahead, history, today, at, today.day_number())

  claim is_covered_by(ahead, history, today, at, day)
    == (award.status is not :behind | :overdue
      and award.finishes is some(date)
      and date.day_number() <= day)

  extended = range_list(0, revised.size)
    .map(each => revised[each].extended_account(awards[each].remaining.units))
  deadline = revised[at].deadline
  covered_stays_covered(ahead, history, today, at, today.day_number(), calendar_end)
  covered_stays_covered(ahead, history, today, at, day, calendar_end)
  if is_covered_by(ahead, history, today, at, calendar_end) {
    // It gains nothing after its deadline, and no repayment is dated after today. So it's covered
    // by the later of those, and is on track or has ended.
    last = max(deadline, today.day_number())
    nothing_is_served_late(ahead, revised.size, history, last, calendar_end, today, at)
    only_repayments_change_what_is_due(agreed[at], calendar_start, last, calendar_end)
  } else if award.finishes is some(date) {
    // Its date supposes an extension, so that's after its deadline, and it's behind or overdue.
    extensions_serve_nothing_sooner(past, agreed, extended, history, today, at, date.day_number())
  }
}
