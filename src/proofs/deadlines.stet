// Lemmas that count a run of days at once.
part of deadlines

proof fn days_between_leave_are_used(
  leave: [Leave],
  first: DayNumber,
  from: Int,
  to: Int,
  today: Date,
) {
  require first <= from <= to + 1, to <= calendar_end
  require every away in leave {
    if away.is_approved(today) {
      away.to.day_number() < from or to < away.from.day_number() or to < from
    }
  }

  decreases to - from + 1
  claim days_used(leave, first, to, today)
    == days_used(leave, first, from - 1, today) + to - from + 1

  if from <= to {
    days_between_leave_are_used(leave, first, from, to - 1, today)
  }
}

proof fn leave_uses_no_days(
  leave: [Leave],
  at: Int,
  first: DayNumber,
  from: Int,
  to: Int,
  today: Date,
) {
  require 0 <= at < leave.size, leave[at].is_approved(today), first <= from <= to + 1
  require leave[at].from.day_number() <= from, to <= leave[at].to.day_number()
  decreases to - from + 1
  claim days_used(leave, first, to, today) == days_used(leave, first, from - 1, today)

  if from <= to { leave_uses_no_days(leave, at, first, from, to - 1, today) }
}

pub proof fn more_days_use_more(
  leave: [Leave],
  first: DayNumber,
  last: Int,
  later: Int,
  today: Date,
) {
  require last <= later <= calendar_end
  decreases later - last
  claim days_used(leave, first, last, today) <= days_used(leave, first, later, today)

  if last < later { more_days_use_more(leave, first, last, later - 1, today) }
}
