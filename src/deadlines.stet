// Moves a deadline to make up for approved leave.
part proofs/deadlines

import time { Date, DayNumber }
import ./history { Leave, is_paused_on }

// The numbers of 0000-01-01 and 9999-12-31, the first and last days that a Date can hold.
pub const calendar_start = -719_528
pub const calendar_end = 2_932_896

// A graduate's leave, earliest first, so that a deadline takes one pass over it.
pub type Absences { pub readonly leave: List<Leave> }
  claim every at in 0..@leave.size {
    every later in at..@leave.size {
      @leave[at].from.day_number() <= @leave[later].from.day_number()
    }
  }

pub fn Absences.new(leave: [Leave]) -> Absences {
  claim is_permutation(result.leave, leave)

  Absences { leave: leave.sorted_by(away => away.from.day_number()) }
}

// How many of the days from `first` to `last` weren't approved leave.
pub spec fn days_used(leave: [Leave], first: DayNumber, last: Int, today: Date) -> Int {
  require last <= calendar_end
  decreases max(last - first + 1, 0)

  if last < first { return 0 }
  is_paused = is_paused_on(leave, Date.from_day_number(last), today)
  days_used(leave, first, last - 1, today) + if is_paused { 0 } else { 1 }
}

// Returns the day on which `days_allowed` run out, counting from `first` and skipping approved
// leave. Returns none if that's past the end of the calendar.
pub fn last_day(
  absences: Absences,
  first: DayNumber,
  days_allowed: Int,
  today: Date,
) -> DayNumber? {
  require days_allowed >= 1

  // Approved leave uses up none of the time allowed, and adds none to it.
  claim if result is some(last) {
    days_used(absences.leave, first, last, today) == days_allowed
      and days_used(absences.leave, first, last - 1, today) == days_allowed - 1
  }

  claim if result is none {
    days_used(absences.leave, first, calendar_end, today) < days_allowed
  }

  var next: Int = first, left = days_allowed
  for at, away in absences.leave {
    invariant days_used(absences.leave, first, next - 1, today) == days_allowed - left
    invariant every earlier in absences.leave[..at] {
      if earlier.is_approved(today) { earlier.to.day_number() < next }
    }

    if not away.is_approved(today) or away.to.day_number() < next { continue }
    days_before = max(away.from.day_number() - next, 0)
    if days_before >= left { break }

    proof days_between_leave_are_used(absences.leave, first, next, next + days_before - 1, today)
    proof leave_uses_no_days(
      absences.leave,
      at,
      first,
      next + days_before,
      away.to.day_number(),
      today,
    )
    left -= days_before
    next = away.to.day_number() + 1
  }

  proof days_between_leave_are_used(
    absences.leave,
    first,
    next,
    min(next + left - 1, calendar_end),
    today,
  )
  if left > calendar_end - next + 1 { return none }
  proof days_between_leave_are_used(absences.leave, first, next, next + left - 2, today)
  next + left - 1
}
