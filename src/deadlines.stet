// Moves a deadline to make up for approved leave.
import time { Date, DayNumber }
import ./history { Leave, is_paused_on }

// The numbers of 0000-01-01 and 9999-12-31, the first and last days that a Date can hold.
pub const calendar_start = -719_528
pub const calendar_end = 2_932_896

// How many of the days from `first` to `last` weren't approved leave.
pub spec fn days_used(leave: [Leave], first: DayNumber, last: Int, today: Date) -> Int {
  require last <= calendar_end
  decreases max(last - first + 1, 0)

  if last < first { return 0 }
  is_paused = is_paused_on(leave, Date.from_day_number(last), today)
  days_used(leave, first, last - 1, today) + if is_paused { 0 } else { 1 }
}

// Returns the day on which `days_allowed` run out, counting from `first` and skipping approved
// leave. Returns none if that's past the end of the calendar.
pub fn last_day(leave: [Leave], first: DayNumber, days_allowed: Int, today: Date) -> DayNumber? {
  require days_allowed >= 1

  // Approved leave uses up none of the time allowed, and adds none to it.
  claim if result is some(last) {
    days_used(leave, first, last, today) == days_allowed
      and days_used(leave, first, last - 1, today) == days_allowed - 1
  }

  claim if result is none { days_used(leave, first, calendar_end, today) < days_allowed }

  var used = 0
  for day in first..calendar_end + 1 {
    invariant used == days_used(leave, first, day - 1, today) and used < days_allowed

    if is_paused_on(leave, Date.from_day_number(day), today) { continue }
    used += 1
    if used == days_allowed { return day }
  }

  none
}
