// Divides a graduate's past into periods, with a new one for each date that the trust varied an
// award or approved leave.
import time { Date, DayNumber }
import ./accounts { Account, Period }
import ./awards { Award }
import ./deadlines { Absences, calendar_start }
import ./history { Leave }
import ./obligations

// Returns the periods up to `today`, oldest first. Every deadline has to be in the calendar then.
pub fn periods_to(awards: [Award], absences: Absences, today: Date) -> List<Period> {
  var periods = period_ends(awards, absences.leave, today).map(ends => {
    Period { ends, accounts: awards.map(award => account_on(award, absences, ends)) }
  })

  // A cut in service reaches back, as if the award had never needed more.
  for later in reverse 1..periods.size {
    for at in 0..awards.size {
      required_later = periods[later].accounts[at].required
      edit account = periods[later - 1].accounts[at]
      account.required = min(account.required, required_later)
    }
  }

  periods
}

// A period ends on the day before a decision, and the last one ends today.
fn period_ends(awards: [Award], leave: [Leave], today: Date) -> List<DayNumber> {
  agreed = awards.flat_map(award => award.variations.map(variation => variation.agreed))
  var ends: List<DayNumber> = [today.day_number()]
  for date in agreed + leave.filter_map(away => away.approved) {
    if calendar_start < date.day_number() <= today.day_number() { ends.push(date.day_number() - 1) }
  }

  ends.sort()
  ends.dedup()
  ends
}

fn account_on(award: Award, absences: Absences, day: DayNumber) -> Account {
  obligation = obligations.revise(award, absences, Date.from_day_number(day))
    else panic("a deadline is never later than it is today")
  obligation.opening_account()
}
