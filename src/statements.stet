// Puts together the statement of where a graduate stands on a date.
import json { Json }
import time { Date }
import ./accounts {
  Credit, Period, after_days, credit_to_date, has_awards, no_more_is_served_than_is_required,
}
import ./awards { Award, Money, calendar_days, made_after }
import ./deadlines { Absences }
import ./decisions { periods_to }
import ./finishes { Forecasts, finishes_are_right, has_right_finish, is_last_finish, last_finish }
import ./graduates { Graduate }
import ./history { full_day }
import ./obligations { Obligation, fits_calendar, is_revision_of, ledger_on }
import ./standings { Days, Standing, balances, has_right_status, reports, standing }

// An award that has no part in a statement, since it's agreed after the statement's date.
pub data LaterAward { name: Text, agreed: Date }

pub data Statement {
  as_of: Date,
  awards: List<Standing>,
  remaining: Days,
  finishes: Date?,  // When the last award ends, if any deadline that's in the way is extended.
  price: Money,     // What it costs to settle every award now.
  not_included: List<LaterAward> = [],
}

Statement is Json { writes_null = true }

pub type Problem = deadline_too_late(award: Text) | total_too_large

Problem is Shown {
  fn text(self) -> Text {
    match self {
      :deadline_too_late(award) => "the deadline of {award} would be after 9999-12-31"
      :total_too_large => "the total price is too large to hold"
    }
  }
}

// Returns the awards that haven't been made by `today`, which a statement only names.
fn later_awards(awards: [Award], today: Date) -> List<LaterAward> {
  claim names_each(result, made_after(awards, today))

  awards
    .filter(award => not award.is_made(today))
    .map(award => LaterAward { name: award.name, agreed: award.agreed else panic("it's dated") })
}

pub spec fn names_each(named: [LaterAward], awards: [Award]) -> Bool {
  named.size == awards.size and every at, award in awards {
    named[at].name == award.name and award.agreed == named[at].agreed
  }
}

// Says where the graduate stands at the end of `today`. It goes through the whole history again, so
// a decision that the trust has made since reaches back, for the credit that no other award uses.
pub fn assess(graduate: Graduate, today: Date) -> Statement {
  spec made = graduate.awards_on(today)
  spec leave = Absences(graduate.history.leave)
  spec past = periods_to(made, leave, today)

  claim never panics
  claim terminates

  // A record is only refused for a deadline after 9999, or for amounts that are too large to add.
  spec fits = every award in made { fits_calendar(award, leave.leave, today) }
  spec funded = made.sum(award => award.amount_on(today).units)
  claim (fails Problem.deadline_too_late(_)) == not fits
  claim if fits and funded <= Int.max_value() { succeeds }

  claim if succeeds {
    revise_all(made, leave, today) returns revised
      and periods_to(made, leave, today) returns _
      and result.awards.size == revised.size
      and every at in 0..revised.size {
        reports(result.awards[at], revised[at], served_on(graduate, past, today)[at])
      }
  }

  claim if succeeds {
    every at in 0..made.size { balances(result.awards[at], made[at], today) }
  }

  claim if succeeds {
    result.price.units == result.awards.sum(award => award.price.units)
      and result.remaining.units == result.awards.sum(award => award.remaining.units)
  }

  claim if succeeds {
    names_each(result.not_included, made_after(graduate.awards, today))
  }

  // An award that's completed or paid off owes nothing, and every other one has service left.
  claim if succeeds {
    every award in result.awards {
      if award.status is :completed | :paid_off {
        award.remaining == 0 and award.price == 0
      } else {
        award.remaining > 0
      }
    }
  }

  claim if succeeds {
    result.as_of == today and every award in result.awards { has_right_status(award, today) }
  }

  claim if succeeds {
    revise_all(made, leave, today) returns revised
      and periods_to(made, leave, today) returns _
      and (every at in 0..result.awards.size {
        has_right_finish(result.awards, at, revised, past, graduate.history, today)
      })
      and is_last_finish(result.finishes, result.awards, revised, past, graduate.history, today)
  }

  awards = graduate.awards_on(today)
  absences = Absences(graduate.history.leave)
  revised = revise_all(awards, absences, today)
  periods = periods_to(awards, absences, today)
  served = credit_to_date(periods, graduate.history, today)
  proof no_more_is_served_than_is_required(
    periods,
    revised.size,
    graduate.history,
    today.day_number(),
    today,
  )
  prove every at in 0..revised.size { served[at] <= revised[at].terms.service_days * 100 }
  forecasts = Forecasts(revised, served, periods, graduate.history, today)
  standings = standings_of(awards, revised, served, forecasts, today)
  finishes = last_finish(standings, forecasts.at_last)
  proof finishes_are_right(standings, forecasts, revised, served, periods, graduate.history, today)
  prove every at in 0..standings.size { standings[at].price <= awards[at].amount_on(today) }
  prove every at in 0..standings.size { standings[at].remaining > 0 or standings[at].price == 0 }
  prove every award in standings { 0 <= award.remaining.units <= calendar_days * full_day }
  prove standings.sum(award => award.price.units) <= funded
  Statement {
    as_of: today,
    remaining: standings.sum(award => award.remaining),
    finishes,
    price: total_price(standings),
    awards: standings,
    not_included: later_awards(graduate.awards, today),
  }
}

// Fails if a deadline would be past the end of the calendar.
pub fn revise_all(awards: [Award], absences: Absences, today: Date) -> List<Obligation> {
  claim succeeds == every award in awards { fits_calendar(award, absences.leave, today) }
  claim if fails { fails Problem.deadline_too_late(_) }
  claim if succeeds {
    result.size == awards.size and every at in 0..result.size {
      obligations.revise(awards[at], ledger_on(awards[at], today), absences, today) == result[at]
    }
  }

  awards.map(award => {
    obligations.revise(award, ledger_on(award, today), absences, today)
      else fail Problem.deadline_too_late(award.name)
  })
}

// Returns where each award stands once it has been given `served`.
fn standings_of(
  awards: [Award],
  revised: [Obligation],
  served: [Credit],
  forecasts: Forecasts,
  today: Date,
) -> List<Standing> {
  proved require awards.size == revised.size == served.size
  proved require forecasts.in_time.size == forecasts.at_last.size == awards.size
  proved require every at in 0..awards.size {
    is_revision_of(revised[at], awards[at], today)
      and served[at] <= revised[at].terms.service_days * 100
  }

  claim never panics
  claim result.size == revised.size and every at, award in result {
    reports(award, revised[at], served[at])
      and balances(award, awards[at], today)
      and award.price <= revised[at].terms.amount
      and has_right_status(award, today)
  }

  claim every at, award in result {
    award.remaining.units == revised[at].remaining(revised[at].terms.required() - served[at])
      and award.finishes?.day_number()
        == revised[at].finishing_day(forecasts.in_time[at], forecasts.at_last[at])
  }

  List.filled_by(awards.size, at => {
    finish = revised[at].finishing_day(forecasts.in_time[at], forecasts.at_last[at])
    standing(awards[at], revised[at], served[at], finish, today)
  })
}

// What each award has been given by the end of `today`.
pub spec fn served_on(graduate: Graduate, periods: [Period], today: Date) -> [Int] {
  require has_awards(periods, graduate.awards_on(today).size)

  after_days(periods, graduate.awards_on(today).size, graduate.history, today.day_number(), today)
}

fn total_price(standings: [Standing]) -> Money {
  spec total_cents = standings.sum(award => award.price.units)
  claim if total_cents <= Int.max_value() {
    succeeds and result.units == total_cents
  } else {
    fails Problem.total_too_large
  }

  var total: Money = 0
  for award in standings {
    total = total.checked_add(award.price) else fail Problem.total_too_large
  }

  total
}
