// The forecast comes true if nothing more is decided or paid.
part of laws

// Says that no award, variation, approval, acceptance, `paid_off` or repayment is dated after
// `earlier`, up to and including `later`.
pub spec fn is_uneventful(graduate: Graduate, earlier: Date, later: Date) -> Bool {
  is_quiet(graduate.awards, graduate.history.leave, earlier.day_number(), later.day_number())
    and (every job in graduate.history.jobs {
      not (job.accepted is some(made) and earlier < made <= later)
    })
    and every award in graduate.awards { is_unpaid_between(award, earlier, later) }
}

pub spec fn is_unpaid_between(award: Award, earlier: Date, later: Date) -> Bool {
  not (award.paid_off is some(payment) and earlier < payment.on <= later)
    and every each in award.repayments { not (earlier < each.on <= later) }
}

// If the trust decides nothing more, an award that's on track ends on its finishing date, and not
// before. One that's behind or overdue never does. With nothing repaid, it ends as completed.
pub proof fn the_forecast_comes_true(graduate: Graduate, today: Date, later: Date, at: Int) {
  spec awards = graduate.awards_on(today)

  require is_uneventful(graduate, today, later), 0 <= at < awards.size

  claim if assess(graduate, today) returns before and assess(graduate, later) returns after {
    forecast = before.awards[at]
    is_due = forecast.finishes is some(date) and date <= later
    (after.awards[at].status is :completed | :paid_off)
        == (forecast.status is not :behind | :overdue and is_due)
      and (forecast.repaid > 0
        or (after.awards[at].status == :completed)
          == (forecast.status is :on_track | :completed and is_due))
  }

  absences = Absences(graduate.history.leave)
  quiet_days_make_no_award(graduate.awards, graduate.history.leave, today, later)
  the_outlook_comes_true(graduate, today, later, at)
  the_outlook_comes_true(graduate, today, today, at)
  if assess(graduate, today) returns before
      and assess(graduate, later) returns after
      and revise_all(awards, absences, today) returns revised
      and periods_to(awards, absences, today) returns past {
    prove past[past.size - 1].accounts == revised.map(obligation => obligation.account())
    ahead = as_agreed(past, revised)
    outlook_is_nested(past, past[past.size - 1].accounts)
    if revised[at].paid_off is none {
      figures_follow_the_cover(
        before.awards[at],
        revised[at],
        before.awards[at].served.units,
        today.day_number(),
      )
      figures_follow_the_cover(
        after.awards[at],
        revised[at],
        after.awards[at].served.units,
        later.day_number(),
      )
      status_follows_the_outlook(
        before.awards,
        at,
        revised,
        past,
        graduate.history,
        today,
        later.day_number(),
      )
    } else {
      prove has_right_finish(before.awards, at, revised, past, graduate.history, today)
      prove revised[at].paid_off is some(payment) and payment.on <= today
      prove before.awards[at].finishes is some(date) and date <= today

      // The `paid_off` closed it, so it gains nothing more.
      nothing_is_served_late(
        ahead,
        awards.size,
        graduate.history,
        today.day_number(),
        later.day_number(),
        today,
        at,
      )
    }
  }
}
