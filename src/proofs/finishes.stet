// A lemma that shows that the two forecasts give a statement the right dates.
part of finishes

pub proof fn finishes_are_right(
  awards: [Standing],
  forecasts: Forecasts,
  revised: [Obligation],
  served: [Credit],
  past: [Period],
  history: History,
  today: Date,
) {
  require are_forecast(forecasts, revised, served, past, history, today)
  require awards.size == revised.size <= Size.max_items()
  require every at, award in awards {
    award.remaining.units == revised[at].remaining(revised[at].terms.required() - served[at])
      and award.finishes?.day_number()
        == revised[at].finishing_day(forecasts.in_time[at], forecasts.at_last[at])
  }

  claim every at in 0..awards.size { has_right_finish(awards, at, revised, past, history, today) }
  claim is_last_finish(
    last_finish(awards, forecasts.at_last),
    awards,
    revised,
    past,
    history,
    today,
  )

  extended = extended_accounts(revised, served)
  prove if_extended(past, revised, awards) == outlook(past, extended) by {
    prove every at in 0..revised.size {
      revised[at].extended_account(awards[at].remaining.units) == extended[at]
    }
  }
}
