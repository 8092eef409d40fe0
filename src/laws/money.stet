// Where each cent that's paid goes, on open and closed awards.
part of laws

// On an award without a `paid_off`, every cent that has been repaid is off its price or overpaid.
pub proof fn every_cent_counts(graduate: Graduate, today: Date, at: Int) {
  spec awards = graduate.awards_on(today)

  require 0 <= at < awards.size,
    awards[at].paid_off is none or (awards[at].paid_off is some(payment) and today < payment.on)

  spec cents =
    awards[at].repayments.sum(each => if each.on <= today { each.amount.units } else { 0 })
  spec service = awards[at].service_days_on(today) * 100
  claim if assess(graduate, today) returns statement {
    award = statement.awards[at]
    share = awards[at].amount_on(today).units * (service - award.served.units) / service
    award.repaid.units == cents
      and award.price.units == max(share - cents, 0)
      and award.overpaid.units == max(cents - share, 0)
      and (cents == 0 or (award.remaining == 0) == (award.price == 0))
  }

  prove cents == repaid_by(awards[at].repayments, today.day_number())
  if assess(graduate, today) returns statement
      and revise_all(awards, Absences(graduate.history.leave), today) returns revised {
    an_open_award_is_priced_today(statement.awards[at], awards[at], today)
    no_price_means_no_service(statement.awards[at], revised[at], statement.awards[at].served.units)
  }
}

// A repayment on the day of a quote takes its whole amount off that quote, and the rest is
// overpaid. So repaying the quoted price leaves nothing owing.
pub proof fn a_repayment_comes_off_the_quote(
  updated: Graduate,
  graduate: Graduate,
  at: Int,
  place: Int,
  today: Date,
) {
  require adds_repayment(updated, graduate, at, place), updated.awards[at].paid_off is none
  require updated.awards[at].repayments[place].on == today

  spec cents = updated.awards[at].repayments[place].amount.units
  spec shown = row(updated.awards, at, today)
  claim if assess(graduate, today) returns before and assess(updated, today) returns after {
    quote = before.awards[shown]
    award = after.awards[shown]
    award.price.units == max(quote.price.units - cents, 0)
      and award.overpaid.units == quote.overpaid.units + max(cents - quote.price.units, 0)
      and (cents < quote.price.units or award.remaining == 0)
  }

  repayment_leaves_the_past(updated, graduate, at, place, today)
  rows_line_up(updated.awards, today, at)
  rows_line_up(graduate.awards, today, at)
  updates_leave_the_teaching(updated, graduate, at, today)
  updates_leave_the_teaching(graduate, updated, at, today)
  every_cent_counts(graduate, today, shown)
  every_cent_counts(updated, today, shown)
  prove updated.awards[at].repayments.sum(each => if each.on <= today {
    each.amount.units
  } else {
    0
  })
    == graduate.awards[at].repayments.sum(each => if each.on <= today {
      each.amount.units
    } else {
      0
    }) + cents
}

// On an award with a `paid_off`, what was paid, plus what's waived, less what's overpaid, is
// exactly the lowest share. Nothing is waived on any other.
pub proof fn a_closed_award_adds_up(graduate: Graduate, today: Date, at: Int) {
  spec awards = graduate.awards_on(today)

  require 0 <= at < awards.size

  spec repaid = repaid_by(awards[at].repayments, today.day_number())
  claim if assess(graduate, today) returns statement {
    award = statement.awards[at]
    if awards[at].paid_off is some(payment) and payment.on <= today {
      payment.amount.units + repaid + award.waived.units - award.overpaid.units
        == awards[at].share_due(award.served.units, today.day_number())
    } else {
      award.waived == 0
    }
  }
}

// Once an award has its `paid_off`, no later statement shows less overpaid on it. The record may
// have been updated since, so long as it has lost no repayment.
pub proof fn a_closed_award_keeps_its_overpayment(
  graduate: Graduate,
  updated: Graduate,
  earlier: Date,
  later: Date,
  at: Int,
) {
  require earlier <= later, is_update_of(updated, graduate, earlier)
  require 0 <= at < updated.awards.size, updated.awards[at].is_made(earlier)

  spec was_at = row(updated.awards, at, earlier)
  spec now_at = row(updated.awards, at, later)
  claim if assess(graduate, earlier) returns before and assess(updated, later) returns after {
    was = made_by(graduate.awards, earlier)[was_at]
    if was.paid_off is some(payment)
        and payment.on <= earlier
        and repaid_by(updated.awards[at].repayments, earlier.day_number())
          >= repaid_by(was.repayments, earlier.day_number()) {
      after.awards[now_at].overpaid >= before.awards[was_at].overpaid
    }
  }

  rows_line_up(updated.awards, earlier, at)
  rows_line_up(updated.awards, later, at)
  if assess(graduate, earlier) returns before and assess(updated, later) returns after {
    award = updated.awards[at]
    was = made_by(graduate.awards, earlier)[was_at]
    has = after.awards[now_at].served.units
    if was.paid_off is some(payment) and payment.on <= earlier {
      // She only loses teaching to a cut in service, which leaves no share at all.
      if every day in earlier.day_number()..=later.day_number() { service_on(award, day) > has } {
        credit_is_never_taken_back(graduate, updated, earlier, later, at, has + 1)
      }

      overpayments_only_grow(
        after.awards[now_at],
        before.awards[was_at],
        award,
        was,
        earlier,
        later,
      )
    }
  }
}
