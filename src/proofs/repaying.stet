// Lemmas that show what one more repayment changes, and what it doesn't.
part of laws

proof fn same_awards_line_up(new: [Award], was: [Award], today: Date) {
  require new.size == was.size, every at in 0..new.size { is_same_award(new[at], was[at], today) }
  decreases new.size

  spec new_rows = made_by(new, today)
  spec old_rows = made_by(was, today)
  claim new_rows.size == old_rows.size
    and every at in 0..new_rows.size { is_same_award(new_rows[at], old_rows[at], today) }

  if new.size > 0 {
    same_awards_line_up(new[..new.size - 1], was[..new.size - 1], today)
  }
}

proof fn repayment_leaves_the_past(
  updated: Graduate,
  graduate: Graduate,
  at: Int,
  place: Int,
  today: Date,
) {
  require adds_repayment(updated, graduate, at, place),
    today <= updated.awards[at].repayments[place].on
  claim is_update_of(updated, graduate, today) and is_update_of(graduate, updated, today)
  claim row(updated.awards, at, today) == row(graduate.awards, at, today)

  same_awards_line_up(updated.awards, graduate.awards, today)
  same_awards_line_up(graduate.awards, updated.awards, today)
}

proof fn updates_leave_the_teaching(updated: Graduate, graduate: Graduate, at: Int, today: Date) {
  require is_update_of(updated, graduate, today),
    0 <= at < updated.awards.size,
    updated.awards[at].is_made(today)

  spec shown = row(updated.awards, at, today)
  claim if assess(graduate, today) returns before and assess(updated, today) returns after {
    after.awards[shown].served >= before.awards[shown].served
  }

  rows_line_up(updated.awards, today, at)
  prove made_by(graduate.awards, today)[shown].service_days_on(today)
    == updated.awards[at].service_days_on(today)
  if assess(graduate, today) returns before {
    credit_is_never_taken_back(
      graduate,
      updated,
      today,
      today,
      at,
      before.awards[shown].served.units,
    )
  }
}

proof fn no_price_means_no_service(award: Standing, obligation: Obligation, served: Int) {
  require reports(award, obligation, served), obligation.paid_off is none
  claim if award.repaid > 0 { (award.remaining == 0) == (award.price == 0) }
}

proof fn an_open_award_is_priced_today(shown: Standing, award: Award, today: Date) {
  spec service = award.service_days_on(today) * 100

  require balances(shown, award, today), shown.served.units <= service
  require award.paid_off is none or (award.paid_off is some(payment) and today < payment.on)

  spec share = award.amount_on(today).units * (service - shown.served.units) / service
  claim shown.overpaid.units == max(repaid_by(award.repayments, today.day_number()) - share, 0)
}

proof fn the_lowest_share_never_rises(
  new: Award,
  was: Award,
  has: Int,
  had: Int,
  earlier: Date,
  later: Date,
) {
  require earlier <= later, is_same_award(new, was, earlier), new.is_made(earlier)
  require was.paid_off is some(payment) and payment.on <= earlier
  require has >= had
    or any day in earlier.day_number()..=later.day_number() { service_on(new, day) <= has }

  claim new.share_due(has, later.day_number()) <= was.share_due(had, earlier.day_number())

  prove if has >= had {
    every day: DayNumber { new.share_on(has, day) <= was.share_on(had, day) }
  }
}

proof fn overpayments_only_grow(
  after: Standing,
  before: Standing,
  new: Award,
  was: Award,
  earlier: Date,
  later: Date,
) {
  require earlier <= later, is_same_award(new, was, earlier), new.is_made(earlier)
  require was.paid_off is some(payment) and payment.on <= earlier
  require balances(before, was, earlier), balances(after, new, later)
  require after.served >= before.served or any day in earlier.day_number()..=later.day_number() {
    service_on(new, day) <= after.served.units
  }

  spec day = earlier.day_number()
  claim if repaid_by(new.repayments, day) >= repaid_by(was.repayments, day) {
    after.overpaid >= before.overpaid
  }

  the_lowest_share_never_rises(new, was, after.served.units, before.served.units, earlier, later)
  prove repaid_by(new.repayments, later.day_number())
    >= repaid_by(new.repayments, earlier.day_number())
}
