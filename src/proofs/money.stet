// Lemmas that give an open award's figures, and show that a closed one's overpayment never shrinks.
part of laws

proof fn no_price_means_no_service(award: Standing, obligation: Obligation, served: Int) {
  require reports(award, obligation, served), obligation.paid_off is none
  claim if award.repaid > 0 { (award.remaining == 0) == (award.price == 0) }
}

proof fn an_open_award_is_priced_today(shown: Standing, award: Award, today: Date) {
  spec service = award.service_days_on(today) * 100

  require balances(shown, award, today), shown.served.units <= service
  require award.paid_off is none or (award.paid_off is some(payment) and today < payment.on)

  spec share = award.amount_on(today).units * (service - shown.served.units) / service
  claim shown.overpaid.units == max(repaid_by(award.repayments, today.day_number()) - share, 0)
}

proof fn the_lowest_share_never_rises(
  new: Award,
  was: Award,
  has: Int,
  had: Int,
  earlier: Date,
  later: Date,
) {
  require earlier <= later, is_same_award(new, was, earlier), new.is_made(earlier)
  require was.paid_off is some(payment) and payment.on <= earlier
  require has >= had
    or any day in earlier.day_number()..=later.day_number() { service_on(new, day) <= has }

  claim new.share_due(has, later.day_number()) <= was.share_due(had, earlier.day_number())

  prove if has >= had {
    every day: DayNumber { new.share_on(has, day) <= was.share_on(had, day) }
  }
}

proof fn overpayments_only_grow(
  after: Standing,
  before: Standing,
  new: Award,
  was: Award,
  earlier: Date,
  later: Date,
) {
  require earlier <= later, is_same_award(new, was, earlier), new.is_made(earlier)
  require was.paid_off is some(payment) and payment.on <= earlier
  require balances(before, was, earlier), balances(after, new, later)
  require after.served >= before.served or any day in earlier.day_number()..=later.day_number() {
    service_on(new, day) <= after.served.units
  }

  spec day = earlier.day_number()
  claim if repaid_by(new.repayments, day) >= repaid_by(was.repayments, day) {
    after.overpaid >= before.overpaid
  }

  the_lowest_share_never_rises(new, was, after.served.units, before.served.units, earlier, later)
  prove repaid_by(new.repayments, later.day_number())
    >= repaid_by(new.repayments, earlier.day_number())
}
