// A lemma that shows which days can have an award's lowest share.
part of awards

proof fn only_a_variation_lowers_the_share(award: Award, served: Int, today: DayNumber) {
  spec first = min(award.paid_off?.on.day_number() else today, today)
  spec due = award.share_due(served, today)

  decreases today - first

  claim due == award.share_on(served, first) or any each in award.variations {
    first < each.agreed.day_number() <= today
      and due == award.share_on(served, each.agreed.day_number())
  }

  if award.paid_off is some(payment) and payment.on.day_number() < today {
    only_a_variation_lowers_the_share(award, served, today - 1)
    prove if every each in award.variations { each.agreed.day_number() != today } {
      award.share_on(served, today) == award.share_on(served, today - 1)
    }
  }
}
