// A lemma that shows that a ledger stays the same until the next repayment.
part of ledger

pub proof fn same_repayments_make_same_ledger(
  all: [Repayment],
  earlier: DayNumber,
  later: DayNumber,
) {
  require all.sum(each => each.amount.units) <= Int.max_value()
  require every each in all {
    (each.on.day_number() <= earlier) == (each.on.day_number() <= later)
  }

  claim Ledger(all, earlier) == Ledger(all, later)

  prove all.filter(each => each.on.day_number() <= earlier)
    == all.filter(each => each.on.day_number() <= later)

  one = Ledger(all, earlier)
  other = Ledger(all, later)
  prove one.repayments == other.repayments
  prove every at in 0..one.totals.size { one.totals[at] == other.totals[at] }
  prove one.totals == other.totals
}
