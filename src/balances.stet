// Works out an award's price, overpayment and waiver, which all come from one comparison.
import time { Date }
import ./accounts { Credit }
import ./awards { Award, Money }
import ./obligations { Obligation, is_revision_of }

pub data Balance { price: Money, overpaid: Money, waived: Money }

// Sets what was paid against the share of the amount that's due. A shortfall is the price while the
// award is open, and is waived once a `paid_off` has closed it. An excess is overpaid either way.
pub fn Balance.new(award: Award, obligation: Obligation, served: Credit, today: Date) -> Balance {
  proved require is_revision_of(obligation, award, today)

  spec due = award.share_due(served, today.day_number())
  spec all_paid = (obligation.paid_off?.amount else 0) + obligation.ledger.total()

  // Every cent of the share is paid, still owed or waived, and every other cent is overpaid.
  claim all_paid.units + result.price.units + result.waived.units - result.overpaid.units == due

  // Nobody is told that they overpaid more than they paid, or less if they owed nothing.
  claim result.overpaid <= all_paid
  claim if due == 0 { result.overpaid == all_paid }

  payment = obligation.paid_off else {
    share = award.unserved_share(served, today)
    repaid = obligation.ledger.total()
    return Balance { price: excess(share, repaid), overpaid: excess(repaid, share), waived: 0 }
  }

  // Going by the lowest share, a later cut still helps the graduate, and a later rise takes nothing
  // back. Nothing was owed after the `paid_off`, so whatever was repaid then is overpaid.
  share = award.lowest_share(served, payment.on, today)
  paid = payment.amount + obligation.counted()
  too_late = obligation.ledger.total() - obligation.counted()
  Balance { price: 0, overpaid: excess(paid, share) + too_late, waived: excess(share, paid) }
}

fn excess(amount: Money, limit: Money) -> Money {
  if amount > limit { amount - limit } else { 0 }
}
