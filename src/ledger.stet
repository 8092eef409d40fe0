// Keeps a running total of an award's repayments.
part proofs/ledger

import time { DayNumber }
import ./awards { Money, Repayment }
import ./deadlines { calendar_end }

// The cents that have been repaid by the end of `day`.
pub spec fn repaid_by(repayments: [Repayment], day: Int) -> Int {
  claim 0 <= result <= repayments.sum(each => each.amount.units)

  repayments.sum(each => if each.on.day_number() <= day { each.amount.units } else { 0 })
}

// What had been repaid in all, once one more repayment was made on `day`.
data Total { day: DayNumber, repaid: Money }

// Repayments, earliest first, so that the total on a day takes one binary search.
pub type Ledger { pub readonly repayments: List<Repayment>, totals: List<Total> }
  claim every at in 0..@totals.size {
    every later in at..@totals.size { @totals[at].day <= @totals[later].day }
  }
  claim @totals.size == @repayments.size and every at in 0..@totals.size {
    @totals[at].day == @repayments[at].on.day_number()
      and @totals[at].repaid.units == @repayments[..at + 1].sum(each => each.amount.units)
  }

fn in_order(repayments: [Repayment]) -> List<Repayment> {
  repayments.sorted_by(each => each.on.day_number())
}

// Leaves out the repayments that are dated after `last`.
pub fn Ledger.new(all: [Repayment], last: DayNumber) -> Ledger {
  proved require all.sum(each => each.amount.units) <= Int.max_value()
  claim never panics
  claim result.repayments == in_order(all.filter(each => each.on.day_number() <= last))
  claim every each in result.repayments { each.on.day_number() <= last }
  claim every day: Int {
    repaid_by(result.repayments, day) == repaid_by(all, min(day, last))
  }

  repayments = in_order(all.filter(each => each.on.day_number() <= last))
  var totals = List<Total>(), repaid: Money = 0
  for repayment in repayments {
    repaid += repayment.amount
    totals.push(Total { day: repayment.on.day_number(), repaid })
  }

  Ledger { repayments, totals }
}

// Returns what has been repaid by the end of `day`.
pub fn Ledger.total_by(self, day: Int) -> Money {
  claim result.units == repaid_by(@repayments, day)

  count = @totals.partition_point(total => total.day <= day)
  if count == 0 { 0 } else { @totals[count - 1].repaid }
}

pub fn Ledger.total(self) -> Money {
  claim result.units == repaid_by(@repayments, calendar_end)

  @totals.last()?.repaid else 0
}
