// Keeps a running total of an award's repayments.
import time { DayNumber }
import ./awards { Money, Repayment }

// The cents that have been repaid by the end of `day`.
pub spec fn repaid_by(repayments: [Repayment], day: Int) -> Int {
  claim 0 <= result <= repayments.sum(each => each.amount.units)

  repayments.sum(each => if each.on.day_number() <= day { each.amount.units } else { 0 })
}

// Repayments, earliest first, so that the total on a day takes one binary search.
pub type Ledger { pub readonly repayments: List<Repayment>, totals: List<Money> }
  claim every at in 0..@repayments.size {
    every later in at..@repayments.size {
      @repayments[at].on.day_number() <= @repayments[later].on.day_number()
    }
  }
  claim @totals.size == @repayments.size and every at in 0..@totals.size {
    @totals[at].units == @repayments[..at + 1].sum(each => each.amount.units)
  }

// Leaves out the repayments that are dated after `last`.
pub fn Ledger.new(all: [Repayment], last: DayNumber) -> Ledger {
  proved require all.sum(each => each.amount.units) <= Int.max_value()
  claim every day: Int {
    repaid_by(result.repayments, day) == repaid_by(all, min(day, last))
  }

  repayments =
    all.filter(each => each.on.day_number() <= last).sorted_by(each => each.on.day_number())
  var totals = List<Money>(), total: Money = 0
  for repayment in repayments {
    total += repayment.amount
    totals.push(total)
  }

  Ledger { repayments, totals }
}

// Returns what has been repaid by the end of `day`.
pub fn Ledger.total_by(self, day: Int) -> Money {
  claim result.units == repaid_by(@repayments, day)

  count = @repayments.partition_point(each => each.on.day_number() <= day)
  if count == 0 { 0 } else { @totals[count - 1] }
}

pub fn Ledger.total(self) -> Money { @totals.last() else 0 }
