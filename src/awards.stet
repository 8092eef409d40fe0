// An award's terms, and the price of the service that's left under them.
import time { Date }
import ./accounts { Credit }
import ./history { full_day }

pub type Money = Decimal(2) where it >= 0

// No promise is for more days than the calendar has.
pub type DayCount = Int where 1 <= it <= 3_652_425

// An award as it was signed.
pub data Award {
  name: Text,
  amount: Money,           // What the trust paid.
  service_days: DayCount,  // The calendar days of full-time teaching that are owed for it.
  starts: Date,            // The first day that can count.
  deadline: Date,          // The last day that can count, before any leave.
} where starts <= deadline, "an award's deadline can't be before it starts"

// The terms that are in force on some date.
pub data Terms { amount: Money, service_days: DayCount, days_allowed: Int } where days_allowed >= 1

pub fn Award.terms(self) -> Terms {
  days_allowed = @deadline.day_number() - @starts.day_number() + 1
  Terms { amount: @amount, service_days: @service_days, days_allowed }
}

pub fn Terms.required(self) -> Credit { @service_days * full_day }

// Returns the share of the amount that `owed` stands for, rounded down to the cent.
pub fn Terms.price(self, owed: Credit) -> Money {
  require owed <= @required()
  claim result.units == @amount.units * owed / (@service_days * 100)

  // Nobody repays more than they were given, or anything for service that they've given.
  claim result <= @amount
  claim if owed == 0 { result == 0 }

  @amount.mul_div(owed, @required(), :floor) else panic("a share is no more than the amount")
}
