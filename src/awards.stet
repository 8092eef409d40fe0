// An award's terms, and the price of the service that's left under them.
import time { Date }
import ./accounts { Credit }
import ./history { full_day }

pub type Money = Decimal(2) where it >= 0

// No promise is for more days than the calendar has.
pub type DayCount = Int where 1 <= it <= 3_652_425

// An award as it was signed, and what has been agreed since.
pub data Award {
  name: Text,
  amount: Money,           // What the trust paid.
  service_days: DayCount,  // The calendar days of full-time teaching that are owed for it.
  starts: Date,            // The first day that can count.
  deadline: Date,          // The last day that can count, before any leave.
  variations: List<Variation> = [],
  paid_off: Payment? = none,
} where starts <= deadline, "an award's deadline can't be before it starts"

// A change to an award's terms. What it leaves out stays as it was.
pub data Variation {
  agreed: Date,
  amount: Money? = none,           // The new total, in place of the old one.
  service_days: DayCount? = none,  // The new total, including what has been served.
  extra_days: DayCount? = none,    // Added to the time allowed.
}

// A payment that the trust took in place of all the service that was left.
pub data Payment { on: Date, amount: Money }

// The terms that are in force on some date.
pub data Terms { amount: Money, service_days: DayCount, days_allowed: Int } where days_allowed >= 1

// The time allowed is what was signed, plus each extension that has been agreed.
pub spec fn Award.days_allowed_on(self, today: Date) -> Int {
  extra_days = @variations.filter(each => each.agreed <= today).sum(each => each.extra_days else 0)
  @deadline.day_number() - @starts.day_number() + 1 + extra_days
}

// Applies the variations that were agreed by `today`, oldest first. Those of one date are applied
// as they're listed.
pub fn Award.terms_on(self, today: Date) -> Terms {
  claim result.days_allowed == @days_allowed_on(today)

  days_allowed = @deadline.day_number() - @starts.day_number() + 1
  var terms = Terms { amount: @amount, service_days: @service_days, days_allowed }
  for variation in @variations.filter(each => each.agreed <= today).sorted_by(each => each.agreed) {
    if variation.amount is some(amount) { terms.amount = amount }
    if variation.service_days is some(days) { terms.service_days = days }
    if variation.extra_days is some(days) { terms.days_allowed += days }
  }

  terms
}

pub fn Terms.required(self) -> Credit { @service_days * full_day }

// Returns the share of the amount that `owed` stands for, rounded down to the cent.
pub fn Terms.price(self, owed: Credit) -> Money {
  require owed <= @required()
  claim result.units == @amount.units * owed / (@service_days * 100)

  // Nobody repays more than they were given, or anything for service that they've given.
  claim result <= @amount
  claim if owed == 0 { result == 0 }

  @amount.mul_div(owed, @required(), :floor) else panic("a share is no more than the amount")
}
