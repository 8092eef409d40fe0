// An award's terms, and the price of the service that's left under them.
import time { Date }
import ./accounts { Credit }
import ./history { full_day }

pub type Money = Decimal(2) where it >= 0

// No promise is for more days than the calendar has.
pub type DayCount = Int where 1 <= it <= 3_652_425

// An award as it was signed, and what has been agreed since.
pub data Award {
  name: Text,
  amount: Money,           // What the trust paid.
  service_days: DayCount,  // The calendar days of full-time teaching that are owed for it.
  starts: Date,            // The first day that can count.
  deadline: Date,          // The last day that can count, before any leave.
  variations: List<Variation> = [],
  paid_off: Payment? = none,
} where starts <= deadline, "an award's deadline can't be before it starts"

// A change to an award's terms. What it leaves out stays as it was.
pub data Variation {
  agreed: Date,
  amount: Money? = none,           // The new total, in place of the old one.
  service_days: DayCount? = none,  // The new total, including what has been served.
  extra_days: DayCount? = none,    // Added to the time allowed.
}

// A payment that the trust took in place of all the service that was left.
pub data Payment { on: Date, amount: Money }

// The terms that are in force on some date.
pub data Terms { amount: Money, service_days: DayCount, days_allowed: Int } where days_allowed >= 1

// The time allowed is what was signed, plus each extension that has been agreed.
pub spec fn Award.days_allowed_on(self, today: Date) -> Int {
  extra_days = @variations.filter(each => each.agreed <= today).sum(each => each.extra_days else 0)
  @deadline.day_number() - @starts.day_number() + 1 + extra_days
}

// The service that the last of these variations to name one sets, or else what was signed for.
pub spec fn Award.service_days_after(self, variations: [Variation]) -> Int {
  last = variations.last() else return @service_days
  last.service_days else @service_days_after(variations[..variations.size - 1])
}

pub spec fn Award.service_days_on(self, today: Date) -> Int {
  @service_days_after(
    @variations.filter(each => each.agreed <= today).sorted_by(each => each.agreed)
  )
}

// Applies the variations that were agreed by `today`, oldest first. Those of one date are applied
// as they're listed.
pub fn Award.terms_on(self, today: Date) -> Terms {
  claim result.days_allowed == @days_allowed_on(today)
  claim result.service_days == @service_days_on(today)

  days_allowed = @deadline.day_number() - @starts.day_number() + 1
  var terms = Terms { amount: @amount, service_days: @service_days, days_allowed }
  agreed = @variations.filter(each => each.agreed <= today).sorted_by(each => each.agreed)
  for at, variation in agreed {
    invariant terms.service_days == @service_days_after(agreed[..at])
    invariant terms.days_allowed == days_allowed + agreed[..at].sum(each => each.extra_days else 0)

    prove agreed[..at + 1][..at] == agreed[..at]
    if variation.amount is some(amount) { terms.amount = amount }
    if variation.service_days is some(days) { terms.service_days = days }
    if variation.extra_days is some(days) { terms.days_allowed += days }
  }

  prove terms.service_days == @service_days_after(agreed)
  terms
}

pub fn Terms.required(self) -> Credit { @service_days * full_day }

// Returns the share of the amount that `owed` stands for, rounded down to the cent.
pub fn Terms.price(self, owed: Credit) -> Money {
  require owed <= @required()
  claim result.units == @amount.units * owed / (@service_days * 100)

  // Nobody repays more than they were given, or anything for service that they've given.
  claim result <= @amount
  claim if owed == 0 { result == 0 }

  @amount.mul_div(owed, @required(), :floor) else panic("a share is no more than the amount")
}
