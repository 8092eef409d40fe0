// An award's terms, and the price of the service that's left under them.
part proofs/awards

import time { Date, DayNumber }
import ./accounts { Credit }
import ./history { full_day, has_entry_twice }

pub type Money = Decimal(2) where it >= 0

// No promise is for more days than the calendar has.
pub const calendar_days = 3_652_425
pub type DayCount = Int where 1 <= it <= calendar_days

// With more than this, which is trillions, the time allowed could overflow.
const most_variations = Int.max_value() / calendar_days - 1

// An award as it was signed, and what has been agreed since.
pub data Award {
  name: Text,
  amount: Money,           // What the trust paid.
  service_days: DayCount,  // The calendar days of full-time teaching that are owed for it.
  starts: Date,            // The first day that can count.
  deadline: Date,          // The last day that can count, before any leave.
  agreed: Date? = none,    // When it was made. With none, it has always been there.
  variations: List<Variation> = [],
  repayments: List<Repayment> = [],
  paid_off: Payment? = none,
}
  where starts <= deadline, "an award's deadline can't be before it starts",
    variations.size <= most_variations, "an award has too many variations",
    variations.all(variation => is_made_by(agreed, variation.agreed)),
    "an award can't be varied before it's agreed",
    paid_off is none or (paid_off is some(payment) and is_made_by(agreed, payment.on)),
    "an award can't be paid off before it's agreed",
    repayments.all(repayment => is_made_by(agreed, repayment.on)),
    "an award can't have repayments before it's agreed",
    can_be_added(repayments, paid_off), "an award's repayments are too large to add up",
    not has_entry_twice(variations), "variations has the same entry twice",
    not has_entry_twice(repayments), "repayments has the same entry twice"

fn can_be_added(repayments: [Repayment], paid_off: Payment?) -> Bool {
  repayments.sum(each => i128(each.amount.units)) + i128(paid_off?.amount.units else 0)
    <= Int.max_value()
}

fn is_made_by(agreed: Date?, date: Date) -> Bool { (agreed else date) <= date }

internal fn Award.is_made(self, today: Date) -> Bool {
  claim result == not (@agreed is some(made) and today < made)

  is_made_by(@agreed, today)
}

// The awards that a statement of `today` lists.
pub spec fn made_by(awards: [Award], today: Date) -> [Award] {
  awards.filter(award => award.is_made(today))
}

// The awards that it only names.
pub spec fn made_after(awards: [Award], today: Date) -> [Award] {
  awards.filter(award => not award.is_made(today))
}

// A change to an award's terms. What it leaves out stays as it was.
pub data Variation {
  agreed: Date,
  amount: Money? = none,           // The new total, in place of the old one.
  service_days: DayCount? = none,  // The new total, including what has been served.
  extra_days: DayCount? = none,    // Added to the time allowed.
}

// An award's `paid_off`, which closes it: the trust took this in place of all the service that was
// left. In comments, an award's "payments" are its `paid_off` and its repayments together.
pub data Payment { on: Date, amount: Money }

// A part of the price. It takes effect at the end of its day, and doesn't close the award.
pub data Repayment { on: Date, amount: Money }
  where amount > 0, "a repayment has to be more than $0"

// The terms that are in force on some date.
pub data Terms { amount: Money, service_days: DayCount, days_allowed: Int } where days_allowed >= 1

internal spec fn Award.extra_days_on(self, today: Date) -> Int {
  @variations.sum(each => if each.agreed <= today { each.extra_days else 0 } else { 0 })
}

// The time allowed is what was signed, plus each extension that has been agreed.
internal spec fn Award.days_allowed_on(self, today: Date) -> Int {
  @deadline.day_number() - @starts.day_number() + 1 + @extra_days_on(today)
}

// The terms that a variation can replace.
pub type Term = amount | service_days

internal spec fn Variation.names(self, term: Term) -> Bool {
  match term {
    :amount => @amount is not none
    :service_days => @service_days is not none
  }
}

// The position of the variation that sets `term` on `today`, if any does.
pub spec fn last_word(variations: [Variation], term: Term, today: Date) -> Int? {
  claim (result is none) == every each in variations { each.agreed > today or not each.names(term) }

  // It's the latest so far to name the term, and of those of its date, it's listed last.
  claim if result is some(at) {
    0 <= at < variations.size
      and variations[at].agreed <= today
      and variations[at].names(term)
      and every other, rival in variations {
        if rival.agreed <= today and rival.names(term) {
          rival.agreed < variations[at].agreed
            or (rival.agreed == variations[at].agreed and other <= at)
        }
      }
  }

  last = variations.last() else return none
  before = last_word(variations[..variations.size - 1], term, today)
  is_older = before is some(at) and last.agreed < variations[at].agreed
  if last.agreed > today or not last.names(term) or is_older { before } else { variations.size - 1 }
}

internal spec fn Award.setter(self, term: Term, today: Date) -> Variation? {
  at = try last_word(@variations, term, today)
  @variations[at]
}

// What was signed for stands until a variation names something else.
internal spec fn Award.amount_on(self, today: Date) -> Money {
  @setter(:amount, today)?.amount else @amount
}

internal spec fn Award.service_days_on(self, today: Date) -> Int {
  @setter(:service_days, today)?.service_days else @service_days
}

spec fn last_to_name(variations: [Variation], term: Term) -> Variation? {
  variations.last_where(each => each.names(term))
}

// Returns the variations that were agreed by `today`, oldest first. Those of one date stay as
// they're listed.
fn Award.agreed_by(self, today: Date) -> List<Variation> {
  claim if last_word(@variations, :amount, today) is some(at) {
    last_to_name(result, :amount) == @variations[at]
  }

  claim if last_word(@variations, :service_days, today) is some(at) {
    last_to_name(result, :service_days) == @variations[at]
  }

  claim every term: Term {
    if last_word(@variations, term, today) is none { last_to_name(result, term) is none }
  }

  claim result.size <= @variations.size
  claim result.sum(each => each.extra_days else 0) == @extra_days_on(today)

  @variations.filter(each => each.agreed <= today).sorted_by(each => each.agreed)
}

// Applies the variations that were agreed by `today`.
internal fn Award.terms_on(self, today: Date) -> Terms {
  claim result.amount == @amount_on(today)
  claim result.service_days == @service_days_on(today)
  claim result.days_allowed == @days_allowed_on(today)

  days_allowed = @deadline.day_number() - @starts.day_number() + 1
  var terms = Terms { amount: @amount, service_days: @service_days, days_allowed }
  agreed = @agreed_by(today)
  for at, variation in agreed {
    invariant terms.amount == (last_to_name(agreed[..at], :amount)?.amount else @amount)
    invariant terms.service_days
      == (last_to_name(agreed[..at], :service_days)?.service_days else @service_days)

    // So `most_variations` keeps this from overflowing.
    invariant terms.days_allowed <= (at + 1) * calendar_days

    if variation.amount is some(amount) { terms.amount = amount }
    if variation.service_days is some(days) { terms.service_days = days }
    if variation.extra_days is some(days) { terms.days_allowed += days }
  }

  terms
}

pub fn Terms.required(self) -> Credit { @service_days * full_day }

// Returns the share of the amount that `owed` stands for, rounded down to the cent.
pub fn Terms.price(self, owed: Credit) -> Money {
  require owed <= @required()
  claim result.units == @amount.units * owed / (@service_days * 100)

  // Nobody repays more than they were given, or anything for service that they've given.
  claim result <= @amount
  claim if owed == 0 { result == 0 }

  @amount.mul_div(owed, @required(), :floor) else panic("a share is no more than the amount")
}

// The cents that the service beyond `served` is worth, by the terms in force at the end of `day`.
pub spec fn Award.share_on(self, served: Int, day: DayNumber) -> Int {
  date = Date.from_day_number(day)
  required = @service_days_on(date) * 100
  @amount_on(date).units * max(required - served, 0) / required
}

// Returns the price of the service beyond `served`, by the terms in force at the end of `date`.
internal fn Award.unserved_share(self, served: Credit, date: Date) -> Money {
  claim result.units == @share_on(served, date.day_number())

  terms = @terms_on(date)
  terms.price(max(terms.required() - served, 0))
}

// The share that an award's payments are set against on `today`.
pub spec fn Award.share_due(self, served: Int, today: DayNumber) -> Int {
  spec first = min(@paid_off?.on.day_number() else today, today)

  decreases today - first

  // It's the lowest of any day from the `paid_off` on. Until there is one, it's just today's.
  claim every day in first..=today { result <= @share_on(served, day) }
  claim any day in first..=today { result == @share_on(served, day) }

  share = @share_on(served, today)
  was_closed = @paid_off is some(payment) and payment.on.day_number() < today
  if was_closed { min(share, @share_due(served, today - 1)) } else { share }
}

// Returns the lowest unserved share of any day from `closed`, the date of the `paid_off`, to
// `today`.
internal fn Award.lowest_share(self, served: Credit, closed: Date, today: Date) -> Money {
  proved require @paid_off?.on == closed, closed <= today
  claim result.units == @share_due(served, today.day_number())

  var lowest = @unserved_share(served, closed)
  dates = @variation_dates()
  for at, date in dates {
    invariant @share_due(served, today.day_number()) <= lowest.units
    invariant lowest.units <= @share_on(served, closed.day_number())
    invariant every done in dates[..at] {
      if closed < done <= today { lowest.units <= @share_on(served, done.day_number()) }
    }

    if closed < date <= today { lowest = min(lowest, @unserved_share(served, date)) }
  }

  proof only_a_variation_lowers_the_share(self, served, today.day_number())
  lowest
}

// Has each date once, however many variations share it.
fn Award.variation_dates(self) -> List<Date> {
  claim every each in @variations { result.has(each.agreed) }

  Set.of(@variations.map(each => each.agreed)).keys()
}

// The service that `cents` of repayments buy, where all of `required` costs `amount` cents.
pub spec fn bought_with(cents: Int, amount: Int, required: Int) -> Int {
  opaque

  require amount >= 0, required > 0
  claim 0 <= result <= required

  // With nothing repaid, nothing is bought. Otherwise it's the most service whose price is covered.
  claim if cents <= 0 { result == 0 }
  claim if cents > 0 {
    amount * result / required <= cents
      and (result == required or amount * (result + 1) / required > cents)
  }

  if cents <= 0 { return 0 }
  if cents >= amount { required } else { ((cents + 1) * required - 1) / amount }
}

// Returns the most service whose rounded-down price `repaid` covers.
pub fn Terms.buys(self, repaid: Money) -> Credit {
  claim result == bought_with(repaid.units, @amount.units, @service_days * 100)

  if repaid == 0 { return 0 }
  if repaid >= @amount { return @required() }

  // This is the least service that costs a cent more than was repaid.
  too_dear = (repaid.units + 1).mul_div(@required(), @amount.units, :ceiling)
    else panic("a share is no more than the service")
  too_dear - 1
}
