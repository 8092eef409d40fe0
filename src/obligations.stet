// An award as it stands once its variations, approved leave and payments are taken into account.
import time { Date, DayNumber }
import ./accounts { Account, Buyout, Credit }
import ./awards { Award, Money, Payment, Terms }
import ./deadlines { Absences, calendar_end, days_used }
import ./history { Leave }
import ./ledger { Ledger, repaid_by }

pub data Obligation {
  name: Text,
  terms: Terms,
  first_day: DayNumber,
  deadline: DayNumber,
  paid_off: Payment?,
  ledger: Ledger,  // The repayments that buy service, which those after `paid_off` don't.
  repaid: Money,   // All of the repayments so far.
} where ledger.total() <= repaid, (paid_off?.amount.units else 0) <= Int.max_value() - repaid.units

// The cents that count toward the award's service by the end of `day`.
pub spec fn counted_by(award: Award, day: Int) -> Int {
  repaid_by(award.repayments, min(day, award.paid_off?.on.day_number() else day))
}

// Says that the calendar has room for all of the time allowed, not counting approved leave.
pub spec fn fits_calendar(award: Award, leave: [Leave], today: Date) -> Bool {
  days_used(leave, award.starts.day_number(), calendar_end, today) >= award.days_allowed_on(today)
}

// Returns none if the deadline would be past the end of the calendar.
pub fn revise(award: Award, absences: Absences, today: Date) -> Obligation? {
  claim (result is not none) == fits_calendar(award, absences.leave, today)

  claim if result is some(revised) {
    revised.name == award.name
      and revised.terms == award.terms_on(today)
      and revised.first_day == award.starts.day_number()
  }

  // A payment counts from the day that it's made.
  claim if result is some(revised) {
    if award.paid_off is some(payment) and payment.on <= today {
      revised.paid_off == payment
    } else {
      revised.paid_off is none
    }
  }

  // So does a repayment, though one that comes after that payment buys nothing.
  claim if result is some(revised) {
    revised.repaid.units == repaid_by(award.repayments, today.day_number()) and every day: Int {
      repaid_by(revised.ledger.repayments, day) == counted_by(award, min(day, today.day_number()))
    }
  }

  // The graduate gets all of the time allowed, not counting approved leave.
  claim if result is some(revised) {
    days_used(absences.leave, revised.first_day, revised.deadline, today)
        == revised.terms.days_allowed
      and days_used(absences.leave, revised.first_day, revised.deadline - 1, today)
        < revised.terms.days_allowed
  }

  terms = award.terms_on(today)
  first_day = award.starts.day_number()
  deadline = try deadlines.last_day(absences, first_day, terms.days_allowed, today)
  is_paid = award.paid_off is some(payment) and payment.on <= today
  paid_off = if is_paid { award.paid_off } else { none }
  Obligation {
    name: award.name,
    terms,
    first_day,
    deadline,
    paid_off,
    ledger: Ledger(award.repayments, (paid_off?.on else today).day_number()),
    repaid: award.repayments.sum(each => if each.on <= today { each.amount } else { 0 }),
  }
}

// A payment covers what was left at the end of its day, so later work goes to the next award.
pub fn Obligation.opening_account(self) -> Account {
  claim result.required == @terms.service_days * 100 and result.first_day == @first_day
  claim if @paid_off is none { result.last_day == @deadline }
  claim if @paid_off is some(payment) { result.last_day == min(@deadline, payment.on.day_number()) }

  last_day = match @paid_off {
    some(payment) => min(@deadline, payment.on.day_number())
    none => @deadline
  }

  Account { first_day: @first_day, last_day, required: @terms.required(), buyout: @buyout() }
}

fn Obligation.buyout(self) -> Frozen<Buyout>? {
  if @ledger.repayments.is_empty() { return none }
  Frozen.of(Buyout { terms: @terms, ledger: @ledger })
}

// The account as it would be if the trust extended the deadline for as long as it takes. It has no
// reason to once no service remains.
pub fn Obligation.extended_account(self, remaining: Int) -> Account {
  claim result == Account { ..@opening_account(), last_day: result.last_day }
  claim result.last_day == if remaining > 0 { calendar_end } else { @opening_account().last_day }

  account = @opening_account()
  if remaining > 0 { Account { ..account, last_day: calendar_end } } else { account }
}

// Returns the day that it ends, given the first by which it's covered as agreed and if extended.
// Nothing after a `paid_off` counts, so an award with one is covered by that day or never.
pub fn Obligation.finishing_day(self, in_time: DayNumber?, at_last: DayNumber?) -> DayNumber? {
  in_time else @paid_off?.on.day_number() else at_last
}

// Returns how much of the untaught service the repayments have bought.
pub fn Obligation.bought(self, untaught: Credit) -> Credit {
  min(@terms.buys(@ledger.total()), untaught)
}

// Returns the service that the graduate still owes, given how much of it wasn't taught.
pub fn Obligation.remaining(self, untaught: Credit) -> Credit {
  if @paid_off is none { untaught - @bought(untaught) } else { 0 }
}

// Returns what it costs to settle now.
pub fn Obligation.price(self, untaught: Credit) -> Money {
  if @paid_off is none { excess(@terms.price(untaught), @ledger.total()) } else { 0 }
}

// Returns how much more was paid than the untaught service now turns out to be worth, and all that
// was repaid after the award was closed.
pub fn Obligation.overpaid(self, untaught: Credit) -> Money {
  // Nobody is told that they overpaid more than they paid, or less if they'd taught it all.
  claim result <= (@paid_off?.amount else 0) + @repaid
  claim if untaught == 0 { result == (@paid_off?.amount else 0) + @repaid }

  paid = (@paid_off?.amount else 0) + @ledger.total()
  too_late = @repaid - @ledger.total()
  excess(paid, @terms.price(untaught)) + too_late
}

fn excess(amount: Money, limit: Money) -> Money {
  if amount > limit { amount - limit } else { 0 }
}
