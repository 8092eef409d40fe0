// An award as it stands once its variations, approved leave and payments are taken into account.
import time { Date, DayNumber }
import ./accounts { Account, Buyout, Credit }
import ./awards { Award, Money, Payment, Terms }
import ./deadlines { Absences, calendar_end, days_used }
import ./history { Leave }
import ./ledger { Ledger, repaid_by }

pub data Obligation {
  name: Text,
  terms: Terms,
  first_day: DayNumber,
  deadline: DayNumber,
  paid_off: Payment?,
  ledger: Frozen<Ledger>,
} where has_room(ledger.value, paid_off)

// Says that everything that was paid can be added up.
pub fn has_room(ledger: Ledger, paid_off: Payment?) -> Bool {
  (paid_off?.amount.units else 0) <= Int.max_value() - ledger.total().units
}

// Returns the repayments so far. Every period shares this one copy of them, which keeps it quick to
// search.
pub fn ledger_on(award: Award, today: Date) -> Frozen<Ledger> {
  claim never panics
  claim has_room(result.value, award.paid_off)
  claim every each in result.repayments { each.on <= today }
  claim every day: Int {
    repaid_by(result.repayments, day) == repaid_by(award.repayments, min(day, today.day_number()))
  }

  Frozen.of(Ledger(award.repayments, today.day_number()))
}

// Says that the calendar has room for all of the time allowed, not counting approved leave.
pub spec fn fits_calendar(award: Award, leave: [Leave], today: Date) -> Bool {
  days_used(leave, award.starts.day_number(), calendar_end, today) >= award.days_allowed_on(today)
}

// Says that `obligation` has the award's terms, `paid_off` and repayments as they stand on `today`.
pub spec fn is_revision_of(obligation: Obligation, award: Award, today: Date) -> Bool {
  is_closed = award.paid_off is some(payment) and payment.on <= today
  obligation.terms.amount == award.amount_on(today)
    and obligation.terms.service_days == award.service_days_on(today)
    and obligation.paid_off == (if is_closed { award.paid_off } else { none })
    and every day: Int {
      repaid_by(obligation.ledger.repayments, day)
        == repaid_by(award.repayments, min(day, today.day_number()))
    }
}

// Returns none if the deadline would be past the end of the calendar.
pub fn revise(
  award: Award,
  ledger: Frozen<Ledger>,
  absences: Absences,
  today: Date,
) -> Obligation? {
  proved require has_room(ledger.value, award.paid_off)
  claim (result is not none) == fits_calendar(award, absences.leave, today)

  claim if result is some(revised) {
    revised.name == award.name
      and revised.terms == award.terms_on(today)
      and revised.first_day == award.starts.day_number()
      and revised.ledger == ledger
  }

  // A `paid_off` counts from the day that it's made.
  claim if result is some(revised) {
    if award.paid_off is some(payment) and payment.on <= today {
      revised.paid_off == payment
    } else {
      revised.paid_off is none
    }
  }

  // The graduate gets all of the time allowed, not counting approved leave.
  claim if result is some(revised) {
    days_used(absences.leave, revised.first_day, revised.deadline, today)
        == revised.terms.days_allowed
      and days_used(absences.leave, revised.first_day, revised.deadline - 1, today)
        < revised.terms.days_allowed
  }

  terms = award.terms_on(today)
  first_day = award.starts.day_number()
  deadline = try deadlines.last_day(absences, first_day, terms.days_allowed, today)
  is_paid = award.paid_off is some(payment) and payment.on <= today
  paid_off = if is_paid { award.paid_off } else { none }
  Obligation { name: award.name, terms, first_day, deadline, paid_off, ledger }
}

// Returns the account at the obligation's terms. A `paid_off` covers what was left at the end of
// its day, so later work goes to the next award.
pub fn Obligation.account(self) -> Account {
  claim result.required == @terms.service_days * 100 and result.first_day == @first_day
  claim match result.buyout {
    some(buyout) => buyout.terms == @terms and buyout.ledger == @ledger
    none => @ledger.repayments.is_empty()
  }

  claim if @paid_off is none { result.last_day == @deadline }
  claim if @paid_off is some(payment) { result.last_day == min(@deadline, payment.on.day_number()) }

  last_day = match @paid_off {
    some(payment) => min(@deadline, payment.on.day_number())
    none => @deadline
  }

  Account { first_day: @first_day, last_day, required: @terms.required(), buyout: @buyout() }
}

fn Obligation.buyout(self) -> Frozen<Buyout>? {
  if @ledger.repayments.is_empty() { return none }
  Frozen.of(Buyout { terms: @terms, ledger: @ledger })
}

// The account as it would be if the trust extended the deadline for as long as it takes. It has no
// reason to once no service remains.
pub fn Obligation.extended_account(self, remaining: Int) -> Account {
  claim result == Account { ..@account(), last_day: result.last_day }
  claim result.last_day == if remaining > 0 { calendar_end } else { @account().last_day }

  account = @account()
  if remaining > 0 { Account { ..account, last_day: calendar_end } } else { account }
}

// Returns the day that it ends, given the first by which it's covered as agreed and if extended.
pub fn Obligation.finishing_day(self, in_time: DayNumber?, at_last: DayNumber?) -> DayNumber? {
  payment = @paid_off else return in_time else at_last
  min(in_time else calendar_end, payment.on.day_number())
}

// Returns the repayments that buy service, which those after a `paid_off` don't.
pub fn Obligation.counted(self) -> Money {
  @ledger.total_by(@paid_off?.on.day_number() else calendar_end)
}

// Returns how much of the untaught service the repayments have bought.
pub fn Obligation.bought(self, untaught: Credit) -> Credit {
  min(@terms.buys(@counted()), untaught)
}

// Returns the service that the graduate still owes, given how much of it wasn't taught.
pub fn Obligation.remaining(self, untaught: Credit) -> Credit {
  if @paid_off is none { untaught - @bought(untaught) } else { 0 }
}
