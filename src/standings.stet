// Works out where one award stands, which is its row on a statement.
import json { Json }
import time { Date, DayNumber }
import ./accounts { Credit }
import ./awards { Award, Money, bought_with }
import ./balances { Balance }
import ./deadlines { calendar_end }
import ./ledger { repaid_by }
import ./obligations { Obligation, is_revision_of }

// Days of full-time teaching.
pub type Days = Decimal(2)

pub type Status =
  | completed  // All of its service has been taught, whether or not anything was paid.
  | paid_off   // A `paid_off` or repayments took the place of the service that was left.
  | on_track   // The recorded jobs will finish it by its deadline.
  | behind     // They won't, but the deadline hasn't passed.
  | overdue

// Where one award stands.
pub data Standing {
  name: Text,
  status: Status,
  served: Days,
  remaining: Days,
  deadline: Date,
  finishes: Date?,  // If it's behind or overdue, this supposes an extension on the next day.
  price: Money,     // What it costs to settle now.
  // What was paid beyond its unserved share. Once a `paid_off` has closed it, that's its lowest
  // share since then, and all that's repaid afterward is overpaid too.
  overpaid: Money,
  repaid: Money = 0,  // The repayments so far, without any `paid_off`.
  bought: Days = 0,   // The unserved days that they take the place of.
  waived: Money = 0,  // How far the payments up to a `paid_off` fall short of that lowest share.
}

Standing is Json { writes_null = true }

// Says that `award` has the right service and price for an obligation that has been given `served`.
pub spec fn reports(award: Standing, obligation: Obligation, served: Int) -> Bool {
  required = obligation.terms.service_days * 100
  amount = obligation.terms.amount.units
  worth = amount * (required - served) / required
  repaid = repaid_by(obligation.ledger.repayments, calendar_end)
  counted =
    repaid_by(obligation.ledger.repayments, obligation.paid_off?.on.day_number() else calendar_end)
  bought = min(bought_with(counted, amount, required), required - served)
  is_closed = obligation.paid_off is not none
  award.name == obligation.name
    and award.deadline.day_number() == obligation.deadline
    and award.served.units == served
    and 0 <= served <= required
    and (award.status == :completed) == (served == required)
    and (award.status == :paid_off)
      == (served < required and (is_closed or served + bought == required))
    and award.repaid.units == repaid
    and award.bought.units == bought
    and award.remaining.units == (if is_closed { 0 } else { required - served - bought })
    and award.price.units == (if is_closed { 0 } else { max(worth - counted, 0) })
}

// What's overpaid is whatever was paid beyond the share that's due, and all that was repaid after
// a `paid_off`. What's waived is whatever a `paid_off` left of that share.
pub spec fn balances(shown: Standing, award: Award, today: Date) -> Bool {
  opaque
  share = award.share_due(shown.served.units, today.day_number())
  repaid = repaid_by(award.repayments, today.day_number())
  if award.paid_off is some(payment) and payment.on <= today {
    in_time = repaid_by(award.repayments, payment.on.day_number())
    paid = payment.amount.units + in_time
    shown.overpaid.units == max(paid - share, 0) + repaid - in_time
      and shown.waived.units == max(share - paid, 0)
  } else {
    shown.overpaid.units == max(repaid - share, 0) and shown.waived == 0
  }
}

// An award with service left is overdue once its deadline has passed. Until then it's on track if
// it finishes by the deadline, and behind if it doesn't.
pub spec fn has_right_status(award: Standing, today: Date) -> Bool {
  if award.remaining == 0 { return award.status is :completed | :paid_off }
  if award.deadline < today { return award.status == :overdue }
  is_in_time = award.finishes is some(date) and date <= award.deadline
  award.status == if is_in_time { :on_track } else { :behind }
}

// Returns the row of an award that has been given `served`, and that ends on `finish`.
pub fn standing(
  award: Award,
  obligation: Obligation,
  served: Credit,
  finish: DayNumber?,
  today: Date,
) -> Standing {
  proved require is_revision_of(obligation, award, today), served <= obligation.terms.required()
  claim never panics
  claim reports(result, obligation, served)
  claim balances(result, award, today)
  claim result.price <= obligation.terms.amount
  claim result.remaining.units == obligation.remaining(obligation.terms.required() - served)
  claim has_right_status(result, today)
  claim result.finishes?.day_number() == finish

  untaught = obligation.terms.required() - served
  balance = Balance(award, obligation, served, today)
  Standing {
    name: obligation.name,
    status: status(obligation, untaught, finish, today),
    served: Days.units(served),
    remaining: Days.units(obligation.remaining(untaught)),
    deadline: Date.from_day_number(obligation.deadline),
    finishes: finish.map(day => Date.from_day_number(day)),
    price: balance.price,
    overpaid: balance.overpaid,
    repaid: obligation.ledger.total(),
    bought: Days.units(obligation.bought(untaught)),
    waived: balance.waived,
  }
}

fn status(obligation: Obligation, untaught: Credit, finish: DayNumber?, today: Date) -> Status {
  if untaught == 0 { return :completed }
  if obligation.remaining(untaught) == 0 { return :paid_off }
  if today.day_number() > obligation.deadline { return :overdue }
  if finish is some(day) and day <= obligation.deadline { :on_track } else { :behind }
}
