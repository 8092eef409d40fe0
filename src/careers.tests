// Tries `assess` on drawn careers of several years.
import json
import time { Date }
import ./awards { Payment, Repayment, Variation }
import ./drawn_careers { after, decision_dates, draw_career, qualifying, year }
import ./earnings { earnings_to }
import ./graduates { Graduate }
import ./history { Withdrawal }
import ./model
import ./standings { Status }
import ./statements { Statement, assess }

test "the drawn careers reach every kind of answer" {
  statements = List.filled_by(400, seed => {
    (graduate, today) = draw_career(u32(seed))
    assess(graduate, today)
  })

  awards = statements.flat_map(statement => statement.awards)
  for status in Status.all { expect awards.count(award => award.status == status) >= 10 }
  expect awards.count(award => award.overpaid > 0) >= 10
  expect awards.count(award => award.waived > 0) >= 10
  expect awards.count(award => award.bought > 0 and award.remaining > 0) >= 10
  expect awards.count(award => award.bought > 0 and award.status == :paid_off) >= 10
  expect awards.count(award => award.finishes is none) >= 10
  expect awards.count(award => award.served > 1_000) >= 10
}

// The dates that the model has to live through.
fn model_dates(graduate: Graduate, today: Date) -> List<Date> {
  eves = decision_dates(graduate).filter(made => made <= today).map(made => after(made, -1))
  eves.sorted() + [today]
}

test "a career's whole statement matches the model's" (seed: u32) {
  (graduate, today) = draw_career(seed)
  expect assess(graduate, today) == model.statement(graduate, today, model_dates(graduate, today))
}

test "a career's jobs earn what the model says, and no less than its awards were served" (
  seed: u32,
) {
  (graduate, today) = draw_career(seed)
  earned = earnings_to(graduate.history, today)
  expect earned == model.earnings(graduate.history, today)
  expect assess(graduate, today).awards.sum(award => award.served) <= earned.credit
}

test "a career reads back from JSON as it was, and so does its statement" (seed: u32) {
  (graduate, today) = draw_career(seed)
  expect Graduate.from_json(json.encode(graduate)) == graduate

  statement = assess(graduate, today)
  expect json.decode_strict<Statement>(json.encode(statement)) == statement
}

// The record as the trust had it on `today`, with the jobs and leave that were still to come.
fn known_on(graduate: Graduate, today: Date) -> Graduate {
  var known = copy graduate
  known.awards.retain(award => model.is_made(award, today))
  for edit award in known.awards {
    award.variations.retain(variation => variation.agreed <= today)
    award.repayments.retain(repayment => repayment.on <= today)
    if award.paid_off is some(payment) and payment.on > today { award.paid_off = none }
  }

  for edit job in known.history.jobs {
    if job.accepted is some(made) and made > today { job.accepted = none }
  }

  for edit away in known.history.leave {
    if away.approved is some(made) and made > today { away.approved = none }
  }

  known
}

test "nothing that's decided after a statement's date changes it, but for naming an award" (
  seed: u32,
) {
  (graduate, today) = draw_career(seed)
  expect Statement { ..assess(graduate, today), not_included: [] }
    == assess(known_on(graduate, today), today)
}

test "withdrawing every kind of school tomorrow leaves what was served, and adds no more" (
  seed: u32,
) {
  (graduate, today) = draw_career(seed)
  var withdrawn = known_on(graduate, today)
  withdrawn.history.withdrawn = qualifying.map(kind => {
    earlier =
      graduate.history.withdrawn.first_where(each => each.kind == kind and each.from <= today)
    Withdrawal { kind, from: earlier?.from else after(today, 1) }
  })

  has_accepted_job = withdrawn.history.jobs.any(job => job.accepted is not none)
  later = assess(withdrawn, after(today, year)).awards
  for at, award in assess(graduate, today).awards {
    if award.status == :completed { expect later[at].status == :completed }
    expect later[at].served >= award.served
    if not has_accepted_job { expect later[at].served == award.served }
  }
}

test "really extending the deadlines on the next day gives the dates that were supposed" (
  seed: u32,
) {
  (graduate, today) = draw_career(seed)
  tomorrow = after(today, 1)
  var extended = known_on(graduate, today)
  supposed = assess(graduate, today)
  for at, edit award in extended.awards {
    if award.paid_off is not none or supposed.awards[at].status == :paid_off { continue }
    award.variations.push(Variation { agreed: tomorrow, extra_days: 5_000 * year })
  }

  real = assess(extended, tomorrow)
  expect real.finishes == supposed.finishes
  for at, award in supposed.awards {
    if award.status is :behind | :overdue { expect real.awards[at].finishes == award.finishes }
  }
}

test "paying the quoted prices leaves nothing owed, overpaid or waived" (seed: u32) {
  (graduate, today) = draw_career(seed)
  var settled = known_on(graduate, today)
  quotes = assess(settled, today).awards
  for at, quote in quotes {
    if quote.remaining > 0 {
      settled.awards[at].paid_off = Payment { on: today, amount: quote.price }
    }
  }

  statement = assess(settled, after(today, each(0, year)))
  expect statement.price == 0 and statement.remaining == 0
  expect statement.awards.map(award => award.served) == quotes.map(award => award.served)
  expect statement.awards.map(award => award.overpaid) == quotes.map(award => award.overpaid)
  expect statement.awards.map(award => award.waived) == quotes.map(award => award.waived)
}

test "a paid_off on a completed award, on any day since it was served, only shows as overpaid" (
  seed: u32,
  delay: u16,
) {
  (graduate, today) = draw_career(seed)
  var paid = known_on(graduate, today)
  var expected = assess(paid, today)
  last_taught = model.last_taught(paid, today, model_dates(paid, today))
  for at, award in copy expected.awards {
    if award.status != :completed or paid.awards[at].paid_off is not none { continue }
    served = Date.from_day_number(last_taught[at] else panic("a completed award was taught"))
    first = max(served, paid.awards[at].agreed else served)
    on = after(first, Int(delay) % (today.day_number() - first.day_number() + 1))
    paid.awards[at].paid_off = Payment { on, amount: 100 }
    expected.awards[at].overpaid += 100
  }

  expect assess(paid, today) == expected
}

test "repaying the quoted prices leaves nothing owed, and no more overpaid" (seed: u32) {
  (graduate, today) = draw_career(seed)
  var settled = known_on(graduate, today)
  quotes = assess(settled, today).awards
  for at, quote in quotes {
    if quote.price > 0 {
      settled.awards[at].repayments.push(Repayment { on: today, amount: quote.price })
    }
  }

  statement = assess(settled, after(today, each(0, year)))
  expect statement.price == 0
  for at, quote in quotes {
    if quote.price == 0 { continue }
    award = statement.awards[at]
    expect award.status == :paid_off and award.finishes == today
    expect award.served == quote.served and award.overpaid == 0
  }
}
