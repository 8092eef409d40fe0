// Tries `assess` on drawn careers of several years, like those that the trust really has.
import json
import random { Rng }
import time { Date }
import ./awards { Award, Money, Payment, Repayment, Variation }
import ./earnings { earnings_to }
import ./fixtures { date, distinct }
import ./graduates { Graduate }
import ./history { History, Job, Leave, Percent, SchoolKind, Withdrawal }
import ./model
import ./standings { Status }
import ./statements { Statement, assess }

const year = 365
const qualifying: List<SchoolKind> = [:kura_kaupapa, :kura_a_iwi, :wharekura]

fn after(start: Date, days: Int) -> Date {
  start.plus_days(days) else panic("it's in the calendar")
}

fn pick<T: Copy>(edit rng: Rng, choices: [T]) -> T { choices[rng.below(choices.size)] }

fn draw_amount(edit rng: Rng) -> Money { Money.units(rng.between(100_000, 6_000_000)) }

fn draw_workload(edit rng: Rng) -> Percent {
  if rng.chance(0.25) { rng.between(1, 100) } else { pick(edit rng, [100, 100, 100, 80, 60, 40]) }
}

fn draw_job(edit rng: Rng, from: Date, to: Date?) -> Job {
  Job {
    school: "School",
    kind: if rng.chance(0.6) { :kura_kaupapa } else { pick(edit rng, SchoolKind.all) },
    from,
    to,
    percent: draw_workload(edit rng),
    accepted: if rng.chance(0.3) { after(from, rng.below(4 * year)) } else { none },
  }
}

// One job follows another, sometimes after a gap, and some have relief work beside them.
fn draw_jobs(edit rng: Rng, graduated: Date) -> List<Job> {
  var jobs = List<Job>(), from = after(graduated, rng.between(-90, year))
  for _ in 0..rng.between(1, 6) {
    to = after(from, rng.between(30, 2 * year))
    jobs.push(draw_job(edit rng, from, to))
    if rng.chance(0.3) {
      jobs.push(draw_job(edit rng, after(from, 20), after(to, rng.below(year))))
    }

    from = after(to, if rng.chance(0.7) { 1 } else { rng.between(2, year) })
  }

  if rng.chance(0.7) { jobs.push(draw_job(edit rng, from, none)) }
  rng.shuffle(edit jobs)
  jobs
}

fn draw_withdrawals(edit rng: Rng, graduated: Date) -> List<Withdrawal> {
  var withdrawn = List<Withdrawal>()
  for kind in qualifying {
    from = after(graduated, rng.below(9 * year))
    if rng.chance(0.3) { withdrawn.push(Withdrawal { kind, from }) }
  }

  withdrawn
}

// Leave may be approved in advance, years afterward or never.
fn draw_leave(edit rng: Rng, graduated: Date) -> Leave {
  from = after(graduated, rng.between(-90, 6 * year))
  delay = if rng.chance(0.5) { -rng.below(90) } else { rng.below(3 * year) }
  Leave {
    from,
    to: after(from, rng.below(year)),
    approved: if rng.chance(0.75) { after(from, delay) } else { none },
  }
}

// The trust meets twice a year, so variations often share a date.
fn draw_variation(edit rng: Rng, graduated: Date) -> Variation {
  Variation {
    agreed: after(graduated, 182 * rng.below(16)),
    amount: if rng.chance(0.4) { draw_amount(edit rng) } else { none },
    service_days: if rng.chance(0.4) { rng.between(90, 4 * year) } else { none },
    extra_days: if rng.chance(0.5) { rng.between(30, 2 * year) } else { none },
  }
}

// Instalments and perhaps a lump sum, which come to anything from cents to more than the amount.
fn draw_repayments(edit rng: Rng, starts: Date, amount: Money) -> List<Repayment> {
  first = after(starts, rng.between(-90, 5 * year))
  instalment = Money.units(rng.between(1, pick(edit rng, [10, amount.units / 20])))
  var repayments = List.filled_by(rng.between(1, 12), month => Repayment {
    on: after(first, 30 * month),
    amount: instalment,
  })

  lump = Money.units(rng.between(1, amount.units))
  if rng.chance(0.5) {
    repayments.push(Repayment { on: after(starts, rng.below(7 * year)), amount: lump })
  }

  rng.shuffle(edit repayments)
  distinct(repayments)
}

// An award may be made before it starts or years afterward, but not after it's varied or paid on.
fn draw_award(edit rng: Rng, name: Str, graduated: Date) -> Award {
  starts = after(graduated, pick(edit rng, [0, 0, year, 3 * year]))
  service_days = year * rng.between(1, 3)
  payment = Payment { on: after(starts, rng.below(7 * year)), amount: draw_amount(edit rng) }
  var award = Award {
    name,
    amount: draw_amount(edit rng),
    service_days,
    starts,
    deadline: after(starts, service_days + rng.below(4 * year)),
    variations: distinct(List.filled_by(rng.below(4), _ => draw_variation(edit rng, graduated))),
    paid_off: if rng.chance(0.2) { payment } else { none },
  }

  if rng.chance(0.4) {
    award.repayments = draw_repayments(edit rng, starts, award.amount)
  }

  dates = award.variations.map(variation => variation.agreed)
    + award.repayments.map(repayment => repayment.on)
    + [payment.on]
  if rng.chance(0.4) {
    award.agreed = (dates + [after(starts, rng.between(-year, 5 * year))]).min()
  }

  award
}

// Every new award, variation and approval, whether or not its date has come.
fn decision_dates(graduate: Graduate) -> List<Date> {
  graduate.awards.flat_map(award => award.variations.map(variation => variation.agreed))
    + graduate.awards.filter_map(award => award.agreed)
    + graduate.history.leave.filter_map(away => away.approved)
}

// Half of the statements are on a date when something changes, or a day to either side of it.
fn draw_today(edit rng: Rng, graduate: Graduate, graduated: Date) -> Date {
  any_day = after(graduated, rng.below(9 * year))
  if rng.chance(0.5) { return any_day }
  standings = assess(graduate, any_day).awards
  changes = decision_dates(graduate)
    + graduate.history.jobs.filter_map(job => job.accepted)
    + graduate.history.withdrawn.map(withdrawal => withdrawal.from)
    + graduate.awards.filter_map(award => award.paid_off?.on)
    + graduate.awards.flat_map(award => award.repayments.map(repayment => repayment.on))
    + standings.map(award => award.deadline)
    + standings.filter_map(award => award.finishes)
  after(pick(edit rng, changes), rng.between(-1, 1))
}

pub fn draw_career(seed: u32) -> (Graduate, Date) {
  var rng = random.new(seed)
  graduated = after(date("2015-01-01"), rng.below(12 * year))
  graduate = Graduate {
    awards: List.filled_by(rng.between(1, 3), at => draw_award(edit rng, "Tohu {at}", graduated)),
    history: History {
      qualifying,
      withdrawn: draw_withdrawals(edit rng, graduated),
      jobs: draw_jobs(edit rng, graduated),
      leave: List.filled_by(rng.below(4), _ => draw_leave(edit rng, graduated)),
    },
  }

  today = draw_today(edit rng, graduate, graduated)
  (graduate, today)
}

test "the drawn careers reach every kind of answer" {
  statements = List.filled_by(400, seed => {
    (graduate, today) = draw_career(u32(seed))
    assess(graduate, today)
  })

  awards = statements.flat_map(statement => statement.awards)
  for status in Status.all { expect awards.count(award => award.status == status) >= 10 }
  expect awards.count(award => award.overpaid > 0) >= 10
  expect awards.count(award => award.waived > 0) >= 10
  expect awards.count(award => award.bought > 0 and award.remaining > 0) >= 10
  expect awards.count(award => award.bought > 0 and award.status == :paid_off) >= 10
  expect awards.count(award => award.finishes is none) >= 10
  expect awards.count(award => award.served > 1_000) >= 10
}

// The dates that the model has to live through.
fn model_dates(graduate: Graduate, today: Date) -> List<Date> {
  eves = decision_dates(graduate).filter(made => made <= today).map(made => after(made, -1))
  eves.sorted() + [today]
}

test "a career's whole statement matches the model's" (seed: u32) {
  (graduate, today) = draw_career(seed)
  expect assess(graduate, today) == model.statement(graduate, today, model_dates(graduate, today))
}

test "a career's jobs earn what the model says, and no less than its awards were served" (
  seed: u32,
) {
  (graduate, today) = draw_career(seed)
  earned = earnings_to(graduate.history, today)
  expect earned == model.earnings(graduate.history, today)
  expect assess(graduate, today).awards.sum(award => award.served) <= earned.credit
}

test "a career reads back from JSON as it was, and so does its statement" (seed: u32) {
  (graduate, today) = draw_career(seed)
  expect Graduate.from_json(json.encode(graduate)) == graduate

  statement = assess(graduate, today)
  expect json.decode_strict<Statement>(json.encode(statement)) == statement
}

// The record as the trust had it on `today`, with the jobs and leave that were still to come.
fn known_on(graduate: Graduate, today: Date) -> Graduate {
  var known = copy graduate
  known.awards.retain(award => model.is_made(award, today))
  for edit award in known.awards {
    award.variations.retain(variation => variation.agreed <= today)
    award.repayments.retain(repayment => repayment.on <= today)
    if award.paid_off is some(payment) and payment.on > today { award.paid_off = none }
  }

  for edit job in known.history.jobs {
    if job.accepted is some(made) and made > today { job.accepted = none }
  }

  for edit away in known.history.leave {
    if away.approved is some(made) and made > today { away.approved = none }
  }

  known
}

test "nothing that's decided after a statement's date changes it, but for naming an award" (
  seed: u32,
) {
  (graduate, today) = draw_career(seed)
  expect Statement { ..assess(graduate, today), not_included: [] }
    == assess(known_on(graduate, today), today)
}

test "withdrawing every kind of school tomorrow leaves what was served, and adds no more" (
  seed: u32,
) {
  (graduate, today) = draw_career(seed)
  var withdrawn = known_on(graduate, today)
  withdrawn.history.withdrawn = qualifying.map(kind => {
    earlier =
      graduate.history.withdrawn.first_where(each => each.kind == kind and each.from <= today)
    Withdrawal { kind, from: earlier?.from else after(today, 1) }
  })

  has_accepted_job = withdrawn.history.jobs.any(job => job.accepted is not none)
  later = assess(withdrawn, after(today, year)).awards
  for at, award in assess(graduate, today).awards {
    if award.status == :completed { expect later[at].status == :completed }
    expect later[at].served >= award.served
    if not has_accepted_job { expect later[at].served == award.served }
  }
}

test "really extending the deadlines on the next day gives the dates that were supposed" (
  seed: u32,
) {
  (graduate, today) = draw_career(seed)
  tomorrow = after(today, 1)
  var extended = known_on(graduate, today)
  supposed = assess(graduate, today)
  for at, edit award in extended.awards {
    if award.paid_off is not none or supposed.awards[at].status == :paid_off { continue }
    award.variations.push(Variation { agreed: tomorrow, extra_days: 5_000 * year })
  }

  real = assess(extended, tomorrow)
  expect real.finishes == supposed.finishes
  for at, award in supposed.awards {
    if award.status is :behind | :overdue { expect real.awards[at].finishes == award.finishes }
  }
}

test "paying the quoted prices leaves nothing owed, overpaid or waived" (seed: u32) {
  (graduate, today) = draw_career(seed)
  var settled = known_on(graduate, today)
  quotes = assess(settled, today).awards
  for at, quote in quotes {
    if quote.remaining > 0 {
      settled.awards[at].paid_off = Payment { on: today, amount: quote.price }
    }
  }

  statement = assess(settled, after(today, each(0, year)))
  expect statement.price == 0 and statement.remaining == 0
  expect statement.awards.map(award => award.served) == quotes.map(award => award.served)
  expect statement.awards.map(award => award.overpaid) == quotes.map(award => award.overpaid)
  expect statement.awards.map(award => award.waived) == quotes.map(award => award.waived)
}

test "a payment on a completed award, on any day since it was served, only shows as overpaid" (
  seed: u32,
  delay: u16,
) {
  (graduate, today) = draw_career(seed)
  var paid = known_on(graduate, today)
  var expected = assess(paid, today)
  last_taught = model.last_taught(paid, today, model_dates(paid, today))
  for at, award in copy expected.awards {
    if award.status != :completed or paid.awards[at].paid_off is not none { continue }
    served = Date.from_day_number(last_taught[at] else panic("a completed award was taught"))
    first = max(served, paid.awards[at].agreed else served)
    on = after(first, Int(delay) % (today.day_number() - first.day_number() + 1))
    paid.awards[at].paid_off = Payment { on, amount: 100 }
    expected.awards[at].overpaid += 100
  }

  expect assess(paid, today) == expected
}

test "repaying the quoted prices leaves nothing owed, and no more overpaid" (seed: u32) {
  (graduate, today) = draw_career(seed)
  var settled = known_on(graduate, today)
  quotes = assess(settled, today).awards
  for at, quote in quotes {
    if quote.price > 0 {
      settled.awards[at].repayments.push(Repayment { on: today, amount: quote.price })
    }
  }

  statement = assess(settled, after(today, each(0, year)))
  expect statement.price == 0
  for at, quote in quotes {
    if quote.price == 0 { continue }
    award = statement.awards[at]
    expect award.status == :paid_off and award.finishes == today
    expect award.served == quote.served and award.overpaid == 0
  }
}
