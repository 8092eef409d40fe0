// Draws careers of several years, like those that the trust really has, for other files' tests.
import random { Rng }
import time { Date }
import ./awards { Award, Money, Payment, Repayment, Variation }
import ./fixtures { date, distinct }
import ./graduates { Graduate }
import ./history { History, Job, Leave, Percent, SchoolKind, Withdrawal }
import ./statements { assess }

pub const year = 365
pub const qualifying: List<SchoolKind> = [:kura_kaupapa, :kura_a_iwi, :wharekura]

pub fn after(start: Date, days: Int) -> Date {
  start.plus_days(days) else panic("it's in the calendar")
}

fn pick<T: Copy>(edit rng: Rng, choices: [T]) -> T { choices[rng.below(choices.size)] }

fn draw_amount(edit rng: Rng) -> Money { Money.units(rng.between(100_000, 6_000_000)) }

fn draw_workload(edit rng: Rng) -> Percent {
  if rng.chance(0.25) { rng.between(1, 100) } else { pick(edit rng, [100, 100, 100, 80, 60, 40]) }
}

fn draw_job(edit rng: Rng, from: Date, to: Date?) -> Job {
  Job {
    school: "School",
    kind: if rng.chance(0.6) { :kura_kaupapa } else { pick(edit rng, SchoolKind.all) },
    from,
    to,
    percent: draw_workload(edit rng),
    accepted: if rng.chance(0.3) { after(from, rng.below(4 * year)) } else { none },
  }
}

// One job follows another, sometimes after a gap, and some have relief work beside them.
fn draw_jobs(edit rng: Rng, graduated: Date) -> List<Job> {
  var jobs = List<Job>(), from = after(graduated, rng.between(-90, year))
  for _ in 0..rng.between(1, 6) {
    to = after(from, rng.between(30, 2 * year))
    jobs.push(draw_job(edit rng, from, to))
    if rng.chance(0.3) {
      jobs.push(draw_job(edit rng, after(from, 20), after(to, rng.below(year))))
    }

    from = after(to, if rng.chance(0.7) { 1 } else { rng.between(2, year) })
  }

  if rng.chance(0.7) { jobs.push(draw_job(edit rng, from, none)) }
  rng.shuffle(edit jobs)
  jobs
}

fn draw_withdrawals(edit rng: Rng, graduated: Date) -> List<Withdrawal> {
  var withdrawn = List<Withdrawal>()
  for kind in qualifying {
    from = after(graduated, rng.below(9 * year))
    if rng.chance(0.3) { withdrawn.push(Withdrawal { kind, from }) }
  }

  withdrawn
}

// Leave may be approved in advance, years afterward or never.
fn draw_leave(edit rng: Rng, graduated: Date) -> Leave {
  from = after(graduated, rng.between(-90, 6 * year))
  delay = if rng.chance(0.5) { -rng.below(90) } else { rng.below(3 * year) }
  Leave {
    from,
    to: after(from, rng.below(year)),
    approved: if rng.chance(0.75) { after(from, delay) } else { none },
  }
}

// The trust meets twice a year, so variations often share a date.
fn draw_variation(edit rng: Rng, graduated: Date) -> Variation {
  Variation {
    agreed: after(graduated, 182 * rng.below(16)),
    amount: if rng.chance(0.4) { draw_amount(edit rng) } else { none },
    service_days: if rng.chance(0.4) { rng.between(90, 4 * year) } else { none },
    extra_days: if rng.chance(0.5) { rng.between(30, 2 * year) } else { none },
  }
}

// Instalments and perhaps a lump sum, which come to anything from cents to more than the amount.
fn draw_repayments(edit rng: Rng, starts: Date, amount: Money) -> List<Repayment> {
  first = after(starts, rng.between(-90, 5 * year))
  instalment = Money.units(rng.between(1, pick(edit rng, [10, amount.units / 20])))
  var repayments = List.filled_by(rng.between(1, 12), month => Repayment {
    on: after(first, 30 * month),
    amount: instalment,
  })

  lump = Money.units(rng.between(1, amount.units))
  if rng.chance(0.5) {
    repayments.push(Repayment { on: after(starts, rng.below(7 * year)), amount: lump })
  }

  rng.shuffle(edit repayments)
  distinct(repayments)
}

// An award may be made before it starts or years afterward, but not after it's varied or paid on.
fn draw_award(edit rng: Rng, name: Str, graduated: Date) -> Award {
  starts = after(graduated, pick(edit rng, [0, 0, year, 3 * year]))
  service_days = year * rng.between(1, 3)
  payment = Payment { on: after(starts, rng.below(7 * year)), amount: draw_amount(edit rng) }
  var award = Award {
    name,
    amount: draw_amount(edit rng),
    service_days,
    starts,
    deadline: after(starts, service_days + rng.below(4 * year)),
    variations: distinct(List.filled_by(rng.below(4), _ => draw_variation(edit rng, graduated))),
    paid_off: if rng.chance(0.2) { payment } else { none },
  }

  if rng.chance(0.4) {
    award.repayments = draw_repayments(edit rng, starts, award.amount)
  }

  dates = award.variations.map(variation => variation.agreed)
    + award.repayments.map(repayment => repayment.on)
    + [payment.on]
  if rng.chance(0.4) {
    award.agreed = (dates + [after(starts, rng.between(-year, 5 * year))]).min()
  }

  award
}

// Every new award, variation and approval, whether or not its date has come.
pub fn decision_dates(graduate: Graduate) -> List<Date> {
  graduate.awards.flat_map(award => award.variations.map(variation => variation.agreed))
    + graduate.awards.filter_map(award => award.agreed)
    + graduate.history.leave.filter_map(away => away.approved)
}

// Half of the statements are on a date when something changes, or a day to either side of it.
fn draw_today(edit rng: Rng, graduate: Graduate, graduated: Date) -> Date {
  any_day = after(graduated, rng.below(9 * year))
  if rng.chance(0.5) { return any_day }
  standings = assess(graduate, any_day).awards
  changes = decision_dates(graduate)
    + graduate.history.jobs.filter_map(job => job.accepted)
    + graduate.history.withdrawn.map(withdrawal => withdrawal.from)
    + graduate.awards.filter_map(award => award.paid_off?.on)
    + graduate.awards.flat_map(award => award.repayments.map(repayment => repayment.on))
    + standings.map(award => award.deadline)
    + standings.filter_map(award => award.finishes)
  after(pick(edit rng, changes), rng.between(-1, 1))
}

// Returns a record, and a date for its statement.
pub fn draw_career(seed: u32) -> (Graduate, Date) {
  var rng = random.new(seed)
  graduated = after(date("2015-01-01"), rng.below(12 * year))
  graduate = Graduate {
    awards: List.filled_by(rng.between(1, 3), at => draw_award(edit rng, "Tohu {at}", graduated)),
    history: History {
      qualifying,
      withdrawn: draw_withdrawals(edit rng, graduated),
      jobs: draw_jobs(edit rng, graduated),
      leave: List.filled_by(rng.below(4), _ => draw_leave(edit rng, graduated)),
    },
  }

  today = draw_today(edit rng, graduate, graduated)
  (graduate, today)
}
