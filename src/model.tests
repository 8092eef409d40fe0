// A slow model of `assess` and `credit_earned`. It shares no code with the library, and goes date
// by date through what the trust knew, where the library allots each day once.
import time { Date }
import ./awards { Award, Money, Payment, Repayment, Variation }
import ./earnings { Earnings, JobCredit }
import ./graduates { Graduate }
import ./history { History, Job }
import ./standings { Days, Standing, Status }
import ./statements { LaterAward, Statement }

data Model { graduate: Graduate, today: Date }

fn Model.new(graduate: Graduate, today: Date) -> Model {
  awards = graduate.awards.filter(award => is_made(award, today))
  Model { graduate: Graduate { ..graduate, awards }, today }
}

fn has_come(date: Date?, today: Date) -> Bool { date is some(known) and known <= today }

// The latest variation that `names` a term. Of those of one date, it's the last that's listed.
fn latest(award: Award, today: Date, names: fn(Variation) -> Bool) -> Variation? {
  var found: Variation? = none
  for variation in award.variations {
    if variation.agreed > today or not names(variation) { continue }
    if variation.agreed >= (found?.agreed else variation.agreed) { found = variation }
  }

  found
}

pub fn is_made(award: Award, today: Date) -> Bool { (award.agreed else today) <= today }

pub fn required_on(award: Award, today: Date) -> Int {
  variation = latest(award, today, each => each.service_days is not none)
  (variation?.service_days else award.service_days) * 100
}

pub fn cents_on(award: Award, today: Date) -> Int {
  (latest(award, today, each => each.amount is not none)?.amount else award.amount).units
}

// An award's terms on some date, with its days as day numbers.
data Revised {
  cents: Int,
  required: Int,
  starts: Int,
  deadline: Int,
  paid_off: Payment?,
  repayments: List<Repayment>,
}

fn Revised.price(self, service: Int) -> Int { @cents * service / @required }

// The cents that count by the end of `day`. Those after a `paid_off` never do.
fn Revised.repaid(self, day: Int) -> Int {
  last = min(day, @paid_off?.on.day_number() else day)
  @repayments.sum(each => if each.on.day_number() <= last { each.amount.units } else { 0 })
}

// Searches for the most service whose price has been repaid by the end of `day`.
fn Revised.bought(self, day: Int) -> Int {
  repaid = @repaid(day)
  var covered = 0, too_much = if repaid == 0 { 1 } else { @required + 1 }
  while too_much - covered > 1 {
    middle = (covered + too_much) / 2
    if @price(middle) <= repaid { covered = middle } else { too_much = middle }
  }

  covered
}

fn Model.revised(self, award: Award, today: Date) -> Revised {
  var deadline: Int = award.deadline.day_number()
  for variation in award.variations.filter(each => each.agreed <= today) {
    deadline += variation.extra_days else 0
  }

  approved = @graduate.history.leave
    .filter(away => has_come(away.approved, today))
    .map(away => (away.from.day_number(), away.to.day_number()))
  var day: Int = award.starts.day_number()
  while day <= deadline {
    if approved.any(((from, to)) => from <= day <= to) { deadline += 1 }
    day += 1
  }

  Revised {
    cents: cents_on(award, today),
    required: required_on(award, today),
    starts: award.starts.day_number(),
    deadline,
    paid_off: if has_come(award.paid_off?.on, today) { award.paid_off } else { none },
    repayments: award.repayments.filter(each => each.on <= today),
  }
}

// The credit that no award has taken yet, for each day from `first` on.
data Calendar { first: Int, credit: List<Int> }

fn Calendar.last(self) -> Int { @first + @credit.size - 1 }

// After the record's last change, the lowest lasting workload has served every award by this day.
fn Model.horizon(self) -> Int {
  history = @graduate.history
  changes = [@today]
    + @graduate.awards.map(award => award.starts)
    + history.jobs.map(job => job.to else job.from)
    + history.leave.map(away => away.to)
    + history.withdrawn.map(withdrawal => withdrawal.from)
  lowest = history.jobs.filter(job => job.to is none).map(job => job.percent).min() else 100
  required = @graduate.awards.sum(award => required_on(award, @today))
  (changes.max() else @today).day_number() + required.ceil_div(lowest)
}

fn Model.calendar(self) -> Calendar {
  history = @graduate.history
  first = (@graduate.awards.map(award => award.starts).min() else @today).day_number()
  last = @horizon()
  var credit = List.filled(last - first + 1, 0)
  for job in history.jobs {
    var until: Int = job.to?.day_number() else last
    if not has_come(job.accepted, @today) {
      if not history.qualifying.has(job.kind) { continue }
      for withdrawal in history.withdrawn.filter(each => each.kind == job.kind) {
        until = min(until, withdrawal.from.day_number() - 1)
      }
    }

    for day in max(job.from.day_number(), first)..=until {
      credit[day - first] = min(credit[day - first] + job.percent, 100)
    }
  }

  for away in history.leave {
    for day in max(away.from.day_number(), first)..=away.to.day_number() { credit[day - first] = 0 }
  }

  Calendar { first, credit }
}

// `given` includes the days to come, and `served` doesn't. `portions` has each day that the award
// was given, and how much of that day's credit.
data Progress { given: Int = 0, served: Int = 0, portions: List<(Int, Int)> = [] }

// Takes what the award needs from the credit that's left on the days up to `last`, though no more
// than `limit` in all.
fn Model.serve(
  self,
  award: Revised,
  last: Int,
  limit: Int,
  edit calendar: Calendar,
  edit progress: Progress,
) {
  today = @today.day_number()
  closes = award.paid_off.map(payment => min(payment.on.day_number(), award.deadline)) else last
  for day in award.starts..=min(min(last, closes), calendar.last()) {
    edit credit = calendar.credit[day - calendar.first]
    if credit == 0 { continue }
    taken = min(credit, min(award.required - award.bought(day - 1), limit) - progress.given)
    if taken <= 0 { break }
    credit -= taken
    progress.given += taken
    if day <= today { progress.served += taken }
    progress.portions.push((day, taken))
  }
}

// Lives through the dates in order. On each, every award in turn takes what it needs from all the
// days so far, and nothing is ever handed back. Then they do the same with the days to come.
fn Model.progress(self, dates: [Date], has_deadlines: Bool) -> List<Progress> {
  var calendar = @calendar(), all = List.filled(@graduate.awards.size, Progress {})
  for index, date in dates {
    for at, award in @graduate.awards {
      if not is_made(award, date) { continue }

      // An award needs no more service than it has at any time since.
      stood = @revised(award, date)
      var limit = stood.required
      for later in dates[index..] { limit = min(limit, required_on(award, later)) }
      @serve(stood, min(date.day_number(), stood.deadline), limit, edit calendar, edit all[at])
    }
  }

  for at, award in @graduate.awards {
    revised = @revised(award, @today)
    is_covered = all[at].served + revised.bought(@today.day_number()) >= revised.required
    last = if has_deadlines or is_covered { revised.deadline } else { calendar.last() }
    @serve(revised, last, revised.required, edit calendar, edit all[at])
  }

  all
}

fn date_of(day: Int) -> Date { Date.from_day_number(day) }

fn Progress.finishes(self, award: Revised) -> Date? {
  var given = 0
  for (day, portion) in (
    @portions + award.repayments.map(each => (Int(each.on.day_number()), 0))
  ).sorted() {
    given += portion
    if given + award.bought(day) >= award.required {
      return min(date_of(day), award.paid_off?.on else date_of(day))
    }
  }

  award.paid_off?.on
}

// The unserved share under the terms of each day from the `paid_off` on, or else just of today.
fn Model.unserved_shares(self, award: Award, served: Int) -> List<Int> {
  first = min(award.paid_off?.on else @today, @today)
  first.through(@today).map(date => {
    required = required_on(award, date)
    if served >= required { 0 } else { cents_on(award, date) * (required - served) / required }
  })
}

fn Model.standing(self, signed: Award, progress: Progress, extended: Progress) -> Standing {
  award = @revised(signed, @today)
  untaught = award.required - progress.served
  worth = award.price(untaught)
  lowest = @unserved_shares(signed, progress.served).min() else panic("today has a share")
  repaid = award.repayments.sum(each => each.amount.units)
  counted = award.repaid(@today.day_number())
  paid = counted + (award.paid_off?.amount.units else 0)
  bought = min(award.bought(@today.day_number()), untaught)
  is_paid = award.paid_off is not none
  status: Status = if untaught == 0 {
    :completed
  } else if is_paid or bought == untaught {
    :paid_off
  } else if progress.finishes(award) is not none {
    :on_track
  } else if date_of(award.deadline) < @today {
    :overdue
  } else {
    :behind
  }

  Standing {
    name: signed.name,
    status,
    served: Days.units(progress.served),
    remaining: Days.units(if is_paid { 0 } else { untaught - bought }),
    deadline: date_of(award.deadline),
    finishes: progress.finishes(award) else extended.finishes(award),
    price: Money.units(if is_paid { 0 } else { max(worth - counted, 0) }),
    overpaid: Money.units(max(paid - lowest, 0) + repaid - counted),
    repaid: Money.units(repaid),
    bought: Days.units(bought),
    waived: Money.units(if is_paid and paid < lowest { lowest - paid } else { 0 }),
  }
}

// `dates` are the dates to live through, in order. They have to include today, and the day before
// each decision.
pub fn statement(graduate: Graduate, today: Date, dates: [Date]) -> Statement {
  var not_included = List<LaterAward>()
  for award in graduate.awards {
    agreed = award.agreed else continue
    if agreed > today { not_included.push(LaterAward { name: award.name, agreed }) }
  }

  Statement { ..Model(graduate, today).statement(dates), not_included }
}

// The last day of teaching that each award gets, past or future.
pub fn last_taught(graduate: Graduate, today: Date, dates: [Date]) -> List<Int?> {
  all = Model(graduate, today).progress(dates, has_deadlines: true)
  all.map(progress => progress.portions.map(((day, _)) => day).max())
}

fn Model.statement(self, dates: [Date]) -> Statement {
  signed = @graduate.awards
  progress = @progress(dates, has_deadlines: true)
  extended = @progress(dates, has_deadlines: false)
  awards = List.filled_by(signed.size, at => @standing(signed[at], progress[at], extended[at]))
  ends = List.filled_by(signed.size, at => extended[at].finishes(@revised(signed[at], @today)))
  Statement {
    as_of: @today,
    remaining: Days.units(awards.sum(award => award.remaining.units)),
    finishes: if ends.has(none) { none } else { ends.filter_map(date => date).max() },
    price: Money.units(awards.sum(award => award.price.units)),
    awards,
  }
}

// The job's days that count, up to and including `today`.
fn counted_days(history: History, job: Job, today: Date) -> List<Int> {
  var days = List<Int>()
  for day in job.from.day_number()..=min(job.to else today, today).day_number() {
    date = date_of(day)
    is_withdrawn = history.withdrawn.any(each => each.kind == job.kind and each.from <= date)
    is_listed = history.qualifying.has(job.kind) and not is_withdrawn
    is_away = history.leave.any(away => away.from <= date <= away.to)
    if (is_listed or has_come(job.accepted, today)) and not is_away { days.push(day) }
  }

  days
}

// Goes job by job, as the trust does by hand. Each earns its workload times its days that count,
// less whatever takes one of those days over full time.
pub fn earnings(history: History, today: Date) -> Earnings {
  var workloads = Map<Int, Int>(), jobs = List<JobCredit>()
  for job in history.jobs {
    days = counted_days(history, job, today)
    var excess = 0
    for day in days {
      edit workload = workloads.get_or_insert(day, 0)
      workload += job.percent
      if workload > 100 {
        excess += workload - 100
        workload = 100
      }
    }

    credit = Days.units(job.percent * days.size - excess)
    jobs.push(JobCredit {
      school: job.school,
      from: job.from,
      to: job.to,
      percent: job.percent,
      credit,
    })
  }

  Earnings { credit: jobs.sum(job => job.credit), jobs }
}
