// Compares `assess` with a slow model, on records that are crowded into a few weeks. The model
// shares no code with the library, and goes date by date through what the trust knew, where the
// library shares out each day once.
import time { Date }
import ./awards { Award, Money, Payment, Variation }
import ./fixtures { date }
import ./history { History, Job, Leave }
import ./promise { Days, Graduate, Standing, Statement, Status, assess }

type Day = Int where 0 <= it <= 20
type Few = Int where 1 <= it <= 6
type Workload = Int where 20 <= it <= 100

data SmallJob { from: Day, length: Day?, percent: Workload, is_kura: Bool, accepted: Day? }
data SmallLeave { from: Day, length: Few, approved: Day? }
data SmallVariation { agreed: Day, cents: u16?, service_days: Few?, extra_days: Few? }

data SmallAward {
  cents: u16,
  service_days: Few,
  starts: Day,
  length: Day,
  variations: [SmallVariation?; 3],
  paid_off: (Day, u16)?,
}

data World { awards: [SmallAward?; 4], jobs: [SmallJob?; 5], leave: [SmallLeave?; 3], today: Day }

// Four awards of six days are served by then, at the lowest workload and after the last change.
const horizon = 200

fn present<T: Copy + Owned>(slots: [T?]) -> List<T> { slots.filter_map(slot => slot) }

// The weeks include a leap day.
fn on(day: Int) -> Date {
  date("2028-02-20").plus_days(day) else panic("it's in the calendar")
}

fn money(cents: Int) -> Money { Money.units(cents) }

fn SmallAward.real(self) -> Award {
  Award {
    name: "A",
    amount: money(@cents),
    service_days: @service_days,
    starts: on(@starts),
    deadline: on(@starts + @length),
    variations: present(@variations).map(variation => Variation {
      agreed: on(variation.agreed),
      amount: variation.cents.map(cents => money(cents)),
      service_days: variation.service_days,
      extra_days: variation.extra_days,
    }),
    paid_off: @paid_off.map(((day, cents)) => Payment { on: on(day), amount: money(cents) }),
  }
}

fn World.graduate(self) -> Graduate {
  jobs = present(@jobs).map(job => Job {
    school: "S",
    kind: if job.is_kura { :kura_kaupapa } else { :other },
    from: on(job.from),
    to: job.length.map(length => on(job.from + length)),
    percent: job.percent,
    accepted: job.accepted.map(day => on(day)),
  })

  leave = present(@leave).map(away => Leave {
    from: on(away.from),
    to: on(away.from + away.length - 1),
    approved: away.approved.map(day => on(day)),
  })

  history = History { qualifying: [:kura_kaupapa], jobs, leave }
  Graduate { awards: present(@awards).map(award => award.real()), history }
}

fn World.has_come(self, day: Day?) -> Bool { day is some(known) and known <= @today }

fn World.daily_credit(self) -> List<Int> {
  var credit = List.filled(horizon, 0)
  for job in present(@jobs).filter(job => job.is_kura or @has_come(job.accepted)) {
    end = job.length.map(length => job.from + length + 1) else horizon
    for day in job.from..end { credit[day] = min(credit[day] + job.percent, 100) }
  }

  for away in present(@leave) {
    for day in away.from..away.from + away.length { credit[day] = 0 }
  }

  credit
}

data Revised { cents: Int, required: Int, starts: Int, deadline: Int, paid_off: (Day, u16)? }

fn World.revised(self, award: SmallAward) -> Revised {
  var cents = award.cents, days = award.service_days, deadline: Int = award.starts + award.length
  for day in 0..=@today {
    for variation in present(award.variations).filter(variation => variation.agreed == day) {
      cents = variation.cents else cents
      days = variation.service_days else days
      deadline += variation.extra_days else 0
    }
  }

  approved = present(@leave).filter(away => @has_come(away.approved))
  for day in award.starts..horizon {
    if day <= deadline and approved.any(away => away.from <= day < away.from + away.length) {
      deadline += 1
    }
  }

  paid_off = if @has_come(award.paid_off?.0) { award.paid_off } else { none }
  Revised { cents, required: days * 100, starts: award.starts, deadline, paid_off }
}

// `given` includes the days to come, and `served` doesn't.
data Progress { given: Int = 0, served: Int = 0, last_given: Int? = none }

// The award as it stood on `day`, needing no more service than it has at any time since.
fn World.as_it_stood(self, award: SmallAward, day: Day) -> Revised {
  var stood = World { ..self, today: day }.revised(award)
  for later in day..=@today {
    stood.required = min(stood.required, World { ..self, today: later }.revised(award).required)
  }

  stood
}

// Takes what the award needs from the credit that's left on the days up to `last`.
fn World.serve(self, award: Revised, last: Int, edit credit: [Int], edit progress: Progress) {
  for day in award.starts..=last {
    if award.paid_off is some((paid, _)) and day > min(paid, award.deadline) { break }
    taken = min(credit[day], award.required - progress.given)
    credit[day] -= taken
    progress.given += taken
    if day <= @today { progress.served += taken }
    if taken > 0 { progress.last_given = day }
  }
}

// Lives through the dates in order. On each, every award in turn takes what it needs from all the
// days so far, and nothing is ever handed back. Then they do the same with the days to come.
fn World.progress(self, has_deadlines: Bool) -> List<Progress> {
  awards = present(@awards)
  var credit = @daily_credit(), all = List.filled(awards.size, Progress {})
  for day in 0..=@today {
    for at, award in awards {
      stood = @as_it_stood(award, day)
      @serve(stood, min(day, stood.deadline), edit credit, edit all[at])
    }
  }

  for at, award in awards {
    revised = @revised(award)
    @serve(
      revised,
      if has_deadlines { revised.deadline } else { horizon - 1 },
      edit credit,
      edit all[at],
    )
  }

  all
}

fn Progress.finishes(self, award: Revised) -> Int? {
  if award.paid_off is some((paid, _)) { return paid }
  if @given == award.required { @last_given } else { none }
}

fn World.standing(self, award: Revised, progress: Progress, extended: Progress) -> Standing {
  untaught = award.required - progress.served
  worth = award.cents * untaught / award.required
  is_paid = award.paid_off is not none
  status: Status = if is_paid {
    :paid_off
  } else if progress.finishes(award) is some(day) {
    if day <= @today { :completed } else { :on_track }
  } else if award.deadline < @today {
    :overdue
  } else {
    :behind
  }

  Standing {
    name: "A",
    status,
    served: Days.units(progress.served),
    remaining: Days.units(if is_paid { 0 } else { untaught }),
    deadline: on(award.deadline),
    finishes: (progress.finishes(award) else extended.finishes(award)).map(day => on(day)),
    price: money(if is_paid { 0 } else { worth }),
    overpaid: money(max(Int(award.paid_off?.1 else 0) - worth, 0)),
  }
}

test "the whole statement matches the model's" (world: World) {
  revised = present(world.awards).map(award => world.revised(award))
  progress = world.progress(has_deadlines: true)
  extended = world.progress(has_deadlines: false)
  awards =
    List.filled_by(revised.size, at => world.standing(revised[at], progress[at], extended[at]))
  ends = present(List.filled_by(revised.size, at => extended[at].finishes(revised[at])))
  expect assess(world.graduate(), on(world.today)) == Statement {
    as_of: on(world.today),
    remaining: Days.units(awards.sum(award => award.remaining.units)),
    finishes: if ends.size == awards.size { ends.max().map(day => on(day)) } else { none },
    price: money(awards.sum(award => award.price.units)),
    awards,
  }
}

test "teaching as recorded completes an award on the date that was forecast" (world: World) {
  // No decision is dated after day 20, so nothing but the passing days changes the later
  // statements.
  graduate = world.graduate()
  for at, award in assess(graduate, on(20)).awards {
    if award.status != :on_track { continue }
    finishes = award.finishes else panic("an award that's on track has a finishing date")
    eve = finishes.plus_days(-1) else panic("it's in the calendar")
    expect assess(graduate, eve).awards[at].status == :on_track
    expect assess(graduate, finishes).awards[at].status == :completed
  }
}

test "no day's decisions take credit from an award, or reopen it unless they raise its service" (
  world: World,
) {
  graduate = world.graduate()
  statements = List.filled_by(21, day => assess(graduate, on(day)))
  for day in 1..statements.size {
    for at, award in present(world.awards) {
      before = statements[day - 1].awards[at]
      after = statements[day].awards[at]
      required = World { ..world, today: day }.revised(award).required
      expect after.served.units >= min(before.served.units, required)
      if before.status == :completed and required <= before.served.units {
        expect after.status is :completed | :paid_off and after.price == 0
      }
    }
  }
}
