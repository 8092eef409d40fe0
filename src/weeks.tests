// Compares `assess` with the model, on records that are crowded into a few weeks.
import time { Date }
import ./awards { Award, Money, Payment, Repayment, Variation }
import ./earnings { earnings_to }
import ./fixtures { date, distinct }
import ./graduates { Graduate }
import ./history { History, Job, Leave, Percent, SchoolKind, Withdrawal }
import ./model
import ./report
import ./standings { Standing, Status }
import ./statements { Statement, assess }

type Day = Int where 0 <= it <= 20
type Few = Int where 1 <= it <= 6

// Only a bilingual unit is ever withdrawn, and the last kind never qualifies.
table SmallKind | real: SchoolKind {
  kura          | :kura_kaupapa
  bilingual     | :bilingual_unit
  other         | :other
}

data SmallJob { from: Day, length: Day?, percent: Percent, kind: SmallKind, accepted: Day? }
data SmallLeave { from: Day, length: Few, approved: Day? }
data SmallVariation { agreed: Day, cents: u16?, service_days: Few?, extra_days: Few? }

// It's a cent, and then this share of the signed amount, so that most awards are only partly
// repaid.
data SmallRepayment { on: Day, percent: Int } where 0 <= percent <= 60

data SmallAward {
  cents: u16,
  service_days: Few,
  starts: Day,
  length: Day,
  agreed: Day?,
  variations: [SmallVariation?; 3],
  repayments: [SmallRepayment?; 3]?,
  paid_off: (Day, u16)?,
}

data World {
  awards: [SmallAward?; 4],
  withdrawn: Day?,
  jobs: [SmallJob?; 5],
  leave: [SmallLeave?; 3],
  today: Day,
}

fn present<T: Copy + Owned>(slots: [T?]) -> List<T> { slots.filter_map(slot => slot) }

// The weeks include a leap day.
fn on(day: Int) -> Date {
  date("2028-02-20").plus_days(day) else panic("it's in the calendar")
}

fn money(cents: Int) -> Money { Money.units(cents) }

// A variation or a payment that's drawn for before the award was made is moved to that day.
fn SmallAward.real(self, name: Str) -> Award {
  made = @agreed else 0
  variations = present(@variations).map(variation => Variation {
    agreed: on(max(variation.agreed, made)),
    amount: variation.cents.map(cents => money(cents)),
    service_days: variation.service_days,
    extra_days: variation.extra_days,
  })

  repayments = present(@repayments else [none; 3]).map(repayment => Repayment {
    on: on(max(repayment.on, made)),
    amount: money(1 + Int(@cents) * repayment.percent / 100),
  })

  Award {
    name,
    amount: money(@cents),
    service_days: @service_days,
    starts: on(@starts),
    deadline: on(@starts + @length),
    agreed: @agreed.map(day => on(day)),
    variations: distinct(variations),
    repayments: distinct(repayments),
    paid_off: @paid_off.map(((day, cents)) => Payment {
      on: on(max(day, made)),
      amount: money(cents),
    }),
  }
}

fn World.graduate(self) -> Graduate {
  jobs = present(@jobs).map(job => Job {
    school: "S",
    kind: job.kind.real,
    from: on(job.from),
    to: job.length.map(length => on(job.from + length)),
    percent: job.percent,
    accepted: job.accepted.map(day => on(day)),
  })

  leave = present(@leave).map(away => Leave {
    from: on(away.from),
    to: on(away.from + away.length - 1),
    approved: away.approved.map(day => on(day)),
  })

  withdrawn = present([@withdrawn]).map(day => Withdrawal { kind: :bilingual_unit, from: on(day) })
  qualifying: List<SchoolKind> = [:kura_kaupapa, :bilingual_unit]
  history = History { qualifying, withdrawn, jobs: distinct(jobs), leave }
  awards = present(@awards)
  Graduate { awards: List.filled_by(awards.size, at => awards[at].real("Tohu {at}")), history }
}

test "the whole statement matches the model's" (world: World) {
  today = on(world.today)
  graduate = world.graduate()
  expect assess(graduate, today) == model.statement(graduate, today, on(0).through(today))
}

test "each job's credit matches the model's" (world: World) {
  history = world.graduate().history
  expect earnings_to(history, on(world.today)) == model.earnings(history, on(world.today))
}

test "teaching as recorded ends an award on the date that was forecast" (world: World) {
  // No decision is dated after day 20, so nothing but the passing days changes the later
  // statements.
  graduate = world.graduate()
  for at, award in assess(graduate, on(20)).awards {
    if award.status != :on_track { continue }
    finishes = award.finishes else panic("an award that's on track has a finishing date")
    eve = finishes.plus_days(-1) else panic("it's in the calendar")
    expect assess(graduate, eve).awards[at].status == :on_track
    expect assess(graduate, finishes).awards[at].status
      == if award.bought > 0 { Status.paid_off } else { Status.completed }
  }
}

fn standing_of(award: Award, statement: Statement) -> Standing? {
  statement.awards.first_where(standing => standing.name == award.name)
}

test "each award is printed either in the table or as not included" (world: World) {
  graduate = world.graduate()
  printed = report.text(assess(graduate, on(world.today)))
  for award in graduate.awards {
    expect printed.count("\n{award.name}  ") + printed.count("\nNot included: {award.name}, ") == 1
  }
}

test "an award that's added after a statement, anywhere in the list, takes nothing that it showed" (
  world: World,
  added: SmallAward,
  position: u8,
) {
  graduate = world.graduate()
  agreed = max(added.agreed else 0, 1)
  var enlarged = copy graduate
  at = Int(position) % (graduate.awards.size + 1)
  enlarged.awards.insert(at, SmallAward { ..added, agreed }.real("Rumaki"))

  before = assess(graduate, on(agreed - 1))
  var named = assess(enlarged, on(agreed - 1))
  named.not_included.retain(award => award.name != "Rumaki")
  expect named == before

  after = assess(enlarged, on(agreed))
  for award in graduate.awards {
    was = standing_of(award, before) else continue
    now = standing_of(award, after) else panic("an award is never dropped")
    expect now.served.units >= min(was.served.units, model.required_on(award, on(agreed)))
  }
}

// Where one award stood at the end of two days in a row.
data Overnight { award: Award, eve: Date, today: Date, before: Standing, after: Standing }

// Goes day by day through the weeks, following each award from the first statement that lists it.
fn World.overnights(self) -> List<Overnight> {
  graduate = @graduate()
  statements = List.filled_by(21, day => assess(graduate, on(day)))
  var nights = List<Overnight>()
  for day in 1..statements.size {
    for award in graduate.awards {
      before = standing_of(award, statements[day - 1]) else {
        expect not model.is_made(award, on(day - 1))
        continue
      }

      after = standing_of(award, statements[day]) else panic("an award is never dropped")
      nights.push(Overnight { award, eve: on(day - 1), today: on(day), before, after })
    }
  }

  nights
}

test "no day's decisions take credit from an award, or reopen it unless they raise its service" (
  world: World,
) {
  for Overnight { award, today, before, after, .. } in world.overnights() {
    required = model.required_on(award, today)
    expect after.served.units >= min(before.served.units, required)
    if before.status == :completed and required <= before.served.units {
      expect after.status == :completed and after.price == 0
    }
  }
}

test "an award that's paid off owes again only if its amount or service is raised" (world: World) {
  for Overnight { award, eve, today, before, after } in world.overnights() {
    is_raised = model.cents_on(award, today) > model.cents_on(award, eve)
      or model.required_on(award, today) > model.required_on(award, eve)
    if before.status == :paid_off and not is_raised {
      expect after.remaining == 0 and after.price == 0
    }
  }
}

test "once an award has its paid_off, no later statement shows less overpaid on it" (world: World) {
  for Overnight { award, eve, before, after, .. } in world.overnights() {
    if award.paid_off is some(payment) and payment.on <= eve {
      expect after.overpaid >= before.overpaid
    }
  }
}
