// Compares `assess` with the model, on records that are crowded into a few weeks.
import time { Date }
import ./awards { Award, Money, Payment, Variation }
import ./fixtures { date }
import ./history { History, Job, Leave, Percent, SchoolKind, Withdrawal }
import ./model { Model }
import ./statements { Graduate, assess }

type Day = Int where 0 <= it <= 20
type Few = Int where 1 <= it <= 6

// Only a bilingual unit is ever withdrawn, and the last kind never qualifies.
table SmallKind | real: SchoolKind {
  kura          | :kura_kaupapa
  bilingual     | :bilingual_unit
  other         | :other
}

data SmallJob { from: Day, length: Day?, percent: Percent, kind: SmallKind, accepted: Day? }
data SmallLeave { from: Day, length: Few, approved: Day? }
data SmallVariation { agreed: Day, cents: u16?, service_days: Few?, extra_days: Few? }

data SmallAward {
  cents: u16,
  service_days: Few,
  starts: Day,
  length: Day,
  variations: [SmallVariation?; 3],
  paid_off: (Day, u16)?,
}

data World {
  awards: [SmallAward?; 4],
  withdrawn: Day?,
  jobs: [SmallJob?; 5],
  leave: [SmallLeave?; 3],
  today: Day,
}

fn present<T: Copy + Owned>(slots: [T?]) -> List<T> { slots.filter_map(slot => slot) }

// The weeks include a leap day.
fn on(day: Int) -> Date {
  date("2028-02-20").plus_days(day) else panic("it's in the calendar")
}

fn money(cents: Int) -> Money { Money.units(cents) }

fn SmallAward.real(self) -> Award {
  Award {
    name: "A",
    amount: money(@cents),
    service_days: @service_days,
    starts: on(@starts),
    deadline: on(@starts + @length),
    variations: present(@variations).map(variation => Variation {
      agreed: on(variation.agreed),
      amount: variation.cents.map(cents => money(cents)),
      service_days: variation.service_days,
      extra_days: variation.extra_days,
    }),
    paid_off: @paid_off.map(((day, cents)) => Payment { on: on(day), amount: money(cents) }),
  }
}

fn World.graduate(self) -> Graduate {
  jobs = present(@jobs).map(job => Job {
    school: "S",
    kind: job.kind.real,
    from: on(job.from),
    to: job.length.map(length => on(job.from + length)),
    percent: job.percent,
    accepted: job.accepted.map(day => on(day)),
  })

  leave = present(@leave).map(away => Leave {
    from: on(away.from),
    to: on(away.from + away.length - 1),
    approved: away.approved.map(day => on(day)),
  })

  withdrawn = present([@withdrawn]).map(day => Withdrawal { kind: :bilingual_unit, from: on(day) })
  history = History { qualifying: [:kura_kaupapa, :bilingual_unit], withdrawn, jobs, leave }
  Graduate { awards: present(@awards).map(award => award.real()), history }
}

test "the whole statement matches the model's" (world: World) {
  today = on(world.today)
  expect assess(world.graduate(), today)
    == Model { graduate: world.graduate(), today }.statement(on(0).through(today))
}

test "teaching as recorded completes an award on the date that was forecast" (world: World) {
  // No decision is dated after day 20, so nothing but the passing days changes the later
  // statements.
  graduate = world.graduate()
  for at, award in assess(graduate, on(20)).awards {
    if award.status != :on_track { continue }
    finishes = award.finishes else panic("an award that's on track has a finishing date")
    eve = finishes.plus_days(-1) else panic("it's in the calendar")
    expect assess(graduate, eve).awards[at].status == :on_track
    expect assess(graduate, finishes).awards[at].status == :completed
  }
}

test "no day's decisions take credit from an award, or reopen it unless they raise its service" (
  world: World,
) {
  graduate = world.graduate()
  statements = List.filled_by(21, day => assess(graduate, on(day)))
  for day in 1..statements.size {
    for at, award in graduate.awards {
      before = statements[day - 1].awards[at]
      after = statements[day].awards[at]
      required = model.required_on(award, on(day))
      expect after.served.units >= min(before.served.units, required)
      if before.status == :completed and required <= before.served.units {
        expect after.status is :completed | :paid_off and after.price == 0
      }
    }
  }
}
