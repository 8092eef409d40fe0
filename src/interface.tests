// Uses the library as another project does, so only its public names can be seen here.
import json
import promise {
  Award, DayCount, Days, Earnings, Graduate, History, Job, JobCredit, LaterAward, Leave, Money,
  Payment, Percent, Problem, Repayment, SchoolKind, Standing, Statement, Status, Variation,
  Withdrawal,
}
import time { Date }

fn january(day: Int) -> Date {
  Date.read("2025-01-{day.zero_pad(2)}") else panic("a test's dates are valid")
}

fn tohu() -> Award {
  Award { name: "Tohu", amount: 1_000, service_days: 20, starts: january(1), deadline: january(20) }
}

test "a caller can build every part of a record, and name every part of its statement" {
  variation = Variation { agreed: january(2), service_days: DayCount(10) }
  awards = [
    Award { ..tohu(), agreed: january(1), variations: [variation] },
    Award { ..tohu(), name: "Rumaki", paid_off: Payment { on: january(3), amount: Money(1_200) } },
  ]
  history = History {
    qualifying: [SchoolKind.wharekura],
    withdrawn: [Withdrawal { kind: :wharekura, from: january(23) }],
    jobs: [Job { school: "Awanui", kind: :wharekura, from: january(1), percent: Percent(50) }],
    leave: [Leave { from: january(5), to: january(6), approved: january(4) }],
  }

  statement: Statement = promise.assess(Graduate { awards, history }, january(10))
  expect statement.awards[0] == Standing {
    name: "Tohu",
    status: Status.on_track,
    served: Days(4),
    remaining: 6,
    deadline: january(22),
    finishes: january(22),
    price: 600,
    overpaid: 0,
  }

  expect statement.awards[1].overpaid == 200
}

test "a caller can record repayments, and read what they bought" {
  awards = [Award { ..tohu(), repayments: [Repayment { on: january(2), amount: 200 }] }]
  graduate = Graduate { awards, history: History { qualifying: [] } }
  award = promise.assess(graduate, january(2)).awards[0]
  expect award.repaid == Money(200) and award.bought == Days(4) and award.price == 800
}

test "a caller can read what was waived" {
  awards = [Award { ..tohu(), paid_off: Payment { on: january(2), amount: 200 } }]
  graduate = Graduate { awards, history: History { qualifying: [] } }
  expect promise.assess(graduate, january(1)).awards[0].waived == 0
  expect promise.assess(graduate, january(2)).awards[0].waived == Money(800)
}

test "a caller can read which awards a statement doesn't include" {
  awards = [Award { ..tohu(), agreed: january(3) }]
  graduate = Graduate { awards, history: History { qualifying: [] } }
  expect promise.assess(graduate, january(2)).not_included
    == [LaterAward { name: "Tohu", agreed: january(3) }]
  expect promise.assess(graduate, january(3)).not_included.is_empty()
}

test "a caller can read what each job has earned, even with no award" {
  jobs = [Job { school: "Awanui", kind: :wharekura, from: january(1), percent: 50 }]
  graduate = Graduate { awards: [], history: History { qualifying: [:wharekura], jobs } }
  expect promise.credit_earned(graduate, january(9)) == Earnings {
    jobs: [JobCredit { school: "Awanui", from: january(1), to: none, percent: 50, credit: 4.50 }],
    credit: 4.50,
  }
}

test "a statement that was saved before there were repayments still reads" {
  saved = """
    \{"name": "Tohu", "status": "behind", "served": 0, "remaining": 20, "deadline": "2025-01-20",
     "finishes": null, "price": 1000, "overpaid": 0}
    """
  award = json.decode_strict<Standing>(saved)
  expect award.repaid == 0 and award.bought == 0 and award.waived == 0
}

test "a statement that was saved before it named later awards still reads" {
  saved = `{"as_of": "2025-01-01", "awards": [], "remaining": 0, "finishes": null, "price": 0}`
  expect json.decode_strict<Statement>(saved).not_included.is_empty()
}

test "a caller can tell why a record was refused" {
  expect Graduate.from_json("[]") fails json.Error { .. }

  endless = Award {
    ..tohu(),
    variations: [Variation { agreed: january(1), extra_days: 3_000_000 }],
  }

  graduate = Graduate { awards: [endless], history: History { qualifying: [] } }
  expect promise.assess(graduate, january(1)) fails Problem.deadline_too_late("Tohu")
}
